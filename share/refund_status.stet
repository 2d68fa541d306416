// Where a refund stands. It waits until its latecomer has paid for that score in full.
import time

// `marked_at` is when an archivist recorded the payout. A setting off's `date` is its receipt's.
pub type RefundStatus =
  | waiting
  | ready
  | paid_out(marked_at: Moment)
  | set_off(marked_at: Moment, date: time.Date)

pub table RefundStatus.label(self) -> Str {
  :waiting       => "Waiting"
  :ready         => "Ready"
  :paid_out(_)   => "Paid out"
  :set_off(_, _) => "Set off"
}

// It's none while the refund has no payout, of either kind.
pub fn RefundStatus.marked_at(self) -> Moment? {
  match self {
    :waiting | :ready => none
    :paid_out(marked_at) | :set_off(marked_at, _) => marked_at
  }
}
