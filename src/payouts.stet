// The refunds that are ready for the archivists to send. The app moves no money, so they send each
// one by other means and mark it here.
import calls
import time
import server/backend { Staff, Tx }
import ../share/money { Cents }
import ./notices
import ./state { State, Viewer }
import ./statement { RefundId, RefundLine, Statement }

// A ready refund, as an archivist is offered it to mark or to set off. `marked_before` is when it
// was last marked as paid, if that was then undone, in which case it may already have been sent.
pub data OfferedRefund {
  key id: RefundId,
  date: time.Date,
  title: Text,
  payer: Text,
  amount: Cents,
  marked_before: Moment?,
}

pub spec fn has_true_warnings(db: State, offered: [OfferedRefund]) -> Bool {
  every refund in offered { refund.marked_before == db.marked_before(refund.id.key()) }
}

pub fn offered_refunds(db: State, archivist: Staff, books: Statement) -> List<OfferedRefund> {
  claim has_true_warnings(db, result)

  books.refunds.filter(refund => refund.status is :ready).map(refund => {
    RefundLine { id, date, title, payer, amount, .. } = refund
    marked_before = db.undone_marking(archivist, id.key())
    OfferedRefund { id, date, title, payer, amount, marked_before }
  })
}

// A company that has refunds ready. They could also be set against what it still owes itself.
pub data Payee { key company_id: Text, company: Text, owed: Cents, refunds: List<OfferedRefund> }

// Both lists are in the order that they're shown: by company, and with the latest payout first.
pub data Payouts { payees: List<Payee> = [], recent: List<RefundLine> = [] }

// Older payouts are in each company's own books.
const recent_count = 100

export query list(archivist: Staff, db: State) -> Payouts {
  claim if succeeds {
    every payee in result.payees { has_true_warnings(db, payee.refunds) }
  }

  viewer = Viewer(archivist)
  var payouts = Payouts {}
  for company_id, company in db.all_companies(archivist) {
    books = Statement(db, viewer, company_id)
    payouts.recent.append(books.refunds.filter(refund => refund.status.marked_at() is not none))
    refunds = offered_refunds(db, archivist, books)
    if not refunds.is_empty() {
      payouts.payees.push(Payee { company_id, company: company.name, owed: books.owed(), refunds })
    }
  }

  payouts.payees.sort_by(payee => payee.company)
  payouts.recent.sort_by(refund => refund.status.marked_at() else Moment.epoch())
  payouts.recent.reverse()
  payouts.recent.truncate(recent_count)
  payouts
}

// This names each refund, so one that came after the screen was drawn stays ready.
export mutation mark_paid(_: Staff, edit db: State, edit tx: Tx, refunds: List<RefundId>) {
  for id in refunds { db.add_payout(tx, id.key()) }
}

// Undoes a payout, and is named after the button that does so. `marked_at` keeps it from undoing a
// later one.
export mutation mark_owed(
  archivist: Staff,
  edit db: State,
  edit tx: Tx,
  id: RefundId,
  marked_at: Moment,
) {
  payout = db.payout(Viewer(archivist), id.key()) else return
  if payout.marked_at != marked_at {
    fail calls.invalid("Someone has marked that refund as paid again since you saw it.")
  }

  db.remove_payout(tx, id.key())
  if payout.receipt is some(receipt) { notices.of_voiding(db, edit tx, archivist, receipt) }
}
