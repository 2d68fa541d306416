// Which refunds may be paid out or set off, and what's kept when that's undone.
part of state

fn check_payouts(before: State, after: State, edit tx: saved_state.Tx) {
  State { payouts, undone_markings, .. } = after

  is_earned = payouts.all_changes(before.payouts, (key, old_payout, new_payout) => {
    (company_id, score_id, payer_id) = key
    new_payout is none or (old_payout is none and after.has_refund(company_id, score_id, payer_id))
  })

  kept_payouts = tx.keeps_rule("only a real refund is paid out, and only once", is_earned)
  proved require kept_payouts

  is_remembered = payouts.all_changes(before.payouts, (key, old_payout, _) => {
    marked_at = marking_undone_by(old_payout, payouts.get(key)) else return true
    undone_markings.get(key) == marked_at
  })
    and undone_markings.all_changes(before.undone_markings, (key, _, marked_at) => {
      marked_at is not none
        and marked_at == marking_undone_by(before.payouts.get(key), payouts.get(key))
    })

  kept_markings = tx.keeps_rule("just the undone markings are remembered, for good", is_remembered)
  proved require kept_markings
}

// When a refund was marked as paid, if this change undoes that. A setting off sent no money.
fn marking_undone_by(was: Payout?, now: Payout?) -> Moment? {
  payout = try was
  if now is none and payout.receipt is none { payout.marked_at } else { none }
}

fn check_payouts_are_funded(before: State, after: State, edit checks: saved_state.Checks) {
  // This can be broken by paying a refund out, or by making its latecomer owe.
  is_funded = after.payouts.all_changes(before.payouts, (key, _, payout) => {
    (_, score_id, payer_id) = key
    payout is none or after.is_paid_in_full((payer_id, score_id))
  })
    and after.bills.all_changes(before.bills, (key, _, _) => {
      has_begun_to_owe = before.is_paid_in_full(key) and not after.is_paid_in_full(key)
      not has_begun_to_owe or after.payouts.count_by(it => it.payer, key) == 0
    })

  kept_funds = checks.keeps_rule("a refund is only paid out of a price that has come", is_funded)
  proved require kept_funds

  // This says the same of the rows that a release starts with, in a form that the prover follows.
  starts_funded = before.payouts.size() > 0 or after.has_funded_payouts()
  checks.guard_rule("every saved payout's price has come", starts_funded)
}

fn State.has_funded_payouts(self) -> Bool {
  claim if result { @is_valid() }

  @payouts.all().keys().all(((_, score_id, payer_id)) => @is_paid_in_full((payer_id, score_id)))
}

// ## Setting off

// A setting off is a payout and a receipt, which name each other, and begin and end together.
fn check_set_offs(before: State, after: State, edit tx: saved_state.Tx) {
  has_receipt = after.payouts.all_changes(before.payouts, (key, old_payout, new_payout) => {
    if new_payout?.receipt is some(id) {
      receipt = after.find_receipt(id) else return false
      (earner_id, _, _) = key
      (credited_id, _, _) = id
      receipt.set_off == key
        and credited_id == earner_id
        and after.refund_amount(key) == receipt.worth()
    } else {
      id = old_payout?.receipt else return true
      after.find_receipt(id)?.voiding is not none
    }
  })

  kept_receipts = tx.keeps_rule("a refund is set off just while its receipt stands", has_receipt)
  proved require kept_receipts

  has_payout = after.bills.all_changes(before.bills, (key, old_bill, new_bill) => {
    (company_id, score_id) = key
    (some(was), some(now)) = (old_bill, new_bill) else return true
    every i, receipt in now.receipts {
      was.receipts.get(i) == receipt or matches_payout(after, (company_id, score_id, i), receipt)
    }
  })

  kept_payouts = tx.keeps_rule("such a receipt stands just while its refund is set off", has_payout)
  proved require kept_payouts

  in_time = after.bills.all_changes(before.bills, (_, old_bill, new_bill) => {
    (some(was), some(now)) = (old_bill, new_bill) else return true
    every i in was.receipts.size..now.receipts.size { follows_payment(after, now.receipts[i]) }
  })

  kept_dates = tx.keeps_rule("no setting off is dated before its latecomer had paid", in_time)
  proved require kept_dates
}

fn follows_payment(state: State, receipt: Receipt) -> Bool {
  (_, score_id, payer_id) = receipt.set_off else return true
  has_nothing_after(state, (payer_id, score_id), receipt.date)
}

// Whether the place's joining, and all the money that has come for it, are from that day or before.
fn has_nothing_after(state: State, key: PlaceKey, date: time.Date) -> Bool {
  place = state.find_place(key) else return false
  receipts = state.bills.get(key)?.receipts else []
  place.joined <= date
    and receipts.all(receipt => receipt.voiding is not none or receipt.date <= date)
}

fn matches_payout(state: State, key: ReceiptKey, receipt: Receipt) -> Bool {
  refund = receipt.set_off else return true
  (state.payouts.get(refund)?.receipt == key) == (receipt.voiding is none)
}
