// How what a latecomer owes may change. That its receipts never add up to more than its bill is a
// `where` on that type, in rows.stet.
part of state

fn check_receipts(before: State, after: State, edit tx: saved_state.Tx) {
  is_billed = after.scores.all_changes(before.scores, (score_id, old_score, new_score) => {
    (some(was), some(now)) = (old_score, new_score) else return true
    newcomer = now.ledger.places.get(was.ledger.places.size) else return true
    after.bills.get((newcomer.company_id, score_id)) == Bill { price: newcomer.price }
  })
    and after.bills.all_changes(before.bills, (key, old_bill, _) => {
      old_bill is not none or is_newcomer(before, after, key)
    })

  kept_bills = tx.keeps_rule("a latecomer owes its price as it joins, and no other does", is_billed)
  proved require kept_bills

  receipts_stay = after.bills.all_changes(before.bills, (_, old_bill, new_bill) => {
    was = old_bill else return true
    new_bill is some(now) and keeps_receipts(was, now)
  })

  kept_receipts = tx.keeps_rule("a bill or a receipt is never edited or deleted", receipts_stay)
  proved require kept_receipts

  in_time = after.bills.all_changes(before.bills, (key, old_bill, new_bill) => {
    (some(was), some(now)) = (old_bill, new_bill) else return true
    every i in was.receipts.size..now.receipts.size {
      after.find_place(key) is some(place)
        and place.joined <= now.receipts[i].date <= time.date(tx.now + 14h)
    }
  })

  kept_dates = tx.keeps_rule("a receipt is dated from its joining to today", in_time)
  proved require kept_dates
}

// A setting off is a payout and a receipt, which name each other, and begin and end together.
fn check_set_offs(before: State, after: State, edit tx: saved_state.Tx) {
  has_receipt = after.payouts.all_changes(before.payouts, (key, old_payout, new_payout) => {
    if new_payout?.receipt is some(id) {
      receipt = after.find_receipt(id) else return false
      ((earner_id, _, _), (credited_id, _, _)) = (key, id)
      receipt.set_off == key
        and credited_id == earner_id
        and after.refund_amount(key) == receipt.worth()
    } else {
      id = old_payout?.receipt else return true
      after.find_receipt(id)?.voiding is not none
    }
  })

  kept_receipts = tx.keeps_rule("a refund is set off just while its receipt stands", has_receipt)
  proved require kept_receipts

  has_payout = after.bills.all_changes(before.bills, (key, old_bill, new_bill) => {
    (company_id, score_id) = key
    (some(was), some(now)) = (old_bill, new_bill) else return true
    every i, receipt in now.receipts {
      was.receipts.get(i) == receipt or matches_payout(after, (company_id, score_id, i), receipt)
    }
  })

  kept_payouts = tx.keeps_rule("such a receipt stands just while its refund is set off", has_payout)
  proved require kept_payouts

  in_time = after.bills.all_changes(before.bills, (_, old_bill, new_bill) => {
    (some(was), some(now)) = (old_bill, new_bill) else return true
    every i in was.receipts.size..now.receipts.size { follows_payment(after, now.receipts[i]) }
  })

  kept_dates = tx.keeps_rule("no setting off is dated before its latecomer had paid", in_time)
  proved require kept_dates
}

fn follows_payment(state: State, receipt: Receipt) -> Bool {
  (_, score_id, payer_id) = receipt.set_off else return true
  has_nothing_after(state, (payer_id, score_id), receipt.date)
}

// Whether the place's joining, and all the money that has come for it, are from that day or before.
fn has_nothing_after(state: State, key: PlaceKey, date: time.Date) -> Bool {
  place = state.find_place(key) else return false
  receipts = state.bills.get(key)?.receipts else []
  place.joined <= date
    and receipts.all(receipt => receipt.voiding is not none or receipt.date <= date)
}

fn matches_payout(state: State, key: ReceiptKey, receipt: Receipt) -> Bool {
  refund = receipt.set_off else return true
  (state.payouts.get(refund)?.receipt == key) == (receipt.voiding is none)
}

fn is_newcomer(before: State, after: State, key: PlaceKey) -> Bool {
  (company_id, score_id) = key
  (some(was), some(now)) =
    (before.scores.get(score_id), after.scores.get(score_id)) else return false
  now.ledger.places.get(was.ledger.places.size)?.company_id == company_id
}

// All that can happen to a receipt is that it's voided, once.
fn keeps_receipts(was: Bill, now: Bill) -> Bool {
  now.price == was.price and every i, receipt in was.receipts {
    now.receipts.get(i) is some(later)
      and (later == receipt or Receipt { ..later, voiding: none } == receipt)
  }
}

fn State.has_funded_payouts(self) -> Bool {
  claim if result { @is_valid() }

  @payouts.all().keys().all(((_, score_id, payer_id)) => @is_paid_in_full((payer_id, score_id)))
}
