// How what a latecomer owes may change. That its receipts never add up to more than its bill is a
// `where` on that type, in rows.stet.
part of state

fn check_receipts(before: State, after: State, edit tx: saved_state.Tx) {
  is_billed = all_newcomers(before, after, newcomer => {
    after.bills.get(newcomer.key) == Bill { price: newcomer.place.price }
  })
    and after.bills.all_changes(before.bills, (key, old_bill, _) => {
      old_bill is not none or is_newcomer(before, after, key)
    })

  kept_bills = tx.keeps_rule("a latecomer owes its price as it joins, and no other does", is_billed)
  proved require kept_bills

  receipts_stay = after.bills.all_changes(before.bills, (_, old_bill, new_bill) => {
    was = old_bill else return true
    new_bill is some(now) and keeps_receipts(was, now)
  })

  kept_receipts = tx.keeps_rule("a bill or a receipt is never edited or deleted", receipts_stay)
  proved require kept_receipts

  in_time = after.bills.all_changes(before.bills, (key, old_bill, new_bill) => {
    (some(was), some(now)) = (old_bill, new_bill) else return true
    every i in was.receipts.size..now.receipts.size {
      after.find_place(key) is some(place)
        and place.joined <= now.receipts[i].date <= time.date(tx.now + 14h)
    }
  })

  kept_dates = tx.keeps_rule("a receipt is dated from its joining to today", in_time)
  proved require kept_dates
}

fn is_newcomer(before: State, after: State, key: PlaceKey) -> Bool {
  (_, score_id) = key
  find_newcomer(score_id, before.scores.get(score_id), after.scores.get(score_id))?.key == key
}

// All that can happen to a receipt is that it's voided, once.
fn keeps_receipts(was: Bill, now: Bill) -> Bool {
  now.price == was.price and every i, receipt in was.receipts {
    now.receipts.get(i) is some(later)
      and (later == receipt or Receipt { ..later, voiding: none } == receipt)
  }
}
