// How a score's ledger may change. That its net costs add up to its cost is a claim on its type, in
// ledger.stet.
part of state

fn check_amounts(before: State, after: State, edit tx: saved_state.Tx) {
  refunds_match = all_ledger_changes(before, after, refunds_equal_payments)
  kept_refunds = tx.keeps_rule("the refunds equal the newcomer's payment", refunds_match)
  proved require kept_refunds

  nobody_loses = all_ledger_changes(before, after, no_net_cost_rises)
  kept_net_costs = tx.keeps_rule("an earlier company's net cost never rises", nobody_loses)
  proved require kept_net_costs

  by_weight = after.scores.all_changes(before.scores, (_, old_score, new_score) => {
    ledger = new_score?.ledger else return true
    ledger.places.size == old_score?.ledger.places.size or is_shared_fairly(ledger, after)
  })

  kept_fairness = tx.keeps_rule("a joining leaves each company with its fair part", by_weight)
  proved require kept_fairness
}

fn check_history(before: State, after: State, edit tx: saved_state.Tx) {
  one_at_a_time = all_ledger_changes(before, after, has_one_newcomer_at_most)
  kept_order = tx.keeps_rule("companies join one at a time, and once each", one_at_a_time)
  proved require kept_order

  begins_alone = after.scores.all_changes(before.scores, (_, old_score, new_score) => {
    old_score is not none or (new_score?.ledger.places.size else 1) == 1
  })

  kept_beginnings = tx.keeps_rule("a score begins with one company", begins_alone)
  proved require kept_beginnings

  history_stays = all_ledger_changes(before, after, keeps_history)
    and after.scores.all_changes(before.scores, (_, old_score, new_score) => {
      new_score is not none or (old_score?.ledger.places.size else 0) <= 1
    })

  kept_history = tx.keeps_rule("a cost, a price or a refund is never rewritten", history_stays)
  proved require kept_history

  one_refund_each = all_ledger_changes(before, after, gives_one_refund_each)
  kept_one_each = tx.keeps_rule("a joining gives each earlier company one refund", one_refund_each)
  proved require kept_one_each
}

fn check_joining_dates(before: State, after: State, edit tx: saved_state.Tx) {
  // A date in the future would hold up every later joining, and can't be corrected. This covers a
  // score's first company too, which `all_newcomers` doesn't.
  has_come = after.scores.all_changes(before.scores, (_, old_score, new_score) => {
    newcomer = new_score?.ledger.places.get(old_score?.ledger.places.size else 0) else return true
    newcomer.joined.year >= 1900 and newcomer.joined <= time.date(tx.now + 14h)
  })

  kept_dates = tx.keeps_rule("a joining is dated from 1900 to today", has_come)
  proved require kept_dates
}

fn check_joining_numbers(before: State, after: State, edit tx: saved_state.Tx) {
  next_number = before.joining_numbers.size() + 1
  is_numbered = after.joining_numbers.all_old_rows(before.joining_numbers, _ => false)
    and all_newcomers(before, after, it => after.joining_numbers.get(it.key) == next_number)

  kept_numbers = tx.keeps_rule("a latecomer takes the next number, and keeps it", is_numbered)
  proved require kept_numbers
}

fn check_ledgers_are_sound(before: State, after: State, edit checks: saved_state.Checks) {
  // The chart's history and the payouts' keys rely on these two.
  refunds_line_up = all_ledgers(before, after, has_refund_from_each_latecomer)
  kept_refunds = checks.keeps_rule("a company has a refund from each later one", refunds_line_up)
  proved require kept_refunds

  once_each = all_ledgers(before, after, has_no_company_twice)
  kept_once_each = checks.keeps_rule("no company is in a ledger twice", once_each)
  proved require kept_once_each

  in_order = all_ledgers(before, after, has_dates_in_order)
  kept_order = checks.keeps_rule("a ledger's dates are in order", in_order)
  proved require kept_order
}

// ## What a change did

// A latecomer that a change adds. `position` is its turn in the ledger, where the first is 1.
data Newcomer { key: PlaceKey, place: Place, position: Int }

fn find_newcomer(score_id: Text, old_score: Score?, new_score: Score?) -> Newcomer? {
  (some(was), some(now)) = (old_score, new_score) else return none
  place = try now.ledger.places.get(was.ledger.places.size)
  Newcomer { key: (place.company_id, score_id), place, position: now.ledger.places.size }
}

fn all_newcomers(before: State, after: State, is_allowed: fn(Newcomer) -> Bool) -> Bool {
  after.scores.all_changes(before.scores, (score_id, old_score, new_score) => {
    newcomer = find_newcomer(score_id, old_score, new_score) else return true
    is_allowed(newcomer)
  })
}

// Tests the ledger of each score that was edited, as it was and as it is now.
fn all_ledger_changes(before: State, after: State, is_allowed: fn(Ledger, Ledger) -> Bool) -> Bool {
  after.scores.all_changes(before.scores, (_, old_score, new_score) => {
    (some(was), some(now)) = (old_score, new_score) else return true
    is_allowed(was.ledger, now.ledger)
  })
}

// A release tests every ledger as it starts, so a change only has to keep a sound one sound.
fn all_ledgers(before: State, after: State, is_sound: fn(Ledger) -> Bool) -> Bool {
  after.scores.all_changes(before.scores, (_, old_score, new_score) => {
    now = new_score else return true
    is_sound(now.ledger) or (old_score is some(was) and not is_sound(was.ledger))
  })
}

// ## What a ledger has to be

fn refunds_equal_payments(was: Ledger, now: Ledger) -> Bool {
  payment = now.places.get(was.places.size)?.price else 0
  now.places.sum(it => it.refunded) == was.places.sum(it => it.refunded) + payment
}

fn no_net_cost_rises(was: Ledger, now: Ledger) -> Bool {
  every i, place in was.places {
    now.places.get(i) is some(later) and later.net_cost() <= place.net_cost()
  }
}

fn has_one_newcomer_at_most(was: Ledger, now: Ledger) -> Bool {
  newcomer = now.places.get(was.places.size) else return true
  now.places.size == was.places.size + 1
    and was.places.all(place => place.company_id != newcomer.company_id)
}

fn is_shared_fairly(ledger: Ledger, state: State) -> Bool {
  ledger.is_shared_by_weight()
    and ledger.places.last() is some(newest)
    and state.companies.get(newest.company_id)?.weight == newest.weight
}

fn keeps_history(was: Ledger, now: Ledger) -> Bool {
  now.cost == was.cost
    and every i, place in was.places { now.places.get(i) is some(later) and later.continues(place) }
}

// A newcomer starts with no refunds. If there's no newcomer, nobody gains one, even of nothing.
fn gives_one_refund_each(was: Ledger, now: Ledger) -> Bool {
  newcomer = now.places.get(was.places.size) else return now.places == was.places
  newcomer.refunds.is_empty() and every i, place in was.places {
    now.places[i].refunds.size == place.refunds.size + 1
      and is_from(now.places[i].refunds[place.refunds.size], newcomer)
  }
}

// A company's refunds are in the order that the later companies joined, and it has no others.
fn has_refund_from_each_latecomer(ledger: Ledger) -> Bool {
  every i, place in ledger.places {
    place.refunds.size == ledger.places.size - i - 1
      and every n, refund in place.refunds { is_from(refund, ledger.places[i + 1 + n]) }
  }
}

fn is_from(refund: Refund, latecomer: Place) -> Bool {
  refund.payer_id == latecomer.company_id and refund.date == latecomer.joined
}

fn has_no_company_twice(ledger: Ledger) -> Bool {
  every i, place in ledger.places {
    ledger.places[..i].all(earlier => earlier.company_id != place.company_id)
  }
}

fn has_dates_in_order(ledger: Ledger) -> Bool {
  every i in 1..ledger.places.size { ledger.places[i - 1].joined <= ledger.places[i].joined }
}
