// The rules that every change has to follow, whichever mutation, job or sign-up made it. A change
// that breaks one saves nothing, and `proved require` has `stet prove` show that none can.
part of state

pub State is saved_state.Stored {
  keeps_members = true
  keeps_jobs = true
  staff_role = Role.archivist.rank()  // The lowest rank for an export that takes `Staff`.

  fn rules(before: State, after: State, edit tx: saved_state.Tx) {
    // A new table won't compile until it's listed here.
    State { names, companies, managers, scores, payouts, requests: _ } = after
    is_archivist = tx.role >= Role.archivist.rank()

    only_own_name = names.all_changes(before.names, (member_id, _, _) => member_id == tx.user_id)
    tx.guard_rule("only an archivist can set someone else's name", only_own_name or is_archivist)

    books_are_untouched = companies.all_changes(before.companies, (_, _, _) => false)
      and managers.all_changes(before.managers, (_, _, _) => false)
      and scores.all_changes(before.scores, (_, _, _) => false)
      and payouts.all_changes(before.payouts, (_, _, _) => false)
    kept_books =
      tx.keeps_rule("only an archivist keeps the books", is_archivist or books_are_untouched)
    proved require kept_books

    is_earned = payouts.all_changes(before.payouts, (key, old_payout, new_payout) => {
      new_payout is none or (old_payout is none and after.has_refund(key))
    })

    kept_payouts = tx.keeps_rule("only a real refund is paid out, and only once", is_earned)
    proved require kept_payouts

    check_ledgers(before, after, edit tx)
    check_requests(before, after, edit tx)
  }

  // These are also tested on the rows that a new release starts with.
  fn invariants(before: State, after: State, edit checks: saved_state.Checks) {
    State { companies, managers, scores, requests, .. } = after

    companies_exist = companies.all_changes(before.companies, (id, _, _) => companies.has(id))
      and managers.all_new_values(before.managers, id => id, id => companies.has(id))
      and scores.all_changes(before.scores, (_, _, score) => {
        score?.ledger.places.all(place => companies.has(place.company_id)) else true
      })

    checks.guard_rule("every manager's and place's company exists", companies_exist)

    scores_exist = requests.all_changes(before.requests, (key, _, request) => {
      request is none or scores.has(key.1)
    })
      and scores.all_changes(before.scores, (id, _, _) => {
        scores.has(id) or requests.count_by(it => it.score, id) == 0
      })

    checks.guard_rule("every request's score exists", scores_exist)
  }
}

// ## Ledgers
// That a ledger's net costs add up to its cost is a `where` on its type, in ledger.stet.

fn check_ledgers(before: State, after: State, edit tx: saved_state.Tx) {
  refunds_match = all_ledger_changes(before, after, refunds_equal_payments)
  kept_refunds = tx.keeps_rule("the refunds equal the newcomer's payment", refunds_match)
  proved require kept_refunds

  nobody_loses = all_ledger_changes(before, after, no_net_cost_rises)
  kept_net_costs = tx.keeps_rule("an earlier company's net cost never rises", nobody_loses)
  proved require kept_net_costs

  one_at_a_time = all_ledger_changes(before, after, has_one_newcomer_at_most)
  kept_order = tx.keeps_rule("companies join one at a time, and once each", one_at_a_time)
  proved require kept_order

  by_weight = after.scores.all_changes(before.scores, (_, old_score, new_score) => {
    ledger = new_score?.ledger else return true
    ledger.places.size == old_score?.ledger.places.size or is_shared_fairly(ledger, after)
  })

  kept_fairness = tx.keeps_rule("a joining leaves each company with its fair part", by_weight)
  proved require kept_fairness

  begins_alone = after.scores.all_changes(before.scores, (_, old_score, new_score) => {
    old_score is not none or (new_score?.ledger.places.size else 1) == 1
  })

  kept_beginnings = tx.keeps_rule("a score begins with one company", begins_alone)
  proved require kept_beginnings

  history_stays = all_ledger_changes(before, after, keeps_history)
    and after.scores.all_changes(before.scores, (_, old_score, new_score) => {
      new_score is not none or (old_score?.ledger.places.size else 0) <= 1
    })

  kept_history = tx.keeps_rule("what has been paid is never rewritten", history_stays)
  proved require kept_history
}

// Tests the ledger of each score that was edited, as it was and as it is now.
fn all_ledger_changes(before: State, after: State, is_allowed: fn(Ledger, Ledger) -> Bool) -> Bool {
  after.scores.all_changes(before.scores, (_, old_score, new_score) => {
    (some(was), some(now)) = (old_score, new_score) else return true
    is_allowed(was.ledger, now.ledger)
  })
}

fn refunds_equal_payments(was: Ledger, now: Ledger) -> Bool {
  payment = now.places.get(was.places.size)?.paid else 0
  now.places.sum(it => it.refunded) == was.places.sum(it => it.refunded) + payment
}

fn no_net_cost_rises(was: Ledger, now: Ledger) -> Bool {
  every i, place in was.places {
    now.places.get(i) is some(later) and later.net_cost() <= place.net_cost()
  }
}

fn has_one_newcomer_at_most(was: Ledger, now: Ledger) -> Bool {
  newcomer = now.places.get(was.places.size) else return true
  now.places.size == was.places.size + 1
    and was.places.all(place => place.company_id != newcomer.company_id)
}

fn is_shared_fairly(ledger: Ledger, state: State) -> Bool {
  ledger.is_shared_by_weight()
    and ledger.places.last() is some(newest)
    and state.companies.get(newest.company_id)?.weight == newest.weight
}

fn keeps_history(was: Ledger, now: Ledger) -> Bool {
  now.cost == was.cost
    and every i, place in was.places { now.places.get(i) is some(later) and later.continues(place) }
}

// ## Requests

fn check_requests(before: State, after: State, edit tx: saved_state.Tx) {
  is_archivist = tx.role >= Role.archivist.rank()
  own_company = if is_archivist { none } else { before.managers.get(tx.user_id) }

  in_own_name = after.requests.all_changes(before.requests, (key, _, new_request) => {
    match new_request {
      some(request) if request.is_open() => own_company == key.0
      some(_) => is_archivist
      none => own_company == key.0 or (is_archivist and after.is_settled(key))
    }
  })

  kept_names = tx.keeps_rule("only its manager makes or withdraws a company's request", in_own_name)
  proved require kept_names

  at_current_price = after.requests.all_changes(before.requests, (key, _, new_request) => {
    request = new_request else return true
    not request.is_open() or before.current_quote(key.0, key.1) == request.quote
  })

  kept_prices = tx.keeps_rule("a place is requested at the current price", at_current_price)
  proved require kept_prices

  as_agreed = after.scores.all_changes(before.scores, (score_id, old_score, new_score) => {
    (some(was), some(now)) = (old_score, new_score) else return true
    newcomer = now.ledger.places.get(was.ledger.places.size) else return true
    request = before.requests.get((newcomer.company_id, score_id)) else return true
    taken = Quote {
      position: now.ledger.places.size,
      weight: newcomer.weight,
      price: newcomer.paid,
    }

    not request.is_open() or request.quote == taken
  })

  kept_agreements =
    tx.keeps_rule("a request is only accepted for the place and price that were agreed", as_agreed)
  proved require kept_agreements
}

// Whether there's nothing left to ask for, since the score has gone or the company has just joined.
fn State.is_settled(self, key: RequestKey) -> Bool {
  score = @scores.get(key.1) else return true
  score.ledger.places.last()?.company_id == key.0
}
