// Who may change a request, and what accepting one has to honor.
part of state

fn check_requests(before: State, after: State, edit tx: saved_state.Tx) {
  is_archivist = tx.role >= Role.archivist.rank()
  own_company = if is_archivist { none } else { before.managers.get(tx.user_id) }

  in_own_name = after.requests.all_changes(before.requests, (key, _, new_request) => {
    (company_id, _) = key
    match new_request {
      some(request) if request.is_open() => own_company == company_id
      some(_) => is_archivist
      none => own_company == company_id or (is_archivist and after.is_settled(key))
    }
  })

  kept_names = tx.keeps_rule("only its manager makes or withdraws a company's request", in_own_name)
  proved require kept_names

  declined_as_made = after.requests.all_changes(before.requests, (_, old_request, new_request) => {
    request = new_request else return true
    request.refusal is none or old_request == Request { ..request, refusal: none }
  })

  kept_refusals = tx.keeps_rule("declining only adds a reason to an open request", declined_as_made)
  proved require kept_refusals

  // The date is the request's turn on the archivist's desk, and confirming a new price keeps it.
  is_signed = after.requests.all_changes(before.requests, (_, old_request, new_request) => {
    request = new_request else return true
    request.refusal is not none
      or (request.asked_by == tx.user_id and request.asked_at == tx.now)
      or (old_request is some(earlier) and request == Request { ..earlier, quote: request.quote })
  })

  kept_signatures = tx.keeps_rule("a request says truly who asked, and when", is_signed)
  proved require kept_signatures

  at_current_price = after.requests.all_changes(before.requests, (key, _, new_request) => {
    request = new_request else return true
    (company_id, score_id) = key
    not request.is_open() or before.current_quote(company_id, score_id) == request.quote
  })

  kept_prices = tx.keeps_rule("a place is requested at the current price", at_current_price)
  proved require kept_prices
}

// Whether there's nothing left to ask for, since the score has gone or the company has just joined.
fn State.is_settled(self, key: PlaceKey) -> Bool {
  (company_id, score_id) = key
  score = @scores.get(score_id) else return true
  score.ledger.places.last()?.company_id == company_id
}

fn check_acceptances(before: State, after: State, edit tx: saved_state.Tx) {
  as_agreed = all_newcomers(before, after, Newcomer { key, place, position } => {
    request = before.requests.get(key) else return true
    taken = Quote { position, weight: place.weight, price: place.price }
    not request.is_open() or request.quote == taken
  })

  kept_agreements =
    tx.keeps_rule("a request is only accepted for the place and price that were agreed", as_agreed)
  proved require kept_agreements

  // The last time zone is 12 hours behind UTC. This isn't an invariant, since an older release may
  // have saved such a joining.
  after_asking = all_newcomers(before, after, newcomer => {
    request = before.requests.get(newcomer.key) else return true
    not request.is_open() or newcomer.place.joined >= time.date(request.asked_at - 12h)
  })

  kept_dates = tx.keeps_rule("no request is accepted with a date before it was made", after_asking)
  proved require kept_dates
}

fn check_requested_scores_exist(before: State, after: State, edit checks: saved_state.Checks) {
  State { scores, requests, .. } = after

  // A request is tested when it's added, and after that when a score is removed.
  scores_exist = requests.all_changes(before.requests, (key, old_request, request) => {
    (_, score_id) = key
    request is none or scores.has(score_id) or old_request is not none
  })
    and scores.all_changes(before.scores, (id, _, _) => {
      scores.has(id) or requests.count_by(it => it.score, id) == 0
    })

  kept_scores = checks.keeps_rule("every request's score exists", scores_exist)
  proved require kept_scores
}
