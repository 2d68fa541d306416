// The steps of the proofs in privacy.stet. Each shows that one part of a reply is the same in both
// archives. A step about a list makes each item again in a loop, since the prover only relies on a
// call that it has seen return.
part of privacy

spec fn look_alike(a: State, b: State, viewer: Viewer) -> Bool {
  not viewer.is_archivist and a.looks_like_to_company(b, viewer.company_id)
}

// ## Scores

proof fn same_score_ids(a: State, b: State, viewer: Viewer) {
  require look_alike(a, b, viewer)
  claim identical(a.score_ids(viewer), b.score_ids(viewer))

  same_members_sorted(a.score_ids(viewer), b.score_ids(viewer), (x, y) => x < y)
}

proof fn same_ledger(a: State, b: State, viewer: Viewer, id: Str) {
  require look_alike(a, b, viewer)
  claim identical(a.ledger(viewer, id), b.ledger(viewer, id))
}

proof fn same_names(a: State, b: State, viewer: Viewer, id: Str) {
  require look_alike(a, b, viewer)
  claim if a.holder_names(viewer, id) returns x and b.holder_names(viewer, id) returns y {
    identical(x, y)
  }
}

proof fn same_owed_by(a: State, b: State, viewer: Viewer, key: PlaceKey) {
  require look_alike(a, b, viewer)
  claim identical(a.owed_by(viewer, key), b.owed_by(viewer, key))
}

proof fn same_owed_by_holders(a: State, b: State, viewer: Viewer, id: Text) {
  require look_alike(a, b, viewer)
  claim if a.ledger(viewer, id) is some(ledger) {
    identical(
      catalog.owed_by_holders(a, viewer, id, ledger),
      catalog.owed_by_holders(b, viewer, id, ledger),
    )
  }

  if a.ledger(viewer, id) is some(ledger) {
    prove every place in ledger.places {
      identical(
        a.owed_by(viewer, (place.company_id, id)),
        b.owed_by(viewer, (place.company_id, id)),
      )
    } by {
      same_owed_by(a, b, viewer, (place.company_id, id))
    }
  }
}

proof fn same_entry(a: State, b: State, viewer: Viewer, id: Str) {
  require look_alike(a, b, viewer)
  claim if Entry(a, viewer, id) returns x and Entry(b, viewer, id) returns y { identical(x, y) }

  same_ledger(a, b, viewer, id)
  if viewer.company_id is some(own) {
    same_quote(a, b, viewer, own, id)
    same_request(a, b, viewer, own, id)
  }
}

// ## Requests

proof fn same_quote(a: State, b: State, viewer: Viewer, company_id: Str, score_id: Str) {
  require look_alike(a, b, viewer)
  claim identical(a.quote(viewer, company_id, score_id), b.quote(viewer, company_id, score_id))
}

proof fn same_request(a: State, b: State, viewer: Viewer, company_id: Str, score_id: Str) {
  require look_alike(a, b, viewer)
  claim if requests.find(a, viewer, company_id, score_id) returns x
      and requests.find(b, viewer, company_id, score_id) returns y {
    identical(x, y)
  }

  same_quote(a, b, viewer, company_id, score_id)
}

proof fn same_request_keys(a: State, b: State, viewer: Viewer) {
  require look_alike(a, b, viewer)
  claim identical(a.request_keys(viewer), b.request_keys(viewer))

  same_members_sorted(a.request_keys(viewer), b.request_keys(viewer), (x, y) => x < y)
}

fn same_requests(a: State, b: State, viewer: Viewer, keys: [PlaceKey]) -> ProofOnly<Bool>
    fails nothing {
  proved require look_alike(a, b, viewer)
  claim result

  from_a = keys.map(((company_id, id)) => requests.find(a, viewer, company_id, id)) catch _ {
    return proof_only(false)
  }

  from_b = keys.map(((company_id, id)) => requests.find(b, viewer, company_id, id)) catch _ {
    return proof_only(false)
  }

  for i, (company_id, id) in keys {
    invariant every done in 0..i { identical(from_a[done], from_b[done]) }

    _ = (
      requests.find(a, viewer, company_id, id),
      requests.find(b, viewer, company_id, id),
    ) catch _ {
      return proof_only(false)
    }

    proof same_request(a, b, viewer, company_id, id)
  }

  proof_only(identical(from_a, from_b))
}

// ## Statements

proof fn same_held_ids(a: State, b: State, viewer: Viewer, company_id: Str) {
  require look_alike(a, b, viewer)
  claim identical(a.held_score_ids(viewer, company_id), b.held_score_ids(viewer, company_id))

  same_score_ids(a, b, viewer)
  filter_same(
    a.score_ids(viewer),
    id => a.holds(viewer, company_id, id),
    id => b.holds(viewer, company_id, id),
  )
}

proof fn same_waits(a: State, b: State, viewer: Viewer, company_id: Str, id: Str) {
  require look_alike(a, b, viewer)
  claim identical(
    a.awaited_payers(viewer, company_id, id),
    b.awaited_payers(viewer, company_id, id),
  )

  prove identical(a.place(viewer, company_id, id), b.place(viewer, company_id, id))

  if a.place(viewer, company_id, id) is some(place) {
    filter_same(
      place.refunds,
      refund => refund.amount > 0 and a.still_owed((refund.payer_id, id)) != 0,
      refund => refund.amount > 0 and b.still_owed((refund.payer_id, id)) != 0,
    )
  }
}

proof fn same_held_score(a: State, b: State, viewer: Viewer, company_id: Str, id: Str) {
  require look_alike(a, b, viewer)
  claim if HeldScore(a, viewer, company_id, id) returns x
      and HeldScore(b, viewer, company_id, id) returns y {
    identical(x, y)
  }

  same_names(a, b, viewer, id)
  same_waits(a, b, viewer, company_id, id)
}

fn same_statement(a: State, b: State, viewer: Viewer, company_id: Text) -> ProofOnly<Bool>
    fails nothing {
  proved require look_alike(a, b, viewer)
  claim result

  proof same_held_ids(a, b, viewer, company_id)
  held_a = statement.held_scores(a, viewer, company_id) catch _ { return proof_only(false) }
  held_b = statement.held_scores(b, viewer, company_id) catch _ { return proof_only(false) }
  for i, id in a.held_score_ids(viewer, company_id) {
    invariant every done in 0..i { identical(held_a[done], held_b[done]) }

    _ = (HeldScore(a, viewer, company_id, id), HeldScore(b, viewer, company_id, id)) catch _ {
      return proof_only(false)
    }

    proof same_held_score(a, b, viewer, company_id, id)
  }

  prove identical(held_a, held_b)
  from_a = outcome(() => Statement(a, viewer, company_id))
  from_b = outcome(() => Statement(b, viewer, company_id))
  proof_only(identical(from_a, from_b))
}
