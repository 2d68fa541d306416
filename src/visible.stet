// All that a member who isn't an archivist may know, for the proofs in privacy.stet, and who may be
// mailed. Whatever isn't listed here is a secret. Nothing here runs, or calls access.stet, whose
// mistakes it has to catch.
part of state

// A company's business is for its managers and the archivists. Until an invitation is accepted, its
// address may be a stranger's.
pub spec fn State.is_party_to(self, member: members.Member, company_id: Str) -> Bool {
  if member.invited or member.disabled { return false }
  @managers.row(member.id) == company_id or member.role >= Role.archivist.rank()
}

// Whether the user is such a member, and two archives agree in all that they may know.
pub spec fn State.looks_like(self, other: State, user: User) -> Bool {
  user.role < Role.archivist.rank()
    and @names.row(user.id) == other.names.row(user.id)
    and @managers.row(user.id) == other.managers.row(user.id)
    and @looks_like_to_company(other, @managers.row(user.id))
}

// `own` is the company that the member manages, if any.
pub spec fn State.looks_like_to_company(self, other: State, own: Text?) -> Bool {
  (every id: Text { @has_same_listing(other, id) })
    and if own is some(company_id) {
      @has_same_books(other, company_id)
        and every id: Text { @has_same_standing(other, company_id, id) }
    }
}

// Every member knows a score's details, its cost, and how many companies share it.
spec fn State.has_same_listing(self, other: State, score_id: Text) -> Bool {
  score = @scores.row(score_id) else return other.scores.row(score_id) is none
  other.scores.row(score_id) is some(twin)
    and identical(score.details, twin.details)
    and score.ledger.cost == twin.ledger.cost
    and score.ledger.places.size == twin.ledger.places.size
}

// A company knows its own details, its bills and payouts, and its requests with the names of who
// made them.
spec fn State.has_same_books(self, other: State, own: Text) -> Bool {
  identical(@companies.row(own), other.companies.row(own))
    and (every key: PlaceKey {
      (company_id, _) = key
      if company_id == own { identical(@bills.row(key), other.bills.row(key)) }
    })
    and (every key: RefundKey {
      (company_id, _, _) = key
      if company_id == own { identical(@payouts.row(key), other.payouts.row(key)) }
    })
    and every key: PlaceKey {
      (company_id, _) = key
      if company_id == own {
        identical(@requests.row(key), other.requests.row(key))
          and if @requests.row(key) is some(request) {
            @names.row(request.asked_by) == other.names.row(request.asked_by)
          }
      }
    }
}

// If it holds a score, it knows the ledger, the holders' names, and which of its own refunds are
// waiting. If not, it knows its own price.
spec fn State.has_same_standing(self, other: State, own: Text, score_id: Text) -> Bool {
  (some(score), some(twin)) = (@scores.row(score_id), other.scores.row(score_id)) else return true
  if is_in(score.ledger, own) or is_in(twin.ledger, own) {
    identical(score.ledger, twin.ledger) and every place in score.ledger.places {
      @companies.row(place.company_id)?.name == other.companies.row(place.company_id)?.name
        and if place.company_id == own { @has_same_waits(other, score_id, place) }
    }
  } else {
    company = @companies.row(own) else return true
    next_price(score.ledger, company.weight) == next_price(twin.ledger, company.weight)
  }
}

// A refund of nothing isn't listed, so it gives no right to know of its latecomer.
spec fn State.has_same_waits(self, other: State, score_id: Text, place: Place) -> Bool {
  every refund in place.refunds {
    if refund.amount > 0 {
      (@still_owed((refund.payer_id, score_id)) == 0)
        == (other.still_owed((refund.payer_id, score_id)) == 0)
    }
  }
}
