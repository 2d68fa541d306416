// What a fair request, joining or receipt is, and what it has to save. The rules would all hold if
// every call were refused, so the mutations claim these too. Nothing here runs, or calls the code
// that it judges.
part of state

// Whether this is the company's price for the next place.
pub spec fn State.offers(self, key: PlaceKey, quote: Quote) -> Bool {
  (company_id, score_id) = key
  (some(company), some(score)) =
    (@companies.row(company_id), @scores.row(score_id)) else return false
  not is_in(score.ledger, company_id)
    and quote.position == score.ledger.places.size + 1
    and quote.weight == company.weight
    and quote.price == next_price(score.ledger, company.weight)
}

// All that's left of the cost once each earlier company bears its part by weight, rounded down.
spec fn next_price(ledger: Ledger, weight: Weight) -> Int {
  total_weight = ledger.places.sum(place => place.weight) + weight
  ledger.cost - ledger.places.sum(place => ledger.cost * place.weight / total_weight)
}

spec fn is_in(ledger: Ledger, company_id: Str) -> Bool {
  any place in ledger.places { place.company_id == company_id }
}

// Whether the company and the score exist, and the one doesn't yet hold the other.
pub spec fn State.may_join(self, key: PlaceKey) -> Bool {
  (company_id, score_id) = key
  @companies.row(company_id) is not none
    and @scores.row(score_id) is some(score)
    and not is_in(score.ledger, company_id)
}

pub spec fn State.is_managed_by(self, company_id: Str, tx: saved_state.Tx) -> Bool {
  tx.role < Role.archivist.rank() and @managers.row(tx.user_id) == company_id
}

pub spec fn State.saved_request(self, key: PlaceKey) -> Request? { @requests.row(key) }

pub spec fn State.has_open_request(self, key: PlaceKey) -> Bool {
  @requests.row(key) is some(request) and request.refusal is none
}

// Whether the company has no open request, or else has agreed to this quote.
pub spec fn State.has_no_other_agreement(self, key: PlaceKey, quote: Quote) -> Bool {
  not @has_open_request(key) or @requests.row(key)?.quote == quote
}

// Whether the date is from 1900, has come somewhere in the world, and isn't before the last
// joining. Nor may it have been over everywhere when the company's open request was made.
pub spec fn State.may_join_on(self, key: PlaceKey, date: time.Date, now: Moment) -> Bool {
  (_, score_id) = key
  date.year >= 1900
    and date <= time.date(now + 14h)
    and @scores.row(score_id)?.ledger.places.last() is some(newest)
    and newest.joined <= date
    and if @requests.row(key) is some(request) and request.refusal is none {
      time.date(request.asked_at - 12h) <= date
    }
}

// Whether the company is the score's newest, in the quote's place and at its price.
pub spec fn State.has_just_joined(self, key: PlaceKey, quote: Quote, date: time.Date) -> Bool {
  (company_id, score_id) = key
  ledger = @scores.row(score_id)?.ledger else return false
  ledger.places.size == quote.position
    and ledger.places.last() is some(newest)
    and newest.company_id == company_id
    and newest.weight == quote.weight
    and newest.price == quote.price
    and newest.joined == date
}

// Whether the company is the one that paid for the score's notation.
spec fn State.is_first(self, key: PlaceKey) -> Bool {
  (company_id, score_id) = key
  @scores.row(score_id)?.ledger.places.first()?.company_id == company_id
}

// A place's price, less its receipts that aren't void. One that has no bill owes nothing.
pub spec fn State.still_owed(self, key: PlaceKey) -> Int {
  bill = @bills.row(key) else return 0
  bill.price - bill.receipts.sum(it => if it.voiding is none { it.amount } else { 0 })
}

// When the refund was last marked as paid and then undone, if it ever was.
pub spec fn State.marked_before(self, key: RefundKey) -> Moment? { @undone_markings.row(key) }

// Whether no refund has gone out, or been set off, while its latecomer owes for that score.
spec fn State.is_valid(self) -> Bool {
  every key: RefundKey {
    (_, score_id, payer_id) = key
    if @payouts.row(key) is not none { @still_owed((payer_id, score_id)) == 0 }
  }
}

pub proof fn new_state_is_valid() { claim State {}.is_valid() }

// Whether the date is from the place's joining to today, as that's judged for a joining.
pub spec fn State.may_receive_on(self, key: PlaceKey, date: time.Date, now: Moment) -> Bool {
  (company_id, score_id) = key
  date.year >= 1900
    and date <= time.date(now + 14h)
    and @scores.row(score_id) is some(score)
    and score.ledger.places.first_where(it => it.company_id == company_id) is some(place)
    and place.joined <= date
}
