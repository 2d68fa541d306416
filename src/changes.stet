// The ways to change State's tables. Each refuses, in a person's words, what would break a rule,
// before it writes anything. A call that's wrong in several ways gets the first refusal, so their
// order shows.
part of state

// ## Invitations

pub fn State.record_sender(edit self, tx: saved_state.Tx, invitee_id: Str) {
  @senders.put(invitee_id, Sender { id: tx.user_id, role: tx.role })
}

// For an invitation that has been accepted or deleted.
pub fn State.forget_sender(edit self, invitee_id: Str) { @senders.remove(invitee_id) }

// ## Companies

pub fn State.put_company(edit self, id: Str, take company: Company) {
  namesakes = @companies.all_with_key(it => it.name, company.name_key()).keys()
  if namesakes.any(other_id => other_id != id) {
    fail calls.invalid("There's already a company with that name.", field: "name")
  }

  @companies.put(id, company)
}

pub fn State.appoint_manager(edit self, user_id: Str, company_id: Str) {
  if not @companies.has(company_id) { fail calls.not_found("There's no such company.") }
  if @managers.get(user_id) is some(current) and current != company_id {
    fail calls.invalid("They already manage another company. Remove them from that one first.")
  }

  @managers.put(user_id, company_id)
}

pub fn State.remove_manager(edit self, user_id: Str) { @managers.remove(user_id) }

// ## Scores

pub fn State.add_score(
  edit self,
  id: Str,
  details: ScoreDetails,
  cost: Cost,
  company_id: Str,
  date: time.Date,
) {
  company = @companies.get(company_id)
    else fail calls.invalid("Choose one of the companies.", field: "company_id")
  @scores.insert(id, Score { details, ledger: Ledger(cost, company_id, company.weight, date) })
}

pub fn State.describe_score(edit self, id: Str, details: ScoreDetails) {
  @scores.put(id, Score { ..@score(id), details })
}

pub fn State.delete_score(edit self, id: Str) {
  if @score(id).ledger.places.size > 1 {
    fail calls.invalid("A latecomer has joined this score, so it can no longer be deleted.")
  }

  @remove_requests_for(id)
  @scores.remove(id)
}

fn State.remove_requests_for(edit self, score_id: Str) {
  claim every key: PlaceKey {
    (_, wanted_id) = key
    @requests.row(key) == if wanted_id == score_id { none } else { (old @requests).row(key) }
  }

  claim @requests.count_by(it => it.score, Text(score_id)) == 0

  keys = @requests.all_with_key(it => it.score, score_id).keys()
  prove every key: PlaceKey {
    (_, wanted_id) = key
    keys.has(key) == (wanted_id == score_id and @requests.row(key) is not none)
  }

  for done, key in keys {
    invariant every other: PlaceKey {
      @requests.row(other)
        == if keys[..done].has(other) { none } else { (old @requests).row(other) }
    }

    @requests.remove(key)
  }
}

// ## Requests

// Makes a request at today's price, in place of any that was declined.
pub fn State.open_request(edit self, tx: saved_state.Tx, key: PlaceKey, note: Note) {
  quote = @quote_to_agree_to(tx, key)
  if @find_open_request(key) is not none {
    fail calls.invalid("Your company has already requested a place in this score.")
  }

  @requests.put(key, Request { quote, note, asked_by: tx.user_id, asked_at: tx.now })
}

// Agrees to today's price. The request keeps its date, and so its turn on the archivist's desk.
pub fn State.renew_request(edit self, tx: saved_state.Tx, key: PlaceKey) {
  quote = @quote_to_agree_to(tx, key)
  @requests.put(key, Request { ..@request_still_open(key), quote })
}

pub fn State.withdraw_request(edit self, tx: saved_state.Tx, key: PlaceKey) {
  (company_id, _) = key
  @check_acts_for(tx, company_id)
  @requests.remove(key)
}

pub fn State.decline_request(edit self, key: PlaceKey, reason: Note) {
  @requests.put(key, Request { ..@request_still_open(key), refusal: reason })
}

pub fn State.quote_to_agree_to(self, tx: saved_state.Tx, key: PlaceKey) -> Quote {
  (company_id, score_id) = key
  @check_acts_for(tx, company_id)
  _ = @score(score_id)
  @current_quote(company_id, score_id)
    else fail calls.invalid("Your company already holds this score.")
}

fn State.request_still_open(self, key: PlaceKey) -> Request {
  @find_open_request(key) else fail calls.invalid("That request is no longer open.")
}

fn State.find_open_request(self, key: PlaceKey) -> Request? {
  request = try @requests.get(key)
  if request.is_open() { request } else { none }
}

// ## Joining

// If the company has asked for a place, this accepts its request.
pub fn State.add_place(edit self, tx: saved_state.Tx, key: PlaceKey, date: time.Date) {
  (company_id, score_id) = key
  (Score { details, ledger }, company) = @allowed_joining(key, date, tx.now)
  @requests.remove(key)
  joined = ledger.with_newcomer(company_id, company.weight, date)
  @scores.put(score_id, Score { details, ledger: joined })
  @joining_numbers.insert(key, @joining_numbers.size() + 1)
  if @payouts.count_by(it => it.payer, key) > 0 { panic("a newcomer's refunds are all new") }
  @bills.insert(key, Bill { price: joined.places[ledger.places.size].price })
}

// Returns the score and the company, or fails unless the one may join the other on that date. A
// joining is dated from the score's last one, and from the company's open request, to today.
fn State.allowed_joining(self, key: PlaceKey, date: time.Date, now: Moment) -> (Score, Company) {
  (company_id, score_id) = key
  request = @find_open_request(key)
  if request is some(open) and date < dates.earliest_day_at(open.asked_at) {
    earliest = max(dates.earliest_day_at(open.asked_at), @score(score_id).ledger.last_joined())
    fail dates.too_early("the request was made", earliest)
  }

  dates.check_has_come(date, now)
  score = @score(score_id)
  company = @companies.get(company_id) else fail calls.not_found("There's no such company.")
  if score.ledger.has(company_id) {
    fail calls.invalid("{company.name} already holds this score.")
  }

  if date < score.ledger.last_joined() {
    message = "Companies join in order, and the last one joined on {score.ledger.last_joined()}."
    fail calls.invalid(message, field: "date")
  }

  if request is some(open) and open.quote != score.ledger.quote_for(company.weight) {
    fail calls.invalid("{company.name} has been quoted again, and has to confirm the new price.")
  }

  (score, company)
}

// ## Receipts

// A receipt is for no more than is owed, and is dated from its place's joining to today.
pub fn State.add_receipt(
  edit self,
  tx: saved_state.Tx,
  key: PlaceKey,
  amount: Amount,
  date: time.Date,
  reference: ShortText,
) {
  dates.check_has_come(date, tx.now)
  place = @find_place(key) else fail calls.not_found("That company doesn't hold that score.")
  bill = @bills.get(key) else Bill { price: 0 }
  if bill.owed() == 0 { fail calls.invalid("Nothing is owed for that score.") }
  if amount == 0 or amount > bill.owed() {
    message = "Enter from $0.01 to the {dollars(bill.owed())} that's still owed."
    fail calls.invalid(message, field: "amount")
  }

  if date < place.joined {
    fail calls.invalid("That's before the company joined, on {place.joined}.", field: "date")
  }

  receipt = Receipt { amount, date, reference, recorded_by: tx.user_id, recorded_at: tx.now }
  @bills.put(key, bill.with_receipt(receipt))
}

// If it set a refund off, that refund is ready again.
pub fn State.void_receipt(edit self, tx: saved_state.Tx, key: ReceiptKey, reason: Note) {
  (_, _, position) = key
  place = receipts_place(key)
  var bill = @bills.get(place) else fail calls.not_found("There's no such receipt.")
  receipt = copy bill.receipts.get(position) else fail calls.not_found("There's no such receipt.")
  if receipt.voiding is not none { fail calls.invalid("That receipt is already void.") }
  @check_none_paid_out(place)

  voiding = Voiding { reason, voided_by: tx.user_id, voided_at: tx.now }
  bill.receipts[position] = Receipt { ..receipt, voiding }
  @bills.put(place, bill)
  if receipt.set_off is some(refund) {
    if @payouts.get(refund)?.receipt != key { panic("a setting off has both of its halves") }
    @payouts.remove(refund)
  }
}

fn State.check_none_paid_out(self, payer: PlaceKey) {
  if @payouts.count_by(it => it.payer, payer) == 0 { return }
  keys = @payouts.all_with_key(it => it.payer, payer).keys()
  earners = keys.map(((earner_id, _, _)) => @name_of_company(earner_id)).join(", ")
  (payer_id, score_id) = payer
  joining = "{@name_of_company(payer_id)}'s joining {@score(score_id).details.title}"
  fail calls.invalid("First undo the refunds from {joining} that are paid out, to {earners}.")
}

// ## Payouts

pub fn State.add_payout(edit self, tx: saved_state.Tx, key: RefundKey) {
  _ = @ready_amount(key)
  @payouts.insert(key, Payout { marked_by: tx.user_id, marked_at: tx.now })
}

// Pays a refund out by taking it off what its company owes for a place.
pub fn State.set_off(
  edit self,
  tx: saved_state.Tx,
  key: RefundKey,
  place: PlaceKey,
  date: time.Date,
  reference: ShortText,
) {
  (earner_id, _, _) = key
  (company_id, score_id) = place
  if earner_id != company_id { fail calls.invalid("That refund is another company's.") }
  amount = @ready_amount(key)
  bill = @bills.get(place) else Bill { price: 0 }
  if amount > bill.owed() {
    fail calls.invalid("That refund is more than the {dollars(bill.owed())} that's still owed.")
  }

  @check_set_off_date(key, place, date, tx.now)
  receipt = Receipt {
    amount,
    date,
    reference,
    recorded_by: tx.user_id,
    recorded_at: tx.now,
    set_off: key,
  }

  @bills.put(place, bill.with_receipt(receipt))
  receipt_key: ReceiptKey = (company_id, score_id, bill.receipts.size)
  @payouts.insert(key, Payout { marked_by: tx.user_id, marked_at: tx.now, receipt: receipt_key })
}

// A setting off is dated from its place's joining, and from the day that the refund's latecomer had
// paid in full, to today.
fn State.check_set_off_date(self, key: RefundKey, place: PlaceKey, date: time.Date, now: Moment) {
  (_, _, payer_id) = key
  paid_on = @last_paid_on(payers_place(key))
  joined = @find_place(place)?.joined else panic("a bill is for a place")
  if date < max(paid_on, joined) {
    if paid_on < joined { fail dates.too_early("the company joined", joined) }
    fail dates.too_early("{@name_of_company(payer_id)} had paid in full", paid_on)
  }

  dates.check_has_come(date, now)
}

// Fails unless the refund is ready.
fn State.ready_amount(self, key: RefundKey) -> Amount {
  (company_id, score_id, payer_id) = key

  // A refund of nothing isn't listed, so its payout couldn't be undone to let a receipt be voided.
  amount = @refund_amount(key) else 0
  if not @has_refund(company_id, score_id, payer_id) or amount == 0 {
    fail calls.not_found("There's no such refund.")
  }

  if @payouts.get(key) is some(payout) {
    if payout.receipt is not none { fail calls.invalid("That refund has already been set off.") }
    fail calls.invalid("Someone has already marked that as paid. Check that it isn't sent twice.")
  }

  if not @is_paid_in_full(payers_place(key)) {
    payer = @name_of_company(payer_id)
    fail calls.invalid("Nothing was marked, since a refund is waiting for {payer} to pay in full.")
  }

  amount
}

// If the refund was set off, this voids its receipt too. Otherwise it may really have been sent.
pub fn State.remove_payout(edit self, tx: saved_state.Tx, key: RefundKey) {
  payout = @payouts.get(key) else return
  match payout.receipt {
    some(receipt) => @void_receipt(tx, receipt, "The setting off was undone.")
    none => @undone_markings.put(key, payout.marked_at)
  }

  @payouts.remove(key)
}
