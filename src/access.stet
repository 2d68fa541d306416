// Who may see what. State's tables are private, so queries and mutations get their rows from these
// functions, and don't test the caller themselves.
part of state

// Who is asking. Only this module can make one, so a query can't ask as someone else.
pub check Viewer { pub readonly is_archivist: Bool, pub readonly company_id: Text? }

// An archivist never acts for a company, since they'd be accepting their own requests.
pub fn State.viewer(self, user: User) -> Viewer {
  is_archivist = user.role >= Role.archivist.rank()
  Viewer { is_archivist, company_id: if is_archivist { none } else { @managers.get(user.id) } }
}

pub fn Viewer.new(_archivist: Staff) -> Viewer { Viewer { is_archivist: true, company_id: none } }

fn Viewer.may_see_books_of(self, company_id: Str) -> Bool {
  @is_archivist or @company_id == company_id
}

fn Viewer.may_read(self, ledger: Ledger) -> Bool {
  @is_archivist or (@company_id is some(company_id) and ledger.has(company_id))
}

// Mail can be late, so this is asked as it's sent.
pub fn State.may_be_told_about(self, member: members.Member, company_id: Str) -> Bool {
  not member.invited
    and not member.disabled
    and (member.role >= Role.archivist.rank() or @managers.get(member.id) == company_id)
}

// ## Invitations

pub fn State.sender_id(self, _archivist: Staff, invitee_id: Str) -> Text? {
  @senders.get(invitee_id)?.id
}

// Those whose open invitation was last sent by this person.
pub fn State.invitee_ids(self, _archivist: Staff, sender_id: Str) -> List<Text> {
  @senders.all_with_key(it => it.sender, sender_id).keys()
}

// ## Companies

// A stranger gets the same answer as they would for a company that doesn't exist.
pub fn State.company(self, viewer: Viewer, id: Str) -> Company {
  if viewer.may_see_books_of(id) and @companies.get(id) is some(company) { return company }
  fail calls.not_found("There's no such company.")
}

pub fn State.company_name(self, _archivist: Staff, id: Str) -> Text { @name_of_company(id) }

fn State.name_of_company(self, id: Str) -> Text {
  @companies.get(id)?.name else panic("a company is never removed")
}

pub fn State.all_companies(self, _archivist: Staff) -> Map<Text, Company> {
  @companies.all().to_map()
}

pub fn State.manager_ids(self, _archivist: Staff, company_id: Str) -> List<Text> {
  @managers.all_with_key(it => it.company, company_id).keys()
}

pub fn State.company_managed_by(self, _archivist: Staff, user_id: Str) -> Company? {
  @companies.get(try @managers.get(user_id))
}

// ## Scores

// What every member may know about a score.
pub data Listing { details: ScoreDetails, cost: Cost, company_count: Int }

pub fn State.score_ids(self, _viewer: Viewer) -> List<Text> { @scores.all().keys() }

pub fn State.listing(self, _viewer: Viewer, score_id: Str) -> Listing {
  Score { details, ledger } = @score(score_id)
  Listing { details, cost: ledger.cost, company_count: ledger.places.size }
}

// Returns none unless the viewer is an archivist, or their company holds the score.
pub fn State.ledger(self, viewer: Viewer, score_id: Str) -> Ledger? {
  ledger = (try @scores.get(score_id)).ledger
  if viewer.may_read(ledger) { ledger } else { none }
}

// The id and name of each company that holds a score. It's empty if the viewer may not read the
// ledger, and is the only way for a manager to learn another company's name.
pub fn State.holder_names(self, viewer: Viewer, score_id: Str) -> List<(Text, Text)> {
  // `read` saves copying the ledger, with all of its refunds.
  ids = @scores.read(score_id, score => {
    if viewer.may_read(score.ledger) { score.ledger.places.map(it => it.company_id) } else { [] }
  })

  (ids else []).map(id => (id, @name_of_company(id)))
}

// The ids of the scores that the company holds.
pub fn State.held_score_ids(self, viewer: Viewer, company_id: Str) -> List<Text> {
  @score_ids(viewer).filter(id => @holds(viewer, company_id, id))
}

pub fn State.holds(self, viewer: Viewer, company_id: Str, score_id: Str) -> Bool {
  viewer.may_see_books_of(company_id)
    and @scores.read(score_id, score => score.ledger.has(company_id)) == true
}

pub fn State.place(self, viewer: Viewer, company_id: Str, score_id: Str) -> Place? {
  if viewer.may_see_books_of(company_id) { @find_place((company_id, score_id)) } else { none }
}

// Counts up as latecomers are recorded, on any score. Those that an older release saved have none.
pub fn State.joining_number(self, viewer: Viewer, company_id: Str, score_id: Str) -> Int? {
  if viewer.is_archivist { @joining_numbers.get((company_id, score_id)) } else { none }
}

// ## Requests
// A request tells what a company plans to stage, so no other company learns of it.

pub fn State.quote(self, viewer: Viewer, company_id: Str, score_id: Str) -> Quote? {
  if viewer.may_see_books_of(company_id) { @current_quote(company_id, score_id) } else { none }
}

pub fn State.request(self, viewer: Viewer, company_id: Str, score_id: Str) -> Request? {
  if viewer.may_see_books_of(company_id) { @requests.get((company_id, score_id)) } else { none }
}

// This takes no viewer, so package.stet lets only the mail queue call it.
pub fn State.progress_of(self, key: PlaceKey) -> Progress? {
  (company_id, score_id) = key
  (request, quote) = (try @requests.get(key), try @current_quote(company_id, score_id))
  if not request.is_open() { return none }
  Progress { price: quote.price, is_ready: request.quote == quote }
}

pub fn State.request_keys(self, viewer: Viewer) -> List<PlaceKey> {
  // A manager gets just their own company's, in order.
  claim if not viewer.is_archivist {
    result.strictly_sorted((a, b) => a < b) and every key: PlaceKey {
      (asker_id, _) = key
      result.has(key) == (viewer.company_id == asker_id and @requests.row(key) is not none)
    }
  }

  if viewer.is_archivist { return @requests.all().keys() }
  company_id = viewer.company_id else return []
  @requests.keys_in(:under(company_id))
}

// This goes by the change's own user, which is the one that the rules see.
pub fn State.check_acts_for(self, tx: saved_state.Tx, company_id: Str) {
  if tx.role >= Role.archivist.rank() or @managers.get(tx.user_id) != company_id {
    fail calls.forbidden("Only a company's own manager can do that.")
  }
}

// ## Receipts

pub fn State.bill(self, viewer: Viewer, key: PlaceKey) -> Bill? {
  (company_id, _) = key
  if viewer.may_see_books_of(company_id) { @bills.get(key) } else { none }
}

pub fn State.receipt(self, viewer: Viewer, key: ReceiptKey) -> Receipt? {
  (company_id, _, _) = key
  if viewer.may_see_books_of(company_id) { @find_receipt(key) } else { none }
}

// What a place still owes, or none if that's a secret from the viewer. Another holder of the score
// learns only what it knows already: that the first company owes nothing, and nor does a latecomer
// whose refund to it has stopped waiting.
pub fn State.owed_by(self, viewer: Viewer, key: PlaceKey) -> Cents? {
  // No latecomer is said to owe anything but what it does.
  claim if result is some(owed) and not @is_first(key) { owed == @still_owed(key) }

  (company_id, score_id) = key
  if viewer.may_see_books_of(company_id) { return some(@bills.get(key)?.owed() else 0) }

  own_id = try viewer.company_id
  is_known_clear = try @scores.read(score_id, score => {
    own = score.ledger.place_of(own_id) else return false
    has_refund = own.refunds.any(refund => refund.payer_id == company_id and refund.amount > 0)
    score.ledger.places[0].company_id == company_id or (has_refund and @is_paid_in_full(key))
  })

  if is_known_clear { 0 } else { none }
}

pub fn State.owed_in_all(self, _archivist: Staff, company_id: Str) -> Cents {
  @bills.all().under(company_id).values().sum(bill => bill.owed())
}

// The places that aren't fully paid.
pub fn State.open_bills(self, _archivist: Staff) -> List<(PlaceKey, Bill)> {
  @bills.all().to_list().filter(((_, bill)) => bill.owed() > 0)
}

// ## Payouts

// The latecomers that the company's refunds from this score are waiting for. It's all that the
// company may know of what they owe.
pub fn State.awaited_payers(self, viewer: Viewer, company_id: Str, score_id: Str) -> List<Text> {
  claim if @place(viewer, company_id, score_id) is some(own) {
    result
      == own.refunds
        .filter(refund => refund.amount > 0 and @still_owed((refund.payer_id, score_id)) != 0)
        .map(refund => refund.payer_id)
  }

  place = @place(viewer, company_id, score_id) else return []
  place.refunds
    .filter(refund => refund.amount > 0 and not @is_paid_in_full((refund.payer_id, score_id)))
    .map(refund => refund.payer_id)
}

pub fn State.payout(self, viewer: Viewer, key: RefundKey) -> Payout? {
  (company_id, _, _) = key
  if viewer.may_see_books_of(company_id) { @payouts.get(key) } else { none }
}

pub fn State.undone_marking(self, _archivist: Staff, key: RefundKey) -> Moment? {
  @undone_markings.get(key)
}
