// A company's request for a place, from asking to an answer. Accepting one is in places.stet.
import calls { Seen }
import server/backend { Staff, Tx, User }
import ../share/money { dollars }
import ./account
import ./ledger { Quote }
import ./notices
import ./rows { Note, PlaceKey, Request }
import ./state { State, Viewer }

// A company's price as of now. A ledger only grows, so the quote's position stands for all of it.
pub data Offer { company_id: Text, score_id: Text, quote: Quote }

pub fn Offer.key(self) -> PlaceKey { (@company_id, @score_id) }

// Tells a request from any that the company makes for the same score later.
pub data RequestId { company_id: Text, score_id: Text, asked_at: Moment }

// A request is `requoted` while its offer isn't the one that its manager agreed to.
pub type Stage = ready | requoted | declined(reason: Text)

pub data ShownRequest {
  key id: RequestId,
  company: Text,
  title: Text,
  asked_by: Text,
  note: Text,
  agreed: Quote,
  offer: Offer,
  stage: Stage,
}

// Returns none if the company already holds the score.
pub fn find_offer(db: State, viewer: Viewer, company_id: Str, score_id: Str) -> Offer? {
  Offer { company_id, score_id, quote: try db.quote(viewer, company_id, score_id) }
}

pub fn find(db: State, viewer: Viewer, company_id: Str, score_id: Str) -> ShownRequest? {
  claim succeeds

  request = try db.request(viewer, company_id, score_id)
  offer = try find_offer(db, viewer, company_id, score_id)
  ShownRequest {
    id: RequestId { company_id, score_id, asked_at: request.asked_at },
    company: db.company(viewer, company_id).name,
    title: db.listing(viewer, score_id).details.title,
    asked_by: account.name_of(db, request.asked_by),
    note: request.note,
    agreed: request.quote,
    stage: match request.refusal {
      some(reason) => :declined(reason)
      none => if request.quote == offer.quote { :ready } else { :requoted }
    },
    offer,
  }
}

// A manager gets their own company's, and an archivist gets everyone's. The oldest comes first.
export query list(user: User, db: State) -> List<ShownRequest> {
  claim succeeds

  viewer = db.viewer(user)
  found =
    db.request_keys(viewer).map(((company_id, score_id)) => find(db, viewer, company_id, score_id))
  found.filter_map(request => request).sorted_by(request => request.id.asked_at)
}

export mutation ask(user: User, edit db: State, edit tx: Tx, seen: Seen<Offer>, note: Note) {
  spec key = seen.value.key()
  spec quote = seen.value.quote
  claim succeeds == old (may_agree(db, tx, seen.value) and not db.has_open_request(key))

  // It's saved at the price that was on the screen.
  claim if succeeds {
    db.saved_request(key) == Request { quote, note, asked_by: old tx.user_id, asked_at: old tx.now }
  }

  check_still_offered(db, tx, seen)
  db.open_request(tx, seen.value.key(), note)
  notices.of_request(db, edit tx, user, seen.value)
}

// Agrees to the new price of a request that has been quoted again.
export mutation confirm(user: User, edit db: State, edit tx: Tx, seen: Seen<Offer>) {
  spec key = seen.value.key()
  spec quote = seen.value.quote
  claim succeeds == old (may_agree(db, tx, seen.value) and db.has_open_request(key))

  // The request takes the price that was on the screen, and is otherwise as it was.
  claim if succeeds {
    (old db).saved_request(key) is some(earlier)
      and db.saved_request(key) == Request { ..earlier, quote }
  }

  check_still_offered(db, tx, seen)
  Offer { company_id, score_id, quote: offered } = seen.value
  is_news = db.request(db.viewer(user), company_id, score_id)?.quote != offered
  db.renew_request(tx, seen.value.key())
  if is_news { notices.of_request(db, edit tx, user, seen.value) }
}

// Whether the caller manages the company, and the offer is still the current one.
spec fn may_agree(db: State, tx: Tx, offer: Offer) -> Bool {
  db.is_managed_by(offer.company_id, tx) and db.offers(offer.key(), offer.quote)
}

fn check_still_offered(db: State, tx: Tx, seen: Seen<Offer>) {
  offer = Offer { ..seen.value, quote: db.quote_to_agree_to(tx, seen.value.key()) }
  message = "You've been quoted again, and the price is now {dollars(offer.quote.price)}."
  seen.check_unchanged(offer, message: message)
}

// This also clears away a request that was declined.
export mutation withdraw(user: User, edit db: State, edit tx: Tx, id: RequestId) {
  db.check_acts_for(tx, id.company_id)
  check_exists(db, db.viewer(user), id)
  db.withdraw_request(tx, (id.company_id, id.score_id))
}

pub type Reason = Note where not it.is_blank(), "Tell them why."

export mutation decline(
  archivist: Staff,
  edit db: State,
  edit tx: Tx,
  id: RequestId,
  reason: Reason,
) {
  check_exists(db, Viewer(archivist), id)
  db.decline_request((id.company_id, id.score_id), reason)
  notices.of_refusal(db, edit tx, archivist, id, reason)
}

fn check_exists(db: State, viewer: Viewer, id: RequestId) {
  if db.request(viewer, id.company_id, id.score_id)?.asked_at != id.asked_at {
    fail calls.invalid("That request has already been accepted or withdrawn.")
  }
}
