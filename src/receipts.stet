// The money that comes from latecomers. The app moves none, so an archivist records what has come.
import calls { Seen }
import fields
import text_search
import time
import extra/data_table { Query, ServerPage }
import server/backend { Staff, Tx }
import ../share/money
import ../share/money { Cents }
import ./notices
import ./payouts { has_true_warnings, offered_refunds, OfferedRefund }
import ./requests { Reason }
import ./rows { PlaceKey, ShortText }
import ./state { State, Viewer }
import ./statement { ReceiptId, ReceiptLine, RefundId, Statement }

// What a company still owes for one score, which is what a receipt is entered against.
pub data Balance { company_id: Text, score_id: Text, owed: Cents, revision: Int }

pub fn Balance.key(self) -> PlaceKey { (@company_id, @score_id) }

fn Balance.new(db: State, viewer: Viewer, key: PlaceKey) -> Balance {
  (company_id, score_id) = key
  bill = db.bill(viewer, key)
  Balance { company_id, score_id, owed: bill?.owed() else 0, revision: bill?.revision() else 0 }
}

// A place that isn't fully paid.
pub data OpenPlace {
  company_id: Text,
  score_id: Text,
  company: Text,
  title: Text,
  joined: time.Date,
  price: Cents,
  received: Cents,
  owed: Cents,
}

pub OpenPlace is fields.Fields

// The oldest joining comes first, and within a date, the first that was recorded.
export query list(archivist: Staff, db: State, query: Query) -> ServerPage<OpenPlace> {
  (viewer, words) = (Viewer(archivist), query.search_words())
  var numbered = List<(Int, OpenPlace)>()
  for ((company_id, score_id), bill) in db.open_bills(archivist) {
    company = db.company_name(archivist, company_id)
    title = db.listing(viewer, score_id).details.title
    if not words.all(word => text_search.contains("{company} {title}", word)) { continue }

    place = db.place(viewer, company_id, score_id) else panic("a bill is for a place")
    number = db.joining_number(viewer, company_id, score_id) else panic("it came with the bill")
    numbered.push(
      (
        number,
        OpenPlace {
          company_id,
          score_id,
          company,
          title,
          joined: place.joined,
          price: bill.price,
          received: bill.price - bill.owed(),
          owed: bill.owed(),
        },
      )
    )
  }

  numbered.sort_by(((number, place)) => (place.joined, number))
  query.page_of(numbered.map(((_, place)) => place))
}

pub data PlacePage {
  company: Text,
  title: Text,
  joined: time.Date,
  price: Cents,
  balance: Balance,
  receipts: List<ReceiptLine>,
  ready_refunds: List<OfferedRefund>,
}

export query of_place(archivist: Staff, db: State, company_id: Text, score_id: Text) -> PlacePage {
  claim if succeeds { has_true_warnings(db, result.ready_refunds) }

  viewer = Viewer(archivist)
  place = db.place(viewer, company_id, score_id)
    else fail calls.not_found("That company doesn't hold that score.")
  books = Statement(db, viewer, company_id)
  PlacePage {
    company: books.company,
    title: db.listing(viewer, score_id).details.title,
    joined: place.joined,
    price: place.price,
    balance: Balance(db, viewer, (company_id, score_id)),
    receipts: books.receipts.filter(receipt => receipt.id.score_id == score_id),
    ready_refunds: offered_refunds(db, archivist, books),
  }
}

export mutation record(
  archivist: Staff,
  edit db: State,
  edit tx: Tx,
  seen: Seen<Balance>,
  amount: Text,
  date: time.Date,
  reference: ShortText,
) {
  spec key = seen.value.key()
  spec typed = money.read_amount(amount) else 0
  claim succeeds
    == old (Balance(db, Viewer(archivist), key) == seen.value
      and 0 < typed <= db.still_owed(key)
      and db.may_receive_on(key, date, tx.now))

  // The screen showed what was owed, and that has fallen by just the amount.
  claim if succeeds {
    (old db).still_owed(key) == seen.value.owed and db.still_owed(key) == seen.value.owed - typed
  }

  check_still_owed(db, archivist, seen)
  cents = money.read_amount(amount)
    else fail calls.invalid("Enter up to what's still owed, as in 6,000.00.", field: "amount")
  db.add_receipt(tx, seen.value.key(), cents, date, reference)
  notices.of_receipt(db, edit tx, archivist, seen.value.key())
}

// Sets one of the company's ready refunds, from any score, against the place that was seen.
export mutation set_off(
  archivist: Staff,
  edit db: State,
  edit tx: Tx,
  seen: Seen<Balance>,
  refund: RefundId,
  date: time.Date,
  reference: ShortText,
) {
  claim if succeeds { (old db).still_owed(seen.value.key()) == seen.value.owed }

  check_still_owed(db, archivist, seen)
  db.set_off(tx, refund.key(), seen.value.key(), date, reference)
  notices.of_receipt(db, edit tx, archivist, seen.value.key())
}

// A receipt never changes but by being voided, so this needs no `Seen`.
export mutation void(archivist: Staff, edit db: State, edit tx: Tx, id: ReceiptId, reason: Reason) {
  db.void_receipt(tx, id.key(), reason)
  notices.of_voiding(db, edit tx, archivist, id.key())
}

// This keeps two people from entering one check twice.
fn check_still_owed(db: State, archivist: Staff, seen: Seen<Balance>) {
  balance = Balance(db, Viewer(archivist), seen.value.key())
  message = "What's owed has changed since you saw it. Check that this isn't already entered."
  seen.check_unchanged(balance, message: message)
}
