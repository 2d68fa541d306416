// The money that comes from latecomers. The app moves none, so an archivist records what has come.
import calls { Seen }
import time
import server/backend { Staff, Tx }
import ../share/money
import ../share/money { Cents }
import ./dates
import ./notices
import ./rows { PlaceKey, ShortText }
import ./state { State, Viewer }

// What a company still owes for one score, which is what a receipt is entered against.
pub data Balance { company_id: Text, score_id: Text, owed: Cents, revision: Int }

pub fn Balance.key(self) -> PlaceKey { (@company_id, @score_id) }

fn Balance.new(db: State, viewer: Viewer, key: PlaceKey) -> Balance {
  bill = db.bill(viewer, key)
  Balance {
    company_id: key.0,
    score_id: key.1,
    owed: bill?.owed() else 0,
    revision: bill?.revision() else 0,
  }
}

pub data PlacePage { company: Text, title: Text, joined: time.Date, price: Cents, balance: Balance }

export query of_place(archivist: Staff, db: State, company_id: Text, score_id: Text) -> PlacePage {
  viewer = Viewer(archivist)
  place = db.place(viewer, company_id, score_id)
    else fail calls.not_found("That company doesn't hold that score.")
  PlacePage {
    company: db.company_name(archivist, company_id),
    title: db.listing(viewer, score_id).details.title,
    joined: place.joined,
    price: place.paid,
    balance: Balance(db, viewer, (company_id, score_id)),
  }
}

export mutation record(
  archivist: Staff,
  edit db: State,
  edit tx: Tx,
  seen: Seen<Balance>,
  amount: Text,
  date: time.Date,
  reference: ShortText,
) {
  check_still_owed(db, archivist, seen)
  cents = money.read_amount(amount)
    else fail calls.invalid("Enter up to what's still owed, as in 6,000.00.", field: "amount")
  dates.check_has_come(date, tx.now)
  db.add_receipt(tx, seen.value.key(), cents, date, reference)
  notices.of_receipt(db, edit tx, archivist, seen.value.key())
}

// This keeps two people from entering one check twice.
fn check_still_owed(db: State, archivist: Staff, seen: Seen<Balance>) {
  balance = Balance(db, Viewer(archivist), seen.value.key())
  message = "What's owed has changed since you saw it. Check that this isn't already entered."
  seen.check_unchanged(balance, message: message)
}
