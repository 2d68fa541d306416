// The scores, as each member may see them.
import fields
import time
import server/backend { User }
import ../share/money { Cents }
import ./ledger { Ledger }
import ./rows { ScoreDetails }
import ./state { Listing, State, Viewer }

pub data Entry { key id: Text, details: ScoreDetails, cost: Cents, company_count: Int }

fn Entry.new(id: Str, listing: Listing) -> Entry {
  Entry { id, details: listing.details, cost: listing.cost, company_count: listing.company_count }
}

export query list(user: User, db: State) -> List<Entry> {
  db.listings(db.viewer(user)).map((id, listing) => Entry(id, listing))
}

// One line of a ledger. The first company's `position` is 1.
pub data Holder {
  key company_id: Text,
  position: Int,
  name: Text,
  is_own: Bool,
  weight: Int,
  joined: time.Date,
  paid: Cents,
  refunded: Cents,
  net_cost: Cents,
}

pub Holder is fields.Fields

// `holders` is empty for someone who may not read the ledger.
pub data ScorePage { entry: Entry, holders: List<Holder> = [] }

export query one(user: User, db: State, id: Text) -> ScorePage {
  viewer = db.viewer(user)
  entry = Entry(id, db.listing(viewer, id))
  ledger = db.ledger(viewer, id) else return ScorePage { entry }
  ScorePage { entry, holders: holders(db, viewer, ledger) }
}

fn holders(db: State, viewer: Viewer, ledger: Ledger) -> List<Holder> {
  var lines = List<Holder>()
  for i, place in ledger.places {
    lines.push(Holder {
      company_id: place.company_id,
      position: i + 1,
      name: db.name_of(place),
      is_own: viewer.company_id == place.company_id,
      weight: place.weight,
      joined: place.joined,
      paid: place.paid,
      refunded: place.refunded,
      net_cost: place.net_cost(),
    })
  }

  lines
}
