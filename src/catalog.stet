// The scores, as each member may see them.
import fields
import time
import server/backend { User }
import ../share/money { Cents, Cost }
import ../share/shares { Weight }
import ./ledger { Ledger, Place }
import ./requests
import ./requests { Offer, ShownRequest }
import ./rows { ScoreDetails }
import ./state { Listing, State, Viewer }

// Where the viewer's company stands with a score. Someone who has no company is an `onlooker`.
pub type Standing = onlooker | holding(net_cost: Cents) | offered(Offer) | requested(ShownRequest)

pub data Entry {
  key id: Text,
  details: ScoreDetails,
  cost: Cost,
  company_count: Int,
  standing: Standing,
}

pub fn Entry.new(db: State, viewer: Viewer, id: Str) -> Entry {
  Listing { details, cost, company_count } = db.listing(viewer, id)
  Entry { id, details, cost, company_count, standing: standing(db, viewer, id) }
}

fn standing(db: State, viewer: Viewer, score_id: Str) -> Standing {
  company_id = viewer.company_id else return :onlooker
  if db.ledger(viewer, score_id) is some(ledger) and ledger.place_of(company_id) is some(place) {
    return :holding(place.net_cost())
  }

  if requests.find(db, viewer, company_id, score_id) is some(request) { return :requested(request) }
  :offered(requests.find_offer(db, viewer, company_id, score_id) else panic("it has no place"))
}

export query list(user: User, db: State) -> List<Entry> {
  claim succeeds

  viewer = db.viewer(user)
  db.score_ids(viewer).map(id => Entry(db, viewer, id))
}

// One line of a ledger. The first company's `position` is 1. `owed` is none if the viewer may not
// know it.
pub data Holder {
  key company_id: Text,
  position: Int,
  name: Text,
  is_own: Bool,
  weight: Weight,
  joined: time.Date,
  price: Cents,
  owed: Cents?,
  refunded: Cents,
  net_cost: Cents,
}

pub Holder is fields.Fields

// `history` has the companies' net costs as they stood after each joining. It and `holders` are
// empty for someone who may not read the ledger.
pub data ScorePage { entry: Entry, holders: List<Holder> = [], history: List<List<Cents>> = [] }

export query one(user: User, db: State, id: Text) -> ScorePage {
  claim if succeeds and db.ledger(db.viewer(user), id) is some(saved) {
    result.holders.size == saved.places.size and every i, place in saved.places {
      is_true_line(db, db.viewer(user), id, saved.places[0].company_id, place, result.holders[i])
    }
  }

  viewer = db.viewer(user)
  entry = Entry(db, viewer, id)
  ledger = db.ledger(viewer, id) else return ScorePage { entry }
  names = db.holder_names(viewer, id)
  owed = owed_by_holders(db, viewer, id, ledger)
  ScorePage { entry, holders: holders(viewer, ledger, names, owed), history: history(ledger) }
}

// A line's price, refunds and net cost come from its place alone, whatever has been received. An
// archivist and the company's own manager are told just what it owes, and nobody else of any debt.
// Nor is anyone told that a latecomer has paid when it hasn't.
spec fn is_true_line(
  db: State,
  viewer: Viewer,
  score_id: Text,
  first_id: Text,
  place: Place,
  line: Holder,
) -> Bool {
  owed = db.still_owed((place.company_id, score_id))
  line.company_id == place.company_id
    and line.price == place.price
    and line.refunded == place.refunded
    and line.net_cost == place.price - place.refunded
    and if viewer.is_archivist or viewer.company_id == place.company_id {
      line.owed == owed
    } else {
      line.owed is none or (line.owed == 0 and (owed == 0 or place.company_id == first_id))
    }
}

pub fn owed_by_holders(db: State, viewer: Viewer, score_id: Text, ledger: Ledger) -> List<Cents?> {
  ledger.places.map(place => db.owed_by(viewer, (place.company_id, score_id)))
}

fn holders(viewer: Viewer, ledger: Ledger, names: [(Text, Text)], owed: [Cents?]) -> List<Holder> {
  var lines = List<Holder>()
  for i, place in ledger.places {
    (_, name) = names[i]
    lines.push(Holder {
      company_id: place.company_id,
      position: i + 1,
      name,
      is_own: viewer.company_id == place.company_id,
      weight: place.weight,
      joined: place.joined,
      price: place.price,
      owed: owed[i],
      refunded: place.refunded,
      net_cost: place.net_cost(),
    })
  }

  lines
}

fn history(ledger: Ledger) -> List<List<Cents>> {
  var stages = List<List<Cents>>(), net_costs = List<Cents>()
  for newest, newcomer in ledger.places {
    // A company has a refund from each one after it, in the order that they joined.
    for i in 0..newest {
      net_costs[i] -= ledger.places[i].refunds[newest - i - 1].amount
    }

    net_costs.push(newcomer.price)
    stages.push(net_costs)
  }

  stages
}
