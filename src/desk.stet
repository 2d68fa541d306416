// The whole archive at a glance, for the archivist's desk.
import time
import server/backend { Staff }
import ../share/money { Cents }
import ./state { State, Viewer }
import ./statement { Statement }

// A latecomer's joining.
pub data Arrival { score_id: Text, title: Text, company: Text, date: time.Date, price: Cents }

// `owed` is what's still to come in, and `held` is what has been received, less what has been paid
// out. `arrivals` has only the latest few, with the newest first.
pub data Summary {
  score_count: Int,
  owed: Cents,
  held: Cents,
  ready: Cents,
  arrivals: List<Arrival>,
}

const arrival_count = 5

export query summary(archivist: Staff, db: State) -> Summary {
  summarize(db, Viewer(archivist), db.all_companies(archivist).keys())
}

fn summarize(db: State, viewer: Viewer, company_ids: [Text]) -> Summary {
  statements = company_ids.map(id => Statement(db, viewer, id))
  owed = statements.sum(books => books.owed())
  ready = statements.sum(books => books.total_of(:ready))
  Summary {
    score_count: db.score_ids(viewer).size,
    owed,

    // The refunds add up to the latecomers' prices, so those that haven't gone are held or to come.
    held: ready + statements.sum(books => books.total_of(:waiting)) - owed,
    ready,
    arrivals: latest_arrivals(db, viewer),
  }
}

fn latest_arrivals(db: State, viewer: Viewer) -> List<Arrival> {
  var numbered = List<(Int, Arrival)>()
  for score_id in db.score_ids(viewer) {
    ledger = db.ledger(viewer, score_id) else continue
    title = db.listing(viewer, score_id).details.title
    for place in ledger.places[1..] {
      company = db.company(viewer, place.company_id).name

      // A joining that has no number was recorded before all those that do.
      number = db.joining_number(viewer, place.company_id, score_id) else 0
      arrival = Arrival { score_id, title, company, date: place.joined, price: place.price }
      numbered.push((number, arrival))
    }
  }

  numbered.sort_by(((number, arrival)) => (arrival.date, number))
  numbered.reverse()
  numbered.truncate(arrival_count)
  numbered.map(((_, arrival)) => arrival)
}
