// The whole archive at a glance, for the archivist's desk.
import time
import server/backend { Staff }
import ../share/money { Cents }
import ./state { State, Viewer }
import ./statement { Statement }

// A latecomer's joining.
pub data Arrival { score_id: Text, title: Text, company: Text, date: time.Date, paid: Cents }

// `arrivals` has only the latest few, with the newest first.
pub data Summary { score_count: Int, repaid: Cents, owed: Cents, arrivals: List<Arrival> }

const arrival_count = 5

export query summary(archivist: Staff, db: State) -> Summary {
  viewer = Viewer(archivist)
  company_ids = db.all_companies(archivist).keys()
  refunds = company_ids.flat_map(id => Statement(db, viewer, id).refunds)
  Summary {
    score_count: db.score_ids(viewer).size,
    repaid: refunds.sum(refund => refund.amount),
    owed: refunds.filter(refund => refund.paid_out is none).sum(refund => refund.amount),
    arrivals: latest_arrivals(db, viewer),
  }
}

fn latest_arrivals(db: State, viewer: Viewer) -> List<Arrival> {
  var numbered = List<(Int, Arrival)>()
  for score_id in db.score_ids(viewer) {
    ledger = db.ledger(viewer, score_id) else continue
    title = db.listing(viewer, score_id).details.title
    for place in ledger.places[1..] {
      company = db.company(viewer, place.company_id).name

      // A joining that has no number was recorded before all those that do.
      number = db.joining_number(viewer, place.company_id, score_id) else 0
      arrival = Arrival { score_id, title, company, date: place.joined, paid: place.paid }
      numbered.push((number, arrival))
    }
  }

  numbered.sort_by(((number, arrival)) => (arrival.date, number))
  numbered.reverse()
  numbered.truncate(arrival_count)
  numbered.map(((_, arrival)) => arrival)
}
