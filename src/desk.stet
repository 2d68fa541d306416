// The whole archive at a glance, for the archivist's desk.
import time
import server/backend { Staff }
import ../share/money { Cents }
import ./state { State, Viewer }
import ./statement { Statement }

// A latecomer's joining.
pub data Arrival { score_id: Text, title: Text, company: Text, date: time.Date, paid: Cents }

// `arrivals` has only the latest few, with the newest first.
pub data Summary { score_count: Int, repaid: Cents, owed: Cents, arrivals: List<Arrival> }

const arrival_count = 5

export query summary(archivist: Staff, db: State) -> Summary {
  viewer = Viewer(archivist)
  company_ids = db.all_companies(archivist).keys()
  refunds = company_ids.flat_map(id => Statement(db, viewer, id).refunds)
  Summary {
    score_count: db.score_ids(viewer).size,
    repaid: refunds.sum(refund => refund.amount),
    owed: refunds.filter(refund => refund.paid_out is none).sum(refund => refund.amount),
    arrivals: latest_arrivals(db, archivist),
  }
}

fn latest_arrivals(db: State, archivist: Staff) -> List<Arrival> {
  viewer = Viewer(archivist)
  var arrivals = List<Arrival>()
  for score_id in db.score_ids(viewer) {
    ledger = db.ledger(viewer, score_id) else continue
    title = db.listing(viewer, score_id).details.title
    for place in ledger.places[1..] {
      company = db.company_name(archivist, place.company_id)
      arrivals.push(Arrival { score_id, title, company, date: place.joined, paid: place.paid })
    }
  }

  arrivals.sort_by(arrival => arrival.date)
  arrivals.reverse()
  arrivals.truncate(arrival_count)
  arrivals
}
