// How an archivist enters a score, and corrects a mistake in one.
import calls { Edit }
import time
import server/backend { Staff, Tx }
import ../share/money
import ./dates
import ./notices
import ./rows
import ./state { State, Viewer }

pub type ScoreDetails = rows.ScoreDetails

// `company_id` is the first company, which paid the whole cost on `date`.
export mutation add(
  _: Staff,
  edit db: State,
  edit tx: Tx,
  details: ScoreDetails,
  cost: Text,
  company_id: Text,
  date: time.Date,
) -> Text {
  cents = money.read_cost(cost)
    else fail calls.invalid("Enter from $1 to $10,000,000, as in 48,000.00.", field: "cost")
  dates.check_has_come(date, tx.now)
  id = tx.new_id()
  db.add_score(id, details, cents, company_id, date)
  id
}

export mutation update(
  archivist: Staff,
  edit db: State,
  id: Text,
  change: Edit<ScoreDetails>,
) -> ScoreDetails {
  details = change.over(db.listing(Viewer(archivist), id).details)
  db.describe_score(id, details)
  details
}

// For a score that was entered with the wrong cost or company. It needs no `Seen`, since it's
// refused as soon as the ledger has changed at all.
export mutation delete(archivist: Staff, edit db: State, edit tx: Tx, id: Text) {
  notices.of_deletion(db, edit tx, archivist, id)
  db.delete_score(id)
}
