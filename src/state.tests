// For other modules' tests that call their code without a server.
import ./helpers { day, titled }

pub fn empty_state() -> State { State {} }
pub fn archivists_view() -> Viewer { Viewer { is_archivist: true, company_id: none } }

pub fn archivists_tx() -> saved_state.Tx {
  now = time.parse("2027-03-10T15:00:00Z") else panic("that's a time")
  saved_state.fake_tx("archivist", now, Role.archivist.rank())
}

// Leaves the joinings as a release that didn't number them would have saved them.
pub fn forget_joining_numbers(edit db: State) { db.joining_numbers = store.Table() }

// Leaves them as a release that had no receipts would have saved them.
pub fn forget_bills(edit db: State) { db.bills = store.Table() }

// Alder paid $60,000 for Giselle, and a release that had no receipts saved Birch's joining. Cedar
// hasn't joined. Each company's id is its name.
pub fn older_archive() -> State {
  var db = State {}
  companies: [(rows.Name, Weight)] = [("Alder", 30), ("Birch", 10), ("Cedar", 20)]
  for (name, weight) in companies { db.put_company(name, Company { name, city: "", weight }) }
  db.add_score("giselle", titled("Giselle"), 60_000_00, "Alder", day("2020-01-01"))
  db.add_place(archivists_tx(), ("Birch", "giselle"), day("2027-02-01"))
  forget_bills(edit db)
  db
}
