// For other modules' tests that call their code without a server.

pub fn empty_state() -> State { State {} }
pub fn archivists_view() -> Viewer { Viewer { is_archivist: true, company_id: none } }

// Leaves the joinings as a release that didn't number them would have saved them.
pub fn forget_joining_numbers(edit db: State) { db.joining_numbers = store.Table() }

// Leaves them as a release that had no receipts would have saved them.
pub fn forget_bills(edit db: State) { db.bills = store.Table() }
