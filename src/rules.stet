// The rules that every change has to follow, whichever mutation, job or sign-up made it. A change
// that breaks one saves nothing, and `proved require` has `stet prove` show that none can.
part of state

pub State is saved_state.Stored {
  keeps_members = true
  keeps_jobs = true
  staff_role = Role.archivist.rank()  // The lowest rank for an export that takes `Staff`.

  fn rules(before: State, after: State, edit tx: saved_state.Tx) {
    // A new table won't compile until it's listed here.
    State { names, companies, managers, scores } = after
    is_archivist = tx.role >= Role.archivist.rank()

    only_own_name = names.all_changes(before.names, (member_id, _, _) => member_id == tx.user_id)
    tx.guard_rule("only an archivist can set someone else's name", only_own_name or is_archivist)

    books_are_untouched = companies.all_changes(before.companies, (_, _, _) => false)
      and managers.all_changes(before.managers, (_, _, _) => false)
      and scores.all_changes(before.scores, (_, _, _) => false)
    kept_books =
      tx.keeps_rule("only an archivist keeps the books", is_archivist or books_are_untouched)
    proved require kept_books
  }
}
