// The rules that every change has to follow, whichever mutation, job or sign-up made it. A change
// that breaks one saves nothing, and `proved require` has `stet prove` show that none can. Each
// subject's rules are in a file of their own.
part of state

pub State is saved_state.Stored {
  keeps_members = true
  keeps_jobs = true
  staff_role = Role.archivist.rank()  // The lowest rank for an export that takes `Staff`.

  fn rules(before: State, after: State, edit tx: saved_state.Tx) {
    // The `proved require` lines of the checks below only reach each change while this function has
    // one of its own.
    may_change = tx.role >= Role.archivist.rank() or are_books_untouched(before, after)
    kept_books = tx.keeps_rule("only an archivist keeps the books", may_change)
    proved require kept_books

    // people_rules.stet
    check_names(before, after, edit tx)
    check_invitations(before, after, edit tx)

    // company_rules.stet
    check_company_names(before, after, edit tx)

    // ledger_rules.stet
    check_amounts(before, after, edit tx)
    check_history(before, after, edit tx)
    check_joining_dates(before, after, edit tx)
    check_joining_numbers(before, after, edit tx)

    // request_rules.stet
    check_requests(before, after, edit tx)
    check_acceptances(before, after, edit tx)

    // receipt_rules.stet
    check_receipts(before, after, edit tx)

    // payout_rules.stet
    check_payouts(before, after, edit tx)
    check_set_offs(before, after, edit tx)
  }

  // These are also tested on the rows that a new release starts with.
  fn invariants(before: State, after: State, edit checks: saved_state.Checks) {
    check_companies_exist(before, after, edit checks)
    check_requested_scores_exist(before, after, edit checks)
    check_ledgers_are_sound(before, after, edit checks)
    check_payouts_are_funded(before, after, edit checks)
    proved require if before.is_valid() and checks.have_passed() { after.is_valid() }
  }
}

fn are_books_untouched(before: State, after: State) -> Bool {
  // A new table won't compile until it's listed here, so say who may change it.
  State {
    companies,
    managers,
    scores,
    payouts,
    joining_numbers,
    bills,
    names: _,            // Each person sets their own.
    senders: _,          // An invitee's goes when they accept.
    requests: _,         // A company's managers make and withdraw its own.
    undone_markings: _,  // These only change with a payout.
  } = after

  companies.all_changes(before.companies, (_, _, _) => false)
    and managers.all_changes(before.managers, (_, _, _) => false)
    and scores.all_changes(before.scores, (_, _, _) => false)
    and payouts.all_changes(before.payouts, (_, _, _) => false)
    and joining_numbers.all_changes(before.joining_numbers, (_, _, _) => false)
    and bills.all_changes(before.bills, (_, _, _) => false)
}
