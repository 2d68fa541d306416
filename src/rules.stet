// The rules that every change has to follow, whichever mutation, job or sign-up made it. A change
// that breaks one saves nothing, and `proved require` has `stet prove` show that none can.
part of state

pub State is saved_state.Stored {
  keeps_members = true
  keeps_jobs = true
  staff_role = Role.archivist.rank()  // The lowest rank for an export that takes `Staff`.

  fn rules(before: State, after: State, edit tx: saved_state.Tx) {
    // A new table won't compile until it's listed here.
    // See check_requests.
    State {
      names,
      senders,
      companies,
      managers,
      scores,
      payouts,
      undone_markings,
      joining_numbers,
      bills,
      requests: _,
    } = after

    is_archivist = tx.role >= Role.archivist.rank()

    only_own_name = names.all_changes(before.names, (member_id, _, _) => member_id == tx.user_id)
    kept_names =
      tx.keeps_rule("only an archivist can set someone else's name", only_own_name or is_archivist)
    proved require kept_names

    senders_are_true = senders.all_changes(before.senders, (invitee_id, _, sender) => {
      is_open = tx.members.get(invitee_id)?.invited == true
      sender == if is_open { Sender { id: tx.user_id, role: tx.role } } else { none }
    })

    tx.guard_rule("an invitation names its last sender while it's open", senders_are_true)

    // A rule can't tell which accounts have changed, so this looks at every open invitation.
    senders_stand = senders.all().values().all(sender => {
      tx.members.get(sender.id) is some(member)
        and not member.disabled
        and member.role >= sender.role
    })

    tx.guard_rule("no invitation outlasts its sender's role or account", senders_stand)

    books_are_untouched = companies.all_changes(before.companies, (_, _, _) => false)
      and managers.all_changes(before.managers, (_, _, _) => false)
      and scores.all_changes(before.scores, (_, _, _) => false)
      and payouts.all_changes(before.payouts, (_, _, _) => false)
      and joining_numbers.all_changes(before.joining_numbers, (_, _, _) => false)
      and bills.all_changes(before.bills, (_, _, _) => false)
    kept_books =
      tx.keeps_rule("only an archivist keeps the books", is_archivist or books_are_untouched)
    proved require kept_books

    names_differ = companies.all_new_values(
      before.companies,
      company => company.name_key(),
      name => companies.count_by(it => it.name, name) == 1,
    )
    tx.guard_rule("no company takes another's name", names_differ)

    is_earned = payouts.all_changes(before.payouts, (key, old_payout, new_payout) => {
      (company_id, score_id, payer_id) = key
      new_payout is none
        or (old_payout is none and after.has_refund(company_id, score_id, payer_id))
    })

    kept_payouts = tx.keeps_rule("only a real refund is paid out, and only once", is_earned)
    proved require kept_payouts

    is_remembered = payouts.all_changes(before.payouts, (key, old_payout, _) => {
      marked_at = undone_marking(old_payout, payouts.get(key)) else return true
      undone_markings.get(key) == marked_at
    })
      and undone_markings.all_changes(before.undone_markings, (key, _, marked_at) => {
        marked_at is not none
          and marked_at == undone_marking(before.payouts.get(key), payouts.get(key))
      })

    kept_markings =
      tx.keeps_rule("just the undone markings are remembered, for good", is_remembered)
    proved require kept_markings

    check_amounts(before, after, edit tx)
    check_history(before, after, edit tx)
    check_requests(before, after, edit tx)
    check_receipts(before, after, edit tx)
    check_set_offs(before, after, edit tx)
  }

  // These are also tested on the rows that a new release starts with.
  fn invariants(before: State, after: State, edit checks: saved_state.Checks) {
    State { companies, managers, scores, requests, .. } = after

    companies_exist = companies.all_changes(before.companies, (id, _, _) => companies.has(id))
      and managers.all_new_values(before.managers, id => id, id => companies.has(id))
      and all_ledgers(before, after, ledger => {
        ledger.places.all(place => companies.has(place.company_id))
      })

    kept_companies =
      checks.keeps_rule("every manager's and place's company exists", companies_exist)
    proved require kept_companies

    // A request is tested when it's added, and after that when a score is removed.
    scores_exist = requests.all_changes(before.requests, (key, old_request, request) => {
      (_, score_id) = key
      request is none or scores.has(score_id) or old_request is not none
    })
      and scores.all_changes(before.scores, (id, _, _) => {
        scores.has(id) or requests.count_by(it => it.score, id) == 0
      })

    kept_scores = checks.keeps_rule("every request's score exists", scores_exist)
    proved require kept_scores

    // The chart's history and the payouts' keys rely on these two.
    refunds_line_up = all_ledgers(before, after, has_refund_from_each_latecomer)
    kept_refunds = checks.keeps_rule("a company has a refund from each later one", refunds_line_up)
    proved require kept_refunds

    once_each = all_ledgers(before, after, has_no_company_twice)
    kept_once_each = checks.keeps_rule("no company is in a ledger twice", once_each)
    proved require kept_once_each

    in_order = all_ledgers(before, after, has_dates_in_order)
    kept_order = checks.keeps_rule("a ledger's dates are in order", in_order)
    proved require kept_order

    // This can be broken by paying a refund out, or by making its latecomer owe.
    is_funded = after.payouts.all_changes(before.payouts, (key, _, payout) => {
      (_, score_id, payer_id) = key
      payout is none or after.is_paid_in_full((payer_id, score_id))
    })
      and after.bills.all_changes(before.bills, (key, _, _) => {
        has_begun_to_owe = before.is_paid_in_full(key) and not after.is_paid_in_full(key)
        not has_begun_to_owe or after.payouts.count_by(it => it.payer, key) == 0
      })

    kept_funds = checks.keeps_rule("a refund is only paid out of a price that has come", is_funded)
    proved require kept_funds

    // This says the same of the rows that a release starts with, in a form that the prover follows.
    starts_funded = before.payouts.size() > 0 or after.has_funded_payouts()
    checks.guard_rule("every saved payout's price has come", starts_funded)
    proved require if before.is_valid() and checks.have_passed() { after.is_valid() }
  }
}

// When a refund was marked as paid, if this change undoes that. A setting off sent no money.
fn undone_marking(was: Payout?, now: Payout?) -> Moment? {
  payout = try was
  if now is none and payout.receipt is none { payout.marked_at } else { none }
}
