// What has to be true of the register of companies.
part of state

fn check_company_names(before: State, after: State, edit tx: saved_state.Tx) {
  names_differ = after.companies.all_new_values(
    before.companies,
    company => company.name_key(),
    name => after.companies.count_by(it => it.name, name) == 1,
  )
  tx.guard_rule("no company takes another's name", names_differ)
}

fn check_companies_exist(before: State, after: State, edit checks: saved_state.Checks) {
  State { companies, managers, .. } = after

  companies_exist = companies.all_changes(before.companies, (id, _, _) => companies.has(id))
    and managers.all_new_values(before.managers, id => id, id => companies.has(id))
    and all_ledgers(before, after, ledger => {
      ledger.places.all(place => companies.has(place.company_id))
    })

  kept_companies = checks.keeps_rule("every manager's and place's company exists", companies_exist)
  proved require kept_companies
}
