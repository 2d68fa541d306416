// The ways to change State's tables. Each refuses, in a person's words, what would break a rule.
part of state

// ## Companies

pub fn State.put_company(edit self, id: Str, take company: Company) {
  if @companies.find(it => it.name, company.name_key()) is some((other_id, _)) and other_id != id {
    fail calls.invalid("There's already a company with that name.", field: "name")
  }

  @companies.put(id, company)
}
