// The ways to change State's tables. Each refuses, in a person's words, what would break a rule.
part of state

// ## Companies

pub fn State.put_company(edit self, id: Str, take company: Company) {
  if @companies.find(it => it.name, company.name_key()) is some((other_id, _)) and other_id != id {
    fail calls.invalid("There's already a company with that name.", field: "name")
  }

  @companies.put(id, company)
}

pub fn State.appoint_manager(edit self, user_id: Str, company_id: Str) {
  if not @companies.has(company_id) { fail calls.not_found("There's no such company.") }
  if @managers.get(user_id) is some(current) and current != company_id {
    fail calls.invalid("They already manage another company. Remove them from that one first.")
  }

  @managers.put(user_id, company_id)
}

pub fn State.remove_manager(edit self, user_id: Str) { @managers.remove(user_id) }

// ## Scores

pub fn State.add_score(
  edit self,
  id: Str,
  details: ScoreDetails,
  cost: Cost,
  company_id: Str,
  date: time.Date,
) {
  company = @companies.get(company_id)
    else fail calls.invalid("Choose one of the companies.", field: "company_id")
  @scores.insert(id, Score { details, ledger: Ledger(cost, company_id, company.weight, date) })
}

pub fn State.describe_score(edit self, id: Str, details: ScoreDetails) {
  @scores.put(id, Score { ..@score(id), details })
}

pub fn State.delete_score(edit self, id: Str) {
  if @score(id).ledger.places.size > 1 {
    fail calls.invalid("A latecomer has paid for this score, so it can no longer be deleted.")
  }

  @scores.remove(id)
}

// ## Joining

pub fn State.add_place(edit self, score_id: Str, company_id: Str, date: time.Date) {
  Score { details, ledger } = @score(score_id)
  company = @companies.get(company_id) else fail calls.not_found("There's no such company.")
  if ledger.has(company_id) {
    fail calls.invalid("{company.name} already holds this score.")
  }

  if ledger.places.last() is some(last) and date < last.joined {
    message = "Companies join in order, and the last one joined on {last.joined}."
    fail calls.invalid(message, field: "date")
  }

  joined = ledger.with_newcomer(company_id, company.weight, date)
  @scores.put(score_id, Score { details, ledger: joined })
}
