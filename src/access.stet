// Who may see what. State's tables are private, so queries and mutations get their rows from these
// functions, and don't test the caller themselves.
part of state

// ## Companies

pub fn State.all_companies(self, _archivist: Staff) -> Map<Text, Company> {
  @companies.all().to_map()
}
