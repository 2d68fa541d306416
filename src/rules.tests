// These tests break each rule on purpose. The mutations never do, so nothing else would notice if a
// rule were weakened or removed.

const aurora = Company { name: "Aurora", city: "", weight: 30 }

fn any_day() -> time.Date { time.date(Moment.epoch()) }

fn giselle() -> Score {
  Score {
    details: ScoreDetails { title: "Giselle", choreographer: "", notator: "", about: "" },
    ledger: Ledger(60_000_00, "aurora", 30, any_day()),
  }
}

fn starting_state() -> State {
  var state = State {}
  state.companies.insert("aurora", aurora)
  state.scores.insert("giselle", giselle())
  state
}

// Returns the name of the rule that stops `user_id` from making this edit, or "" if none does. The
// user "archivist" has that role.
fn broken_rule(user_id: Str, make_edit: fn(edit State)) -> Text {
  role = if user_id == "archivist" { Role.archivist } else { Role.member }
  before = starting_state()
  var after = copy before, tx = saved_state.fake_tx(user_id, Moment.epoch(), role.rank())
  make_edit(edit after)
  saved_state.run_rules(before, after, edit tx)
  tx.broken_rule.map(rule => Text(rule.text())) else ""
}

test "only an archivist can set someone else's name" {
  expect broken_rule(each("ann", "archivist"), db => db.names.put("ann", "Ann")) == ""
  expect broken_rule("bo", db => db.names.put("ann", "Ann"))
    == "only an archivist can set someone else's name"
}

test "only an archivist keeps the books" {
  rule = "only an archivist keeps the books"
  lighter = Company { ..aurora, weight: 1 }
  expect broken_rule("archivist", db => db.companies.put("aurora", lighter)) == ""
  expect broken_rule("ann", db => db.companies.put("aurora", lighter)) == rule
  expect broken_rule("bo", db => db.managers.put("bo", "aurora")) == rule
  expect broken_rule("ann", db => db.scores.remove("giselle")) == rule
}
