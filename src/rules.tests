// These tests break each rule on purpose. The mutations never do, so nothing else would notice if a
// rule were weakened or removed.
import ./helpers { day }
import ./ledger { forge }

const aurora = Company { name: "Aurora", city: "", weight: 30 }

fn any_day() -> time.Date { time.date(Moment.epoch()) }

fn giselle() -> Score {
  Score {
    details: ScoreDetails { title: "Giselle", choreographer: "", notator: "", about: "" },
    ledger: Ledger(60_000_00, "aurora", 30, any_day()),
  }
}

// Aurora's net cost is $36,000, and Borealis's is $24,000.
fn shared_ledger() -> Ledger { giselle().ledger.with_newcomer("borealis", 20, any_day()) }

// Cygnet's request for the second place.
fn request_at(price: Int) -> Request {
  quote = Quote { position: 2, weight: 10, price }
  Request { quote, note: "", asked_by: "cy", asked_at: Moment.epoch() }
}

fn payout_by(user_id: Str) -> Payout { Payout { marked_by: user_id, marked_at: Moment.epoch() } }

fn starting_state() -> State {
  var state = State {}
  state.companies.insert("aurora", aurora)
  state.companies.insert("cygnet", Company { name: "Cygnet", city: "", weight: 10 })
  state.companies.insert("borealis", Company { name: "Borealis", city: "", weight: 20 })
  state.managers.insert("cy", "cygnet")
  state.requests.insert(("cygnet", "giselle"), request_at(15_000_00))
  state.payouts.insert(("aurora", "shared", "borealis"), payout_by("archivist"))
  state.scores.insert("giselle", giselle())
  state.scores.insert("shared", Score { ..giselle(), ledger: shared_ledger() })
  state.joining_numbers.insert(("borealis", "shared"), 1)
  state
}

// Returns the name of the rule that stops `user_id` from making this edit, or "" if none does. The
// user "archivist" has that role.
fn broken_rule(user_id: Str, make_edit: fn(edit State)) -> Text {
  broken_rule_from(starting_state(), user_id, make_edit)
}

fn broken_rule_from(before: State, user_id: Str, make_edit: fn(edit State)) -> Text {
  role = if user_id == "archivist" { Role.archivist } else { Role.member }
  var after = copy before, tx = saved_state.fake_tx(user_id, Moment.epoch(), role.rank())
  make_edit(edit after)
  saved_state.run_rules(before, after, edit tx)
  tx.broken_rule.map(rule => Text(rule.text())) else ""
}

test "only an archivist can set someone else's name" {
  expect broken_rule(each("ann", "archivist"), db => db.names.put("ann", "Ann")) == ""
  expect broken_rule("bo", db => db.names.put("ann", "Ann"))
    == "only an archivist can set someone else's name"
}

test "no invitation outlasts its sender's role or account" {
  var tx = saved_state.fake_tx("archivist", Moment.epoch(), 1), state = starting_state()
  ida = members.add_account(edit tx, "ida@example.com", members.no_password(), database)
  (sender, is_disabled, is_kept) = each(
    (Sender { id: ida.id, role: 0 }, false, true),
    (Sender { id: ida.id, role: 0 }, true, false),
    (Sender { id: ida.id, role: 1 }, false, false),
    (Sender { id: "nobody", role: 0 }, false, false),
  )

  if is_disabled {
    members.disable(edit tx, ida.id, members.allowed_by_app(), database)
  }

  state.senders.insert("eve", sender)
  saved_state.run_rules(state, state, edit tx)
  expect tx.broken_rule.map(rule => Text(rule.text()))
    == if is_kept { none } else { "no invitation outlasts its sender's role or account" }
}

test "an invitation names its last sender while it's open" {
  var tx = saved_state.fake_tx("archivist", Moment.epoch(), 1), before = starting_state()
  eve = members.add_account(edit tx, "eve@example.com", members.no_password(), database)
  before.senders.insert(eve.id, Sender { id: "ida", role: 5 })
  var after = copy before
  match each(0, 1, 2) {
    0 => after.forget_sender(eve.id)
    1 => after.senders.put(eve.id, Sender { id: "ben", role: 1 })
    else => after.record_sender(tx, "nobody")
  }

  saved_state.run_rules(before, after, edit tx)
  expect tx.broken_rule.map(rule => Text(rule.text()))
    == "an invitation names its last sender while it's open"
}

test "only an archivist keeps the books" {
  rule = "only an archivist keeps the books"
  lighter = Company { ..aurora, weight: 1 }
  expect broken_rule("archivist", db => db.companies.put("aurora", lighter)) == ""
  expect broken_rule("ann", db => db.companies.put("aurora", lighter)) == rule
  expect broken_rule("bo", db => db.managers.put("bo", "aurora")) == rule
  expect broken_rule("ann", db => db.scores.remove("giselle")) == rule
  expect broken_rule("ann", db => db.payouts.remove(("aurora", "shared", "borealis"))) == rule
  expect broken_rule("ann", db => db.joining_numbers.put(("cygnet", "shared"), 2)) == rule
}

test "no company takes another's name" {
  namesake = Company { ..aurora, name: "AURORA" }
  expect broken_rule("archivist", db => db.companies.put("aurora", namesake)) == ""
  id = each("cygnet", "new")
  expect broken_rule("archivist", db => db.companies.put(id, namesake))
    == "no company takes another's name"
}

// Saves a ledger as Cygnet's joining would, whatever is in it.
fn save_joining(edit db: State, score_id: Text, ledger: Ledger) {
  db.scores.put(score_id, Score { ..giselle(), ledger })
  db.joining_numbers.put(("cygnet", score_id), 2)
  db.bills.put(("cygnet", score_id), Bill { price: ledger.places[ledger.places.size - 1].price })
}

// Returns the rule that stops an archivist from saving this in place of `shared_ledger()`.
fn rule_against(ledger: Ledger) -> Text {
  broken_rule("archivist", db => save_joining(edit db, "shared", ledger))
}

test "companies join one at a time, and once each" {
  joined = shared_ledger().with_newcomer("cygnet", 10, any_day())
  expect rule_against(joined) == ""
  expect rule_against(joined.with_newcomer("delta", 10, any_day())) != ""
  expect rule_against(shared_ledger().with_newcomer("aurora", 30, any_day()))
    == "companies join one at a time, and once each"
}

test "the refunds equal the newcomer's payment" {
  // The net costs still add up, since the newcomer's payment is made to look smaller.
  var places = copy shared_ledger().with_newcomer("cygnet", 10, any_day()).places
  places[1] = Place { ..places[1], price: 20_000_00, refunds: [], refunded: 0 }
  expect rule_against(forge(60_000_00, places)) == "the refunds equal the newcomer's payment"
}

test "an earlier company's net cost never rises" {
  var places = copy shared_ledger().places
  places[1] = Place { ..places[1], weight: 19, price: 22_800_00 }
  places[0] = Place { ..places[0], weight: 31, price: 61_200_00 }
  expect rule_against(forge(60_000_00, places)) == "an earlier company's net cost never rises"
}

test "a cost, a price or a refund is never rewritten" {
  rule = "a cost, a price or a refund is never rewritten"
  var places = copy shared_ledger().places
  match each(0, 1, 2) {
    0 => places[1].company_id = "cygnet"
    1 => places[1].joined = time.date(Moment.epoch() + 48h)
    else => places[0].refunds[0].payer_id = "cygnet"
  }

  expect rule_against(forge(60_000_00, places)) == rule
  expect broken_rule("archivist", db => db.scores.remove("shared")) == rule
  expect broken_rule("archivist", db => db.delete_score("giselle") catch _ {}) == ""
}

test "only its manager makes or withdraws a company's request" {
  rule = "only its manager makes or withdraws a company's request"
  key: PlaceKey = ("cygnet", "giselle")
  reworded = Request { ..request_at(15_000_00), note: "Please." }
  expect broken_rule("cy", db => db.requests.put(key, reworded)) == ""
  expect broken_rule("cy", db => db.requests.remove(key)) == ""
  expect broken_rule(each("bo", "archivist"), db => db.requests.put(key, reworded)) == rule
  expect broken_rule(each("bo", "archivist"), db => db.requests.remove(key)) == rule

  declined = Request { ..request_at(15_000_00), refusal: "No." }
  expect broken_rule("archivist", db => db.requests.put(key, declined)) == ""
  expect broken_rule("bo", db => db.requests.put(key, declined)) == rule
}

test "declining only adds a reason to an open request" {
  rule = "declining only adds a reason to an open request"
  declined = Request { ..request_at(15_000_00), refusal: "No." }
  expect broken_rule("archivist", db => db.requests.put(("borealis", "giselle"), declined)) == rule

  forged = each(
    Request { ..request_at(14_999_99), refusal: "No." },
    Request { ..declined, note: "We can't pay." },
    Request { ..declined, asked_by: "bo" },
    Request { ..declined, asked_at: Moment.epoch() + 1h },
  )
  expect broken_rule("archivist", db => db.requests.put(("cygnet", "giselle"), forged)) == rule
}

test "a reason isn't reworded once the request has been declined" {
  key: PlaceKey = ("cygnet", "giselle")
  var before = starting_state()
  before.requests.put(key, Request { ..request_at(15_000_00), refusal: "No." })
  reworded = Request { ..request_at(15_000_00), refusal: "Never." }
  expect broken_rule_from(before, "archivist", db => db.requests.put(key, reworded))
    == "declining only adds a reason to an open request"
}

test "a request says truly who asked, and when" {
  forged = each(
    Request { ..request_at(15_000_00), asked_by: "bo" },
    Request { ..request_at(15_000_00), asked_at: Moment.epoch() - 1h },
  )
  expect broken_rule("cy", db => db.requests.put(("cygnet", "giselle"), forged))
    == "a request says truly who asked, and when"
}

test "a second manager may confirm a request's new price, but not reword it in the first's name" {
  key: PlaceKey = ("cygnet", "giselle")
  var before = starting_state()
  before.managers.insert("cleo", "cygnet")
  before.requests.put(key, request_at(16_000_00))
  confirmed = request_at(15_000_00)
  expect broken_rule_from(before, "cleo", db => db.requests.put(key, confirmed)) == ""
  reworded = Request { ..confirmed, note: "Please." }
  expect broken_rule_from(before, "cleo", db => db.requests.put(key, reworded))
    == "a request says truly who asked, and when"
}

test "a place is requested at the current price" {
  expect broken_rule("cy", db => db.requests.put(("cygnet", "giselle"), request_at(14_999_99)))
    == "a place is requested at the current price"
}

fn rule_against_joining(weight: Weight) -> Text {
  ledger = giselle().ledger.with_newcomer("cygnet", weight, any_day())
  broken_rule("archivist", db => {
    db.companies.put("cygnet", Company { name: "Cygnet", city: "", weight })
    save_joining(edit db, "giselle", ledger)
  })
}

test "a request is only accepted for the place and price that were agreed" {
  expect rule_against_joining(10) == ""
  expect rule_against_joining(11)
    == "a request is only accepted for the place and price that were agreed"
}

test "only a real refund is paid out, and only once" {
  key: RefundKey = each(
    ("aurora", "shared", "borealis"),
    ("borealis", "shared", "aurora"),
    ("aurora", "giselle", "borealis"),
  )
  expect broken_rule("archivist", db => db.payouts.put(key, payout_by("another")))
    == "only a real refund is paid out, and only once"
}

test "just the undone markings are remembered, for good" {
  rule = "just the undone markings are remembered, for good"
  (marked_at, other_time) = (Moment.epoch(), Moment.epoch() - 1h)
  var before = starting_state()
  before.undone_markings.put(auroras_refund, other_time)
  (remembered, broken): (Moment, Str) = each((marked_at, ""), (other_time, rule))
  expect broken_rule_from(before, "archivist", db => {
    db.payouts.remove(auroras_refund)
    db.undone_markings.put(auroras_refund, remembered)
  }) == broken

  expect broken_rule("archivist", db => db.payouts.remove(auroras_refund)) == rule
  expect broken_rule("archivist", db => db.undone_markings.put(auroras_refund, marked_at)) == rule
  expect broken_rule_from(before, "archivist", db => db.undone_markings.remove(auroras_refund))
    == rule
}

test "a joining leaves each company with its fair part" {
  rule = "a joining leaves each company with its fair part"
  expect rule_against(shared_ledger().with_newcomer("cygnet", 9, any_day())) == rule

  // Cygnet's fair part of $1 is 14 cents and Aurora's is 42, so Aurora mustn't keep the odd cent.
  start = Ledger(1_00, "aurora", 30, any_day()).with_newcomer("borealis", 30, any_day())
  var places = copy start.with_newcomer("cygnet", 10, any_day()).places
  places[0] = Place { ..places[0], price: 1_01 }
  places[2] = Place { ..places[2], price: 15 }
  uneven = Score { ..giselle(), ledger: forge(1_00, places) }
  expect broken_rule("archivist", db => db.scores.put("new", uneven)) == rule
}

test "no row is left pointing at a company or a score that has gone" {
  rule = "every manager's and place's company exists"
  expect broken_rule("archivist", db => db.companies.remove("aurora")) == rule
  expect broken_rule("archivist", db => db.managers.put("bo", "nobody")) == rule
  expect broken_rule("archivist", db => db.scores.remove("giselle"))
    == "every request's score exists"
}

test "a score begins with one company" {
  expect broken_rule("archivist", db => db.scores.put("new", giselle())) == ""
  shared = Score { ..giselle(), ledger: shared_ledger() }
  expect broken_rule("archivist", db => db.scores.put("new", shared))
    == "a score begins with one company"
}

// Cygnet has joined Aurora and Borealis. The amounts are right, but the refunds are recorded badly.
fn miswritten_joining(slip: Slip) -> Ledger {
  var places = copy shared_ledger().with_newcomer("cygnet", 10, any_day()).places
  nothing = Refund { payer_id: "cygnet", date: any_day(), amount: 0 }
  match slip {
    :wrong_payer => places[0].refunds[1].payer_id = "borealis"
    :wrong_date => places[1].refunds[0].date = time.date(Moment.epoch() + 48h)
    :second_refund => places[1].refunds.push(nothing)
    :newcomers_refund => places[2].refunds.push(nothing)
  }

  forge(60_000_00, places)
}

type Slip = wrong_payer | wrong_date | second_refund | newcomers_refund

test "a joining gives each earlier company one refund" {
  rule = "a joining gives each earlier company one refund"
  expect rule_against(miswritten_joining(each(Slip.all))) == rule

  // A refund of nothing upsets no sum, but could be marked as paid out.
  var places = copy shared_ledger().places
  places[0].refunds.push(Refund { payer_id: "cygnet", date: any_day(), amount: 0 })
  expect rule_against(forge(60_000_00, places)) == rule
}

test "a company has a refund from each later one" {
  expect has_refund_from_each_latecomer(shared_ledger().with_newcomer("cygnet", 10, any_day()))
  expect not has_refund_from_each_latecomer(miswritten_joining(each(Slip.all)))

  var places = copy giselle().ledger.places
  places[0].refunds.push(Refund { payer_id: "cygnet", date: any_day(), amount: 0 })
  refunded_at_once = Score { ..giselle(), ledger: forge(60_000_00, places) }
  expect broken_rule("archivist", db => db.scores.put("new", refunded_at_once))
    == "a company has a refund from each later one"
}

test "no company is in a ledger twice" {
  expect has_no_company_twice(shared_ledger())
  expect not has_no_company_twice(shared_ledger().with_newcomer("aurora", 30, any_day()))
}

// The time is midnight UTC at the start of 1970, which is also when Borealis joined.
fn rule_against_joining_on(date: Str) -> Text {
  rule_against(shared_ledger().with_newcomer("cygnet", 10, day(date)))
}

fn rule_against_beginning_on(date: Str) -> Text {
  score = Score { ..giselle(), ledger: Ledger(60_000_00, "aurora", 30, day(date)) }
  broken_rule("archivist", db => db.scores.put("new", score))
}

test "a ledger's dates are in order" {
  expect rule_against_joining_on("1970-01-01") == ""
  expect rule_against_joining_on("1969-12-31") == "a ledger's dates are in order"
}

test "a joining is dated from 1900 to today" {
  rule = "a joining is dated from 1900 to today"
  expect rule_against_joining_on("1970-01-02") == rule
  expect rule_against_beginning_on(each("1899-12-31", "1970-01-02")) == rule
  expect rule_against_beginning_on("1900-01-01") == ""
}

// Cygnet asked at midnight UTC at the start of 1970, when it was still 1969 further west.
fn rule_against_accepting_on(date: Str, refusal: Note? = none) -> Text {
  var before = starting_state()
  ledger = Ledger(60_000_00, "aurora", 30, day("1950-01-01"))
  before.scores.put("giselle", Score { ..giselle(), ledger })
  before.requests.put(("cygnet", "giselle"), Request { ..request_at(15_000_00), refusal })
  joined = ledger.with_newcomer("cygnet", 10, day(date))
  broken_rule_from(before, "archivist", db => save_joining(edit db, "giselle", joined))
}

test "no request is accepted with a date before it was made" {
  expect rule_against_accepting_on("1969-12-31") == ""
  expect rule_against_accepting_on("1969-12-30")
    == "no request is accepted with a date before it was made"
  expect rule_against_accepting_on("1969-12-30", refusal: "No.") == ""
}

test "a latecomer takes the next number, and keeps it" {
  rule = "a latecomer takes the next number, and keeps it"
  expect broken_rule("archivist", db => db.joining_numbers.put(("borealis", "shared"), 2)) == rule
  expect broken_rule("archivist", db => db.joining_numbers.remove(("borealis", "shared"))) == rule

  joined = Score { ..giselle(), ledger: shared_ledger().with_newcomer("cygnet", 10, any_day()) }
  wrong_number: Int? = each(none, some(1), some(3))
  broken = broken_rule("archivist", db => {
    db.scores.put("shared", joined)
    if wrong_number is some(number) { db.joining_numbers.put(("cygnet", "shared"), number) }
  })

  expect broken == rule
}

// ## Receipts

const borealis_place: PlaceKey = ("borealis", "shared")

fn receipt_of(amount: Amount, date: Str = "1970-01-01") -> Receipt {
  require amount > 0

  Receipt {
    amount,
    date: day(date),
    reference: "",
    recorded_by: "archivist",
    recorded_at: Moment.epoch(),
  }
}

fn bill_with(take receipts: List<Receipt>) -> Bill { Bill { price: 24_000_00, receipts } }

// Borealis has these receipts, and Aurora's refund from it isn't paid out.
fn billed_state(take receipts: List<Receipt>) -> State {
  var state = starting_state()
  state.payouts.remove(("aurora", "shared", "borealis"))
  state.bills.insert(borealis_place, bill_with(receipts))
  state
}

// Returns the rule that stops this from replacing a bill that has one receipt, of $6,000.
fn rule_against_bill(bill: Bill, user_id: Str = "archivist") -> Text {
  before = billed_state([receipt_of(6_000_00)])
  broken_rule_from(before, user_id, db => db.bills.put(borealis_place, bill))
}

test "only an archivist records a receipt" {
  bill = bill_with([receipt_of(6_000_00), receipt_of(1)])
  expect rule_against_bill(bill) == ""
  expect rule_against_bill(bill, user_id: "bo") == "only an archivist keeps the books"
}

test "a latecomer owes its price as it joins, and no other does" {
  rule = "a latecomer owes its price as it joins, and no other does"
  key: PlaceKey = each(("aurora", "giselle"), ("cygnet", "giselle"))
  expect broken_rule("archivist", db => db.bills.put(key, Bill { price: 1 })) == rule

  wrong_bill: Bill? = each(
    none,
    some(Bill { price: 9_999_99 }),
    some(Bill { price: 10_000_00, receipts: [receipt_of(1)] }),
  )

  broken = broken_rule("archivist", db => {
    save_joining(edit db, "shared", shared_ledger().with_newcomer("cygnet", 10, any_day()))
    db.bills.remove(("cygnet", "shared"))
    if wrong_bill is some(bill) { db.bills.put(("cygnet", "shared"), bill) }
  })

  expect broken == rule
}

test "a bill or a receipt is never edited or deleted" {
  rule = "a bill or a receipt is never edited or deleted"
  expect broken_rule_from(billed_state([]), "archivist", db => db.bills.remove(borealis_place))
    == rule

  edited = each(
    bill_with([]),
    bill_with([receipt_of(6_000_01)]),
    bill_with([Receipt { ..receipt_of(6_000_00), reference: "Check 101" }]),
    Bill { price: 6_000_00, receipts: [receipt_of(6_000_00)] },
  )
  expect rule_against_bill(edited) == rule
}

test "a receipt is dated from its joining to today" {
  receipt = receipt_of(1, date: each("1969-12-31", "1970-01-02"))
  expect rule_against_bill(bill_with([receipt_of(6_000_00), receipt]))
    == "a receipt is dated from its joining to today"
}

test "a refund is only paid out of a price that has come" {
  rule = "a refund is only paid out of a price that has come"
  (amount, broken): (Amount, Str) = each((24_000_00, ""), (23_999_99, rule))
  expect broken_rule_from(billed_state([receipt_of(amount)]), "archivist", db => {
    db.payouts.put(("aurora", "shared", "borealis"), payout_by("archivist"))
  }) == broken
}

fn voided(receipt: Receipt, reason: Note = "Bounced") -> Receipt {
  Receipt {
    ..receipt,
    voiding: Voiding { reason, voided_by: "archivist", voided_at: Moment.epoch() },
  }
}

test "a receipt is voided by an archivist, once, and for good" {
  receipt = receipt_of(6_000_00)
  expect rule_against_bill(bill_with([voided(receipt)])) == ""
  expect rule_against_bill(bill_with([voided(receipt)]), user_id: "bo")
    == "only an archivist keeps the books"

  bill = bill_with([each(copy receipt, voided(receipt, reason: "Lost"), voided(receipt_of(1)))])
  before = billed_state([voided(receipt)])
  expect broken_rule_from(before, "archivist", db => db.bills.put(borealis_place, bill))
    == "a bill or a receipt is never edited or deleted"
}

test "every saved payout's price has come" {
  (amount, is_funded): (Amount, Bool) = each((24_000_00, true), (23_999_99, false))
  var state = billed_state([receipt_of(amount)])
  state.payouts.insert(("aurora", "shared", "borealis"), payout_by("archivist"))
  expect state.has_funded_payouts() == is_funded and starting_state().has_funded_payouts()
}

test "a receipt isn't voided while a refund that it paid for is paid out" {
  var before = billed_state([receipt_of(24_000_00)])
  before.payouts.insert(("aurora", "shared", "borealis"), payout_by("archivist"))
  bill = bill_with([voided(receipt_of(24_000_00))])
  expect broken_rule_from(before, "archivist", db => db.bills.put(borealis_place, bill))
    == "a refund is only paid out of a price that has come"
}

// ## Setting off

const auroras_refund: RefundKey = ("aurora", "shared", "borealis")
const auroras_place: PlaceKey = ("aurora", "other")

// Aurora's refund of $24,000 is ready. It and Cygnet each have a bill for another score.
fn state_to_set_off() -> State {
  var state = billed_state([receipt_of(24_000_00)])
  ledger = Ledger(100_000_00, "borealis", 20, any_day()).with_newcomer("aurora", 30, any_day())
  state.scores.insert("other", Score {
    ..giselle(),
    ledger: ledger.with_newcomer("cygnet", 10, any_day()),
  })

  state.bills.insert(auroras_place, Bill { price: 60_000_00 })
  state.bills.insert(("cygnet", "other"), Bill { price: 60_000_00 })
  state
}

fn save_receipt(edit db: State, place: PlaceKey, receipt: Receipt) {
  db.bills.put(place, Bill {
    price: 60_000_00,
    receipts: [Receipt { ..receipt, set_off: auroras_refund }],
  })
}

fn save_set_off(edit db: State, place: PlaceKey, receipt: Receipt) {
  save_receipt(edit db, place, receipt)
  (company_id, score_id) = place
  db.payouts.put(auroras_refund, Payout {
    ..payout_by("archivist"),
    receipt: (company_id, score_id, 0),
  })
}

test "a refund is set off just while its receipt stands" {
  rule = "a refund is set off just while its receipt stands"
  (place, receipt, broken): (PlaceKey, Receipt, Str) = each(
    (auroras_place, receipt_of(24_000_00), ""),
    (auroras_place, receipt_of(24_000_01), rule),
    (auroras_place, voided(receipt_of(24_000_00)), rule),
    (("cygnet", "other"), receipt_of(24_000_00), rule),
  )

  var before = state_to_set_off()
  expect broken_rule_from(before, "archivist", db => save_set_off(edit db, place, receipt))
    == broken

  save_set_off(edit before, auroras_place, receipt_of(24_000_00))
  expect broken_rule_from(before, "archivist", db => db.payouts.remove(auroras_refund)) == rule
}

test "such a receipt stands just while its refund is set off" {
  rule = "such a receipt stands just while its refund is set off"
  receipt = receipt_of(24_000_00)
  var before = state_to_set_off()
  expect broken_rule_from(before, "archivist", db => save_receipt(edit db, auroras_place, receipt))
    == rule

  save_set_off(edit before, auroras_place, receipt)
  expect broken_rule_from(before, "archivist", db => {
    save_receipt(edit db, auroras_place, voided(receipt))
  }) == rule
}

test "no setting off is dated before its latecomer had paid" {
  rule = "no setting off is dated before its latecomer had paid"
  later = receipt_of(12_000_00, date: "1970-01-02")
  (receipts, broken): (List<Receipt>, Str) = each(
    ([later, receipt_of(12_000_00)], rule),
    ([receipt_of(12_000_00), later], rule),
    ([receipt_of(24_000_00), voided(later)], ""),
  )

  var before = state_to_set_off()
  before.bills.put(borealis_place, bill_with(receipts))
  expect broken_rule_from(before, "archivist", db => {
    save_set_off(edit db, auroras_place, receipt_of(24_000_00))
  }) == broken
}
