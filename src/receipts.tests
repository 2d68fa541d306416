import tasks
import test_tabs { BrowserTab, css }
import server/scenarios { TestClient, checkpoint, wait }
import ./account { signed_in }
import ./companies { CompanyDetails }
import ./desk
import ./helpers { add_company, add_manager, add_score, day, mails_to, set_off_rows, wait_until }
import ./main { play }
import ./payouts
import ./people { invited }
import ./places { Archive }
import ./statement { RefundId, RefundLine }

with scenarios

// It's 2027-03-10, and nothing has come. Alder paid $60,000 for Giselle. Birch owes $15,000, all of
// which is Alder's refund. Cedar owes $20,000, of which Alder gets $15,000 and Birch $5,000.
pub data Grove { archivist: TestClient, alder: Text, birch: Text, cedar: Text, giselle: Text }

pub fn Grove.new() -> Grove {
  wait_until("2027-03-10T15:00:00Z")
  archivist = signed_in("admin")
  alder = add_company(archivist, "Alder", 30)
  grove = Grove {
    birch: add_company(archivist, "Birch", 10),
    cedar: add_company(archivist, "Cedar", 20),
    giselle: add_score(archivist, "Giselle", "60,000", alder, paid_on: "2020-01-01"),
    archivist,
    alder,
  }

  grove.archive().join(grove.giselle, grove.birch, date: "2027-02-01")
  grove.archive().join(grove.giselle, grove.cedar, date: "2027-02-10")
  grove
}

pub fn Grove.archive(self) -> Archive {
  Archive { archivist: @archivist, alder: @alder, birch: @birch, cedar: @cedar, giselle: @giselle }
}

// What the archivist's screen would now show for the company's place in Giselle.
pub fn Grove.shown(self, company_id: Text) -> Seen<Balance> {
  Seen.of(@archivist.send(Server.receipts.of_place(company_id, @giselle)).balance)
}

pub fn Grove.owed(self, company_id: Text) -> Cents { @shown(company_id).value.owed }

pub fn Grove.receive(
  self,
  company_id: Text,
  amount: Text,
  date: Str = "2027-03-10",
  reference: ShortText = "",
) {
  @archivist.send(Server.receipts.record(@shown(company_id), amount, day(date), reference))
}

pub fn Grove.refund(self, company_id: Text, payer_id: Text) -> RefundId {
  RefundId { company_id, score_id: @giselle, payer_id }
}

pub fn Grove.mark_paid(self, company_id: Text, payer_id: Text) {
  @archivist.send(Server.payouts.mark_paid([@refund(company_id, payer_id)]))
}

// Sets the company's refund against its own place in Giselle.
pub fn Grove.set_off(self, company_id: Text, payer_id: Text, date: Str = "2027-03-10") {
  refund = @refund(company_id, payer_id)
  @archivist.send(Server.receipts.set_off(@shown(company_id), refund, day(date), ""))
}

pub fn Grove.void(self, company_id: Text, position: Size) {
  id = ReceiptId { company_id, score_id: @giselle, position }
  @archivist.send(Server.receipts.void(id, "Check bounced"))
}

pub fn Grove.books(self, company_id: Text) -> Statement {
  @archivist.send(Server.statement.of_company(company_id))
}

pub fn Grove.line(self, company_id: Text, payer_id: Text) -> RefundLine {
  id = @refund(company_id, payer_id)
  copy @books(company_id).refunds.first_where(it => it.id == id) else panic("it isn't listed")
}

pub fn Grove.undo(self, company_id: Text, payer_id: Text) {
  line = @line(company_id, payer_id)
  @archivist.send(
    Server.payouts.mark_owed(line.id, line.status.marked_at() else panic("it's still owed"))
  )
}

// What's still to come in, held, and ready to pay out, in whole dollars.
pub fn Grove.desk(self) -> (Int, Int, Int) {
  summary = @archivist.send(Server.desk.summary())
  expect [summary.owed, summary.held, summary.ready].all(cents => cents % 100 == 0)
  (summary.owed / 100, summary.held / 100, summary.ready / 100)
}

test "a latecomer owes its price, and a score's first company can't be given a receipt" {
  play(() => {
    grove = Grove()
    expect grove.owed(grove.birch) == 15_000_00 and grove.owed(grove.cedar) == 20_000_00
    expect grove.owed(grove.alder) == 0
    expect grove.receive(grove.alder, "0.01") fails e
      and e.message == "Nothing is owed for that score."
  })
}

test "a receipt is from a cent to what's owed, and from the joining's day to today" {
  play(() => {
    grove = Grove()
    grove.receive(grove.birch, "6,000.00", date: "2027-02-15")
    for amount in ["9,000.01", "0.00", "-1", "", "10,000,000.01"] {
      expect grove.receive(grove.birch, amount) fails e and e.field == "amount"
    }

    // The 11th has come further east, so it's the page that refuses that.
    for date in ["2027-01-31", "2027-03-12"] {
      expect grove.receive(grove.birch, "1", date: date) fails e and e.field == "date"
    }

    expect grove.owed(grove.birch) == 9_000_00
    grove.receive(grove.birch, "0.01", date: "2027-02-01")
    grove.receive(grove.birch, "8,999.99", date: "2027-03-11")
    expect grove.owed(grove.birch) == 0 and grove.owed(grove.cedar) == 20_000_00
    expect grove.receive(grove.birch, "0.01") fails e and e.kind is :invalid
  })
}

test "a receipt that's wrong in two ways is refused for the first" {
  play(() => {
    grove = Grove()
    too_much = "Enter from $0.01 to the $15,000.00 that's still owed."
    refusals: [(Text, Str, Str)] = [
      ("15.000", "2027-03-10", "Enter up to what's still owed, as in 6,000.00."),
      ("15.000", "2027-03-12", "Enter up to what's still owed, as in 6,000.00."),
      ("15,000.01", "2027-03-12", "That date hasn't come yet."),
      ("15,000.01", "1899-12-31", "Check the year of that date."),
      ("15,000.01", "2027-03-10", too_much),
      ("15,000.01", "2027-01-31", too_much),
      ("100.00", "2027-01-31", "That's before the company joined, on 2027-02-01."),
    ]

    for (amount, date, refusal) in refusals {
      expect grove.receive(grove.birch, amount, date: date) fails e and e.message == refusal
    }
  })
}

test "a receipt is mailed to its company's managers alone, with what's then owed" {
  play(() => {
    grove = Grove()
    for (name, id) in [("al", grove.alder), ("bi", grove.birch), ("ce", grove.cedar)] {
      _ = add_manager(grove.archivist, name, id)
    }

    since = checkpoint()
    grove.receive(grove.birch, "6,000", date: "2027-02-15")
    wait(1m)
    expect mails_to("bi", since)
      == ["We received $6,000.00 for Giselle on 2027-02-15. After that, you owe $9,000.00 for it."]
    for name in ["al", "ce", "admin"] { expect mails_to(name, since) == [] }
  })
}

test "of two archivists who enter one check at the same moment, the second is refused" {
  play(() => {
    simulate(only: [], () => {
      grove = Grove()
      receipt = Server.receipts.record(grove.shown(grove.birch), "6,000", day("2027-03-10"), "")
      replies = tasks.map_index(2, _ => grove.archivist.post_call(receipt))
      expect replies.count(reply => reply.status() == 200) == 1
      expect replies.count(reply => reply.contains("has changed since you saw it")) == 1
      expect grove.owed(grove.birch) == 9_000_00
    })
  })
}

test "a receipt is saved once, even if the server crashes or its disk fails" {
  play(() => {
    grove = Grove()
    same_call = grove.archivist.with_header("idempotency-key", "check-101")
    receipt = Server.receipts.record(grove.shown(grove.birch), "6,000", day("2027-03-10"), "")
    _ = simulate(() => same_call.post_call(receipt))
    same_call.send(receipt)
    expect grove.owed(grove.birch) == 9_000_00
  })
}

// ## The screens

pub fn Grove.open_place(self, company_id: Text) -> BrowserTab {
  @archivist.open_tab("/receipts/{company_id}/{@giselle}")
}

test "an archivist sees who owes, and records a part and then the rest" with test_tabs {
  play(() => {
    grove = Grove()
    tab = grove.archivist.open_tab("/")
    tab.click("Receipts")
    expect tab.texts(css("tbody td")) == [
      "Birch", "Giselle", "Feb 1, 2027", "$15,000.00", "$0.00", "$15,000.00",
      "Cedar", "Giselle", "Feb 10, 2027", "$20,000.00", "$0.00", "$20,000.00",
    ]

    tab.click("Birch in Giselle")
    expect tab.value("Amount received") == "$15,000.00" and tab.value("Received on") == "2027-03-10"
    tab.type("Amount received", "6000")
    tab.type("Received on", "2027-02-15")
    tab.type("Reference (optional)", "é".repeat(101))
    tab.click("Record receipt")
    expect tab.texts(css(".field .field-error")) == ["Keep this to 100 characters."]
    tab.type("Reference (optional)", "é".repeat(100))
    tab.click("Record receipt")
    expect tab.texts(css("tbody td"))[3..6] == ["$15,000.00", "$6,000.00", "$9,000.00"]

    tab.click("Birch in Giselle")
    expect tab.texts(css(".stats dd")) == ["$15,000.00", "$6,000.00", "$9,000.00"]
    expect tab.value("Amount received") == "$9,000.00" and tab.value("Reference (optional)") == ""
    tab.type("Received on", "2027-03-11")
    tab.click("Record receipt")
    expect tab.texts(css(".field .field-error")) == ["That date hasn't come yet."]
    tab.type("Received on", "2027-03-10")
    tab.click("Record receipt")
    expect tab.texts(css("tbody a")) == ["Cedar"]

    tab.back()
    expect tab.is_visible("Birch owes nothing for this score.")
  })
}

test "a check that a colleague has just entered isn't entered again" with test_tabs {
  play(() => {
    grove = Grove()
    first = grove.open_place(grove.birch)
    second = invited("ida", :archivist).0.open_tab(first.address(), browser: "ida's")
    for tab in [copy first, copy second] { tab.type("Amount received", "6,000.00") }

    // The second screen may or may not have heard by the time of its press.
    has_heard = each(true, false)
    if not has_heard { second.set_network(:late_request(10s)) }
    if not has_heard { second.click("Record receipt") }
    first.click("Record receipt")
    wait(15s)
    if has_heard { second.click("Record receipt") }
    expect second.has_text(css("form"), "has changed since") and grove.owed(grove.birch) == 9_000_00
  })
}

test "a receipt that the page sends again is recorded once" with test_tabs {
  play(() => {
    grove = Grove()
    tab = grove.open_place(grove.birch)
    tab.type("Amount received", "6,000.00")
    tab.set_network(each(:lost_request(1), :lost_reply(1), :repeat(5s)))
    tab.click("Record receipt")
    wait(45s)
    expect tab.address() == "/receipts" and grove.owed(grove.birch) == 9_000_00
  })
}

test "the list is paged with the oldest joining first, and searched by company or score"
    with test_tabs {
  set_time_limit(2m)
  play(() => {
    grove = Grove()
    ids = List.filled_by(25, i => add_score(grove.archivist, "Étude {i}", "100", grove.alder))
    for id in reverse ids { grove.archive().join(id, grove.cedar, date: "2027-02-05") }

    tab = grove.archivist.open_tab("/receipts")
    titles = css("tbody td:nth-child(2)")
    expect tab.texts(titles) == ["Giselle"] + List.filled_by(24, i => "Étude {24 - i}")
    tab.click("Next page")
    expect tab.texts(titles) == ["Étude 0", "Giselle"]

    searches: [(Str, List<Text>)] = [
      ("birch", ["Birch"]),
      ("GISELLE", ["Birch", "Cedar"]),
      ("cedar etude 17", ["Cedar"]),
      ("alder", []),
    ]

    for (search, companies) in searches {
      tab.type(css("[type=search]"), search)
      wait(2s)
      expect tab.texts(css("tbody a")) == companies
    }
  })
}

// ## Voiding

test "a bounced check is voided once its refund's payout is undone, however old" with test_tabs {
  set_time_limit(2m)
  play(() => {
    grove = Grove()
    bi = add_manager(grove.archivist, "bi", grove.birch)
    grove.receive(grove.birch, "15,000")
    grove.mark_paid(grove.alder, grove.birch)
    expect grove.void(grove.birch, 0) fails e
      and e.message
        == "First undo the refunds from Birch's joining Giselle that are paid out, to Alder."

    wait(1m)
    pay_out_100_more(grove)
    recent = grove.archivist.send(Server.payouts.list()).recent
    expect recent.size == 100 and not recent.any(refund => refund.title == "Giselle")

    tab = grove.archivist.open_tab("/companies/{grove.alder}")
    tab.click("Undo $15,000.00 from Birch for Giselle")
    tab.click("Mark as owed")
    payouts = grove.archivist.open_tab("/payouts")
    payouts.click("Mark Alder as paid")

    since = checkpoint()
    tab.visit("/companies/{grove.birch}")
    tab.click("Void $15,000.00 for Giselle on Mar 10, 2027")
    tab.type("Reason", " ")
    tab.click("Void receipt")
    expect grove.owed(grove.birch) == 0
    tab.type("Reason", "Check bounced")
    tab.click("Void receipt")
    expect tab.texts(css(".receipts td"))
      == ["Giselle", "Mar 10, 2027", "", "Void: Check bounced", "$15,000.00", ""]
    expect grove.void(grove.birch, 0) fails e and e.message == "That receipt is already void."
    expect grove.owed(grove.birch) == 15_000_00

    payouts.click("Yes, it's sent")
    expect payouts.has_text(css("body"), "Nothing was marked")
    expect grove.line(grove.alder, grove.birch).status is :waiting
    wait(1m)
    expect mails_to("bi", since) == [
      "The receipt of $15,000.00 for Giselle on 2027-03-10 is void. After that, you owe $15,000.00 for it.",
    ]

    overview = bi.open_tab("/", browser: "bi's")
    overview.click("Download statement")
    expect overview.downloads()[0].text().lines().last()
      == "2027-03-10,Giselle,,,,,Void: Check bounced,,,,15000.00"
  })
}

test "a voiding's refusal names each company that's been paid, as it's now called" {
  play(() => {
    grove = Grove()
    grove.receive(grove.cedar, "20,000")
    grove.set_off(grove.birch, grove.cedar)
    grove.mark_paid(grove.alder, grove.cedar)
    refusal = "First undo the refunds from Cedar's joining Giselle that are paid out"
    expect grove.void(grove.cedar, 0) fails e and e.message == "{refusal}, to Alder, Birch."

    saved = grove.archivist.send(Server.companies.one(grove.alder))
    renaming = calls.Edit.of(saved, CompanyDetails { ..saved, name: "Aspen" })
    _ = grove.archivist.send(Server.companies.update(grove.alder, renaming))
    expect grove.void(grove.cedar, 0) fails e and e.message == "{refusal}, to Aspen, Birch."
  })
}

// Each of ten scores has five holders, and so ten refunds.
fn pay_out_100_more(grove: Grove) {
  ids = List.filled_by(5, i => add_company(grove.archivist, "Troupe {i}", 10))
  for i in 0..10 {
    score_id = add_score(grove.archivist, "Suite {i}", "1,000", ids[0])
    for id in ids[1..] { grove.archive().join_and_pay(score_id, id) }
  }

  payees = grove.archivist.send(Server.payouts.list()).payees
  grove.archivist.send(Server.payouts.mark_paid(payees.flat_map(it => it.refunds.map(r => r.id))))
}

test "a receipt is refused if what's owed has changed and changed back" {
  play(() => {
    grove = Grove()
    grove.receive(grove.birch, "6,000", reference: "Check 101")
    shown = grove.shown(grove.birch)
    grove.void(grove.birch, 0)
    grove.receive(grove.birch, "6,000", reference: "Check 102")
    again = Server.receipts.record(shown, "6,000", day("2027-03-10"), "Check 102")
    expect grove.archivist.send(again) fails e and e.message.contains("has changed since")
    expect grove.owed(grove.birch) == 9_000_00
    expect grove.void(grove.birch, 2) fails e and e.kind is :not_found
  })
}

test "of a voiding and a payout at the same moment, only one goes through" {
  play(() => {
    simulate(only: [], () => {
      grove = Grove()
      grove.receive(grove.birch, "15,000")
      id = grove.books(grove.birch).receipts[0].id
      changes = [
        grove.archivist.new_call(Server.receipts.void(id, "Check bounced")),
        grove.archivist.new_call(Server.payouts.mark_paid([
          grove.refund(grove.alder, grove.birch),
        ])),
      ]

      expect tasks.map_index(2, i => changes[i].send()).count(it => it.status() == 200) == 1
      expect grove.desk() is (35_000, 0, 0) | (20_000, 0, 0)
    })
  })
}

// ## Setting off

// Birch still owes $5,000, and its refund of $5,000 from Cedar is ready.
fn grove_to_set_off() -> Grove {
  grove = Grove()
  grove.receive(grove.cedar, "20,000")
  grove.receive(grove.birch, "10,000")
  grove
}

test "a ready refund is set against what its company owes" with test_tabs {
  play(() => {
    grove = grove_to_set_off()
    bi = add_manager(grove.archivist, "bi", grove.birch)
    expect grove.desk() == (5_000, 30_000, 20_000)
    tab = grove.archivist.open_tab("/payouts")
    expect tab.texts(css(".payees .warning")) == ["It still owes $5,000.00 itself."]

    wait(1m)
    since = checkpoint()
    tab.visit("/receipts/{grove.birch}/{grove.giselle}")
    tab.click("Set off the refund from Cedar for Giselle")
    tab.type("Set off on", "2027-03-11")
    tab.click("Set it off")
    expect tab.texts(css(".field .field-error")) == ["That date hasn't come yet."]
    tab.type("Set off on", "2027-03-10")
    tab.type(css("dialog [name=reference]"), "As agreed")
    tab.set_network(each(:ok, :lost_reply(1)))
    tab.click("Set it off")
    wait(1m)
    expect tab.is_visible("No company owes anything.") and grove.desk() == (0, 30_000, 30_000)
    expect grove.mark_paid(grove.birch, grove.cedar) fails e
      and e.message == "That refund has already been set off."

    tab.click("Payouts")
    expect tab.texts(css(".payees h2, .payees .amount")) == ["Alder", "$30,000.00"]
    expect tab.texts(css(".recent td"))
      == ["Birch", "Giselle", "Cedar", "Set off", "$5,000.00", "Undo"]
    expect mails_to("bi", since) == [
      "A refund of yours was set off, and paid $5,000.00 for Giselle on 2027-03-10. After that, you owe $0.00 for it.",
    ]

    overview = bi.open_tab("/", browser: "bi's")
    expect overview.texts(css("td .status")) == ["Set off", "Refund set off", "Received"]
    expect overview.count(css("tbody button")) == 0
    overview.click("Download statement")
    expect overview.downloads()[0].text().lines()[2..] == [
      "2027-02-10,Giselle,Cedar,,5000.00,2027-03-10,Set off,,,,",
      "2027-03-10,Giselle,,,,,Received,,10000.00,,",
      "2027-03-10,Giselle,,,,,Refund set off,As agreed,5000.00,,",
    ]
  })
}

test "a refund isn't set off if it's waiting, or is more than is owed" with test_tabs {
  play(() => {
    grove = Grove()
    (from_birch, from_cedar, refusal, offered) = each(
      ("10,000.01", "20,000", "more than the $4,999.99", "More than is owed"),
      ("10,000", "19,999.99", "waiting for Cedar", ""),
    )

    grove.receive(grove.birch, from_birch)
    grove.receive(grove.cedar, from_cedar)
    books = grove.books(grove.birch)
    expect grove.set_off(grove.birch, grove.cedar) fails e and e.message.contains(refusal)
    expect grove.books(grove.birch) == books
    expect grove.open_place(grove.birch).texts(css(".set-offs li > :last-child")).join("")
      == offered
  })
}

test "a setting off follows a receipt's rules, and takes only its company's own unpaid refund" {
  play(() => {
    grove = grove_to_set_off()
    for date in ["2027-01-31", "2027-03-12"] {
      expect grove.set_off(grove.birch, grove.cedar, date: date) fails e and e.field == "date"
    }

    (shown, today) = (grove.shown(grove.birch), day("2027-03-10"))
    alders = Server.receipts.set_off(shown, grove.refund(grove.alder, grove.cedar), today, "")
    expect grove.archivist.send(alders) fails e and e.message == "That refund is another company's."
    expect grove.set_off(grove.alder, grove.cedar) fails e and e.kind is :invalid

    grove.void(grove.birch, 0)
    late = Server.receipts.set_off(shown, grove.refund(grove.birch, grove.cedar), today, "")
    expect grove.archivist.send(late) fails e and e.message.contains("has changed since")

    grove.mark_paid(grove.birch, grove.cedar)
    expect grove.set_off(grove.birch, grove.cedar) fails e and e.message.contains("already marked")
    expect grove.owed(grove.birch) == 15_000_00
  })
}

test "undoing a setting off, from either side, does both halves or neither" with test_tabs {
  play(() => {
    grove = grove_to_set_off()
    grove.set_off(grove.birch, grove.cedar)
    grove.mark_paid(grove.alder, grove.birch)
    grove.mark_paid(grove.alder, grove.cedar)
    wait(1m)
    _ = add_manager(grove.archivist, "bi", grove.birch)

    (books, since) = (grove.books(grove.birch), checkpoint())
    expect grove.undo(grove.birch, grove.cedar) fails e and e.message.ends_with("to Alder.")
    expect grove.void(grove.birch, 1) fails e and e.message.ends_with("to Alder.")
    expect grove.books(grove.birch) == books and grove.desk() == (0, 0, 0)

    grove.undo(grove.alder, grove.birch)
    expect grove.void(grove.cedar, 0) fails e
      and e.message.contains("Alder")
      and e.message.contains("Birch")
    tab = grove.archivist.open_tab("/companies/{grove.birch}")
    reason = each("The setting off was undone.", "Agreed by mistake")
    if reason == "Agreed by mistake" {
      tab.click("Void $5,000.00 for Giselle on Mar 10, 2027")
      tab.type("Reason", reason)
      tab.click("Void receipt")
    } else {
      tab.click("Undo $5,000.00 from Cedar for Giselle")
      expect tab.is_visible("It was set off, so its receipt will be voided.")
      tab.click("Mark as owed")
    }

    expect tab.texts(css("td .status")) == ["Ready", "Void: {reason}", "Received"]
    expect grove.owed(grove.birch) == 5_000_00 and grove.desk() == (5_000, 15_000, 5_000)
    expect grove.line(grove.alder, grove.birch).status is :waiting
    expect grove.archive().net_costs() == [30_000_00, 10_000_00, 20_000_00]
    wait(1m)
    expect mails_to("bi", since) == [
      "The receipt of $5,000.00 for Giselle on 2027-03-10 is void. After that, you owe $5,000.00 for it.",
    ]
  })
}

// ## A setting off's date

test "a refund isn't set off as of a day before its latecomer had paid in full" {
  play(() => {
    grove = Grove()
    grove.receive(grove.cedar, "1", date: "2027-03-08")
    grove.void(grove.cedar, 0)
    grove.receive(grove.cedar, "12,000", date: "2027-03-05")
    grove.receive(grove.cedar, "8,000", date: "2027-02-15")
    for date in ["2027-02-01", "2027-01-15", "2027-03-04", "1899-12-31"] {
      expect grove.set_off(grove.birch, grove.cedar, date: date) fails e
        and e.field == "date"
        and e.message.ends_with("The earliest date allowed is 2027-03-05.")
    }

    grove.set_off(grove.birch, grove.cedar, date: "2027-03-05")
    expect grove.owed(grove.birch) == 10_000_00
  })
}

test "nor before its company joined, and the refusal names the later of the two" with test_tabs {
  play(() => {
    grove = Grove()
    grove.receive(grove.cedar, "20,000", date: "2027-03-05")
    raymonda = add_score(grove.archivist, "Raymonda", "60,000", grove.alder, paid_on: "2020-01-01")
    grove.archive().join(raymonda, grove.birch, date: "2027-03-07")
    tab = grove.archivist.open_tab("/receipts/{grove.birch}/{raymonda}")
    tab.click("Set off the refund from Cedar for Giselle")
    for date in ["2027-02-01", "2027-03-06"] {
      tab.type("Set off on", date)
      tab.click("Set it off")
      expect tab.has_text(css(".field .field-error"), "The earliest date allowed is 2027-03-07.")
    }

    tab.type("Set off on", "2027-03-07")
    tab.click("Set it off")
    expect tab.is_visible("The refund is set off.") and grove.books(grove.birch).owed() == 25_000_00
  })
}

test "a setting off whose date hasn't come saves and mails nothing" {
  play(() => {
    grove = Grove()
    _ = add_manager(grove.archivist, "bi", grove.birch)
    grove.receive(grove.cedar, "20,000")
    since = checkpoint()
    expect grove.set_off(grove.birch, grove.cedar, date: "2027-03-12") fails e
      and e.message == "That date hasn't come yet."
    wait(1m)
    expect grove.books(grove.birch).receipts.is_empty() and grove.owed(grove.birch) == 15_000_00
    expect grove.line(grove.birch, grove.cedar).status is :ready and mails_to("bi", since) == []
  })
}

test "a refund that can't be set off on any day is refused for that, whatever the date" {
  play(() => {
    (grove, date) = (Grove(), each("1899-12-31", "2027-03-12"))
    expect grove.set_off(grove.birch, grove.cedar, date: date) fails e
      and e.message.contains("waiting for Cedar")
    grove.receive(grove.cedar, "20,000")
    grove.receive(grove.birch, "14,000")
    expect grove.set_off(grove.birch, grove.cedar, date: date) fails e
      and e.message == "That refund is more than the $1,000.00 that's still owed."
  })
}

test "a statement gives a setting off one date, on both of its rows" with test_tabs {
  play(() => {
    grove = Grove()
    grove.receive(grove.cedar, "20,000", date: "2027-03-05")
    grove.set_off(grove.birch, grove.cedar, date: "2027-03-05")
    expect set_off_rows(grove.archivist, grove.birch) == [
      "2027-02-10,Giselle,Cedar,,5000.00,2027-03-05,Set off,,,,",
      "2027-03-05,Giselle,,,,,Refund set off,,5000.00,,",
    ]
  })
}
