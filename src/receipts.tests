import tasks
import test_tabs { css }
import server/scenarios { checkpoint, wait }
import ./archive { Archive }
import ./companies { CompanyDetails }
import ./helpers { add_company, add_manager, add_score, day, mails_to, set_off_rows }
import ./main { play }
import ./payouts
import ./people { invited }

with scenarios

test "a latecomer owes its price, and a score's first company can't be given a receipt" {
  play(() => {
    archive = Archive.owing()
    expect archive.owed(archive.birch) == 15_000_00 and archive.owed(archive.cedar) == 20_000_00
    expect archive.owed(archive.alder) == 0
    expect archive.receive(archive.alder, "0.01") fails e
      and e.message == "Nothing is owed for that score."
  })
}

test "a receipt is from a cent to what's owed, and from the joining's day to today" {
  play(() => {
    archive = Archive.owing()
    archive.receive(archive.birch, "6,000.00", date: "2027-02-15")
    for amount in ["9,000.01", "0.00", "-1", "", "10,000,000.01"] {
      expect archive.receive(archive.birch, amount) fails e and e.field == "amount"
    }

    // The 11th has come further east, so it's the page that refuses that.
    for date in ["2027-01-31", "2027-03-12"] {
      expect archive.receive(archive.birch, "1", date: date) fails e and e.field == "date"
    }

    expect archive.owed(archive.birch) == 9_000_00
    archive.receive(archive.birch, "0.01", date: "2027-02-01")
    archive.receive(archive.birch, "8,999.99", date: "2027-03-11")
    expect archive.owed(archive.birch) == 0 and archive.owed(archive.cedar) == 20_000_00
    expect archive.receive(archive.birch, "0.01") fails e and e.kind is :invalid
  })
}

test "a receipt that's wrong in two ways is refused for the first" {
  play(() => {
    archive = Archive.owing()
    too_much = "Enter from $0.01 to the $15,000.00 that's still owed."
    refusals: [(Text, Str, Str)] = [
      ("15.000", "2027-03-10", "Enter up to what's still owed, as in 6,000.00."),
      ("15.000", "2027-03-12", "Enter up to what's still owed, as in 6,000.00."),
      ("15,000.01", "2027-03-12", "That date hasn't come yet."),
      ("15,000.01", "1899-12-31", "Check the year of that date."),
      ("15,000.01", "2027-03-10", too_much),
      ("15,000.01", "2027-01-31", too_much),
      ("100.00", "2027-01-31", "That's before the company joined, on 2027-02-01."),
    ]

    for (amount, date, refusal) in refusals {
      expect archive.receive(archive.birch, amount, date: date) fails e and e.message == refusal
    }
  })
}

test "a receipt is mailed to its company's managers alone, with what's then owed" {
  play(() => {
    archive = Archive.owing()
    for (name, id) in [("al", archive.alder), ("bi", archive.birch), ("ce", archive.cedar)] {
      _ = add_manager(archive.archivist, name, id)
    }

    since = checkpoint()
    archive.receive(archive.birch, "6,000", date: "2027-02-15")
    wait(1m)
    expect mails_to("bi", since)
      == ["We received $6,000.00 for Giselle on 2027-02-15. After that, you owe $9,000.00 for it."]
    for name in ["al", "ce", "admin"] { expect mails_to(name, since) == [] }
  })
}

test "of two archivists who enter one check at the same moment, the second is refused" {
  play(() => {
    simulate(only: [], () => {
      archive = Archive.owing()
      receipt =
        Server.receipts.record(archive.seen_balance(archive.birch), "6,000", day("2027-03-10"), "")
      replies = tasks.map_index(2, _ => archive.archivist.post_call(receipt))
      expect replies.count(reply => reply.status() == 200) == 1
      expect replies.count(reply => reply.contains("has changed since you saw it")) == 1
      expect archive.owed(archive.birch) == 9_000_00
    })
  })
}

test "a receipt is saved once, even if the server crashes or its disk fails" {
  play(() => {
    archive = Archive.owing()
    same_call = archive.archivist.with_header("idempotency-key", "check-101")
    receipt =
      Server.receipts.record(archive.seen_balance(archive.birch), "6,000", day("2027-03-10"), "")
    _ = simulate(() => same_call.post_call(receipt))
    same_call.send(receipt)
    expect archive.owed(archive.birch) == 9_000_00
  })
}

// ## The screens

test "an archivist sees who owes, and records a part and then the rest" with test_tabs {
  play(() => {
    archive = Archive.owing()
    tab = archive.archivist.open_tab("/")
    tab.click("Receipts")
    expect tab.texts(css("tbody td")) == [
      "Birch", "Giselle", "Feb 1, 2027", "$15,000.00", "$0.00", "$15,000.00",
      "Cedar", "Giselle", "Feb 10, 2027", "$20,000.00", "$0.00", "$20,000.00",
    ]

    tab.click("Birch in Giselle")
    expect tab.value("Amount received") == "$15,000.00" and tab.value("Received on") == "2027-03-10"
    tab.type("Amount received", "6000")
    tab.type("Received on", "2027-02-15")
    tab.type("Reference (optional)", "é".repeat(101))
    tab.click("Record receipt")
    expect tab.texts(css(".field .field-error")) == ["Keep this to 100 characters."]
    tab.type("Reference (optional)", "é".repeat(100))
    tab.click("Record receipt")
    expect tab.texts(css("tbody td"))[3..6] == ["$15,000.00", "$6,000.00", "$9,000.00"]

    tab.click("Birch in Giselle")
    expect tab.texts(css(".stats dd")) == ["$15,000.00", "$6,000.00", "$9,000.00"]
    expect tab.value("Amount received") == "$9,000.00" and tab.value("Reference (optional)") == ""
    tab.type("Received on", "2027-03-11")
    tab.click("Record receipt")
    expect tab.texts(css(".field .field-error")) == ["That date hasn't come yet."]
    tab.type("Received on", "2027-03-10")
    tab.click("Record receipt")
    expect tab.texts(css("tbody a")) == ["Cedar"]

    tab.back()
    expect tab.is_visible("Birch owes nothing for this score.")
  })
}

test "a check that a colleague has just entered isn't entered again" with test_tabs {
  play(() => {
    archive = Archive.owing()
    first = archive.open_place(archive.birch)
    second = invited("ida", :archivist).0.open_tab(first.address(), browser: "ida's")
    for tab in [copy first, copy second] { tab.type("Amount received", "6,000.00") }

    // The second screen may or may not have heard by the time of its press.
    has_heard = each(true, false)
    if not has_heard { second.set_network(:late_request(10s)) }
    if not has_heard { second.click("Record receipt") }
    first.click("Record receipt")
    wait(15s)
    if has_heard { second.click("Record receipt") }
    expect second.has_text(css("form"), "has changed since")
      and archive.owed(archive.birch) == 9_000_00
  })
}

test "a receipt that the page sends again is recorded once" with test_tabs {
  play(() => {
    archive = Archive.owing()
    tab = archive.open_place(archive.birch)
    tab.type("Amount received", "6,000.00")
    tab.set_network(each(:lost_request(1), :lost_reply(1), :repeat(5s)))
    tab.click("Record receipt")
    wait(45s)
    expect tab.address() == "/receipts" and archive.owed(archive.birch) == 9_000_00
  })
}

test "the list is paged with the oldest joining first, and searched by company or score"
    with test_tabs {
  set_time_limit(2m)
  play(() => {
    archive = Archive.owing()
    ids = List.filled_by(25, i => add_score(archive.archivist, "Étude {i}", "100", archive.alder))
    for id in reverse ids { archive.join(archive.cedar, score: id, date: "2027-02-05") }

    tab = archive.archivist.open_tab("/receipts")
    titles = css("tbody td:nth-child(2)")
    expect tab.texts(titles) == ["Giselle"] + List.filled_by(24, i => "Étude {24 - i}")
    tab.click("Next page")
    expect tab.texts(titles) == ["Étude 0", "Giselle"]

    searches: [(Str, List<Text>)] = [
      ("birch", ["Birch"]),
      ("GISELLE", ["Birch", "Cedar"]),
      ("cedar etude 17", ["Cedar"]),
      ("alder", []),
    ]

    for (search, companies) in searches {
      tab.type(css("[type=search]"), search)
      wait(2s)
      expect tab.texts(css("tbody a")) == companies
    }
  })
}

// ## Voiding

test "a bounced check is voided once its refund's payout is undone, however old" with test_tabs {
  set_time_limit(2m)
  play(() => {
    archive = Archive.owing()
    bi = add_manager(archive.archivist, "bi", archive.birch)
    archive.receive(archive.birch, "15,000")
    archive.mark_paid(archive.alder, archive.birch)
    expect archive.void(archive.birch, 0) fails e
      and e.message
        == "First undo the refunds from Birch's joining Giselle that are paid out, to Alder."

    wait(1m)
    pay_out_100_more(archive)
    recent = archive.archivist.send(Server.payouts.list()).recent
    expect recent.size == 100 and not recent.any(refund => refund.title == "Giselle")

    tab = archive.archivist.open_tab("/companies/{archive.alder}")
    tab.click("Undo $15,000.00 from Birch for Giselle")
    tab.click("Mark as owed")
    payouts = archive.archivist.open_tab("/payouts")
    payouts.click("Mark Alder as paid")

    since = checkpoint()
    tab.visit("/companies/{archive.birch}")
    tab.click("Void $15,000.00 for Giselle on Mar 10, 2027")
    tab.type("Reason", " ")
    tab.click("Void receipt")
    expect archive.owed(archive.birch) == 0
    tab.type("Reason", "Check bounced")
    tab.click("Void receipt")
    expect tab.texts(css(".receipts td"))
      == ["Giselle", "Mar 10, 2027", "", "Void: Check bounced", "$15,000.00", ""]
    expect archive.void(archive.birch, 0) fails e and e.message == "That receipt is already void."
    expect archive.owed(archive.birch) == 15_000_00

    payouts.click("Yes, it's sent")
    expect payouts.has_text(css("body"), "Nothing was marked")
    expect archive.refund(archive.alder, archive.birch).status is :waiting
    wait(1m)
    expect mails_to("bi", since) == [
      "The receipt of $15,000.00 for Giselle on 2027-03-10 is void. After that, you owe $15,000.00 for it.",
    ]

    overview = bi.open_tab("/", browser: "bi's")
    overview.click("Download statement")
    expect overview.downloads()[0].text().lines().last()
      == "2027-03-10,Giselle,,,,,Void: Check bounced,,,,15000.00"
  })
}

test "a voiding's refusal names each company that's been paid, as it's now called" {
  play(() => {
    archive = Archive.owing()
    archive.receive(archive.cedar, "20,000")
    archive.set_off(archive.birch, archive.cedar)
    archive.mark_paid(archive.alder, archive.cedar)
    refusal = "First undo the refunds from Cedar's joining Giselle that are paid out"
    expect archive.void(archive.cedar, 0) fails e and e.message == "{refusal}, to Alder, Birch."

    saved = archive.archivist.send(Server.companies.one(archive.alder))
    renaming = calls.Edit.of(saved, CompanyDetails { ..saved, name: "Aspen" })
    _ = archive.archivist.send(Server.companies.update(archive.alder, renaming))
    expect archive.void(archive.cedar, 0) fails e and e.message == "{refusal}, to Aspen, Birch."
  })
}

// Each of ten scores has five holders, and so ten refunds.
fn pay_out_100_more(archive: Archive) {
  ids = List.filled_by(5, i => add_company(archive.archivist, "Troupe {i}", 10))
  for i in 0..10 {
    score_id = add_score(archive.archivist, "Suite {i}", "1,000", ids[0])
    for id in ids[1..] { archive.join_and_pay(id, score: score_id) }
  }

  payees = archive.archivist.send(Server.payouts.list()).payees
  archive.archivist.send(Server.payouts.mark_paid(payees.flat_map(it => it.refunds.map(r => r.id))))
}

test "a receipt is refused if what's owed has changed and changed back" {
  play(() => {
    archive = Archive.owing()
    archive.receive(archive.birch, "6,000", reference: "Check 101")
    shown = archive.seen_balance(archive.birch)
    archive.void(archive.birch, 0)
    archive.receive(archive.birch, "6,000", reference: "Check 102")
    again = Server.receipts.record(shown, "6,000", day("2027-03-10"), "Check 102")
    expect archive.archivist.send(again) fails e and e.message.contains("has changed since")
    expect archive.owed(archive.birch) == 9_000_00
    expect archive.void(archive.birch, 2) fails e and e.kind is :not_found
  })
}

test "of a voiding and a payout at the same moment, only one goes through" {
  play(() => {
    simulate(only: [], () => {
      archive = Archive.owing()
      archive.receive(archive.birch, "15,000")
      id = archive.books(archive.birch).receipts[0].id
      changes = [
        archive.archivist.new_call(Server.receipts.void(id, "Check bounced")),
        archive.archivist.new_call(Server.payouts.mark_paid([
          archive.refund_id(archive.alder, archive.birch),
        ])),
      ]

      expect tasks.map_index(2, i => changes[i].send()).count(it => it.status() == 200) == 1
      expect archive.desk() is (35_000, 0, 0) | (20_000, 0, 0)
    })
  })
}

// ## Setting off

// Birch still owes $5,000, and its refund of $5,000 from Cedar is ready.
fn archive_to_set_off() -> Archive {
  archive = Archive.owing()
  archive.receive(archive.cedar, "20,000")
  archive.receive(archive.birch, "10,000")
  archive
}

test "a ready refund is set against what its company owes" with test_tabs {
  play(() => {
    archive = archive_to_set_off()
    bi = add_manager(archive.archivist, "bi", archive.birch)
    expect archive.desk() == (5_000, 30_000, 20_000)
    tab = archive.archivist.open_tab("/payouts")
    expect tab.texts(css(".payees .warning")) == ["It still owes $5,000.00 itself."]

    wait(1m)
    since = checkpoint()
    tab.visit("/receipts/{archive.birch}/{archive.giselle}")
    tab.click("Set off the refund from Cedar for Giselle")
    tab.type("Set off on", "2027-03-11")
    tab.click("Set it off")
    expect tab.texts(css(".field .field-error")) == ["That date hasn't come yet."]
    tab.type("Set off on", "2027-03-10")
    tab.type(css("dialog [name=reference]"), "As agreed")
    tab.set_network(each(:ok, :lost_reply(1)))
    tab.click("Set it off")
    wait(1m)
    expect tab.is_visible("No company owes anything.") and archive.desk() == (0, 30_000, 30_000)
    expect archive.mark_paid(archive.birch, archive.cedar) fails e
      and e.message == "That refund has already been set off."

    tab.click("Payouts")
    expect tab.texts(css(".payees h2, .payees .amount")) == ["Alder", "$30,000.00"]
    expect tab.texts(css(".recent td"))
      == ["Birch", "Giselle", "Cedar", "Set off", "$5,000.00", "Undo"]
    expect mails_to("bi", since) == [
      "A refund of yours was set off, and paid $5,000.00 for Giselle on 2027-03-10. After that, you owe $0.00 for it.",
    ]

    overview = bi.open_tab("/", browser: "bi's")
    expect overview.texts(css("td .status")) == ["Set off", "Refund set off", "Received"]
    expect overview.count(css("tbody button")) == 0
    overview.click("Download statement")
    expect overview.downloads()[0].text().lines()[2..] == [
      "2027-02-10,Giselle,Cedar,,5000.00,2027-03-10,Set off,,,,",
      "2027-03-10,Giselle,,,,,Received,,10000.00,,",
      "2027-03-10,Giselle,,,,,Refund set off,As agreed,5000.00,,",
    ]
  })
}

test "a refund isn't set off if it's waiting, or is more than is owed" with test_tabs {
  play(() => {
    archive = Archive.owing()
    (from_birch, from_cedar, refusal, offered) = each(
      ("10,000.01", "20,000", "more than the $4,999.99", "More than is owed"),
      ("10,000", "19,999.99", "waiting for Cedar", ""),
    )

    archive.receive(archive.birch, from_birch)
    archive.receive(archive.cedar, from_cedar)
    books = archive.books(archive.birch)
    expect archive.set_off(archive.birch, archive.cedar) fails e and e.message.contains(refusal)
    expect archive.books(archive.birch) == books
    expect archive.open_place(archive.birch).texts(css(".set-offs li > :last-child")).join("")
      == offered
  })
}

test "a setting off follows a receipt's rules, and takes only its company's own unpaid refund" {
  play(() => {
    archive = archive_to_set_off()
    for date in ["2027-01-31", "2027-03-12"] {
      expect archive.set_off(archive.birch, archive.cedar, date: date) fails e and e.field == "date"
    }

    (shown, today) = (archive.seen_balance(archive.birch), day("2027-03-10"))
    alders =
      Server.receipts.set_off(shown, archive.refund_id(archive.alder, archive.cedar), today, "")
    expect archive.archivist.send(alders) fails e
      and e.message == "That refund is another company's."
    expect archive.set_off(archive.alder, archive.cedar) fails e and e.kind is :invalid

    archive.void(archive.birch, 0)
    late =
      Server.receipts.set_off(shown, archive.refund_id(archive.birch, archive.cedar), today, "")
    expect archive.archivist.send(late) fails e and e.message.contains("has changed since")

    archive.mark_paid(archive.birch, archive.cedar)
    expect archive.set_off(archive.birch, archive.cedar) fails e
      and e.message.contains("already marked")
    expect archive.owed(archive.birch) == 15_000_00
  })
}

test "undoing a setting off, from either side, does both halves or neither" with test_tabs {
  play(() => {
    archive = archive_to_set_off()
    archive.set_off(archive.birch, archive.cedar)
    archive.mark_paid(archive.alder, archive.birch)
    archive.mark_paid(archive.alder, archive.cedar)
    wait(1m)
    _ = add_manager(archive.archivist, "bi", archive.birch)

    (books, since) = (archive.books(archive.birch), checkpoint())
    expect archive.undo(archive.birch, archive.cedar) fails e and e.message.ends_with("to Alder.")
    expect archive.void(archive.birch, 1) fails e and e.message.ends_with("to Alder.")
    expect archive.books(archive.birch) == books and archive.desk() == (0, 0, 0)

    archive.undo(archive.alder, archive.birch)
    expect archive.void(archive.cedar, 0) fails e
      and e.message.contains("Alder")
      and e.message.contains("Birch")
    tab = archive.archivist.open_tab("/companies/{archive.birch}")
    reason = each("The setting off was undone.", "Agreed by mistake")
    if reason == "Agreed by mistake" {
      tab.click("Void $5,000.00 for Giselle on Mar 10, 2027")
      tab.type("Reason", reason)
      tab.click("Void receipt")
    } else {
      tab.click("Undo $5,000.00 from Cedar for Giselle")
      expect tab.is_visible("It was set off, so its receipt will be voided.")
      tab.click("Mark as owed")
    }

    expect tab.texts(css("td .status")) == ["Ready", "Void: {reason}", "Received"]
    expect archive.owed(archive.birch) == 5_000_00 and archive.desk() == (5_000, 15_000, 5_000)
    expect archive.refund(archive.alder, archive.birch).status is :waiting
    expect archive.net_costs() == [30_000_00, 10_000_00, 20_000_00]
    wait(1m)
    expect mails_to("bi", since) == [
      "The receipt of $5,000.00 for Giselle on 2027-03-10 is void. After that, you owe $5,000.00 for it.",
    ]
  })
}

// ## A setting off's date

test "a refund isn't set off as of a day before its latecomer had paid in full" {
  play(() => {
    archive = Archive.owing()
    archive.receive(archive.cedar, "1", date: "2027-03-08")
    archive.void(archive.cedar, 0)
    archive.receive(archive.cedar, "12,000", date: "2027-03-05")
    archive.receive(archive.cedar, "8,000", date: "2027-02-15")
    for date in ["2027-02-01", "2027-01-15", "2027-03-04", "1899-12-31"] {
      expect archive.set_off(archive.birch, archive.cedar, date: date) fails e
        and e.field == "date"
        and e.message.ends_with("The earliest date allowed is 2027-03-05.")
    }

    archive.set_off(archive.birch, archive.cedar, date: "2027-03-05")
    expect archive.owed(archive.birch) == 10_000_00
  })
}

test "nor before its company joined, and the refusal names the later of the two" with test_tabs {
  play(() => {
    archive = Archive.owing()
    archive.receive(archive.cedar, "20,000", date: "2027-03-05")
    raymonda =
      add_score(archive.archivist, "Raymonda", "60,000", archive.alder, paid_on: "2020-01-01")
    archive.join(archive.birch, score: raymonda, date: "2027-03-07")
    tab = archive.archivist.open_tab("/receipts/{archive.birch}/{raymonda}")
    tab.click("Set off the refund from Cedar for Giselle")
    for date in ["2027-02-01", "2027-03-06"] {
      tab.type("Set off on", date)
      tab.click("Set it off")
      expect tab.has_text(css(".field .field-error"), "The earliest date allowed is 2027-03-07.")
    }

    tab.type("Set off on", "2027-03-07")
    tab.click("Set it off")
    expect tab.is_visible("The refund is set off.")
      and archive.books(archive.birch).owed() == 25_000_00
  })
}

test "a setting off whose date hasn't come saves and mails nothing" {
  play(() => {
    archive = Archive.owing()
    _ = add_manager(archive.archivist, "bi", archive.birch)
    archive.receive(archive.cedar, "20,000")
    since = checkpoint()
    expect archive.set_off(archive.birch, archive.cedar, date: "2027-03-12") fails e
      and e.message == "That date hasn't come yet."
    wait(1m)
    expect archive.books(archive.birch).receipts.is_empty()
      and archive.owed(archive.birch) == 15_000_00
    expect archive.refund(archive.birch, archive.cedar).status is :ready
      and mails_to("bi", since) == []
  })
}

test "a refund that can't be set off on any day is refused for that, whatever the date" {
  play(() => {
    (archive, date) = (Archive.owing(), each("1899-12-31", "2027-03-12"))
    expect archive.set_off(archive.birch, archive.cedar, date: date) fails e
      and e.message.contains("waiting for Cedar")
    archive.receive(archive.cedar, "20,000")
    archive.receive(archive.birch, "14,000")
    expect archive.set_off(archive.birch, archive.cedar, date: date) fails e
      and e.message == "That refund is more than the $1,000.00 that's still owed."
  })
}

test "a statement gives a setting off one date, on both of its rows" with test_tabs {
  play(() => {
    archive = Archive.owing()
    archive.receive(archive.cedar, "20,000", date: "2027-03-05")
    archive.set_off(archive.birch, archive.cedar, date: "2027-03-05")
    expect set_off_rows(archive.archivist, archive.birch) == [
      "2027-02-10,Giselle,Cedar,,5000.00,2027-03-05,Set off,,,,",
      "2027-03-05,Giselle,,,,,Refund set off,,5000.00,,",
    ]
  })
}
