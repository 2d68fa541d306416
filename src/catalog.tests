import test_tabs { BrowserTab, css }
import server/scenarios { checkpoint, last_as_reply, wait }
import ./archive { Archive }
import ./helpers { add_company, add_manager, add_score, day }
import ./main { play }
import ./people { invited }
import ./state { archivists_tx, archivists_view, older_archive }
import ./receipts

with scenarios

test "the chart shows each company's net cost after each joining" with test_tabs {
  play(() => {
    archive = Archive.busy()
    tab = archive.archivist.open_tab("/scores/{archive.giselle}")
    expect tab.texts(css(".stages strong")) == ["Alder", "Cedar", "Birch"]
    expect tab.texts(css(".stages .bar span")) == [
      "$60,000.00",
      "$36,000.00", "$24,000.00",
      "$30,000.00", "$20,000.00", "$10,000.00",
    ]

    last = css(".stages li:last-child .share-2")
    expect tab.attribute(last, "aria-label") == "Cedar: $20,000.00"
    expect tab.attribute(last, "style")?.contains("33.33%") == true
  })
}

test "a manager sees what the next company would pay, and what they'd get back" with test_tabs {
  play(() => {
    archive = Archive.busy()
    ce = add_manager(archive.archivist, "ce", archive.cedar)
    tab = ce.open_tab("/scores/{archive.giselle}")
    tab.type("The next company's weight", "10")
    expect tab.is_visible("It would pay $8,571.45, and you would get back $2,857.15.")
    expect tab.texts(css(".what-if .bar span"))
      == ["$25,714.28", "$17,142.85", "$8,571.42", "$8,571.45"]
  })
}

// ## What's still owed

fn column(tab: BrowserTab, heading: Text) -> List<Text> {
  headings = tab.texts(css("th"))
  at = headings.find(heading) else panic("the ledger has no such column")
  tab.texts(css("tbody td")).chunks(headings.size).map(row => copy row[at])
}

fn figure(tab: BrowserTab, name: Text) -> Text? {
  tab.texts(css(".stats dt + dd"))[try tab.texts(css(".stats dt")).find(name)]
}

fn to_come(tab: BrowserTab) -> Text? { figure(tab, "Still to come in") }

fn expect_shares_as_joined(tab: BrowserTab) {
  expect column(tab, "Price") == ["$60,000.00", "$15,000.00", "$20,000.00"]
  expect column(tab, "Refunds") == ["$30,000.00", "$5,000.00", "$0.00"]
  expect column(tab, "Net cost") == ["$30,000.00", "$10,000.00", "$20,000.00"]
}

test "the ledger says what each company still owes, and sorts by it" with test_tabs {
  play(() => {
    archive = Archive.owing()
    tab = archive.archivist.open_tab("/scores/{archive.giselle}")
    expect column(tab, "Still owed") == ["$0.00", "$15,000.00", "$20,000.00"]
    expect to_come(tab) == "$35,000.00"
    expect_shares_as_joined(tab)

    for _ in 0..2 { tab.click(css("th button", text: "Still owed")) }
    expect column(tab, "Company") == ["Cedar", "Birch", "Alder"]

    // As text, $9,000.00 would come first.
    archive.receive(archive.cedar, "11,000")
    wait(15s)
    expect column(tab, "Company") == ["Birch", "Cedar", "Alder"]
  })
}

test "the ledger sorts by price" with test_tabs {
  play(() => {
    archive = Archive.owing()
    tab = archive.archivist.open_tab("/scores/{archive.giselle}")
    tab.click(css("th button", text: "Price"))
    expect column(tab, "Company") == ["Birch", "Cedar", "Alder"]
    tab.click(css("th button", text: "Price"))
    expect column(tab, "Company") == ["Alder", "Cedar", "Birch"]
  })
}

test "an open ledger follows a receipt and its voiding, and opens the form" with test_tabs {
  play(() => {
    archive = Archive.owing()
    tab = archive.archivist.open_tab("/scores/{archive.giselle}")
    ida = invited("ida", :archivist).0
    ida.send(
      Server.receipts.record(archive.seen_balance(archive.birch), "6,000", day("2027-03-10"), "")
    )
    wait(15s)
    expect column(tab, "Still owed") == ["$0.00", "$9,000.00", "$20,000.00"]
    expect to_come(tab) == "$29,000.00"
    expect tab.texts(css("tbody a")) == ["$9,000.00", "$20,000.00"]

    tab.click("Record a receipt from Birch, $9,000.00 owed")
    expect tab.texts(css("h1")) == ["Birch in Giselle"]
    expect tab.value("Amount received") == "$9,000.00"

    tab.back()
    archive.void(archive.birch, 0)
    wait(15s)
    expect column(tab, "Still owed") == ["$0.00", "$15,000.00", "$20,000.00"]
    expect to_come(tab) == "$35,000.00"
  })
}

test "a setting off counts as a receipt, and a payout changes nothing in the ledger"
    with test_tabs {
  play(() => {
    archive = Archive.owing()
    tab = archive.archivist.open_tab("/scores/{archive.giselle}")
    archive.receive(archive.cedar, "20,000")
    archive.receive(archive.birch, "10,000")
    wait(15s)
    expect column(tab, "Still owed") == ["$0.00", "$5,000.00", "$0.00"]
    expect to_come(tab) == "$5,000.00"

    archive.set_off(archive.birch, archive.cedar)
    if each(false, true) {
      archive.mark_paid(archive.alder, archive.birch)
      archive.mark_paid(archive.alder, archive.cedar)
    }

    wait(15s)
    expect column(tab, "Still owed") == ["$0.00", "$0.00", "$0.00"]
    expect to_come(tab) == "$0.00" and tab.count(css("tbody a")) == 0
    expect_shares_as_joined(tab)
  })
}

test "a receipt's mail leads a manager to what they owe for that score alone" with test_tabs {
  play(() => {
    archive = Archive.owing()
    bi = add_manager(archive.archivist, "bi", archive.birch)
    raymonda =
      add_score(archive.archivist, "Raymonda", "9,000", archive.cedar, paid_on: "2020-01-01")
    tab = archive.archivist.open_tab("/scores/{raymonda}")
    expect column(tab, "Still owed") == ["$0.00"] and to_come(tab) == "$0.00"
    archive.join(archive.birch, score: raymonda)
    wait(1m)
    expect column(tab, "Still owed") == ["$0.00", "$3,000.00"] and to_come(tab) == "$3,000.00"

    since = checkpoint()
    archive.receive(archive.birch, "1,000", score: raymonda)
    wait(1m)
    expect column(tab, "Still owed") == ["$0.00", "$2,000.00"] and to_come(tab) == "$2,000.00"
    tab.visit("/scores/{archive.giselle}")
    expect to_come(tab) == "$35,000.00"
    tab.visit("/")
    expect to_come(tab) == "$37,000.00"

    mail = last_as_reply(since.outgoing_calls("MAIL bi@example.com")).body
    link = mail.trim().cut_text("https://app.example").1 else panic("the mail has no link")
    managers_tab = bi.open_tab(link, browser: "bi's")
    expect column(managers_tab, "Still owed") == ["$0.00", "$2,000.00"]
    expect to_come(managers_tab) == "$2,000.00" and managers_tab.count(css("tbody a")) == 0
    managers_tab.visit("/")
    expect managers_tab.texts(css(".holdings td:nth-child(4)")) == ["$15,000.00", "$2,000.00"]
  })
}

test "what's still to come in covers every page of the ledger" with test_tabs {
  set_time_limit(2m)
  play(() => {
    archive = Archive.owing()
    for i in 0..28 {
      archive.join(add_company(archive.archivist, "Troupe {i}", i + 1))
    }

    tab = archive.archivist.open_tab("/scores/{archive.giselle}")
    refunds = figure(tab, "Refunds so far") else panic("it's shown")
    expect column(tab, "Still owed").size == 25 and to_come(tab) == refunds
    tab.click("Next page")
    expect column(tab, "Still owed").size == 6 and to_come(tab) == refunds
  })
}

test "a joining that an older release saved owes nothing in the ledger" {
  var db = older_archive()
  db.add_place(archivists_tx(), ("Cedar", "giselle"), day("2027-02-10"))
  expect [Text("Alder"), "Birch", "Cedar"].map(id => db.owed_by(archivists_view(), (id, "giselle")))
    == [some(0), some(0), some(20_000_00)]
}

test "a manager reads what their own company owes, and no other's debt" with test_tabs {
  play(() => {
    archive = Archive.owing()
    (company_id, before, after): (Text, List<Text>, List<Text>) = each(
      (archive.alder, ["$0.00", "Private", "Private"], ["$0.00", "$0.00", "Private"]),
      (archive.birch, ["$0.00", "$15,000.00", "Private"], ["$0.00", "$0.00", "Private"]),
      (archive.cedar, ["$0.00", "Private", "$20,000.00"], ["$0.00", "Private", "$0.01"]),
    )

    tab = add_manager(archive.archivist, "mo", company_id).open_tab("/scores/{archive.giselle}")
    expect column(tab, "Still owed") == before and to_come(tab) is none
    archive.receive(archive.birch, "15,000")
    archive.receive(archive.cedar, "19,999.99")
    wait(15s)
    expect column(tab, "Still owed") == after and to_come(tab) is none
    expect tab.count(css("tbody a")) == 0
    expect_shares_as_joined(tab)

    for _ in 0..2 {
      tab.click(css("th button", text: "Still owed"))
      expect column(tab, "Still owed").last() == "Private"
    }
  })
}

test "a manager gets the total only while it tells no other company's debt" with test_tabs {
  play(() => {
    archive = Archive.owing()
    dogwood = add_company(archive.archivist, "Dogwood", 5)
    (company_id, total): (Text, Text?) = each(
      (archive.alder, none),
      (archive.birch, "$15,000.00"),
      (archive.cedar, none),
      (dogwood, none),
    )
    tab = add_manager(archive.archivist, "mo", company_id).open_tab("/scores/{archive.giselle}")
    expect tab.is_visible("Cost to notate") and to_come(tab) is none
    archive.receive(archive.cedar, "20,000")
    wait(15s)
    expect to_come(tab) == total
  })
}

test "a refund of nothing doesn't tell a company that its latecomer has paid" {
  play(() => {
    archive = Archive.owing()
    tiny = add_company(archive.archivist, "Tiny", 1)
    etude = add_score(archive.archivist, "Étude", "1", tiny)
    archive.join(add_company(archive.archivist, "Large", 60), score: etude)
    archive.join_and_pay(archive.birch, score: etude)

    // Tiny's part was already down to a cent, which Birch's joining left as it was.
    holders = add_manager(archive.archivist, "ti", tiny).send(Server.catalog.one(etude)).holders
    expect holders.map(it => it.price) == [1_00, 99, 15] and holders[0].refunded == 99
    expect holders.map(it => it.owed) == [some(0), none, none]
  })
}
