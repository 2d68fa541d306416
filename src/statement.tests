import test_tabs { css }
import server/scenarios { wait }
import ./account { joined }
import ./archive { Archive }
import ./helpers { add_manager, add_score, day }
import ./main { play }
import ./payouts
import ./rows { Title }
import ./receipts

with scenarios

test "a manager and an archivist both see a company's refunds so far" with test_tabs {
  play(() => {
    archive = Archive.busy()
    tab = match each(0, 1) {
      0 => add_manager(archive.archivist, "ce", archive.cedar).open_tab("/")
      else => archive.archivist.open_tab("/companies/{archive.cedar}")
    }

    expect tab.texts(css(".stats dd"))
      == ["$10,000.00", "$10,000.00 still to be paid out", "$33,000.00", "$23,000.00"]
    expect tab.texts(css(".holdings td")) == [
      "Giselle", "Feb 1, 2026", "$24,000.00", "$0.00", "$4,000.00", "$20,000.00",
      "Raymonda", "Jan 15, 2026", "$9,000.00", "$0.00", "$6,000.00", "$3,000.00",
    ]
    expect tab.texts(css(".refunds td:nth-child(-n+5)")) == [
      "Raymonda", "Alder", "May 1, 2026", "Ready", "$3,000.00",
      "Giselle", "Birch", "Apr 1, 2026", "Ready", "$4,000.00",
      "Raymonda", "Birch", "Mar 1, 2026", "Ready", "$3,000.00",
    ]
  })
}

test "a manager whose company holds nothing confirms a new price on their overview" with test_tabs {
  play(() => {
    archive = Archive()
    tab = archive.requester("bi", archive.birch).open_tab("/")
    expect tab.texts(css(".stats dd")) == ["$0.00", "$0.00", "$0.00"]
    expect tab.is_visible("This company holds no score yet.")
    archive.join(archive.cedar)
    wait(15s)
    tab.click("Confirm $10,000.00")
    expect tab.is_visible("Requested")
  })
}

test "nobody reads the books of a company that they don't manage" with test_tabs {
  play(() => {
    archive = Archive()
    (ce, mal) = (add_manager(archive.archivist, "ce", archive.cedar), joined("mal"))
    alders = Server.statement.of_company(archive.alder)
    expect ce.send(alders) fails e and e.kind is :not_found
    expect mal.send(alders) fails e and e.kind is :not_found
    expect mal.open_tab("/").is_visible("Your account isn't linked to a company yet")
  })
}

test "a manager downloads every payment and refund, oldest first" with test_tabs {
  play(() => {
    archive = Archive.busy()
    newest = copy archive.archivist.send(Server.statement.of_company(archive.cedar)).refunds[0]
    archive.archivist.send(Server.payouts.mark_paid([newest.id]))
    tab = add_manager(archive.archivist, "ce", archive.cedar).open_tab("/")
    tab.click("Download statement")
    file = copy tab.downloads()[0]
    expect file.name == "Cedar statement.csv"
    expect file.text().lines()[1..] == [
      "2026-01-15,Raymonda,,9000.00,,,,,,0.00,",
      "2026-02-01,Giselle,,24000.00,,,,,,0.00,",
      "2026-03-01,Raymonda,Birch,,3000.00,,Ready,,,,",
      "2026-04-01,Giselle,Birch,,4000.00,,Ready,,,,",
      "2026-05-01,Raymonda,Alder,,3000.00,2027-03-01,Paid out,,,,",
      "2027-03-01,Giselle,,,,,Received,,24000.00,,",
    ]
  })
}

test "a company's receipts and what it owes are on its screens and in its download" with test_tabs {
  play(() => {
    archive = Archive.owing()
    archive.receive(archive.birch, "6,000", date: "2027-02-15", reference: "Check 101")
    is_archivist = each(false, true)
    tab = if is_archivist {
      archive.archivist.open_tab("/companies/{archive.birch}")
    } else {
      add_manager(archive.archivist, "bi", archive.birch).open_tab("/")
    }

    expect tab.texts(css(".stats dt")) == ["Refunds so far", "Price of 1 score", "Net cost"]
    expect tab.texts(css(".stats dd")) == [
      "$5,000.00",
      "$5,000.00 still to be paid out",
      "$15,000.00",
      "$9,000.00 still owed",
      "$10,000.00",
    ]
    expect tab.texts(css(".holdings th"))
      == ["Score", "Joined", "Price", "Still owed", "Refunds", "Net cost"]
    expect tab.texts(css(".holdings td"))
      == ["Giselle", "Feb 1, 2027", "$15,000.00", "$9,000.00", "$5,000.00", "$10,000.00"]
    expect tab.texts(css(".receipts td"))[..5]
      == ["Giselle", "Feb 15, 2027", "Check 101", "Received", "$6,000.00"]
    expect tab.texts(css(".receipts tbody button")) == if is_archivist { ["Void…"] } else { [] }

    tab.click("Download statement")
    lines = tab.downloads()[0].text().lines()
    expect lines[0].ends_with(
      "Price (USD),Refund (USD),Paid out,Status,Reference,Received (USD),Still owed (USD),Void (USD)"
    )
    expect lines[1..] == [
      "2027-02-01,Giselle,,15000.00,,,,,,9000.00,",
      "2027-02-10,Giselle,Cedar,,5000.00,,Waiting,,,,",
      "2027-02-15,Giselle,,,,,Received,Check 101,6000.00,,",
    ]

    link = "Record a receipt for Giselle, $9,000.00 owed"
    expect tab.is_visible(link) == is_archivist
    if is_archivist {
      tab.click(link)
      expect tab.value("Amount received") == "$9,000.00" and tab.is_visible("Check 101")
    }
  })
}

test "a download quotes what has to be, and keeps a title from being a formula" with test_tabs {
  play(() => {
    archive = Archive.owing()
    formula = add_score(archive.archivist, "=1+1", "9,000", archive.alder, paid_on: "2020-01-01")
    archive.join(archive.birch, score: formula, date: "2027-02-10")
    archive.receive(archive.birch, "100", date: "2027-02-10", reference: `Check "7", late`)
    archive.receive(archive.birch, "1", date: "2027-02-10")
    archive.void(archive.birch, 1)

    tab = add_manager(archive.archivist, "bi", archive.birch).open_tab("/")
    tab.click("Download statement")
    expect tab.downloads()[0].text().lines()[1..] == [
      "2027-02-01,Giselle,,15000.00,,,,,,14900.00,",
      `"2027-02-10","'=1+1","","2250.00","","","","","","2250.00",""`,
      "2027-02-10,Giselle,Cedar,,5000.00,,Waiting,,,,",
      `2027-02-10,Giselle,,,,,Received,"Check ""7"", late",100.00,,`,
      "2027-02-10,Giselle,,,,,Void: Check bounced,,,,1.00",
    ]
  })
}

test "a company's scores sort by price" with test_tabs {
  play(() => {
    archive = Archive.owing()
    _ = add_score(archive.archivist, "Raymonda", "9,000", archive.birch, paid_on: "2020-01-01")
    tab = archive.archivist.open_tab("/companies/{archive.birch}")
    tab.click(css(".holdings th button", text: "Price"))
    expect tab.texts(css(".holdings td:first-child")) == ["Raymonda", "Giselle"]
    tab.click(css(".holdings th button", text: "Price"))
    expect tab.texts(css(".holdings td:first-child")) == ["Giselle", "Raymonda"]
  })
}

test "refunds sort by status, and payouts by when they were marked or set off" with test_tabs {
  play(() => {
    archive = Archive.owing()
    var refunds = List<RefundId>()
    for title in [Title("A"), "B", "C", "D"] {
      score_id = add_score(archive.archivist, title, "300", archive.birch)
      archive.join(archive.cedar, score: score_id)
      if title != "B" { archive.collect(archive.cedar, score: score_id) }
      refunds.push(RefundId { company_id: archive.birch, score_id, payer_id: archive.cedar })
    }

    // A's is set off second, though its receipt has an earlier date than either marking.
    archive.receive(archive.cedar, "20,000")
    archive.mark_paid(archive.birch, archive.cedar)
    wait(1h)
    shown = archive.seen_balance(archive.birch)
    archive.archivist.send(Server.receipts.set_off(shown, refunds[0], day("2027-03-01"), ""))
    wait(1h)
    archive.archivist.send(Server.payouts.mark_paid([refunds[2]]))

    tab = archive.archivist.open_tab("/companies/{archive.birch}")
    tab.click(css(".refunds th button", text: "Status"))
    expect tab.texts(css(".refunds td:first-child")) == ["B", "D", "C", "Giselle", "A"]
    tab.click("Payouts")
    tab.click(css(".recent th button", text: "Paid out"))
    expect tab.texts(css(".recent td:nth-child(2)")) == ["Giselle", "A", "C"]
  })
}
