import tasks
import test_tabs { BrowserTab, css }
import server/scenarios { kill, start, wait }
import ./archive { Archive }
import ./helpers { add_manager, add_score, wait_until }
import ./main { play }
import ./people { invited }

with scenarios

fn alders_unpaid(archive: Archive) -> List<RefundId> {
  refunds = archive.archivist.send(Server.statement.of_company(archive.alder)).refunds
  refunds.filter(refund => refund.status.marked_at() is none).map(refund => refund.id)
}

test "an archivist marks a company as paid, its manager sees that, and a slip is undone"
    with test_tabs {
  play(() => {
    archive = Archive.busy()
    tab = archive.archivist.open_tab("/payouts")
    expect tab.texts(css(".payees h2")) == ["Alder", "Birch", "Cedar"]
    expect tab.texts(css(".payees .amount")) == ["$30,000.00", "$1,500.00", "$10,000.00"]
    tab.click("Mark Cedar as paid")
    expect tab.is_visible("Have you sent $10,000.00 to Cedar?")
    tab.click("Yes, it's sent")
    expect tab.texts(css(".payees h2")) == ["Alder", "Birch"]
    expect tab.count(css(".recent tbody tr")) == 3

    tab.click("Undo $4,000.00 to Cedar")
    tab.click("Mark as owed")
    expect tab.texts(css(".payees .amount")) == ["$30,000.00", "$1,500.00", "$4,000.00"]
    ce = add_manager(archive.archivist, "ce", archive.cedar).open_tab("/")
    expect ce.is_visible("$4,000.00 still to be paid out")
    expect ce.texts(css(".refunds .status"))
      == ["Paid out Mar 1, 2027", "Ready", "Paid out Mar 1, 2027"]
  })
}

test "a refund that comes while the question is open stays ready" with test_tabs {
  play(() => {
    archive = Archive()
    tab = archive.archivist.open_tab("/payouts")
    expect tab.is_visible("No refund is ready to pay out.")
    archive.join_and_pay(archive.cedar)
    wait(15s)
    tab.click("Mark Alder as paid")
    archive.join_and_pay(archive.birch)
    wait(15s)
    tab.click("Yes, it's sent")
    expect tab.texts(css(".payees .amount")) == ["$6,000.00", "$4,000.00"]
  })
}

test "if two archivists mark the same refund, the second is warned" {
  play(() => {
    simulate(only: [], () => {
      archive = Archive()
      archive.join_and_pay(archive.cedar)
      unpaid = alders_unpaid(archive)
      replies =
        tasks.map_index(2, _ => archive.archivist.post_call(Server.payouts.mark_paid(unpaid)))
      expect replies.count(reply => reply.status() == 200) == 1
      expect replies.count(reply => reply.contains("already marked that as paid")) == 1
    })
  })
}

test "a refund that doesn't exist can't be marked, and nor can any by a manager" {
  play(() => {
    archive = Archive()
    archive.join_and_pay(archive.cedar)
    unpaid = alders_unpaid(archive)
    made_up = RefundId { ..unpaid[0], payer_id: archive.birch }
    expect archive.archivist.send(Server.payouts.mark_paid(unpaid + [made_up])) fails e
      and e.message == "There's no such refund."
    ann = add_manager(archive.archivist, "ann", archive.alder)
    expect ann.send(Server.payouts.mark_paid(unpaid)) fails e and e.kind is :forbidden
    expect alders_unpaid(archive) == unpaid
  })
}

test "a late undo leaves a newer payout alone" {
  play(() => {
    archive = Archive()
    archive.join_and_pay(archive.cedar)
    (archivist, unpaid) = (copy archive.archivist, alders_unpaid(archive))
    archivist.send(Server.payouts.mark_paid(unpaid))
    marked_at =
      archivist.send(Server.payouts.list()).recent[0].status.marked_at() else panic("it's marked")
    archivist.send(Server.payouts.mark_owed(unpaid[0], marked_at))
    wait(1m)
    archivist.send(Server.payouts.mark_paid(unpaid))
    expect archivist.send(Server.payouts.mark_owed(unpaid[0], marked_at)) fails _
    expect alders_unpaid(archive).is_empty()
  })
}

test "the latest payout is listed first" with test_tabs {
  play(() => {
    archivist = copy Archive.busy().archivist
    for payee in archivist.send(Server.payouts.list()).payees {
      archivist.send(Server.payouts.mark_paid([payee.refunds[0].id]))
      wait(1h)
    }

    expect archivist.open_tab("/payouts").texts(css(".recent td")) == [
      "Cedar", "Raymonda", "Alder", "Mar 1, 2027", "$3,000.00", "Undo",
      "Birch", "Raymonda", "Alder", "Mar 1, 2027", "$1,500.00", "Undo",
      "Alder", "Giselle", "Birch", "Mar 1, 2027", "$6,000.00", "Undo",
    ]
  })
}

test "a refund of nothing isn't listed, and can't be marked" {
  play(() => {
    archive = Archive()
    archive.set_weight(archive.alder, 1)
    archive.set_weight(archive.cedar, 1_000)
    trifle = add_score(archive.archivist, "Trifle", "1.00", archive.alder)
    archive.join_and_pay(archive.cedar, score: trifle)
    archive.join_and_pay(archive.birch, score: trifle)
    expect alders_unpaid(archive).map(id => id.payer_id) == [archive.cedar]

    nothing = RefundId { company_id: archive.alder, score_id: trifle, payer_id: archive.birch }
    expect archive.archivist.send(Server.payouts.mark_paid([nothing])) fails e
      and e.message == "There's no such refund."
  })
}

// ## Waiting for the latecomer

test "while nothing has come, every refund waits and none can be marked" with test_tabs {
  play(() => {
    archive = Archive.owing()
    expect archive.desk() == (35_000, 0, 0)
    al = add_manager(archive.archivist, "al", archive.alder).open_tab("/", browser: "al's")
    expect al.texts(css(".stats dd"))[0] == "$30,000.00"
    expect al.texts(css(".refunds .status")) == ["Waiting", "Waiting"]
    expect archive.archivist.open_tab("/payouts").is_visible("No refund is ready to pay out.")
    for payer in [copy archive.birch, copy archive.cedar] {
      expect archive.mark_paid(archive.alder, payer) fails e
        and e.message.ends_with("to pay in full.")
    }
  })
}

test "a refund is offered once the last of its latecomer's price has come" with test_tabs {
  play(() => {
    archive = Archive.owing()
    archive.receive(archive.birch, "6,000", date: "2027-02-15")
    expect archive.desk() == (29_000, 6_000, 0)
    expect archive.mark_paid(archive.alder, archive.birch) fails e and e.kind is :invalid
    archive.receive(archive.birch, "9,000")
    expect archive.desk() == (20_000, 15_000, 15_000)

    // One that's waiting stops the others too.
    both = [
      archive.refund_id(archive.alder, archive.birch),
      archive.refund_id(archive.alder, archive.cedar),
    ]
    expect archive.archivist.send(Server.payouts.mark_paid(both)) fails e
      and e.message == "Nothing was marked, since a refund is waiting for Cedar to pay in full."

    tab = archive.archivist.open_tab("/payouts")
    expect tab.texts(css(".payees .amount")) == ["$15,000.00"]
    tab.click("Mark Alder as paid")
    tab.click("Yes, it's sent")
    expect archive.desk() == (20_000, 0, 0)
    kill()
    start([])
    expect archive.desk() == (20_000, 0, 0)
  })
}

// ## After a payout is undone

fn warnings(tab: BrowserTab) -> List<Text> { tab.texts(css("main .marked-before")) }

test "a refund that was sent, and undone for a bounced check, is offered with a warning"
    with test_tabs {
  play(() => {
    archive = Archive.owing()
    archive.receive(archive.birch, "15,000")
    archive.mark_paid(archive.alder, archive.birch)
    wait_until("2027-03-12T15:00:00Z")
    archive.undo(archive.alder, archive.birch)
    archive.void(archive.birch, 0)
    kill()
    start([])
    wait_until("2027-03-15T15:00:00Z")
    archive.receive(archive.birch, "15,000", date: "2027-03-15")
    archive.receive(archive.cedar, "20,000", date: "2027-03-15")
    expect archive.desk() == (0, 35_000, 35_000)

    tab = archive.archivist.open_tab("/payouts")
    expect tab.texts(css(".payees h2, .payees .amount"))
      == ["Alder", "$30,000.00", "Birch", "$5,000.00"]
    expect warnings(tab) == ["Marked as paid on Mar 10, 2027, then undone"]
    expect tab.has_text(css(".payees li", showing: "Birch, Feb 1, 2027"), "then undone")

    tab.click("Mark Birch as paid")
    expect not tab.has_text(css("dialog"), "before")
    tab.click("Cancel")
    tab.click("Mark Alder as paid")
    expect tab.is_visible("$15,000.00 of the $30,000.00 was marked as paid before, then undone.")
    tab.click("Yes, it's sent")
    archive.undo(archive.alder, archive.birch)
    wait(15s)
    expect warnings(tab) == ["Marked as paid on Mar 15, 2027, then undone"]
  })
}

test "if two archivists undo one payout, neither is refused, and it's offered once" with test_tabs {
  play(() => {
    archive = Archive.owing()
    archive.receive(archive.cedar, "20,000")
    archive.set_off(archive.birch, archive.cedar)
    archive.mark_paid(archive.alder, archive.cedar)

    // Each screen still shows the payout as it sends this.
    line = archive.refund(archive.alder, archive.cedar)
    undoing = Server.payouts.mark_owed(line.id, line.status.marked_at() else panic("it's marked"))
    archivists = [copy archive.archivist, invited("ida", :archivist).0]
    expect tasks.map_index(2, i => archivists[i].post_call(undoing).status()) == [200, 200]
    expect archive.archivist.open_tab("/payouts").texts(css(".payees :is(h2, .number, .warning)"))
      == ["Alder", "Marked as paid on Mar 10, 2027, then undone", "$15,000.00"]
  })
}

test "an undone setting off leaves no warning, and takes none away" with test_tabs {
  play(() => {
    archive = Archive.owing()
    archive.receive(archive.cedar, "20,000")
    archive.set_off(archive.birch, archive.cedar)
    archive.undo(archive.birch, archive.cedar)
    (payouts, place) = (archive.archivist.open_tab("/payouts"), archive.open_place(archive.birch))
    expect payouts.is_visible("Mark Birch as paid") and warnings(payouts) == []
    expect place.count(css(".set-offs li")) == 1 and warnings(place) == []

    warning: Text = "Marked as paid on Mar 10, 2027, then undone"
    archive.mark_paid(archive.birch, archive.cedar)
    archive.undo(archive.birch, archive.cedar)
    wait(15s)
    expect warnings(payouts) == [warning] and warnings(place) == [warning]

    archive.set_off(archive.birch, archive.cedar)
    if each(true, false) {
      archive.undo(archive.birch, archive.cedar)
    } else {
      archive.void(archive.birch, 1)
    }

    wait(15s)
    expect warnings(payouts) == [warning] and warnings(place) == [warning]
    place.click("Set off the refund from Cedar for Giselle")
    expect place.has_text(css("dialog"), warning)
  })
}

test "a question that's open while a colleague marks and undoes gains the warning" with test_tabs {
  play(() => {
    archive = Archive.owing()
    archive.receive(archive.cedar, "20,000")
    raymonda = add_score(archive.archivist, "Raymonda", "3,000", archive.birch)
    archive.join_and_pay(archive.cedar, score: raymonda)
    (payouts, place) = (archive.archivist.open_tab("/payouts"), archive.open_place(archive.birch))
    payouts.click("Mark Birch as paid")
    place.click("Set off the refund from Cedar for Giselle")
    archive.mark_paid(archive.birch, archive.cedar)
    wait(each(0s, 15s))
    archive.undo(archive.birch, archive.cedar)
    wait(15s)
    expect payouts.has_text(css("dialog"), "$5,000.00 of the $7,000.00 was marked as paid before")
    expect place.has_text(css("dialog"), "Marked as paid on Mar 10, 2027, then undone")
  })
}
