import tasks
import test_tabs { css }
import server/scenarios { kill, start, wait }
import ./archive { Archive }
import ./helpers { add_manager, add_score, day }
import ./main { play }
import ./people { invited }
import ./scores

with scenarios

test "an archivist sees who gets what, and records a latecomer" with test_tabs {
  play(() => {
    archive = Archive()
    archive.join(archive.cedar, date: "2026-06-01")
    tab = archive.archivist.open_tab("/scores/{archive.giselle}")
    expect not tab.is_visible("Delete")
    tab.click("Record a latecomer")
    expect tab.texts(css("option")) == ["Choose…", "Birch (weight 10)"]
    tab.type(css("select"), "Birch (weight 10)")
    tab.click("Work out its price")
    expect tab.texts(css(".stats dd")) == ["$10,000.00", "$10,000.00", "10 of 60"]
    expect tab.texts(css("tbody td")) == [
      "Alder", "30", "$36,000.00", "$6,000.00", "$30,000.00",
      "Cedar", "20", "$24,000.00", "$4,000.00", "$20,000.00",
    ]

    tab.click("It has agreed to join at $10,000.00, outside this app")
    tab.type("Joined on", "2026-05-31")
    tab.click("Record at $10,000.00")
    expect tab.is_visible("Companies join in order, and the last one joined on 2026-06-01.")
    tab.type("Joined on", "2027-02-01")
    tab.click("Record at $10,000.00")
    expect tab.texts(css(".stats dd")) == ["$60,000.00", "3", "$34,000.00", "$34,000.00"]
    expect tab.texts(css("th"))
      == ["No.", "Company", "Joined", "Weight", "Price", "Still owed", "Refunds", "Net cost"]
    expect tab.texts(css("tbody td")) == [
      "1", "Alder", "Jan 15, 2026", "30", "$60,000.00", "$0.00", "$30,000.00", "$30,000.00",
      "2", "Cedar", "Jun 1, 2026", "20", "$24,000.00", "$24,000.00", "$4,000.00", "$20,000.00",
      "3", "Birch", "Feb 1, 2027", "10", "$10,000.00", "$10,000.00", "$0.00", "$10,000.00",
    ]
  })
}

test "a price that changes on an open screen isn't recorded unseen" with test_tabs {
  play(() => {
    archive = Archive()
    tab = archive.archivist.open_tab("/scores/{archive.giselle}/join/{archive.birch}")
    expect tab.is_visible("Record at $15,000.00")
    tab.click("It has agreed to join at $15,000.00, outside this app")
    archive.join(archive.cedar)
    wait(15s)
    tab.click("It has agreed to join at $10,000.00, outside this app")
    tab.click("Record at $10,000.00")
    expect tab.has_text(css("body"), "has changed since") and archive.net_costs().size == 2
    tab.click("Record at $10,000.00")
    expect archive.net_costs().size == 3
  })
}

test "of two latecomers recorded at the same moment, only one joins" {
  play(() => {
    simulate(only: [], () => {
      archive = Archive()
      shown = [archive.cedar, archive.birch].map(id => archive.seen_joining(id))
      replies = tasks.map_index(2, i => {
        archive.archivist.post_call(Server.places.record(shown[i], day("2027-03-01")))
      })

      expect replies.count(reply => reply.status() == 200) == 1
      expect archive.net_costs() is [36_000_00, 24_000_00] | [45_000_00, 15_000_00]
    })
  })
}

test "a company joins once, through a lost reply and a restart" with test_tabs {
  play(() => {
    archive = Archive()
    shown = archive.seen_joining(archive.cedar)
    tab = archive.archivist.open_tab("/scores/{archive.giselle}/join/{archive.cedar}")
    tab.click("It has agreed to join at $24,000.00, outside this app")
    tab.set_network(each(:lost_request(1), :lost_reply(1), :repeat(5s)))
    tab.click("Record at $24,000.00")
    wait(45s)
    expect tab.address() == "/scores/{archive.giselle}"
    kill()
    start([])
    expect archive.archivist.send(Server.places.record(shown, day("2027-03-01"))) fails e
      and e.message == "Cedar already holds this score."
    expect archive.net_costs() == [36_000_00, 24_000_00]
  })
}

test "a company that grows keeps its old weight in the scores that it holds" {
  play(() => {
    archive = Archive()
    archive.set_weight(archive.alder, 900)
    archive.join(archive.cedar)
    expect archive.net_costs() == [36_000_00, 24_000_00]
  })
}

test "a joining can't be recorded by a manager, dated ahead, or deleted" {
  play(() => {
    archive = Archive()
    ce = add_manager(archive.archivist, "ce", archive.cedar)
    shown = archive.seen_joining(archive.cedar)
    expect ce.send(Server.places.record(shown, day("2027-03-01"))) fails e and e.kind is :forbidden
    expect archive.join(archive.cedar, date: "2027-03-02") fails e
      and e.message == "That date hasn't come yet."

    archive.join(archive.cedar)
    expect archive.archivist.send(Server.scores.delete(archive.giselle)) fails e
      and e.message == "A latecomer has joined this score, so it can no longer be deleted."
  })
}

test "a joining is saved whole and once, even if the server crashes or its disk fails" {
  play(() => {
    archive = Archive()
    same_call = archive.archivist.with_header("idempotency-key", "cedar-joins")
    joining = Server.places.record(archive.seen_joining(archive.cedar), day("2027-03-01"))
    _ = simulate(() => same_call.post_call(joining))
    same_call.send(joining)
    expect archive.net_costs() == [36_000_00, 24_000_00]
  })
}

test "the archivist is told what a company already owes, which doesn't stop it" with test_tabs {
  play(() => {
    (archive, notice) = (Archive.owing(), css(".owing"))
    ids = List.filled_by(2, i => add_score(archive.archivist, "S{i}", "9,000", archive.cedar))
    tab = archive.archivist.open_tab("/scores/{ids[0]}/join/{archive.alder}")
    expect tab.texts(notice) == ["Alder owes nothing so far."]

    bi = add_manager(archive.archivist, "bi", archive.birch)
    bi.send(Server.requests.ask(archive.seen_offer(archive.birch, score: ids[0]), ""))
    tab.visit("/scores/{ids[0]}/join/{archive.birch}")
    expect tab.texts(notice) == ["Birch already owes $15,000.00 in all."]
    archive.receive(archive.birch, "1,000")
    wait(15s)
    tab.click("Accept at $3,000.00")

    tab.visit("/scores/{ids[1]}/join/{archive.birch}")
    expect tab.texts(notice) == ["Birch already owes $17,000.00 in all."]
  })
}

// ## Agreeing by letter

test "the tick names the price, and is cleared when that changes" with test_tabs {
  play(() => {
    archive = Archive()
    bi = archive.requester("bi", archive.birch)
    archive.archivist.send(Server.requests.decline(bi.send(Server.requests.list())[0].id, "No."))
    tab = archive.archivist.open_tab("/scores/{archive.giselle}/join/{archive.birch}")
    tab.click("It has agreed to join at $15,000.00, outside this app")

    Archive { ..archive, archivist: invited("ida", :archivist).0 }.set_weight(archive.birch, 900)
    wait(15s)
    expect not tab.is_checked("It has agreed to join at $58,064.52, outside this app")
    for _ in 0..3 { tab.click("Record at $58,064.52") }
    expect archive.net_costs() == [60_000_00]

    tab.click("It has agreed to join at $58,064.52, outside this app")
    tab.click("Record at $58,064.52")
    expect tab.has_text(css("body"), "has changed since")
    tab.click("Record at $58,064.52")
    expect archive.net_costs() == [1_935_48, 58_064_52]
  })
}

type PriceChange = new_weight | other_joins
type Absence = watching | offline | back | reloaded

test "however a price changes, a tick for the old one records nothing" with test_tabs {
  set_time_limit(2m)
  play(() => {
    (archive, tick) = (Archive(), css("[type=checkbox]"))
    tab = archive.archivist.open_tab("/scores/{archive.giselle}/join/{archive.birch}")
    tab.click(tick)
    absence = each(Absence.all)
    match absence {
      :watching => {}
      :offline | :reloaded => tab.set_network(:offline)
      :back => tab.click("Companies")
    }

    match each(PriceChange.all) {
      :new_weight => archive.set_weight(archive.birch, 6)
      :other_joins => archive.join(archive.cedar)
    }

    net_costs = archive.net_costs()
    tab.set_network(:ok)
    if absence is :back { tab.back() }
    if absence is :reloaded { tab.reload() }
    for _ in 0..3 {
      tab.click(css("form .primary"))
      wait(15s)
      expect archive.net_costs() == net_costs
    }

    expect tab.name_of(tick).contains("$10,000.00") and not tab.is_checked(tick)
  })
}

test "a tick is cleared by a price that comes back, but not by other news" with test_tabs {
  play(() => {
    (archive, tick) = (Archive(), css("[type=checkbox]"))
    tab = archive.archivist.open_tab("/scores/{archive.giselle}/join/{archive.birch}")
    tab.type("Joined on", "2027-02-01")
    tab.click(tick)
    archive.set_weight(archive.cedar, 5)
    wait(15s)
    expect tab.is_checked(tick)

    for weight in [900, 10] {
      archive.set_weight(archive.birch, weight)
      wait(15s)
    }

    expect not tab.is_checked(tick) and tab.value("Joined on") == "2027-02-01"
  })
}
