import tasks
import test_tabs { BrowserTab, css }
import server/scenarios { TestClient, wait }
import ./account { joined }
import ./archive { Archive }
import ./helpers { add_manager, add_score, day }
import ./main { play }
import ./scores
import ./places

with scenarios

fn own_request(manager: TestClient) -> ShownRequest { copy manager.send(Server.requests.list())[0] }

test "a second request is quoted again, and is only accepted once its manager confirms" {
  play(() => {
    archive = Archive()
    archive.set_weight(archive.birch, 20)
    (ce, bi) = (archive.requester("ce", archive.cedar), archive.requester("bi", archive.birch))
    first = own_request(bi)
    expect first.agreed.price == 24_000_00 and own_request(ce).agreed.price == 24_000_00

    archive.join(archive.cedar)
    expect ce.send(Server.requests.list()).is_empty() and own_request(bi).stage is :requoted
    expect archive.join(archive.birch) fails e
      and e.message == "Birch has been quoted again, and has to confirm the new price."
    expect bi.send(Server.requests.confirm(Seen.of(first.offer))) fails e
      and e.message == "You've been quoted again, and the price is now $17,142.87."

    bi.send(Server.requests.confirm(Seen.of(own_request(bi).offer)))
    expect own_request(bi).id == first.id
    archive.join(archive.birch)
    expect archive.net_costs() == [25_714_28, 17_142_85, 17_142_87]
  })
}

test "a request is quoted again even if the next price happens to be the same" {
  play(() => {
    var archive = Archive()
    archive.set_weight(archive.alder, 1_000)
    archive.set_weight(archive.cedar, 1)
    archive.set_weight(archive.birch, 1)
    archive.giselle = add_score(archive.archivist, "Giselle", "1.00", archive.alder)
    bi = archive.requester("bi", archive.birch)
    archive.join(archive.cedar)
    expect own_request(bi).offer.quote.price == own_request(bi).agreed.price
    expect own_request(bi).stage is :requoted
    expect archive.join(archive.birch) fails _
  })
}

test "a request is quoted again if its company's weight changes" {
  play(() => {
    archive = Archive()
    ce = archive.requester("ce", archive.cedar)
    archive.set_weight(archive.cedar, 90)
    expect own_request(ce).stage is :requoted and own_request(ce).offer.quote.price == 45_000_00
    expect archive.join(archive.cedar) fails _
  })
}

test "nobody requests a price of their own choosing, or in another company's name" {
  play(() => {
    archive = Archive()
    ce = add_manager(archive.archivist, "ce", archive.cedar)
    var cheap = copy archive.seen_offer(archive.cedar).value
    cheap.quote.price = 1
    expect ce.send(Server.requests.ask(Seen.of(cheap), "")) fails e
      and e.code == "changed_elsewhere"

    birchs = own_request(archive.requester("bi", archive.birch))
    for caller in [ce, joined("mal"), copy archive.archivist] {
      refusal = "Only a company's own manager can do that."
      seen = Seen.of(birchs.offer)
      expect caller.send(Server.requests.ask(seen, "")) fails e and e.message == refusal
      expect caller.send(Server.requests.confirm(seen)) fails e and e.message == refusal
      expect caller.send(Server.requests.withdraw(birchs.id)) fails e and e.message == refusal
    }
  })
}

test "a company has one request for a score, and none once it holds it" {
  play(() => {
    archive = Archive()
    (ce, seen) = (archive.requester("ce", archive.cedar), archive.seen_offer(archive.cedar))
    id = own_request(ce).id
    expect ce.send(Server.requests.ask(seen, "")) fails e
      and e.message == "Your company has already requested a place in this score."
    archive.join(archive.cedar)
    expect ce.send(Server.requests.ask(seen, "")) fails e
      and e.message == "Your company already holds this score."
    expect ce.send(Server.requests.withdraw(id)) fails e
      and e.message == "That request has already been accepted or withdrawn."
  })
}

test "a declined request can be made again, and a late decline doesn't touch the new one" {
  play(() => {
    archive = Archive()
    (ce, seen) = (archive.requester("ce", archive.cedar), archive.seen_offer(archive.cedar))
    declining = Server.requests.decline(own_request(ce).id, "The rights aren't cleared.")
    expect ce.send(declining) fails e and e.kind is :forbidden
    archive.archivist.send(declining)
    expect own_request(ce).stage == :declined("The rights aren't cleared.")
    expect ce.send(Server.requests.confirm(seen)) fails e
      and e.message == "That request is no longer open."

    wait(1m)
    ce.send(Server.requests.ask(seen, "They are now."))
    expect archive.archivist.send(declining) fails _
    expect own_request(ce).stage is :ready
  })
}

test "a request that's withdrawn as it's accepted ends one way or the other" {
  play(() => {
    simulate(only: [], () => {
      archive = Archive()
      ce = archive.requester("ce", archive.cedar)
      (id, shown) = (own_request(ce).id, archive.seen_joining(archive.cedar))
      succeeded = tasks.map_index(2, i => {
        reply = match i {
          0 => archive.archivist.post_call(Server.places.record(shown, day("2027-03-01")))
          else => ce.post_call(Server.requests.withdraw(id))
        }

        reply.status() == 200
      })

      expect succeeded[0] != succeeded[1]
      expect (archive.net_costs().size == 2) == succeeded[0]
    })
  })
}

test "deleting a score removes its requests" {
  play(() => {
    archive = Archive()
    (ce, seen) = (archive.requester("ce", archive.cedar), archive.seen_offer(archive.cedar))
    archive.archivist.send(Server.scores.delete(archive.giselle))
    expect ce.send(Server.requests.list()).is_empty()
    expect ce.send(Server.requests.ask(seen, "")) fails e
      and e.message == "That score isn't in the catalog."
  })
}

// ## Through the page

test "a manager requests a place, is quoted again, confirms, and joins" with test_tabs {
  play(() => {
    archive = Archive()
    tab = add_manager(archive.archivist, "bi", archive.birch).open_tab("/scores")
    expect tab.texts(css(".standing dd")) == ["$15,000.00"]
    tab.click("Giselle")
    tab.type("Note for the archivist", "For our spring season.")
    tab.click("Request a place at $15,000.00")
    expect tab.is_visible("Requested") and tab.texts(css(".price")) == ["$15,000.00"]

    archive.join(archive.cedar)
    wait(15s)
    expect tab.is_visible("Quoted again") and tab.texts(css("del")) == ["$15,000.00"]
    expect tab.has_text(css(".request"), "Another company joined first")
    tab.click("Confirm $10,000.00")
    expect tab.is_visible("Requested") and tab.texts(css(".price")) == ["$10,000.00"]

    archive.join(archive.birch)
    wait(15s)
    expect tab.texts(css(".stats dd")) == ["$60,000.00", "3", "$34,000.00", "$10,000.00"]
    expect tab.texts(css(".own")) == ["Birch"]
    tab.click("Scores")
    expect tab.is_visible("Yours") and tab.texts(css(".standing dd")) == ["$10,000.00"]
  })
}

test "a request that's overtaken on its way is refused, with the new price" with test_tabs {
  play(() => {
    archive = Archive()
    bi = add_manager(archive.archivist, "bi", archive.birch)
    tab = bi.open_tab("/scores/{archive.giselle}")
    tab.set_network(:late_request(2s))
    tab.click("Request a place at $15,000.00")
    archive.join(archive.cedar)
    wait(15s)
    expect tab.has_text(css("body"), "You've been quoted again, and the price is now $10,000.00.")
    expect tab.is_visible("Request a place at $10,000.00")
    expect bi.send(Server.requests.list()).is_empty()
  })
}

test "a manager withdraws a request, and reads why the next one was declined" with test_tabs {
  play(() => {
    archive = Archive()
    ce = archive.requester("ce", archive.cedar)
    tab = ce.open_tab("/scores/{archive.giselle}")
    tab.click("Withdraw")
    tab.click("Withdraw request")
    tab.click("Request a place at $24,000.00")
    archive.archivist.send(Server.requests.decline(own_request(ce).id, "No rights yet."))
    wait(15s)
    expect tab.is_visible("Declined") and tab.is_visible("No rights yet.")
    tab.click("Ask again at $24,000.00")
    expect own_request(ce).stage is :ready
  })
}

test "an archivist accepts one of two requests, and the other waits to be confirmed"
    with test_tabs {
  play(() => {
    archive = Archive()
    tab = archive.archivist.open_tab("/")
    expect tab.is_visible("No request is waiting for you.")
    ce = archive.requester("ce", archive.cedar)
    _ = archive.requester("bi", archive.birch)
    wait(15s)
    expect tab.texts(css(".ready li strong")) == ["Cedar", "Birch"]
    expect tab.texts(css(".ready .amount")) == ["$24,000.00", "$15,000.00"]

    tab.click("Review Birch's request for Giselle")
    tab.click("Accept at $15,000.00")
    expect tab.texts(css(".requests .amount")) == ["$20,000.00"]
    tab.click("Desk")
    expect tab.texts(css(".ready li")) == [] and tab.texts(css(".requoted li strong")) == ["Cedar"]
    tab.click("Review Cedar's request for Giselle")
    expect tab.has_text(css(".alert"), "agreed to $24,000.00")
    expect not tab.is_visible("Accept at $20,000.00")

    ce.send(Server.requests.confirm(archive.seen_offer(archive.cedar)))
    wait(15s)
    tab.click("Accept at $20,000.00")
    expect archive.net_costs() == [30_000_00, 10_000_00, 20_000_00]
  })
}

test "an archivist declines a request, and has to say why" with test_tabs {
  play(() => {
    archive = Archive()
    ce = archive.requester("ce", archive.cedar)
    tab = archive.archivist.open_tab("/scores/{archive.giselle}/join/{archive.cedar}")
    tab.click("Decline")
    tab.type("Reason", " ")
    tab.click("Decline request")
    expect tab.is_visible("Tell them why.")
    tab.type("Reason", "No rights yet.")
    tab.click("Decline request")
    expect tab.is_visible("No request is waiting for you.")
    expect own_request(ce).stage == :declined("No rights yet.")
  })
}

test "a score lists only its own open requests" with test_tabs {
  play(() => {
    archive = Archive()
    raymonda = add_score(archive.archivist, "Raymonda", "9,000", archive.alder)
    ce = archive.requester("ce", archive.cedar)
    archive.archivist.send(Server.requests.decline(own_request(ce).id, "No."))
    ce.send(Server.requests.ask(archive.seen_offer(archive.cedar, score: raymonda), ""))
    _ = archive.requester("bi", archive.birch)
    tab = archive.archivist.open_tab("/scores/{archive.giselle}")
    expect tab.texts(css(".requests strong")) == ["Birch"]

    // With its request declined, Cedar is like any company that has agreed by letter.
    tab.visit("/scores/{archive.giselle}/join/{archive.cedar}")
    expect not tab.is_visible("Decline")
    tab.click("It has agreed to join at $24,000.00, outside this app")
    tab.click("Record at $24,000.00")
    expect ce.send(Server.requests.list()).map(request => request.title) == ["Raymonda"]
  })
}

test "a manager is told when a new weight is why they're quoted again" with test_tabs {
  play(() => {
    archive = Archive()
    ce = archive.requester("ce", archive.cedar)
    archive.set_weight(archive.cedar, 90)
    tab = ce.open_tab("/")
    expect tab.has_text(css(".request"), "The company's weight has changed from 20 to 90.")
    expect tab.is_visible("Confirm $45,000.00")
  })
}

test "a company that withdraws at its new price isn't joined by the archivist's next press"
    with test_tabs {
  play(() => {
    archive = Archive()
    bi = archive.requester("bi", archive.birch)
    archive.join(archive.cedar)
    tab = archive.archivist.open_tab("/scores/{archive.giselle}/join/{archive.birch}")
    bi.send(Server.requests.withdraw(own_request(bi).id))
    wait(15s)
    tab.click("Record at $10,000.00")
    expect archive.net_costs() == [36_000_00, 24_000_00]
    expect tab.has_text(css(".alert"), "Birch has no open request")
  })
}

type Ending = withdrawn | declined

test "however a request ends, no number of presses joins its company unawares" with test_tabs {
  set_time_limit(2m)
  play(() => {
    archive = Archive()
    bi = archive.requester("bi", archive.birch)
    if each(false, true) { archive.join(archive.cedar) }
    (id, net_costs) = (own_request(bi).id, archive.net_costs())

    // The request ends either while its screen is open, or just before the link to it is followed.
    address: Text = "/scores/{archive.giselle}/join/{archive.birch}"
    is_open_already = each(true, false)
    tab = archive.archivist.open_tab(if is_open_already { address } else { "/" })
    match each(Ending.all) {
      :withdrawn => bi.send(Server.requests.withdraw(id))
      :declined => archive.archivist.send(Server.requests.decline(id, "No."))
    }

    if not is_open_already { tab.visit(address) }
    for _ in 0..3 {
      wait(15s)
      tab.click(css("form .primary"))
      expect archive.net_costs() == net_costs
    }

    expect tab.has_text(css(".alert"), "Birch has no open request")
  })
}

// Another of the company's managers replaces its request, while the tab has no connection.
fn replace_request(archive: Archive, manager: TestClient, tab: BrowserTab) {
  tab.set_network(:offline)
  manager.send(Server.requests.withdraw(own_request(manager).id))
  wait(1s)
  manager.send(Server.requests.ask(archive.seen_offer(archive.birch), "For the autumn."))
  tab.set_network(:ok)
  wait(45s)
}

test "a reason that's written for one request doesn't decline the next" with test_tabs {
  play(() => {
    archive = Archive()
    bi = archive.requester("bi", archive.birch)
    tab = archive.archivist.open_tab("/scores/{archive.giselle}/join/{archive.birch}")
    tab.click("Decline")
    tab.type("Reason", "No rights for the spring.")
    replace_request(archive, bi, tab)
    tab.click("Decline request")
    expect own_request(bi).stage is :ready
    expect tab.is_visible("That request has already been accepted or withdrawn.")
  })
}

table Question           | opener: Str | answer: Str {
  decline                | "Decline"   | "Decline request"
  withdraw_from_score    | "Withdraw"  | "Withdraw request"
  withdraw_from_overview | "Withdraw"  | "Withdraw request"
}

test "a question about one request never touches a later one" with test_tabs {
  set_time_limit(2m)
  play(() => {
    archive = Archive()
    bi = archive.requester("bi", archive.birch)
    question = each(Question.all)
    tab = match question {
      :decline => archive.archivist.open_tab("/scores/{archive.giselle}/join/{archive.birch}")
      :withdraw_from_score => bi.open_tab("/scores/{archive.giselle}")
      :withdraw_from_overview => bi.open_tab("/")
    }

    // The tab either sees the time when there's no request, or misses it.
    tab.click(question.opener)
    if each(true, false) {
      bi.send(Server.requests.withdraw(own_request(bi).id))
      wait(15s)
      bi.send(Server.requests.ask(archive.seen_offer(archive.birch), "For the autumn."))
      wait(15s)
    } else {
      replace_request(archive, bi, tab)
    }

    // A question may close by itself, which is safe too.
    later = own_request(bi)
    if tab.is_visible(question.answer) {
      if question is :decline { tab.type("Reason", "No rights for the spring.") }
      tab.click(question.answer)
    }

    expect bi.send(Server.requests.list()) == [later]
  })
}
