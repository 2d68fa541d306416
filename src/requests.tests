import tasks
import test_tabs { BrowserTab, css }
import server/scenarios { TestClient, wait }
import ./account { joined }
import ./helpers { add_manager, add_score, day }
import ./main { play }
import ./places { Archive }
import ./scores

with scenarios

// The price of Giselle that the company's manager would now be shown.
pub fn offer(archive: Archive, company_id: Text) -> Seen<Offer> {
  Seen.of(archive.shown(archive.giselle, company_id).value.offer)
}

// Returns a new manager of the company, who has requested a place in Giselle.
pub fn requester(archive: Archive, name: Str, company_id: Text) -> TestClient {
  manager = add_manager(archive.archivist, name, company_id)
  manager.send(Server.requests.ask(offer(archive, company_id), ""))
  manager
}

fn own_request(manager: TestClient) -> ShownRequest { copy manager.send(Server.requests.list())[0] }

test "a second request is quoted again, and is only accepted once its manager confirms" {
  play(() => {
    archive = Archive()
    archive.set_weight(archive.cygnet, 20)
    (bo, cy) =
      (requester(archive, "bo", archive.borealis), requester(archive, "cy", archive.cygnet))
    first = own_request(cy)
    expect first.agreed.price == 24_000_00 and own_request(bo).agreed.price == 24_000_00

    archive.join(archive.giselle, archive.borealis)
    expect bo.send(Server.requests.list()).is_empty() and own_request(cy).stage is :requoted
    expect archive.join(archive.giselle, archive.cygnet) fails e
      and e.message == "Cygnet has been quoted again, and has to confirm the new price."
    expect cy.send(Server.requests.confirm(Seen.of(first.offer))) fails e
      and e.message == "You've been quoted again, and the price is now $17,142.87."

    cy.send(Server.requests.confirm(Seen.of(own_request(cy).offer)))
    expect own_request(cy).id == first.id
    archive.join(archive.giselle, archive.cygnet)
    expect archive.net_costs() == [25_714_28, 17_142_85, 17_142_87]
  })
}

test "a request is quoted again even if the next price happens to be the same" {
  play(() => {
    var archive = Archive()
    archive.set_weight(archive.aurora, 1_000)
    archive.set_weight(archive.borealis, 1)
    archive.set_weight(archive.cygnet, 1)
    archive.giselle = add_score(archive.archivist, "Giselle", "1.00", archive.aurora)
    cy = requester(archive, "cy", archive.cygnet)
    archive.join(archive.giselle, archive.borealis)
    expect own_request(cy).offer.quote.price == own_request(cy).agreed.price
    expect own_request(cy).stage is :requoted
    expect archive.join(archive.giselle, archive.cygnet) fails _
  })
}

test "a request is quoted again if its company's weight changes" {
  play(() => {
    archive = Archive()
    bo = requester(archive, "bo", archive.borealis)
    archive.set_weight(archive.borealis, 90)
    expect own_request(bo).stage is :requoted and own_request(bo).offer.quote.price == 45_000_00
    expect archive.join(archive.giselle, archive.borealis) fails _
  })
}

test "nobody requests a price of their own choosing, or in another company's name" {
  play(() => {
    archive = Archive()
    bo = add_manager(archive.archivist, "bo", archive.borealis)
    var cheap = copy offer(archive, archive.borealis).value
    cheap.quote.price = 1
    expect bo.send(Server.requests.ask(Seen.of(cheap), "")) fails e
      and e.code == "changed_elsewhere"

    cygnets = own_request(requester(archive, "cy", archive.cygnet))
    for caller in [bo, joined("mal"), copy archive.archivist] {
      refusal = "Only a company's own manager can do that."
      seen = Seen.of(cygnets.offer)
      expect caller.send(Server.requests.ask(seen, "")) fails e and e.message == refusal
      expect caller.send(Server.requests.confirm(seen)) fails e and e.message == refusal
      expect caller.send(Server.requests.withdraw(cygnets.id)) fails e and e.message == refusal
    }
  })
}

test "a company has one request for a score, and none once it holds it" {
  play(() => {
    archive = Archive()
    (bo, seen) = (requester(archive, "bo", archive.borealis), offer(archive, archive.borealis))
    id = own_request(bo).id
    expect bo.send(Server.requests.ask(seen, "")) fails e
      and e.message == "Your company has already requested a place in this score."
    archive.join(archive.giselle, archive.borealis)
    expect bo.send(Server.requests.ask(seen, "")) fails e
      and e.message == "Your company already holds this score."
    expect bo.send(Server.requests.withdraw(id)) fails e
      and e.message == "That request has already been accepted or withdrawn."
  })
}

test "a declined request can be made again, and a late decline doesn't touch the new one" {
  play(() => {
    archive = Archive()
    (bo, seen) = (requester(archive, "bo", archive.borealis), offer(archive, archive.borealis))
    declining = Server.requests.decline(own_request(bo).id, "The rights aren't cleared.")
    expect bo.send(declining) fails e and e.kind is :forbidden
    archive.archivist.send(declining)
    expect own_request(bo).stage == :declined("The rights aren't cleared.")
    expect bo.send(Server.requests.confirm(seen)) fails e
      and e.message == "That request is no longer open."

    wait(1m)
    bo.send(Server.requests.ask(seen, "They are now."))
    expect archive.archivist.send(declining) fails _
    expect own_request(bo).stage is :ready
  })
}

test "a request that's withdrawn as it's accepted ends one way or the other" {
  play(() => {
    simulate(only: [], () => {
      archive = Archive()
      bo = requester(archive, "bo", archive.borealis)
      (id, shown) = (own_request(bo).id, archive.shown(archive.giselle, archive.borealis))
      succeeded = tasks.map_index(2, i => {
        reply = match i {
          0 => archive.archivist.post_call(Server.places.record(shown, day("2027-03-01")))
          else => bo.post_call(Server.requests.withdraw(id))
        }

        reply.status() == 200
      })

      expect succeeded[0] != succeeded[1]
      expect (archive.net_costs().size == 2) == succeeded[0]
    })
  })
}

test "deleting a score removes its requests" {
  play(() => {
    archive = Archive()
    (bo, seen) = (requester(archive, "bo", archive.borealis), offer(archive, archive.borealis))
    archive.archivist.send(Server.scores.delete(archive.giselle))
    expect bo.send(Server.requests.list()).is_empty()
    expect bo.send(Server.requests.ask(seen, "")) fails e
      and e.message == "That score isn't in the catalog."
  })
}

// ## Through the page

test "a manager requests a place, is quoted again, confirms, and joins" with test_tabs {
  play(() => {
    archive = Archive()
    tab = add_manager(archive.archivist, "cy", archive.cygnet).open_tab("/scores")
    expect tab.texts(css(".standing dd")) == ["$15,000.00"]
    tab.click("Giselle")
    tab.type("Note for the archivist", "For our spring season.")
    tab.click("Request a place at $15,000.00")
    expect tab.is_visible("Requested") and tab.texts(css(".price")) == ["$15,000.00"]

    archive.join(archive.giselle, archive.borealis)
    wait(15s)
    expect tab.is_visible("Quoted again") and tab.texts(css("del")) == ["$15,000.00"]
    expect tab.has_text(css(".request"), "Another company joined first")
    tab.click("Confirm $10,000.00")
    expect tab.is_visible("Requested") and tab.texts(css(".price")) == ["$10,000.00"]

    archive.join(archive.giselle, archive.cygnet)
    wait(15s)
    expect tab.texts(css(".stats dd")) == ["$60,000.00", "3", "$34,000.00", "$10,000.00"]
    expect tab.texts(css(".own")) == ["Cygnet"]
    tab.click("Scores")
    expect tab.is_visible("Yours") and tab.texts(css(".standing dd")) == ["$10,000.00"]
  })
}

test "a request that's overtaken on its way is refused, with the new price" with test_tabs {
  play(() => {
    archive = Archive()
    cy = add_manager(archive.archivist, "cy", archive.cygnet)
    tab = cy.open_tab("/scores/{archive.giselle}")
    tab.set_network(:late_request(2s))
    tab.click("Request a place at $15,000.00")
    archive.join(archive.giselle, archive.borealis)
    wait(15s)
    expect tab.has_text(css("body"), "You've been quoted again, and the price is now $10,000.00.")
    expect tab.is_visible("Request a place at $10,000.00")
    expect cy.send(Server.requests.list()).is_empty()
  })
}

test "a manager withdraws a request, and reads why the next one was declined" with test_tabs {
  play(() => {
    archive = Archive()
    bo = requester(archive, "bo", archive.borealis)
    tab = bo.open_tab("/scores/{archive.giselle}")
    tab.click("Withdraw")
    tab.click("Withdraw request")
    tab.click("Request a place at $24,000.00")
    archive.archivist.send(Server.requests.decline(own_request(bo).id, "No rights yet."))
    wait(15s)
    expect tab.is_visible("Declined") and tab.is_visible("No rights yet.")
    tab.click("Ask again at $24,000.00")
    expect own_request(bo).stage is :ready
  })
}

test "an archivist accepts one of two requests, and the other waits to be confirmed"
    with test_tabs {
  play(() => {
    archive = Archive()
    tab = archive.archivist.open_tab("/")
    expect tab.is_visible("No request is waiting for you.")
    cy = requester(archive, "cy", archive.cygnet)
    _ = requester(archive, "bo", archive.borealis)
    wait(15s)
    expect tab.texts(css(".ready li strong")) == ["Cygnet", "Borealis"]
    expect tab.texts(css(".ready .amount")) == ["$15,000.00", "$24,000.00"]

    tab.click("Review Borealis's request for Giselle")
    tab.click("Accept at $24,000.00")
    expect tab.texts(css(".requests .amount")) == ["$10,000.00"]
    tab.click("Desk")
    expect tab.texts(css(".ready li")) == [] and tab.texts(css(".requoted li strong")) == ["Cygnet"]
    tab.click("Review Cygnet's request for Giselle")
    expect tab.has_text(css(".alert"), "agreed to $15,000.00")
    expect not tab.is_visible("Accept at $10,000.00")

    cy.send(Server.requests.confirm(offer(archive, archive.cygnet)))
    wait(15s)
    tab.click("Accept at $10,000.00")
    expect archive.net_costs() == [30_000_00, 20_000_00, 10_000_00]
  })
}

test "an archivist declines a request, and has to say why" with test_tabs {
  play(() => {
    archive = Archive()
    bo = requester(archive, "bo", archive.borealis)
    tab = archive.archivist.open_tab("/scores/{archive.giselle}/join/{archive.borealis}")
    tab.click("Decline")
    tab.type("Reason", " ")
    tab.click("Decline request")
    expect tab.is_visible("Tell them why.")
    tab.type("Reason", "No rights yet.")
    tab.click("Decline request")
    expect tab.is_visible("No request is waiting for you.")
    expect own_request(bo).stage == :declined("No rights yet.")
  })
}

test "a score lists only its own open requests" with test_tabs {
  play(() => {
    archive = Archive()
    raymonda = add_score(archive.archivist, "Raymonda", "9,000", archive.aurora)
    bo = requester(archive, "bo", archive.borealis)
    archive.archivist.send(Server.requests.decline(own_request(bo).id, "No."))
    bo.send(Server.requests.ask(Seen.of(archive.shown(raymonda, archive.borealis).value.offer), ""))
    _ = requester(archive, "cy", archive.cygnet)
    tab = archive.archivist.open_tab("/scores/{archive.giselle}")
    expect tab.texts(css(".requests strong")) == ["Cygnet"]

    // With its request declined, Borealis is like any company that has agreed by letter.
    tab.visit("/scores/{archive.giselle}/join/{archive.borealis}")
    expect not tab.is_visible("Decline")
    tab.click("It has agreed to join at $24,000.00, outside this app")
    tab.click("Record at $24,000.00")
    expect bo.send(Server.requests.list()).map(request => request.title) == ["Raymonda"]
  })
}

test "a manager is told when a new weight is why they're quoted again" with test_tabs {
  play(() => {
    archive = Archive()
    bo = requester(archive, "bo", archive.borealis)
    archive.set_weight(archive.borealis, 90)
    tab = bo.open_tab("/")
    expect tab.has_text(css(".request"), "The company's weight has changed from 20 to 90.")
    expect tab.is_visible("Confirm $45,000.00")
  })
}

test "a company that withdraws at its new price isn't joined by the archivist's next press"
    with test_tabs {
  play(() => {
    archive = Archive()
    cy = requester(archive, "cy", archive.cygnet)
    archive.join(archive.giselle, archive.borealis)
    tab = archive.archivist.open_tab("/scores/{archive.giselle}/join/{archive.cygnet}")
    cy.send(Server.requests.withdraw(own_request(cy).id))
    wait(15s)
    tab.click("Record at $10,000.00")
    expect archive.net_costs() == [36_000_00, 24_000_00]
    expect tab.has_text(css(".alert"), "Cygnet has no open request")
  })
}

type Ending = withdrawn | declined

test "however a request ends, no number of presses joins its company unawares" with test_tabs {
  set_time_limit(2m)
  play(() => {
    archive = Archive()
    cy = requester(archive, "cy", archive.cygnet)
    if each(false, true) { archive.join(archive.giselle, archive.borealis) }
    (id, net_costs) = (own_request(cy).id, archive.net_costs())

    // The request ends either while its screen is open, or just before the link to it is followed.
    address: Text = "/scores/{archive.giselle}/join/{archive.cygnet}"
    is_open_already = each(true, false)
    tab = archive.archivist.open_tab(if is_open_already { address } else { "/" })
    match each(Ending.all) {
      :withdrawn => cy.send(Server.requests.withdraw(id))
      :declined => archive.archivist.send(Server.requests.decline(id, "No."))
    }

    if not is_open_already { tab.visit(address) }
    for _ in 0..3 {
      wait(15s)
      tab.click(css("form .primary"))
      expect archive.net_costs() == net_costs
    }

    expect tab.has_text(css(".alert"), "Cygnet has no open request")
  })
}

// Another of the company's managers replaces its request, while the tab has no connection.
fn replace_request(archive: Archive, manager: TestClient, tab: BrowserTab) {
  tab.set_network(:offline)
  manager.send(Server.requests.withdraw(own_request(manager).id))
  wait(1s)
  manager.send(Server.requests.ask(offer(archive, archive.cygnet), "For the autumn."))
  tab.set_network(:ok)
  wait(45s)
}

test "a reason that's written for one request doesn't decline the next" with test_tabs {
  play(() => {
    archive = Archive()
    cy = requester(archive, "cy", archive.cygnet)
    tab = archive.archivist.open_tab("/scores/{archive.giselle}/join/{archive.cygnet}")
    tab.click("Decline")
    tab.type("Reason", "No rights for the spring.")
    replace_request(archive, cy, tab)
    tab.click("Decline request")
    expect own_request(cy).stage is :ready
    expect tab.is_visible("That request has already been accepted or withdrawn.")
  })
}

table Question           | opener: Str | answer: Str {
  decline                | "Decline"   | "Decline request"
  withdraw_from_score    | "Withdraw"  | "Withdraw request"
  withdraw_from_overview | "Withdraw"  | "Withdraw request"
}

test "a question about one request never touches a later one" with test_tabs {
  set_time_limit(2m)
  play(() => {
    archive = Archive()
    cy = requester(archive, "cy", archive.cygnet)
    question = each(Question.all)
    tab = match question {
      :decline => archive.archivist.open_tab("/scores/{archive.giselle}/join/{archive.cygnet}")
      :withdraw_from_score => cy.open_tab("/scores/{archive.giselle}")
      :withdraw_from_overview => cy.open_tab("/")
    }

    // The tab either sees the time when there's no request, or misses it.
    tab.click(question.opener)
    if each(true, false) {
      cy.send(Server.requests.withdraw(own_request(cy).id))
      wait(15s)
      cy.send(Server.requests.ask(offer(archive, archive.cygnet), "For the autumn."))
      wait(15s)
    } else {
      replace_request(archive, cy, tab)
    }

    // A question may close by itself, which is safe too.
    later = own_request(cy)
    if tab.is_visible(question.answer) {
      if question is :decline { tab.type("Reason", "No rights for the spring.") }
      tab.click(question.answer)
    }

    expect cy.send(Server.requests.list()) == [later]
  })
}
