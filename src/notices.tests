import server/scenarios { Checkpoint, anonymous, checkpoint, set_peer, wait }
import ./account { mailed_code, signed_in }
import ./archive { Archive }
import ./helpers { add_company, add_manager, mails_to }
import ./main { play }
import ./managers
import ./people { id_of }
import ./reset
import ./scores
import ./statement

with scenarios

// The first line of the one mail that they've had since, or "" if they've had none.
fn mail_to(name: Str, since: Checkpoint) -> Text {
  wait(1m)
  mails = mails_to(name, since)
  expect mails.size <= 1
  mails.first() else ""
}

test "a joining is mailed to the newcomer, the refunded and those who are quoted again" {
  play(() => {
    archive = Archive()
    _ = add_manager(archive.archivist, "ann", archive.alder)
    _ = (archive.requester("ce", archive.cedar), archive.requester("bi", archive.birch))
    since = checkpoint()
    archive.join(archive.cedar)
    expect mail_to("ce", since) == "You have joined Giselle at $24,000.00."
    expect mail_to("ann", since) == "Cedar has joined Giselle, and you get back $24,000.00."
    expect mail_to("bi", since).starts_with("Your price for Giselle is now $10,000.00.")
  })
}

test "a request is mailed to the archivists, and its new price or refusal to its manager" {
  play(() => {
    archive = Archive()
    _ = add_manager(archive.archivist, "ann", archive.alder)
    start = checkpoint()
    ce = archive.requester("ce", archive.cedar)
    expect mail_to("admin", start) == "Cedar has requested a place in Giselle at $24,000.00."

    before_growing = checkpoint()
    archive.set_weight(archive.cedar, 30)
    expect mail_to("ce", before_growing).starts_with("Your price for Giselle is now $30,000.00.")

    before_refusal = checkpoint()
    archive.archivist.send(Server.requests.decline(ce.send(Server.requests.list())[0].id, "No."))
    expect mail_to("ce", before_refusal) == "Your request for a place in Giselle was declined."
    expect mail_to("ann", start) == ""
  })
}

test "a mail waits out an outage, and isn't sent to someone who was removed meanwhile" {
  play(() => {
    archive = Archive()
    for name in ["ann", "amy"] { _ = add_manager(archive.archivist, name, archive.alder) }
    set_peer("smtp", :down)
    since = checkpoint()
    archive.join(archive.cedar)
    archive.archivist.send(Server.managers.remove(archive.alder, id_of(archive.archivist, "amy")))
    set_peer("smtp", :ok)
    wait(15m)
    expect mail_to("ann", since).contains("$24,000.00") and mail_to("amy", since) == ""
  })
}

test "a company is told if the score that it asked for is deleted" {
  play(() => {
    archive = Archive()
    _ = archive.requester("ce", archive.cedar)
    since = checkpoint()
    archive.archivist.send(Server.scores.delete(archive.giselle))
    expect mail_to("ce", since) == "Your request for a place in Giselle was declined."
  })
}

test "both sides are told if a corrected weight makes a request ready again" {
  play(() => {
    archive = Archive()
    _ = archive.requester("ce", archive.cedar)
    archive.set_weight(archive.cedar, 200)
    wait(1m)
    since = checkpoint()
    archive.set_weight(archive.cedar, 20)
    expect mail_to("ce", since).starts_with("Your price for Giselle is back at $24,000.00,")
    expect mail_to("admin", since) == "Cedar has requested a place in Giselle at $24,000.00."
  })
}

test "confirming a price that's already agreed mails nobody" {
  play(() => {
    archive = Archive()
    ce = archive.requester("ce", archive.cedar)
    wait(1m)
    since = checkpoint()
    ce.send(Server.requests.confirm(archive.seen_offer(archive.cedar)))
    expect mail_to("admin", since) == ""
  })
}

test "after an outage, a manager isn't mailed a price that has since changed" {
  play(() => {
    archive = Archive()
    _ = archive.requester("bi", archive.birch)
    set_peer("smtp", :down)
    archive.join(archive.cedar)
    wait(1h)
    archive.join(add_company(archive.archivist, "Delta", 40))
    wait(20s)
    set_peer("smtp", :ok)
    since = checkpoint()
    wait(15m)
    expect mails_to("bi", since)
      == ["Your price for Giselle is now $6,000.00. Your request waits until you confirm it."]
  })
}

test "someone who is invited hears nothing of the archive until they accept" {
  play(() => {
    (archive, start) = (Archive(), checkpoint())
    archive.archivist.send(Server.managers.invite(archive.alder, "Ann", "ann@example.com"))
    archive.archivist.send(Server.people.invite("Ida", "ida@example.com", :archivist))
    _ = archive.requester("bi", archive.birch)
    wait(1m)
    archive.join(archive.birch)
    for name in ["ann", "ida"] {
      expect mail_to(name, start).starts_with("https://app.example/reset#")
    }

    anonymous().send(Server.reset.set_password(mailed_code("ann", start), "a-password"))
    refunds = signed_in("ann").send(Server.statement.own())?.refunds else []
    expect refunds.map(refund => refund.amount) == [15_000_00]

    since = checkpoint()
    archive.join(archive.cedar)
    expect mail_to("ann", since) == "Cedar has joined Giselle, and you get back $15,000.00."
    expect archive.net_costs() == [30_000_00, 10_000_00, 20_000_00]
  })
}
