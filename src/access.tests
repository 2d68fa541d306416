import calls { Seen }
import server/access_test { Customer }
import server/scenarios { TestClient, anonymous }
import server/two_worlds
import ./account { joined, signed_in }
import ./archive { Archive }
import ./companies { CompanyDetails }
import ./helpers { add_company, add_manager, add_score, day }
import ./main { play }
import ./managers
import ./payouts
import ./people { id_of, invited }
import ./receipts { Balance }
import ./requests { RequestId }
import ./statement { ReceiptId, RefundId }
import ./places

// This fails if a user can see or change what's another's, or use what's only for staff. It finds
// each export by itself. If the app is meant to share something, list that here.
test "each route keeps users apart" with scenarios {
  set_time_limit(5m)
  access_test.run(play, set_up_users, [
    :shared("/_calls/account/join"),
    :shared("/_calls/reset/*"),
    :shared("/_calls/catalog/list"),  // The tests below check what these leave out.
    :shared("/_calls/catalog/one"),
    :shared_input("/_calls/requests/*", "score_id"),  // Any company may ask for any score.
  ])
}

// The test above lets a `:shared` route send anything. This one plays a scene twice, changing only
// a secret, and fails if any route then sends an outsider something different.
test "only staff can tell what a member's email address is" with scenarios {
  set_time_limit(5m)
  two_worlds.run(play, worlds => {
    (admin, (bo, _)) = (signed_in("admin"), invited("bo"))
    _ = worlds.secretly_either(
      owner: admin,
      outsiders: [bo, anonymous()],
      () => admin.post_call(Server.people.invite("Ann", "ann@example.com", :member)),
      () => admin.post_call(Server.people.invite("Ann", "amy@example.com", :member)),
    )
    try_to_answer([bo], "a-company", "a-score")
  })
}

test "no other company can tell that one has requested a place" with scenarios {
  set_time_limit(5m)
  two_worlds.run(play, worlds => {
    archive = Archive()
    ann = add_manager(archive.archivist, "ann", archive.alder)
    ce = add_manager(archive.archivist, "ce", archive.cedar)
    bi = archive.requester("bi", archive.birch)
    outsiders = [ann, bi, invited("mal").0]
    asking = Server.requests.ask(archive.seen_offer(archive.cedar), "For next spring.")
    _ = worlds.secretly(owner: ce, outsiders: outsiders, () => ce.post_call(asking))
    try_to_answer(outsiders, archive.cedar, archive.giselle)
  })
}

test "no other company can tell that a request was declined, or why" with scenarios {
  set_time_limit(5m)
  two_worlds.run(play, worlds => {
    archive = Archive()
    ann = add_manager(archive.archivist, "ann", archive.alder)
    ce = archive.requester("ce", archive.cedar)
    bi = archive.requester("bi", archive.birch)
    outsiders = [ann, ce, invited("mal").0]
    id = bi.send(Server.requests.list())[0].id
    declining = Server.requests.decline(id, "Birch still owes us for last season.")
    _ = worlds.secretly(
      owner: archive.archivist,
      outsiders: outsiders,
      () => archive.archivist.post_call(declining),
    )
    try_to_answer(outsiders, archive.birch, archive.giselle)
  })
}

test "a company that doesn't hold a score can't tell who does" with scenarios {
  set_time_limit(5m)
  two_worlds.run(play, worlds => {
    archive = Archive()
    (archivist, twin) = (copy archive.archivist, add_company(archive.archivist, "Delta", 20))
    outsiders = [archive.requester("bi", archive.birch), invited("mal").0]
    joinings = [copy archive.cedar, twin].map(id => {
      Server.places.record(archive.seen_joining(id), day("2027-03-01"))
    })

    _ = worlds.secretly_either(
      owner: archivist,
      outsiders: outsiders,
      () => archivist.post_call(joinings[0]),
      () => archivist.post_call(joinings[1]),
    )
    try_to_answer(outsiders, archive.cedar, archive.giselle)
  })
}

test "not even a company that shares its score can tell that one has been paid out" with scenarios {
  set_time_limit(5m)
  two_worlds.run(play, worlds => {
    archive = Archive()
    archive.join_and_pay(archive.cedar)
    outsiders = [add_manager(archive.archivist, "ce", archive.cedar), invited("mal").0]
    refund = RefundId {
      company_id: archive.alder,
      score_id: archive.giselle,
      payer_id: archive.cedar,
    }

    _ = worlds.secretly(
      owner: archive.archivist,
      outsiders: outsiders,
      () => archive.archivist.post_call(Server.payouts.mark_paid([refund])),
    )
    try_to_answer(outsiders, archive.alder, archive.giselle)
  })
}

test "not even its own manager can tell that a company's payout was undone" with scenarios {
  set_time_limit(5m)
  two_worlds.run(play, worlds => {
    archive = Archive.owing()
    archive.receive(archive.birch, "15,000")
    outsiders = [add_manager(archive.archivist, "al", archive.alder)]
    _ = worlds.secretly(owner: archive.archivist, outsiders: outsiders, () => {
      archive.mark_paid(archive.alder, archive.birch)
      line = archive.refund(archive.alder, archive.birch)
      marked_at = line.status.marked_at() else panic("it's marked")
      archive.archivist.post_call(Server.payouts.mark_owed(line.id, marked_at))
    })

    try_to_answer(outsiders, archive.birch, archive.giselle)
  })
}

test "neither an earlier nor a later company can tell that part of a price has come"
    with scenarios {
  set_time_limit(5m)
  two_worlds.run(play, worlds => {
    archive = Archive.owing()
    outsiders = [
      add_manager(archive.archivist, "al", archive.alder),
      add_manager(archive.archivist, "ce", archive.cedar),
    ]

    shown = archive.seen_balance(archive.birch)
    receipt = Server.receipts.record(shown, "6,000", day("2027-02-15"), "Check 101")
    _ = worlds.secretly(
      owner: archive.archivist,
      outsiders: outsiders,
      () => archive.archivist.post_call(receipt),
    )
    try_to_answer(outsiders, archive.birch, archive.giselle)
  })
}

test "a later company can't tell that an earlier one has paid in full" with scenarios {
  set_time_limit(5m)
  two_worlds.run(play, worlds => {
    archive = Archive.owing()
    outsiders = [add_manager(archive.archivist, "ce", archive.cedar)]
    receipt =
      Server.receipts.record(archive.seen_balance(archive.birch), "15,000", day("2027-02-15"), "")
    _ = worlds.secretly(
      owner: archive.archivist,
      outsiders: outsiders,
      () => archive.archivist.post_call(receipt),
    )
    try_to_answer(outsiders, archive.birch, archive.giselle)
  })
}

test "an earlier company can't tell how or when a price was paid in full" with scenarios {
  set_time_limit(5m)
  two_worlds.run(play, worlds => {
    archive = Archive.owing()
    archive.receive(archive.cedar, "20,000")
    archive.receive(archive.birch, "10,000")
    outsiders = [add_manager(archive.archivist, "al", archive.alder)]
    (shown, refund) =
      (archive.seen_balance(archive.birch), archive.refund_id(archive.birch, archive.cedar))
    by_check = Server.receipts.record(shown, "5,000", day("2027-02-15"), "Check 101")
    by_refund = Server.receipts.set_off(shown, refund, day("2027-03-10"), "")
    _ = worlds.secretly_either(
      owner: archive.archivist,
      outsiders: outsiders,
      () => archive.archivist.post_call(by_check),
      () => archive.archivist.post_call(by_refund),
    )
    try_to_answer(outsiders, archive.birch, archive.giselle)
  })
}

test "a manager can't record, void or set off their own company's receipts" with scenarios {
  play(() => {
    archive = Archive.owing()
    archive.receive(archive.cedar, "20,000")
    archive.receive(archive.birch, "6,000", reference: "Check 101")
    bi = add_manager(archive.archivist, "bi", archive.birch)
    try_to_keep_books(bi, archive.seen_balance(archive.birch).value, archive.cedar)
    expect archive.owed(archive.birch) == 9_000_00
  })
}

test "a company can't tell the name or the size of one that shares no score with it"
    with scenarios {
  set_time_limit(5m)
  two_worlds.run(play, worlds => {
    archive = Archive()
    archive.join(archive.cedar)
    _ = add_score(archive.archivist, "Raymonda", "9,000", archive.birch)
    outsiders = [add_manager(archive.archivist, "ce", archive.cedar), invited("mal").0]
    saved = archive.archivist.send(Server.companies.one(archive.birch))
    change = calls.Edit.of(saved, CompanyDetails { name: "Swan", city: "Oslo", weight: 11 })
    _ = worlds.secretly(
      owner: archive.archivist,
      outsiders: outsiders,
      () => archive.archivist.post_call(Server.companies.update(archive.birch, change)),
    )
    try_to_answer(outsiders, archive.birch, archive.giselle)
  })
}

test "only an archivist or a company that holds a score gets its holders' names" {
  var db = State {}
  db.companies.insert("alder", Company { name: "Alder", city: "", weight: 30 })
  details = ScoreDetails { title: "Giselle", choreographer: "", notator: "", about: "" }
  db.add_score("giselle", details, 60_000_00, "alder", day("2026-01-15"))

  insider = each(manager_of("alder"), Viewer { is_archivist: true, company_id: none })
  expect db.holder_names(insider, "giselle") == [("alder", "Alder")]
  outsider = each(manager_of("birch"), Viewer { is_archivist: false, company_id: none })
  expect db.holder_names(outsider, "giselle").is_empty()
}

fn manager_of(company_id: Str) -> Viewer {
  Viewer { is_archivist: false, company_id: Text(company_id) }
}

// `two_worlds` can't make up a request's id or a balance, so a scene has its outsiders try one.
fn try_to_answer(outsiders: [TestClient], company_id: Text, score_id: Text) {
  id = RequestId { company_id, score_id, asked_at: Moment.epoch() }
  for outsider in outsiders {
    expect outsider.send(Server.requests.withdraw(id)) fails e and e.kind is :forbidden
    expect outsider.send(Server.requests.decline(id, "No.")) fails e and e.kind is :forbidden
    try_to_keep_books(outsider, Balance { company_id, score_id, owed: 1, revision: 0 }, company_id)
  }
}

fn try_to_keep_books(member: TestClient, balance: Balance, payer_id: Text) {
  Balance { company_id, score_id, .. } = balance
  (seen, date) = (Seen.of(balance), day("2027-03-01"))
  refund = RefundId { company_id, score_id, payer_id }
  for call in [
    Server.receipts.record(seen, "0.01", date, ""),
    Server.receipts.void(ReceiptId { company_id, score_id, position: 0 }, "No."),
    Server.receipts.set_off(seen, refund, date, ""),
    Server.payouts.mark_paid([refund]),
  ] {
    expect member.send(call) fails e and e.kind is :forbidden
  }
}

// List what a lower role may use after `except`, so that a route that's added later is refused too.
const only_for_admins = """
  /_calls/people/* except /_calls/people/list /_calls/people/invite /_calls/people/withdraw
  /_calls/people/set_disabled
  """

// Returns the manager and the id of a company that has had refunds, and has an open request.
fn set_up_company(admin: TestClient, name: Str) -> (TestClient, Text) {
  own = add_company(admin, "{name} ballet", 30)
  archive = Archive {
    archivist: admin,
    alder: own,
    cedar: add_company(admin, "{name} partner", 20),
    birch: add_company(admin, "{name} latecomer", 10),
    giselle: add_score(admin, "Giselle", "60,000", own),
  }

  archive.join_and_pay(archive.cedar)
  archive.join_and_pay(archive.birch)

  manager = add_manager(admin, name, own)
  for _ in 0..2 {
    raymonda = add_score(admin, "Raymonda", "9,000", archive.cedar)
    manager.send(
      Server.requests.ask(archive.seen_offer(own, score: raymonda), "A note from {name}")
    )
  }

  manager.send(Server.requests.withdraw(manager.send(Server.requests.list())[0].id))
  (manager, own)
}

// This is called for each of two users, on one server. If the test can't make an export work, it
// prints a line to add here, and a release waits for that.
fn set_up_users(name: Str) -> Customer {
  (signed_out, admin) = (joined("old-{name}"), signed_in("admin"))
  (user, company_id) = set_up_company(admin, name)
  former_manager = add_manager(admin, "former-{name}", company_id)
  removal = Server.managers.remove(company_id, id_of(admin, "former-{name}"))
  expect signed_out.post("/_calls/sign_out", "").status() == 204

  // Archivists are mailed about every company, so their addresses don't have this user's name.
  number = access_test.names.find(name) else panic("the test passes one of its names")
  ((clerk, _), (leaver, leaver_id)) =
    (invited("clerk-{number}", :archivist), invited("left-{number}", :archivist))

  refunds = admin.send(Server.statement.of_company(company_id)).refunds
  admin.send(Server.payouts.mark_paid(refunds.map(refund => refund.id)))
  Customer {
    people: [user],
    staff: [copy admin, copy clerk],  // They may see every user's data.
    staff_only: [
      "/_calls/people/*", "/_calls/companies/*", "/_calls/desk/*", "/_calls/managers/*",
      "/_calls/payouts/*", "/_calls/places/*", "/_calls/receipts/*", "/_calls/requests/decline",
      "/_calls/scores/*",
    ],
    refused: [(signed_out, "/_calls/account/me"), (clerk, only_for_admins)],
    leavers: [
      (former_manager, admin.new_call(removal)),
      (leaver, admin.new_call(Server.people.set_disabled(leaver_id, true))),
    ],
  }
}
