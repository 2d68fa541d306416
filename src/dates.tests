import calls { Seen }
import test_tabs { BrowserTab, css, open_blank_tab }
import server/scenarios { checkpoint, wait }
import ./account { sign_in_by_form }
import ./archive { Archive }
import ./catalog
import ./helpers { add_manager, day, mails_to, titled, wait_until }
import ./main { play }
import ./places { Joining }
import ./scores
import ./requests

with scenarios

// Expects Birch's joining to be refused at its date, and the refusal to name the earliest one.
fn expect_too_early(archive: Archive, date: Str, earliest: Str) {
  expect archive.join(archive.birch, date: date) fails e
    and e.field == "date"
    and e.message.ends_with(" {earliest}.")
}

test "a request isn't accepted as of a day before it was made" {
  play(() => {
    (asked_at, too_early, earliest) = each(
      ("2027-03-10T15:00:00Z", "2027-03-09", "2027-03-10"),
      ("2027-03-10T05:00:00Z", "2027-03-08", "2027-03-09"),
    )

    archive = Archive(paid_on: "2020-01-01")
    _ = add_manager(archive.archivist, "ann", archive.alder)
    wait_until(asked_at)
    bi = archive.requester("bi", archive.birch)
    wait(1m)

    (request, since) = (bi.send(Server.requests.list()), checkpoint())
    expect_too_early(archive, too_early, earliest)
    wait(1m)
    expect archive.net_costs() == [60_000_00] and bi.send(Server.requests.list()) == request
    for name in ["ann", "bi", "admin"] { expect mails_to(name, since) == [] }

    archive.join(archive.birch, date: earliest)
    expect archive.net_costs() == [45_000_00, 15_000_00]
  })
}

test "confirming a new price doesn't move a request's day, which binds no other company" {
  play(() => {
    archive = Archive(paid_on: "2020-01-01")
    wait_until("2027-03-10T15:00:00Z")
    bi = archive.requester("bi", archive.birch)
    archive.join(archive.cedar, date: "2021-06-01")
    expect archive.net_costs() == [36_000_00, 24_000_00]

    wait_until("2027-03-20T15:00:00Z")
    bi.send(Server.requests.confirm(archive.seen_offer(archive.birch)))
    expect_too_early(archive, "2027-03-09", "2027-03-10")
    archive.join(archive.birch, date: "2027-03-10")
    expect archive.net_costs() == [30_000_00, 20_000_00, 10_000_00]
  })
}

test "however early a date is, the one that its refusal names goes through" {
  play(() => {
    (asked_at, other_joined, earliest) = each(
      ("2027-03-10T11:59:00Z", "2021-06-01", "2027-03-09"),
      ("2027-03-10T12:00:00Z", "2021-06-01", "2027-03-10"),
      ("2027-03-10T12:00:00Z", "2027-03-12", "2027-03-12"),
    )

    archive = Archive(paid_on: "2020-01-01")
    wait_until(asked_at)
    bi = archive.requester("bi", archive.birch)
    wait_until("2027-03-13T09:00:00Z")
    archive.join(archive.cedar, date: other_joined)
    bi.send(Server.requests.confirm(archive.seen_offer(archive.birch)))

    dates: [Str] = ["0027-03-10", "2019-12-31", "2027-03-08", "2027-03-09", "2027-03-11"]
    for date in dates.filter(it => it < earliest) { expect_too_early(archive, date, earliest) }
    archive.join(archive.birch, date: earliest)
  })
}

test "a joining that's wrong in two ways is refused for the first" {
  play(() => {
    archive = Archive(paid_on: "2020-01-01")
    _ = archive.requester("bi", archive.birch)
    joined = archive.seen_joining(archive.cedar)
    archive.join(archive.cedar)
    requoted = archive.seen_joining(archive.birch)
    refusals: [(Seen<Joining>, Str, Str)] = [
      (joined, "2027-03-03", "That date hasn't come yet."),
      (joined, "1899-12-31", "Check the year of that date."),
      (joined, "2019-12-31", "Cedar already holds this score."),
      (requoted, "2027-03-03", "That date hasn't come yet."),
      (requoted, "1899-12-31", "That's before the request was made."),
      (requoted, "2027-02-28", "Companies join in order"),
      (requoted, "2027-03-01", "Birch has been quoted again"),
    ]

    for (shown, date, refusal) in refusals {
      expect archive.archivist.send(Server.places.record(shown, day(date))) fails e
        and e.message.starts_with(refusal)
    }
  })
}

test "a company whose request has ended can be recorded as of 1900" {
  play(() => {
    archive = Archive(paid_on: "1900-01-01")
    bi = archive.requester("bi", archive.birch)
    id = bi.send(Server.requests.list())[0].id
    if each(true, false) {
      bi.send(Server.requests.withdraw(id))
    } else {
      archive.archivist.send(Server.requests.decline(id, "No."))
    }

    archive.join(archive.birch, date: "1900-01-01")
    expect archive.net_costs() == [45_000_00, 15_000_00]
  })
}

test "the archivist is told the earliest date at its field" with test_tabs {
  play(() => {
    archive = Archive(paid_on: "2020-01-01")
    wait_until("2027-03-10T15:00:00Z")
    _ = archive.requester("bi", archive.birch)
    tab = archive.archivist.open_tab("/scores/{archive.giselle}/join/{archive.birch}")
    tab.type("Joined on", "2021-03-10")
    tab.click("Accept at $15,000.00")
    expect tab.texts(css(".field .field-error"))
      == ["That's before the request was made. The earliest date allowed is 2027-03-10."]
  })
}

// ## The archivist's own today

table DatedForm | field: Str {
  accepting     | "Joined on"
  by_letter     | "Joined on"
  new_score     | "Paid on"
}

// Opens the form, and fills in all but its date.
fn DatedForm.fill_in(self, archive: Archive, tab: BrowserTab) {
  if self is :accepting { _ = archive.requester("bi", archive.birch) }
  if self is :new_score {
    tab.visit("/scores/new")
    tab.type("Title", "Raymonda")
    tab.type("First company", "Alder (weight 30)")
    tab.type("Cost in dollars", "9,000")
  } else {
    tab.visit("/scores/{archive.giselle}/join/{archive.birch}")
    if self is :by_letter { tab.click(css("[type=checkbox]")) }
  }
}

fn place_count(archive: Archive) -> Int {
  archive.archivist.send(Server.catalog.list()).sum(entry => entry.company_count)
}

fn DatedForm.expect_latest(self, archive: Archive, tab: BrowserTab, today: Str, tomorrow: Str) {
  tab.type(@field, tomorrow)
  tab.click(css("form .primary"))
  expect place_count(archive) == 1
  expect tab.texts(css(".field .field-error")) == ["That date hasn't come yet."]

  tab.type(@field, today)
  tab.click(css("form .primary"))
  expect place_count(archive) == 2
}

test "the page refuses tomorrow, though that has come further east" with test_tabs {
  play(() => {
    (archive, form) = (Archive(paid_on: "2020-01-01"), each(DatedForm.all))
    wait_until("2027-03-10T15:00:00Z")
    tab = archive.archivist.open_tab("/")
    form.fill_in(archive, tab)
    form.expect_latest(archive, tab, "2027-03-10", "2027-03-11")
  })
}

test "each form goes by the archivist's today at the press, in any time zone" with test_tabs {
  set_time_limit(2m)
  play(() => {
    (archive, form) = (Archive(), each(DatedForm.all))
    (zone, opened_at, today, tomorrow) = each(
      ("America/Los_Angeles", "2027-03-02T03:00:00Z", "2027-03-01", "2027-03-02"),
      ("Pacific/Kiritimati", "2027-03-01T11:00:00Z", "2027-03-02", "2027-03-03"),
      ("America/Los_Angeles", "2027-03-02T07:59:00Z", "2027-03-02", "2027-03-03"),  // at 23:59
    )

    wait_until(opened_at)
    tab = open_blank_tab()
    tab.set_time_zone(zone)
    tab.visit("/")
    sign_in_by_form(tab, "admin", "a-password")
    form.fill_in(archive, tab)
    wait(61s)
    form.expect_latest(archive, tab, today, tomorrow)
  })
}

test "the server takes a date as soon as it has come anywhere, and no sooner" {
  play(() => {
    archive = Archive()
    add = Server.scores.add(titled("Raymonda"), "9,000", archive.alder, day("2027-03-02"))
    wait_until("2027-03-01T09:59:00Z")
    expect archive.archivist.send(add) fails e and e.message == "That date hasn't come yet."
    wait(1m)
    _ = archive.archivist.send(add)
    archive.join(archive.birch, date: "2027-03-02")
  })
}
