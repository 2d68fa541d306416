// What can be seen in a window of each width. These run in Chromium, since they need a layout.
import test_tabs { BrowserTab, css }
import server/scenarios { TestClient }
import ./account { joined_as, signed_in }
import ./archive { Archive }
import ./companies { CompanyDetails }
import ./helpers { add_company, add_score, day, expect_inside }
import ./main { play }
import ./managers
import ./people { id_of }
import ./rows { Name, ScoreDetails }
import ./scores
import ./requests
import ./receipts

with scenarios, test_tabs

fn expect_window_fits(tab: BrowserTab) {
  expect not tab.overflows_horizontally(css("html")) and tab.is_visible("Sign out")
  expect_inside(tab, ".shell > header :is(a, button)")

  // On a phone the nav is at the bottom, and the rest has to stay in the bar.
  bar = tab.bounding_box(css(".shell > header"))
  for box in tab.bounding_boxes(css(".shell > header > .row > *")) {
    expect bar.y <= box.y and box.y + box.height <= bar.y + bar.height
  }
}

// A table that's too wide scrolls in a box of its own, which is in the window.
fn expect_tables_fit(tab: BrowserTab) {
  if tab.count(css("table")) == 0 { return }
  expect not tab.overflows_horizontally(css(":has(> table)"))
  expect_inside(tab, "table")
}

test "a long company name leaves the top bar and the amounts in view" {
  set_time_limit(2m)
  play(() => {
    archive = Archive.owing()
    admin = copy archive.archivist
    company = add_company(admin, "Ballett der Deutschen Oper am Rhein Düsseldorf Duisburg", 10)
    raymonda = add_score(admin, "Raymonda", "60,000", company)
    archive.join(archive.birch, score: raymonda)
    alexandra = joined_as("Alexandra Kowalczyk", "alexandra@example.com")
    admin.send(Server.managers.appoint(company, id_of(admin, "alexandra")))

    for reader in [copy admin, alexandra] {
      tab = reader.open_tab("/scores/{raymonda}")
      for width in [320, 769, 820, 960, 1_280] {
        tab.resize(width, 800)
        expect_window_fits(tab)
        expect_tables_fit(tab)
      }
    }

    tab = admin.open_tab("/scores/{raymonda}/join/{archive.cedar}")
    for width in [820, 1_280, 1_920] {
      tab.resize(width, 800)
      expect tab.texts(css("td:last-child")) == ["$15,000.00", "$15,000.00"]
      expect_tables_fit(tab)
    }
  })
}

// ## Every screen

// Someone's screen, and any button that they then press to open a dialog.
data Visit { reader: TestClient, address: Text, button: Text? = none }

// Returns a visit to each screen of an archive whose every text is 100 characters of `pattern`.
fn fill_archive(pattern: Str) -> List<Visit> {
  long = pattern.repeat(99).chars.list()[..99].map(c => "{c}").join("")
  names = List.filled_by(5, i => Name("{long}{i}"))
  admin = signed_in("admin")
  ids = names.map(name => {
    admin.send(Server.companies.add(CompanyDetails { name, city: name, weight: 1_000 }))
  })

  details = ScoreDetails { title: names[0], choreographer: long, notator: long, about: long }
  score = admin.send(Server.scores.add(details, "10,000,000", ids[0], day("2020-11-28")))
  archive = Archive {
    archivist: admin,
    alder: ids[0],
    birch: ids[1],
    cedar: ids[2],
    giselle: score,
  }

  people = ["ida", "bi", "cy", "mal"].map(name => joined_as(names[0], "{name}@example.com"))
  [ida, bi, cy, mal] = people else panic("there are four")
  admin.send(Server.people.set_role(id_of(admin, "ida"), :admin))
  admin.send(Server.managers.appoint(ids[1], id_of(admin, "bi")))
  admin.send(Server.managers.appoint(ids[3], id_of(admin, "cy")))
  ida.send(Server.managers.invite(ids[1], names[0], "{"w".repeat(60)}@{"w".repeat(35)}.com"))

  // Birch owes, and has a void receipt and an undone payout. One request is to be quoted again.
  archive.join(archive.birch, score: score)
  cy.send(Server.requests.ask(archive.seen_offer(ids[3]), long))
  archive.join_and_pay(archive.cedar, score: score)
  archive.receive(archive.birch, "100,000", date: "2027-03-01", reference: names[0])
  admin.send(Server.receipts.void(archive.books(archive.birch).receipts[0].id, long))
  archive.receive(archive.birch, "100,000", date: "2027-03-01", reference: names[0])
  archive.mark_paid(archive.alder, archive.cedar)
  archive.mark_paid(archive.birch, archive.cedar)
  archive.undo(archive.birch, archive.cedar)

  (birch, place): (Text, Text) = ("/companies/{ids[1]}", "/receipts/{ids[1]}/{score}")
  screens: List<Text> = [
    "/", "/scores", "/scores/new", "/scores/{score}", "/scores/{score}/join/{ids[3]}",
    "/scores/{score}/join/{ids[4]}", "/scores/{score}/join/{ids[0]}", "/companies",
    "/companies/{ids[0]}", birch, "/receipts", place, "/payouts", "/people", "/account",
  ]

  dialogs: List<(Text, Text)> = [
    (birch, "Add a manager"),
    (birch, css(".managers li:first-child button")),
    ("/scores/{score}", "Record a latecomer"),
    ("/scores/{score}/join/{ids[3]}", "Decline"),
    (place, css(".set-offs button")),
    (place, css(".receipts tbody button")),
    ("/payouts", css(".payees button")),
    ("/payouts", css(".recent tbody button")),
  ]

  var visits = screens.map(address => Visit { reader: ida, address })
  visits.append(dialogs.map(((address, button)) => Visit { reader: ida, address, button }))
  for reader in [bi, cy, mal] {
    for address in [Text("/"), "/scores", "/scores/{score}"] {
      visits.push(Visit { reader, address })
    }
  }

  visits
}

// These include the narrowest window of each layout.
const widths = [320, 481, 705, 769, 817, 820, 960, 961, 1_088, 1_280, 1_920]

fn expect_every_screen_fits(pattern: Str) {
  play(() => {
    for visit in fill_archive(pattern) {
      tab = visit.reader.open_tab(visit.address)
      if visit.button is some(button) { tab.click(button) }
      for width in widths {
        tab.resize(width, 800)
        expect_window_fits(tab)
        expect_tables_fit(tab)
        if visit.button is not none {
          expect_inside(tab, "dialog[open]")
          expect not tab.overflows_horizontally(css("dialog[open]"))
        }
      }

      tab.close()
    }
  })
}

test "every screen fits every window, with names that are one long word" {
  set_time_limit(10m)
  expect_every_screen_fits("W")
}

test "every screen fits every window, with names of many words" {
  set_time_limit(10m)
  expect_every_screen_fits("Grand Ballet ")
}
