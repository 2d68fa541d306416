// What can be seen in a window of each width. These run in Chromium, since they need a layout.
import test_tabs { BrowserTab, css }
import server/scenarios
import ./account { joined_as }
import ./companies { add_company }
import ./main { play }
import ./managers
import ./people { id_of }
import ./receipts { Grove }
import ./scores { add_score }

with scenarios, test_tabs

// Expects every match to lie between the sides of the one `frame`.
pub fn expect_inside(tab: BrowserTab, target: Str, frame: Str = "html") {
  outer = tab.bounding_box(css(frame))
  for box in tab.bounding_boxes(css(target)) {
    expect outer.x - 0.5 <= box.x and box.x + box.width <= outer.x + outer.width + 0.5
  }
}

fn expect_window_fits(tab: BrowserTab) {
  expect not tab.overflows_horizontally(css("html")) and tab.is_visible("Sign out")
  expect_inside(tab, ".shell > header :is(a, button)")

  // On a phone the nav is at the bottom, and the rest has to stay in the bar.
  bar = tab.bounding_box(css(".shell > header"))
  for box in tab.bounding_boxes(css(".shell > header > .row > *")) {
    expect bar.y <= box.y and box.y + box.height <= bar.y + bar.height
  }
}

// A table that's too wide scrolls in a box of its own, which is in the window.
fn expect_tables_fit(tab: BrowserTab) {
  if tab.count(css("table")) == 0 { return }
  expect not tab.overflows_horizontally(css(":has(> table)"))
  expect_inside(tab, "table")
}

test "a long company name leaves the top bar and the amounts in view" {
  set_time_limit(2m)
  play(() => {
    grove = Grove()
    admin = copy grove.archivist
    company = add_company(admin, "Ballett der Deutschen Oper am Rhein Düsseldorf Duisburg", 10)
    raymonda = add_score(admin, "Raymonda", "60,000", company)
    grove.archive().join(raymonda, grove.birch)
    alexandra = joined_as("Alexandra Kowalczyk", "alexandra@example.com")
    admin.send(Server.managers.appoint(company, id_of(admin, "alexandra")))

    for reader in [copy admin, alexandra] {
      tab = reader.open_tab("/scores/{raymonda}")
      for width in [320, 769, 820, 960, 1_280] {
        tab.resize(width, 800)
        expect_window_fits(tab)
        expect_tables_fit(tab)
      }
    }

    tab = admin.open_tab("/scores/{raymonda}/join/{grove.cedar}")
    for width in [820, 1_280, 1_920] {
      tab.resize(width, 800)
      expect tab.texts(css("td:last-child")) == ["$15,000.00", "$15,000.00"]
      expect_tables_fit(tab)
    }
  })
}
