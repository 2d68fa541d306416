// The steps that several files' tests share. Those for accounts came with the starter, and are in
// account.tests and people.tests.
import test_tabs { BrowserTab, css }
import time
import server/scenarios { Checkpoint, TestClient, anonymous, checkpoint, last_as_reply, wait }
import ../share/shares { Weight }
import ./account { joined }
import ./companies { CompanyDetails }
import ./managers
import ./people { id_of }
import ./reset
import ./rows { Name, ScoreDetails, Title }
import ./scores

// ## Time

pub fn day(text: Str) -> time.Date { time.Date.parse(text) else panic("that isn't a date") }

pub fn wait_until(moment: Str) {
  end = time.parse(moment) else panic("that isn't a time")
  wait(Duration.from_ms(end.ms() - checkpoint().at))
}

// ## Companies and scores

pub fn add_company(archivist: TestClient, name: Name, weight: Weight) -> Text {
  archivist.send(Server.companies.add(CompanyDetails { name, city: "", weight }))
}

// Returns a new member whom the archivist has appointed to this company.
pub fn add_manager(archivist: TestClient, name: Str, company_id: Text) -> TestClient {
  manager = joined(name)
  archivist.send(Server.managers.appoint(company_id, id_of(archivist, name)))
  manager
}

pub fn titled(title: Title) -> ScoreDetails {
  ScoreDetails { title, choreographer: "", notator: "", about: "" }
}

pub fn add_score(
  archivist: TestClient,
  title: Title,
  cost: Text,
  company_id: Text,
  paid_on: Str = "2026-01-15",
) -> Text {
  archivist.send(Server.scores.add(titled(title), cost, company_id, day(paid_on)))
}

// ## Mail

// The first line of each mail that they've had since, with the oldest first.
pub fn mails_to(name: Str, since: Checkpoint) -> List<Text> {
  mails = since.outgoing_calls("MAIL {name}@example.com")
  mails.map(mail => copy last_as_reply([copy mail]).body.lines()[0])
}

// Returns whether the link was accepted.
pub fn open_link(code: Text) -> Bool {
  anonymous().send(Server.reset.set_password(code, "a-password")) catch e {
    expect e.code == "bad-link"
    return false
  }

  true
}

// ## The page

// The rows of Birch's downloaded statement for its refund, and for the receipt that set it off.
pub fn set_off_rows(archivist: TestClient, birch: Str) -> List<Text> {
  tab = archivist.open_tab("/companies/{birch}")
  tab.click("Download statement")
  tab.downloads()[0].text().lines().filter(line => line.contains("et off,")).map(line => Text(line))
}

// Expects every match to lie between the sides of the one `frame`.
pub fn expect_inside(tab: BrowserTab, target: Str, frame: Str = "html") {
  outer = tab.bounding_box(css(frame))
  for box in tab.bounding_boxes(css(target)) {
    expect outer.x - 0.5 <= box.x and box.x + box.width <= outer.x + outer.width + 0.5
  }
}
