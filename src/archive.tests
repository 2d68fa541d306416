// The archive that scenes begin with, and the steps that they take in it.
import calls { Edit, Seen }
import test_tabs { BrowserTab }
import server/scenarios { TestClient }
import ../share/money { Cents, dollars }
import ../share/shares { Weight }
import ./account { signed_in }
import ./catalog
import ./companies { CompanyDetails }
import ./desk
import ./helpers { add_company, add_manager, add_score, day, wait_until }
import ./payouts
import ./places { Joining }
import ./receipts { Balance }
import ./requests { Offer }
import ./rows { ShortText }
import ./statement { ReceiptId, RefundId, RefundLine, Statement }

// The ids of Alder (weight 30), Birch (10), Cedar (20) and Giselle, for which Alder paid $60,000.
// Each step is the archivist's, and is about Giselle unless it's given another `score`.
pub data Archive { archivist: TestClient, alder: Text, birch: Text, cedar: Text, giselle: Text }

// ## Where a scene begins

// No latecomer has joined. A scene starts on 2027-03-01.
pub fn Archive.new(paid_on: Str = "2026-01-15") -> Archive {
  archivist = signed_in("admin")
  alder = add_company(archivist, "Alder", 30)
  Archive {
    birch: add_company(archivist, "Birch", 10),
    cedar: add_company(archivist, "Cedar", 20),
    giselle: add_score(archivist, "Giselle", "60,000", alder, paid_on: paid_on),
    archivist,
    alder,
  }
}

// It's 2027-03-10, and nothing has come. Birch owes $15,000, all of which is Alder's refund. Cedar
// owes $20,000, of which Alder gets $15,000 and Birch $5,000.
pub fn Archive.owing() -> Archive {
  wait_until("2027-03-10T15:00:00Z")
  archive = Archive(paid_on: "2020-01-01")
  archive.join(archive.birch, date: "2027-02-01")
  archive.join(archive.cedar, date: "2027-02-10")
  archive
}

// Cedar joins Giselle second, for $24,000, and has $4,000 back from Birch. It paid $9,000 for
// Raymonda, and has $3,000 back from Birch and then $3,000 from Alder. Every price has come.
pub fn Archive.busy() -> Archive {
  archive = Archive()
  raymonda = add_score(archive.archivist, "Raymonda", "9,000", archive.cedar)
  archive.join_and_pay(archive.cedar, date: "2026-02-01")
  archive.join_and_pay(archive.birch, score: raymonda, date: "2026-03-01")
  archive.join_and_pay(archive.birch, date: "2026-04-01")
  archive.join_and_pay(archive.alder, score: raymonda, date: "2026-05-01")
  archive
}

// ## Companies

pub fn Archive.set_weight(self, company_id: Text, weight: Weight) {
  saved = @archivist.send(Server.companies.one(company_id))
  change = Edit.of(saved, CompanyDetails { ..saved, weight })
  _ = @archivist.send(Server.companies.update(company_id, change))
}

pub fn Archive.books(self, company_id: Text) -> Statement {
  @archivist.send(Server.statement.of_company(company_id))
}

// ## Requesting and joining

// What the joining screen would now show.
pub fn Archive.seen_joining(self, company_id: Text, score: Text? = none) -> Seen<Joining> {
  preview = @archivist.send(Server.places.preview(company_id, score else @giselle))
  Seen.of(preview.joining else panic("it holds the score"))
}

// The price that the company's manager would now be shown.
pub fn Archive.seen_offer(self, company_id: Text, score: Text? = none) -> Seen<Offer> {
  Seen.of(@seen_joining(company_id, score: score).value.offer)
}

// Returns a new manager of the company, who has requested a place.
pub fn Archive.requester(self, name: Str, company_id: Text) -> TestClient {
  manager = add_manager(@archivist, name, company_id)
  manager.send(Server.requests.ask(@seen_offer(company_id), ""))
  manager
}

pub fn Archive.join(self, company_id: Text, score: Text? = none, date: Str = "2027-03-01") {
  @archivist.send(Server.places.record(@seen_joining(company_id, score: score), day(date)))
}

pub fn Archive.join_and_pay(self, company_id: Text, score: Text? = none, date: Str = "2027-03-01") {
  @join(company_id, score: score, date: date)
  @collect(company_id, score: score)
}

pub fn Archive.net_costs(self) -> List<Cents> {
  @archivist.send(Server.catalog.one(@giselle)).holders.map(holder => holder.net_cost)
}

// ## Receipts

pub fn Archive.open_place(self, company_id: Text) -> BrowserTab {
  @archivist.open_tab("/receipts/{company_id}/{@giselle}")
}

// What the receipt form would now show.
pub fn Archive.seen_balance(self, company_id: Text, score: Text? = none) -> Seen<Balance> {
  Seen.of(@archivist.send(Server.receipts.of_place(company_id, score else @giselle)).balance)
}

pub fn Archive.owed(self, company_id: Text) -> Cents { @seen_balance(company_id).value.owed }

pub fn Archive.receive(
  self,
  company_id: Text,
  amount: Text,
  score: Text? = none,
  date: Str = "2027-03-10",
  reference: ShortText = "",
) {
  seen = @seen_balance(company_id, score: score)
  @archivist.send(Server.receipts.record(seen, amount, day(date), reference))
}

// Records all that the company still owes, as of a scene's first day.
pub fn Archive.collect(self, company_id: Text, score: Text? = none) {
  seen = @seen_balance(company_id, score: score)
  @archivist.send(Server.receipts.record(seen, dollars(seen.value.owed), day("2027-03-01"), ""))
}

pub fn Archive.void(self, company_id: Text, position: Size) {
  id = ReceiptId { company_id, score_id: @giselle, position }
  @archivist.send(Server.receipts.void(id, "Check bounced"))
}

// ## Payouts

pub fn Archive.refund_id(self, company_id: Text, payer_id: Text) -> RefundId {
  RefundId { company_id, score_id: @giselle, payer_id }
}

pub fn Archive.refund(self, company_id: Text, payer_id: Text) -> RefundLine {
  id = @refund_id(company_id, payer_id)
  copy @books(company_id).refunds.first_where(it => it.id == id) else panic("it isn't listed")
}

pub fn Archive.mark_paid(self, company_id: Text, payer_id: Text) {
  @archivist.send(Server.payouts.mark_paid([@refund_id(company_id, payer_id)]))
}

// Sets the company's refund against its own place.
pub fn Archive.set_off(self, company_id: Text, payer_id: Text, date: Str = "2027-03-10") {
  id = @refund_id(company_id, payer_id)
  @archivist.send(Server.receipts.set_off(@seen_balance(company_id), id, day(date), ""))
}

pub fn Archive.undo(self, company_id: Text, payer_id: Text) {
  RefundLine { id, status, .. } = @refund(company_id, payer_id)
  @archivist.send(Server.payouts.mark_owed(id, status.marked_at() else panic("it has no payout")))
}

// What's still to come in, held, and ready to pay out, in whole dollars.
pub fn Archive.desk(self) -> (Int, Int, Int) {
  summary = @archivist.send(Server.desk.summary())
  expect [summary.owed, summary.held, summary.ready].all(cents => cents % 100 == 0)
  (summary.owed / 100, summary.held / 100, summary.ready / 100)
}
