import tasks
import server/scenarios { TestClient, checkpoint, wait }
import ../share/money { dollars }
import ./account { signed_in }
import ./companies { add_company }
import ./dates { wait_until }
import ./main { play }
import ./managers { add_manager }
import ./notices { mails_to }
import ./places { Archive }
import ./scores { add_score, day }

with scenarios

// It's 2027-03-10, and nothing has come. Alder paid $60,000 for Giselle. Birch owes $15,000, all of
// which is Alder's refund. Cedar owes $20,000, of which Alder gets $15,000 and Birch $5,000.
pub data Grove { archivist: TestClient, alder: Text, birch: Text, cedar: Text, giselle: Text }

pub fn Grove.new() -> Grove {
  wait_until("2027-03-10T15:00:00Z")
  archivist = signed_in("admin")
  alder = add_company(archivist, "Alder", 30)
  grove = Grove {
    birch: add_company(archivist, "Birch", 10),
    cedar: add_company(archivist, "Cedar", 20),
    giselle: add_score(archivist, "Giselle", "60,000", alder, paid_on: "2020-01-01"),
    archivist,
    alder,
  }

  grove.archive().join(grove.giselle, grove.birch, date: "2027-02-01")
  grove.archive().join(grove.giselle, grove.cedar, date: "2027-02-10")
  grove
}

pub fn Grove.archive(self) -> Archive {
  Archive {
    archivist: @archivist,
    aurora: @alder,
    borealis: @birch,
    cygnet: @cedar,
    giselle: @giselle,
  }
}

// What the archivist's screen would now show for the company's place in Giselle.
pub fn Grove.shown(self, company_id: Text) -> Seen<Balance> {
  Seen.of(@archivist.send(Server.receipts.of_place(company_id, @giselle)).balance)
}

pub fn Grove.owed(self, company_id: Text) -> Cents { @shown(company_id).value.owed }

pub fn Grove.receive(
  self,
  company_id: Text,
  amount: Text,
  date: Str = "2027-03-10",
  reference: ShortText = "",
) {
  @archivist.send(Server.receipts.record(@shown(company_id), amount, day(date), reference))
}

test "a latecomer owes its price, and a score's first company can't be given a receipt" {
  play(() => {
    grove = Grove()
    expect grove.owed(grove.birch) == 15_000_00 and grove.owed(grove.cedar) == 20_000_00
    expect grove.owed(grove.alder) == 0
    expect grove.receive(grove.alder, "0.01") fails e
      and e.message == "Nothing is owed for that score."
  })
}

test "a receipt is from a cent to what's owed, and from the joining's day to today" {
  play(() => {
    grove = Grove()
    grove.receive(grove.birch, "6,000.00", date: "2027-02-15")
    for amount in ["9,000.01", "0.00", "-1", "", "10,000,000.01"] {
      expect grove.receive(grove.birch, amount) fails e and e.field == "amount"
    }

    // The 11th has come further east, so it's the page that refuses that.
    for date in ["2027-01-31", "2027-03-12"] {
      expect grove.receive(grove.birch, "1", date: date) fails e and e.field == "date"
    }

    expect grove.owed(grove.birch) == 9_000_00
    grove.receive(grove.birch, "0.01", date: "2027-02-01")
    grove.receive(grove.birch, "8,999.99", date: "2027-03-11")
    expect grove.owed(grove.birch) == 0 and grove.owed(grove.cedar) == 20_000_00
    expect grove.receive(grove.birch, "0.01") fails e and e.kind is :invalid
  })
}

test "a receipt is mailed to its company's managers alone, with what's then owed" {
  play(() => {
    grove = Grove()
    for (name, id) in [("al", grove.alder), ("bi", grove.birch), ("ce", grove.cedar)] {
      _ = add_manager(grove.archivist, name, id)
    }

    since = checkpoint()
    grove.receive(grove.birch, "6,000", date: "2027-02-15")
    wait(1m)
    expect mails_to("bi", since)
      == ["We received $6,000.00 for Giselle on 2027-02-15. After that, you owe $9,000.00 for it."]
    for name in ["al", "ce", "admin"] { expect mails_to(name, since) == [] }
  })
}

test "of two archivists who enter one check at the same moment, the second is refused" {
  play(() => {
    simulate(only: [], () => {
      grove = Grove()
      receipt = Server.receipts.record(grove.shown(grove.birch), "6,000", day("2027-03-10"), "")
      replies = tasks.map_index(2, _ => grove.archivist.post_call(receipt))
      expect replies.count(reply => reply.status() == 200) == 1
      expect replies.count(reply => reply.contains("has changed since you saw it")) == 1
      expect grove.owed(grove.birch) == 9_000_00
    })
  })
}

test "a receipt is saved once, even if the server crashes or its disk fails" {
  play(() => {
    grove = Grove()
    same_call = grove.archivist.with_header("idempotency-key", "check-101")
    receipt = Server.receipts.record(grove.shown(grove.birch), "6,000", day("2027-03-10"), "")
    _ = simulate(() => same_call.post_call(receipt))
    same_call.send(receipt)
    expect grove.owed(grove.birch) == 9_000_00
  })
}
