import test_tabs { css }
import server/scenarios { kill, move_clock, start }
import ./account { signed_in }
import ./archive { Archive }
import ./helpers { add_score, day, titled }
import ./main { play }
import ./payouts
import ./rows { Company }
import ./state {
  archivists_tx, archivists_view, empty_state, forget_bills, forget_joining_numbers, older_archive,
}

with scenarios

test "a new archive's desk says how to begin" with test_tabs {
  play(() => {
    tab = signed_in("admin").open_tab("/")
    expect tab.is_visible("To begin") and not tab.is_visible("The latest to join")
  })
}

test "the desk adds up the archive, and lists the latest to join" with test_tabs {
  play(() => {
    archivist = copy Archive.busy().archivist
    alders = archivist.send(Server.payouts.list()).payees[0].refunds.map(refund => refund.id)
    archivist.send(Server.payouts.mark_paid(alders))

    tab = archivist.open_tab("/")
    expect tab.texts(css(".stats dt")) == ["Scores", "Still to come in", "Held", "Ready to pay out"]
    expect tab.texts(css(".stats dd"))
      == ["2", "$0.00", "$11,500.00", "$11,500.00", "See who is owed"]
    expect tab.texts(css(".arrivals div span")) == [
      "Alder joined Raymonda",
      "Birch joined Giselle",
      "Birch joined Raymonda",
      "Cedar joined Giselle",
    ]
    expect tab.texts(css(".arrivals .amount"))
      == ["$4,500.00", "$10,000.00", "$3,000.00", "$24,000.00"]
  })
}

test "the desk tells what's to come from what's held and what's ready" with test_tabs {
  play(() => {
    archive = Archive.owing()
    archive.receive(archive.cedar, "20,000")
    archive.receive(archive.birch, "10,000")
    expect archive.archivist.open_tab("/").texts(css(".stats dd"))
      == ["1", "$5,000.00", "See who owes", "$30,000.00", "$20,000.00", "See who is owed"]
  })
}

test "a joining that an older release saved counts as received in full, with no receipts" {
  var db = older_archive(), tx = archivists_tx()
  was_paid_out = each(false, true)
  if was_paid_out { db.add_payout(tx, ("Alder", "giselle", "Birch")) }
  db.add_place(tx, ("Cedar", "giselle"), day("2027-02-10"))

  viewer = archivists_view()
  books = Statement(db, viewer, "Birch")
  expect books.owed() == 0 and books.receipts.is_empty()
  expect db.add_receipt(tx, ("Birch", "giselle"), 1, day("2027-03-10"), "") fails e
    and e.message == "Nothing is owed for that score."
  expect Statement(db, viewer, "Alder").refunds.map(it => "{it.payer}: {it.status.label()}")
    == ["Cedar: Waiting", if was_paid_out { "Birch: Paid out" } else { "Birch: Ready" }]

  Summary { owed, held, ready, .. } = summarize(db, viewer, ["Alder", "Birch", "Cedar"])
  left = if was_paid_out { 0 } else { 15_000_00 }
  expect (owed, held, ready) == (20_000_00, left, left)
}

test "a refund from such a joining can be set off from the day of that joining" {
  var db = empty_state(), tx = archivists_tx()
  for name in ["A", "B"] { db.put_company(name, Company { name, city: "", weight: 1 }) }
  db.add_score("giselle", titled("Giselle"), 100_00, "A", day("2020-01-01"))
  db.add_place(tx, ("B", "giselle"), day("2027-02-10"))
  forget_bills(edit db)
  db.add_score("raymonda", titled("Raymonda"), 100_00, "B", day("2020-01-01"))
  db.add_place(tx, ("A", "raymonda"), day("2027-02-01"))

  expect db.set_off(tx, ("A", "giselle", "B"), ("A", "raymonda"), day("2027-02-09"), "") fails e
    and e.message == "That's before B had paid in full. The earliest date allowed is 2027-02-10."
  db.set_off(tx, ("A", "giselle", "B"), ("A", "raymonda"), day("2027-02-10"), "")
  expect Statement(db, archivists_view(), "A").owed() == 0
}

test "of one day's joinings, the last recorded is listed first" with test_tabs {
  play(() => {
    archive = Archive()
    ids = List.filled_by(6, i => add_score(archive.archivist, "S{i + 1}", "100", archive.alder))
    for id in reverse ids { archive.join(archive.birch, score: id, date: "2027-03-01") }
    archive.join(archive.cedar, date: "2027-02-28")
    for _ in 0..2 {
      tab = archive.archivist.open_tab("/")
      expect tab.texts(css(".arrivals a")) == ["S1", "S2", "S3", "S4", "S5"]
      kill()
      start([])
    }
  })
}

test "joinings that an older release saved follow the others of their date, by score" {
  var db = empty_state(), tx = archivists_tx()
  for name in ["A", "B", "C"] { db.put_company(name, Company { name, city: "", weight: 1 }) }
  for id in ["1", "2", "3", "4"] { db.add_score(id, titled(id), 100_00, "A", day("2020-01-01")) }
  db.add_place(tx, ("B", "4"), day("2027-03-02"))
  db.add_place(tx, ("C", "3"), day("2027-03-01"))
  db.add_place(tx, ("B", "3"), day("2027-03-01"))
  db.add_place(tx, ("B", "2"), day("2027-03-01"))
  forget_joining_numbers(edit db)

  db.add_place(tx, ("B", "1"), day("2027-03-01"))
  expect latest_arrivals(db, archivists_view()).map(it => "{it.company} in {it.title}")
    == ["B in 4", "B in 1", "B in 3", "C in 3", "B in 2"]
}

type Few = Int where 0 <= it <= 3

// The server's clock may be set back between two joinings, so their times can't order them.
data Attempt { score: Few, is_birch: Bool, is_today: Bool, then: Pause }
type Pause = nothing | restart | clock_set_back
type Attempts = List<Attempt> where it.size <= 12

fn compare_arrivals(attempts: [Attempt]) {
  play(() => {
    archive = Archive()
    ids = List.filled_by(4, i => add_score(archive.archivist, "S{i}", "100", archive.alder))
    var todays = List<(Text, Text)>(), earlier = List<(Text, Text)>()
    for attempt in attempts {
      (id, name): (Text, Text) = if attempt.is_birch {
        (archive.birch, "Birch")
      } else {
        (archive.cedar, "Cedar")
      }

      line: (Text, Text) = ("S{attempt.score}", name)
      is_out_of_order = not attempt.is_today and todays.any(it => it.0 == line.0)
      if todays.has(line) or earlier.has(line) or is_out_of_order { continue }

      date = if attempt.is_today { "2027-03-01" } else { "2027-02-28" }
      archive.join(id, score: ids[attempt.score], date: date)
      if attempt.is_today { todays.insert(0, line) } else { earlier.insert(0, line) }
      match attempt.then {
        :nothing => {}
        :clock_set_back => move_clock(-1m)
        :restart => {
          kill()
          start([])
        }
      }

      newest_first = todays + earlier
      expect archive.archivist.send(Server.desk.summary()).arrivals
          .map(it => (it.title, it.company))
        == newest_first[..min(5, newest_first.size)]
    }
  })
}

test "the desk goes by date, and then by the order of recording" (attempts: Attempts) {
  set_time_limit(2m)
  compare_arrivals(attempts)
}

test "the desk keeps that order through a restart and a clock that's set back" {
  compare_arrivals([
    Attempt { score: 2, is_birch: true, is_today: true, then: :clock_set_back },
    Attempt { score: 0, is_birch: true, is_today: true, then: :restart },
    Attempt { score: 3, is_birch: true, is_today: false, then: :nothing },
    Attempt { score: 2, is_birch: false, is_today: true, then: :clock_set_back },
    Attempt { score: 1, is_birch: false, is_today: false, then: :nothing },
  ])
}
