import test_tabs { css }
import server/scenarios { kill, start }
import ./account { signed_in }
import ./main { play }
import ./payouts
import ./places { Archive }
import ./scores { add_score }
import ./statement { busy_archive }

with scenarios

test "a new archive's desk says how to begin" with test_tabs {
  play(() => {
    tab = signed_in("admin").open_tab("/")
    expect tab.is_visible("To begin") and not tab.is_visible("The latest to join")
  })
}

test "the desk adds up the archive, and lists the latest to join" with test_tabs {
  play(() => {
    archivist = copy busy_archive().archivist
    auroras = archivist.send(Server.payouts.list()).owed[0].refunds.map(refund => refund.id)
    archivist.send(Server.payouts.mark_paid(auroras))

    tab = archivist.open_tab("/")
    expect tab.texts(css(".stats dd")) == ["2", "$41,500.00", "$11,500.00", "See who is owed"]
    expect tab.texts(css(".arrivals div span")) == [
      "Aurora joined Raymonda",
      "Cygnet joined Giselle",
      "Cygnet joined Raymonda",
      "Borealis joined Giselle",
    ]
    expect tab.texts(css(".arrivals .amount"))
      == ["$4,500.00", "$10,000.00", "$3,000.00", "$24,000.00"]
  })
}

test "of one day's joinings, the last recorded is listed first" with test_tabs {
  play(() => {
    archive = Archive()
    ids = List.filled_by(6, i => add_score(archive.archivist, "S{i + 1}", "100", archive.aurora))
    for id in reverse ids { archive.join(id, archive.cygnet, date: "2027-03-01") }
    archive.join(archive.giselle, archive.borealis, date: "2027-02-28")
    for _ in 0..2 {
      tab = archive.archivist.open_tab("/")
      expect tab.texts(css(".arrivals a")) == ["S1", "S2", "S3", "S4", "S5"]
      kill()
      start([])
    }
  })
}
