import test_tabs { css }
import server/scenarios
import ./account { signed_in }
import ./main { play }
import ./payouts
import ./statement { busy_archive }

with scenarios

test "a new archive's desk says how to begin" with test_tabs {
  play(() => {
    tab = signed_in("admin").open_tab("/")
    expect tab.is_visible("To begin") and not tab.is_visible("The latest to join")
  })
}

test "the desk adds up the archive, and lists the latest to join" with test_tabs {
  play(() => {
    archivist = copy busy_archive().archivist
    auroras = archivist.send(Server.payouts.list()).owed[0].refunds.map(refund => refund.id)
    archivist.send(Server.payouts.mark_paid(auroras))

    tab = archivist.open_tab("/")
    expect tab.texts(css(".stats dd")) == ["2", "$41,500.00", "$11,500.00", "See who is owed"]
    expect tab.texts(css(".arrivals div span")) == [
      "Aurora joined Raymonda",
      "Cygnet joined Giselle",
      "Cygnet joined Raymonda",
      "Borealis joined Giselle",
    ]
    expect tab.texts(css(".arrivals .amount"))
      == ["$4,500.00", "$10,000.00", "$3,000.00", "$24,000.00"]
  })
}
