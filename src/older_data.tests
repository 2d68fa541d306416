// The files in older_data/ are a data folder that the release at aed0e72 saved, on 2027-03-10. It
// has `Grove`'s archive. Cedar's one receipt is of that date, and Birch's refund from it is set off
// as of 2027-02-01. Ida, an admin, has invited Eve as another.
import test_tabs { css }
import server/scenarios
import ./account { signed_in }
import ./companies
import ./dates { wait_until }
import ./invitations { open_link }
import ./main { play }
import ./people { id_of }
import ./receipts { set_off_rows }
import ./statement

with scenarios

const older_data = embed "older_data/"
const eves_link = "f8234eea0694be9de842122279b1a83n"

fn play_after_upgrade(scene: fn()) {
  play(files: older_data.map(((name, bytes)) => (Text("data/{name}"), bytes)), () => {
    wait_until("2027-03-11T15:00:00Z")
    scene()
  })
}

test "a saved setting off keeps its early date, on both of its rows" with test_tabs {
  play_after_upgrade(() => {
    admin = signed_in("admin")
    birch = copy admin.send(Server.companies.list())[1].id
    expect admin.send(Server.statement.of_company(birch)).owed() == 10_000_00
    expect set_off_rows(admin, birch) == [
      "2027-02-01,Giselle,,,,,Refund set off,,5000.00,,",
      "2027-02-10,Giselle,Cedar,,5000.00,2027-02-01,Set off,,,,",
    ]
  })
}

test "an invitation that was saved with no sender stays" with test_tabs {
  play_after_upgrade(() => {
    admin = signed_in("admin")
    admin.send(Server.people.set_disabled(id_of(admin, "ida"), true))
    expect admin.open_tab("/people").texts(css(".people li:last-child small"))
      == ["Admin · eve@example.com"]
    expect open_link(eves_link)
  })
}
