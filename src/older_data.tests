// Each folder in older_data/ is the data that the release at that commit saved, on 2027-03-10. Both
// begin with `Archive.owing()`.
import test_tabs { css }
import server/scenarios
import ./account { signed_in }
import ./companies
import ./helpers { open_link, set_off_rows, wait_until }
import ./main { play_with_data }
import ./people { id_of }
import ./statement

with scenarios

fn play_after_upgrade(folder: [(Str, [u8])], scene: fn()) {
  play_with_data(folder, () => {
    wait_until("2027-03-11T15:00:00Z")
    scene()
  })
}

// ## Before invitations had senders

// Cedar's one receipt is of 2027-03-10, and Birch's refund from it is set off as of 2027-02-01.
// Ida, an admin, has invited Eve as another.
const before_senders = embed "older_data/aed0e72/"
const eves_link = "f8234eea0694be9de842122279b1a83n"

test "a saved setting off keeps its early date, on both of its rows" with test_tabs {
  play_after_upgrade(before_senders, () => {
    admin = signed_in("admin")
    birch = copy admin.send(Server.companies.list())[1].id
    expect admin.send(Server.statement.of_company(birch)).owed() == 10_000_00
    expect set_off_rows(admin, birch) == [
      "2027-02-01,Giselle,,,,,Refund set off,,5000.00,,",
      "2027-02-10,Giselle,Cedar,,5000.00,2027-02-01,Set off,,,,",
    ]
  })
}

test "an invitation that was saved with no sender stays" with test_tabs {
  play_after_upgrade(before_senders, () => {
    admin = signed_in("admin")
    admin.send(Server.people.set_disabled(id_of(admin, "ida"), true))
    expect admin.open_tab("/people").texts(css(".people li:last-child small"))
      == ["Admin · eve@example.com"]
    expect open_link(eves_link)
  })
}

// ## With a row in every table

// Cedar has paid. Birch has a void receipt of $1.00, and its refund is set off. Alder's refund from
// Cedar was marked as paid, and that was undone. Delta (weight 60) has requested a place, and Ida,
// an admin, has invited Ann.
const every_table = embed "older_data/a9ad088/"
const anns_link = "d7a893c5213021df456ecc775f506f2n"

test "saved prices, receipts, payouts and requests are read as they were" with test_tabs {
  play_after_upgrade(every_table, () => {
    tab = signed_in("admin").open_tab("/")
    expect tab.texts(css(".stats dt + dd")) == ["1", "$10,000.00", "$20,000.00", "$15,000.00"]
    tab.click("Scores")
    tab.click("Giselle")
    prices = css("tbody td:nth-child(5)")
    expect tab.texts(prices) == ["$60,000.00", "$15,000.00", "$20,000.00"]

    tab.click("Payouts")
    expect tab.texts(css(".payees h2, .marked-before"))
      == ["Alder", "Marked as paid on Mar 10, 2027, then undone"]
    tab.click("Companies")
    tab.click("Birch")
    expect tab.texts(css("td .status")) == ["Set off", "Refund set off", "Void: Check bounced"]

    tab.click("Desk")
    tab.click("Review Delta's request for Giselle")
    tab.click("Accept at $30,000.00")
    expect tab.texts(prices) == ["$60,000.00", "$15,000.00", "$20,000.00", "$30,000.00"]
  })
}

test "a saved invitation works until its sender is disabled" {
  play_after_upgrade(every_table, () => {
    (admin, is_disabled) = (signed_in("admin"), each(true, false))
    admin.send(Server.people.set_disabled(id_of(admin, "ida"), is_disabled))
    expect admin.send(Server.people.list()).any(it => it.name == "Ann") != is_disabled
    expect open_link(anns_link) != is_disabled
  })
}
