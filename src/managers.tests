import test_tabs { BrowserTab, css }
import server/scenarios { TestClient, anonymous, checkpoint, wait }
import ./account { joined, joined_as, mailed_code, signed_in }
import ./archive { Archive }
import ./helpers { add_company, add_manager, expect_inside }
import ./main { play }
import ./people { id_of, invited }
import ./reset

with scenarios

fn company_of(member: TestClient) -> Text { member.send(Server.account.me()).company else "" }

test "an archivist appoints a member, invites someone new, and removes one" with test_tabs {
  play(() => {
    (archivist, ann, since) = (signed_in("admin"), joined("ann"), checkpoint())
    tab = archivist.open_tab("/companies/{add_company(archivist, "Alder", 30)}")
    tab.click("Add a manager")
    tab.type("Member", "ann@example.com (ann)")
    tab.click("Appoint")
    expect company_of(ann) == "Alder"

    tab.click("Add a manager")
    expect not tab.is_visible("Appoint")
    tab.type("Their name", "Bo")
    tab.type("Their email", "bo@example.com")
    tab.click("Send invitation")
    expect tab.texts(css(".managers small")) == ["ann@example.com", "bo@example.com"]
    anonymous().send(Server.reset.set_password(mailed_code("bo", since), "a-password"))
    expect company_of(signed_in("bo")) == "Alder"

    tab.click("Remove ann")
    tab.click("Remove")
    expect company_of(ann) == ""
    tab.click("People")
    expect tab.texts(css(".people small")) == [
      "Admin · admin@example.com",
      "No company yet · ann@example.com",
      "Manages Alder · bo@example.com",
    ]
  })
}

test "nobody manages two companies, or is removed by way of the wrong one" {
  play(() => {
    archivist = signed_in("admin")
    ann = add_manager(archivist, "ann", add_company(archivist, "Alder", 30))
    (cedar, ann_id) = (add_company(archivist, "Cedar", 20), id_of(archivist, "ann"))
    expect archivist.send(Server.managers.appoint(cedar, ann_id)) fails e
      and e.message.starts_with("They already manage another company.")
    archivist.send(Server.managers.remove(cedar, ann_id))
    expect company_of(ann) == "Alder"
    expect ann.send(Server.managers.appoint(cedar, ann_id)) fails e and e.kind is :forbidden
  })
}

test "an archivist can't be a manager too" {
  play(() => {
    archivist = signed_in("admin")
    alder = add_company(archivist, "Alder", 30)
    expect archivist.send(Server.managers.appoint(alder, invited("bo", :archivist).1)) fails e
      and e.message == "An archivist or a disabled account can't manage a company."

    ann = add_manager(archivist, "ann", alder)
    archivist.send(Server.people.set_role(id_of(archivist, "ann"), :archivist))
    expect company_of(ann) == ""
    expect archivist.send(Server.managers.of_company(alder)).current.is_empty()
  })
}

test "a disabled manager is marked until she's enabled, and her request stands" with test_tabs {
  play(() => {
    archive = Archive()
    _ = archive.requester("bea", archive.birch)
    (archivist, bea) = (archive.archivist, id_of(archive.archivist, "bea"))
    archivist.send(Server.people.set_disabled(bea, true))
    (company, list) =
      (archivist.open_tab("/companies/{archive.birch}"), archivist.open_tab("/companies"))
    expect company.texts(css(".managers .badge")) == ["Disabled"]
    expect list.has_text(css("tr", showing: "Birch"), "bea Disabled")

    archive.join(archive.birch)
    expect archive.net_costs() == [45_000_00, 15_000_00]

    archivist.send(Server.people.set_disabled(bea, false))
    wait(15s)
    expect not company.is_visible("Disabled") and not list.is_visible("Disabled")
  })
}

// Each of a company's managers is either active or invited, and may be disabled too.
test "every screen that lists managers marks just those who are disabled" with test_tabs {
  set_time_limit(2m)
  play(() => {
    archivist = signed_in("admin")
    alder = add_company(archivist, "Alder", 30)
    _ = add_manager(archivist, "ann", alder)
    archivist.send(Server.managers.invite(alder, "bo", "bo@example.com"))
    tabs = [Text("/people"), "/companies/{alder}"].map(address => archivist.open_tab(address))
    list = archivist.open_tab("/companies")

    var lines = List<Text>()
    for name in ["ann", "bo"] {
      is_disabled = each(false, true)
      archivist.send(Server.people.set_disabled(id_of(archivist, name), is_disabled))
      wait(15s)
      for tab in tabs {
        expect tab.has_text(css("li", showing: "{name}@example.com"), "Disabled") == is_disabled
      }

      lines.push(if is_disabled { "{name} Disabled" } else { name })
    }

    expect list.texts(css("tbody td")) == ["Alder", "", lines.join(", "), "30"]
  })
}

// ## Telling who is who

test "a stranger whose name has Bo's address in it isn't listed as Bo" with test_tabs {
  play(() => {
    archivist = signed_in("admin")
    _ = joined_as("Bo Lind", "bo@birch.org")
    _ = joined_as("Bo Lind (bo@birch.org){"\u{2003}".repeat(78)}", "eve@example.com")
    tab = archivist.open_tab("/companies/{add_company(archivist, "Birch", 10)}")
    tab.click("Add a manager")
    entries = tab.texts(css("option"))
    expect entries[1] == "bo@birch.org (Bo Lind)" and entries[2].starts_with("eve@example.com (")

    expect tab.texts(css(".chosen-address")) == []
    tab.type("Member", id_of(archivist, "eve"))
    expect tab.texts(css(".chosen-address")) == ["eve@example.com"]
    tab.type("Member", entries[1])
    expect tab.texts(css(".chosen-address")) == ["bo@birch.org"]
    tab.click("Appoint")
    expect tab.texts(css(".managers small")) == ["bo@birch.org"]
  })
}

fn expect_whole_address(tab: BrowserTab, target: Str, email: Str, frame: Str) {
  for width in [320, 820, 1_280] {
    tab.resize(width, 800)
    expect tab.has_text(css(target), email) and not tab.overflows_horizontally(css(target))
    expect not tab.overflows_horizontally(css(frame))
    expect_inside(tab, target, frame: frame)
    expect_inside(tab, frame)
  }
}

// Only an account's address has been confirmed, so nothing in its name may hide that.
fn choose_by_address(name: UserName, email: Text) -> BrowserTab {
  archivist = signed_in("admin")
  _ = joined_as(name, email)
  tab = archivist.open_tab("/companies/{add_company(archivist, "Birch", 10)}")
  tab.click("Add a manager")
  expect tab.texts(css("option"))[1].starts_with("{email} (")
  tab.type("Member", archivist.send(Server.people.list())[1].id)
  expect tab.texts(css(".chosen-address")) == [email]
  tab
}

test "an account is chosen by its address, whatever its name" (name: UserName) with test_tabs {
  set_time_limit(2m)
  play(() => { _ = choose_by_address(name, "eve@example.com") })
}

test "its whole address can be read, with the most awkward names and addresses" with test_tabs {
  set_time_limit(2m)
  name: UserName = each(
    "Bo Lind (bo@birch.org){"\u{2003}".repeat(78)}",
    "W".repeat(100),
    "\u{202e}(gro.hcrib@ob) dniL oB",
  )
  email: Text = each("eve@example.com", "{"w".repeat(60)}@{"w".repeat(35)}.com")
  play(() => {
    tab = choose_by_address(name, email)
    expect_whole_address(tab, ".chosen-address", email, "dialog")
    tab.click("Appoint")
    expect_whole_address(tab, ".managers small", email, ".managers")
    tab.click("People")
    expect_whole_address(tab, ".people li:last-child small", email, ".people")
  })
}
