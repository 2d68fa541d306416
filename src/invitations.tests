import test_tabs { css }
import server/scenarios { TestClient, anonymous, checkpoint, kill, start }
import ./account { mailed_code, signed_in }
import ./companies { add_company }
import ./main { play }
import ./managers
import ./people { id_of, invited }
import ./reset
import ./roles { Role }

with scenarios

// Both of these return the code in the invitation's link.
fn invite(sender: TestClient, name: Str, role: Role) -> Text {
  since = checkpoint()
  sender.send(Server.people.invite(name, "{name}@example.com", role))
  mailed_code(name, since)
}

fn invite_manager(sender: TestClient, name: Str, company_id: Text) -> Text {
  since = checkpoint()
  sender.send(Server.managers.invite(company_id, name, "{name}@example.com"))
  mailed_code(name, since)
}

// Returns whether the link was accepted.
pub fn open_link(code: Text) -> Bool {
  anonymous().send(Server.reset.set_password(code, "a-password")) catch e {
    expect e.code == "bad-link"
    return false
  }

  true
}

test "a disabled or demoted admin's invitations are deleted, for good" with test_tabs {
  play(() => {
    (admin, (ida, ida_id)) = (signed_in("admin"), invited("ida", :admin))
    birch = add_company(admin, "Birch", 10)
    (eve, max) = (invite(ida, "eve", :admin), invite_manager(ida, "max", birch))
    expect open_link(invite(ida, "ann", :archivist))
    _ = invite(ida, "joe", :member)
    joe = invite(admin, "joe", :member)
    kill()
    start([])

    is_disabled = each(true, false)
    tab = admin.open_tab("/people")
    tab.click(
      if is_disabled { "Disable ida@example.com" } else { "Make ida@example.com archivist" }
    )
    for _ in 0..2 {
      expect not open_link(eve) and not open_link(max)
      expect admin.send(Server.people.list()).map(it => (it.name, it.role))[2..]
        == [("ann", :archivist), ("joe", :member)]
      expect admin.send(Server.managers.of_company(birch)).current.is_empty()
      admin.send(Server.people.set_disabled(ida_id, false))
      admin.send(Server.people.set_role(ida_id, :admin))
    }

    expect open_link(joe)
  })
}

test "People names the last sender of each open invitation" with test_tabs {
  play(() => {
    (admin, (ida, _)) = (signed_in("admin"), invited("ida", :admin))
    _ = (invite(ida, "eve", :admin), invite_manager(ida, "max", add_company(admin, "Birch", 10)))
    expect open_link(invite(ida, "ann", :archivist))
    _ = (invite(ida, "joe", :member), invite(admin, "joe", :member))
    expect admin.open_tab("/people").texts(css(".people li:nth-child(n+3) small")) == [
      "Admin · eve@example.com", "Invited by ida@example.com (ida)",
      "Manages Birch · max@example.com", "Invited by ida@example.com (ida)",
      "Archivist · ann@example.com",
      "No company yet · joe@example.com", "Invited by admin@example.com (Admin)",
    ]
  })
}
