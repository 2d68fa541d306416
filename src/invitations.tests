import calls
import tasks
import test_tabs { css }
import server/scenarios { TestClient, anonymous, checkpoint, kill, start, wait }
import ./account { mailed_code, signed_in }
import ./helpers { add_company, mails_to, open_link }
import ./main { play }
import ./managers
import ./people { id_of, invited }
import ./reset
import ./roles { Role }

with scenarios

// Both of these return the code in the invitation's link.
fn invite(sender: TestClient, name: Str, role: Role) -> Text {
  since = checkpoint()
  sender.send(Server.people.invite(name, "{name}@example.com", role))
  mailed_code(name, since)
}

fn invite_manager(sender: TestClient, name: Str, company_id: Text) -> Text {
  since = checkpoint()
  sender.send(Server.managers.invite(company_id, name, "{name}@example.com"))
  mailed_code(name, since)
}

test "a disabled or demoted admin's invitations are deleted, for good" with test_tabs {
  play(() => {
    (admin, (ida, ida_id)) = (signed_in("admin"), invited("ida", :admin))
    birch = add_company(admin, "Birch", 10)
    (eve, max) = (invite(ida, "eve", :admin), invite_manager(ida, "max", birch))
    expect open_link(invite(ida, "ann", :archivist))
    _ = invite(ida, "joe", :member)
    joe = invite(admin, "joe", :member)
    kill()
    start([])

    is_disabled = each(true, false)
    tab = admin.open_tab("/people")
    tab.click(
      if is_disabled { "Disable ida@example.com" } else { "Make ida@example.com archivist" }
    )
    for _ in 0..2 {
      expect not open_link(eve) and not open_link(max)
      expect admin.send(Server.people.list()).map(it => (it.name, it.role))[2..]
        == [("ann", :archivist), ("joe", :member)]
      expect admin.send(Server.managers.of_company(birch)).current.is_empty()
      admin.send(Server.people.set_disabled(ida_id, false))
      admin.send(Server.people.set_role(ida_id, :admin))
    }

    expect open_link(joe)
  })
}

test "People names the last sender of each open invitation" with test_tabs {
  play(() => {
    (admin, (ida, _)) = (signed_in("admin"), invited("ida", :admin))
    _ = (invite(ida, "eve", :admin), invite_manager(ida, "max", add_company(admin, "Birch", 10)))
    expect open_link(invite(ida, "ann", :archivist))
    _ = (invite(ida, "joe", :member), invite(admin, "joe", :member))
    expect admin.open_tab("/people").texts(css(".people li:nth-child(n+3) small")) == [
      "Admin · eve@example.com", "Invited by ida@example.com (ida)",
      "Manages Birch · max@example.com", "Invited by ida@example.com (ida)",
      "Archivist · ann@example.com",
      "No company yet · joe@example.com", "Invited by admin@example.com (Admin)",
    ]
  })
}

test "inviting an invited archivist as a manager is refused, and changes nothing" {
  play(() => {
    (admin, (ida, _)) = (signed_in("admin"), invited("ida", :admin))
    (link, birch) = (invite(ida, "ann", :archivist), add_company(admin, "Birch", 10))
    since = checkpoint()
    expect admin.send(Server.managers.invite(birch, "Annie", "ann@example.com")) fails e
      and e.message == "They've been invited as an archivist."

    wait(1m)
    expect admin.send(Server.people.list())[2..].map(it => (it.name, it.role, it.invited_by?.name))
      == [("ann", :archivist, some("ida"))]
    expect mails_to("ann", since) == [] and open_link(link)
  })
}

test "an invitation that has been disabled goes with its sender too, and frees its address" {
  play(() => {
    (admin, (ida, ida_id)) = (signed_in("admin"), invited("ida", :admin))
    _ = invite(ida, "eve", :admin)
    admin.send(Server.people.set_disabled(id_of(admin, "eve"), true))
    admin.send(Server.people.set_disabled(ida_id, true))
    expect admin.send(Server.people.list()).size == 2
    expect open_link(invite(admin, "eve", :member))
  })
}

test "an invitation that's sent or opened just as its sender is removed is never left open" {
  play(() => {
    is_disabled = each(true, false)
    simulate(only: [], () => {
      (admin, (ida, ida_id)) = (signed_in("admin"), invited("ida", :admin))
      removal = if is_disabled {
        Server.people.set_disabled(ida_id, true)
      } else {
        Server.people.set_role(ida_id, :archivist)
      }

      changes = [
        anonymous().new_call(Server.reset.set_password(invite(ida, "eve", :admin), "a-password")),
        ida.new_call(Server.people.invite("max", "max@example.com", :admin)),
        admin.new_call(removal),
      ]

      statuses = tasks.map_index(3, i => changes[i].send().status())
      everyone = admin.send(Server.people.list())
      expect statuses[2] == 200 and not statuses.has(500) and not everyone.any(it => it.is_invited)
      expect everyone.any(it => it.name == "eve") == (statuses[0] == 200)
    })
  })
}

// ## Against a plain model

// The first admin is sender 0, and changes the other two, who begin as admins.
const senders: List<Text> = ["admin", "ida", "ben"]
const guests: List<Text> = ["eve", "max", "joe"]

type Sender = Int where 0 <= it <= 2
type Colleague = Int where 1 <= it <= 2
type Guest = Int where 0 <= it <= 2

type Step =
  | invite(Sender, Guest, Role)
  | invite_manager(Sender, Guest)
  | accept(Guest)
  | set_role(Colleague, Role)
  | set_disabled(Colleague, Bool)
  | crash

type Steps = List<Step> where it.size <= 16

// `open` has the sender of each invitation that should still work, and `links` the newest codes.
data Model {
  roles: List<Role> = [:admin, :admin, :admin],
  open: Map<Int, Int> = Map(),
  accepted: Set<Int> = Set(),
  links: Map<Int, Text> = Map(),
}

// Who may invite whom is tested elsewhere, so a refusal just leaves the model as it was.
fn Model.try_to_invite(
  edit self,
  sender: Int,
  guest: Int,
  send: fn(TestClient, Str) -> Text fails calls.CallError,
) {
  signing_in = Server.account.sign_in("{senders[sender]}@example.com", "a-password")
  anonymous().send(signing_in) catch _ { return }
  @links[guest] = send(signed_in(senders[sender]), guests[guest]) catch _ { return }
  @open[guest] = sender
}

fn Model.accept(edit self, guest: Int) {
  link = copy @links.get(guest) else return
  if @accepted.has(guest) { return }
  expect open_link(link) == @open.has(guest)
  if @open.swap_remove(guest) is not none { _ = @accepted.add(guest) }
}

fn Model.apply(edit self, admin: TestClient, company_id: Text, step: Step) {
  match step {
    :invite(sender, guest, role) =>
      @try_to_invite(sender, guest, (client, name) => invite(client, name, role))
    :invite_manager(sender, guest) =>
      @try_to_invite(sender, guest, (client, name) => invite_manager(client, name, company_id))
    :accept(guest) => @accept(guest)
    :set_role(who, role) => {
      admin.send(Server.people.set_role(id_of(admin, senders[who]), role))
      if Int(role) < Int(@roles[who]) { @open.retain((_, sender) => sender != who) }
      @roles[who] = role
    }
    :set_disabled(who, is_disabled) => {
      admin.send(Server.people.set_disabled(id_of(admin, senders[who]), is_disabled))
      if is_disabled { @open.retain((_, sender) => sender != who) }
    }
    :crash => {
      kill()
      start([])
    }
  }
}

fn compare(steps: [Step]) {
  play(() => {
    admin = signed_in("admin")
    _ = (invited("ida", :admin), invited("ben", :admin))
    company_id = add_company(admin, "Birch", 10)
    var model = Model {}
    for step in steps {
      model.apply(admin, company_id, step)
      everyone = admin.send(Server.people.list())
      for guest, name in guests {
        expect everyone.first_where(it => it.name == name)?.is_invited
          == if model.open.has(guest) {
            true
          } else if model.accepted.has(guest) {
            false
          } else {
            none
          }
      }
    }

    for guest in 0..3 { model.accept(guest) }
  })
}

test "a link works just while its last sender hasn't been disabled or demoted" (steps: Steps) {
  set_time_limit(2m)
  opening: List<Step> = [:invite(1, 0, :admin), :invite_manager(2, 1)]
  compare(opening + steps)
}

test "only a lower role ends invitations, even if it's the role that they were sent with" {
  compare([
    :set_role(1, :archivist), :invite_manager(1, 0), :invite(1, 1, :member),
    :set_role(1, :archivist), :set_disabled(1, false), :set_role(1, :admin), :accept(1),
    :invite(1, 2, :member), :invite(2, 2, :admin), :set_role(1, :archivist), :invite(1, 0, :member),
    :set_role(1, :member),
  ])
}
