// The staff's list of accounts. For anyone else the query is refused, and they get the error page.
import avatar { Avatar }
import ../../src/account
import ../../src/people { Person }
import ../../src/roles { Role }
import ./layout { Field, Shell }

view PeopleScreen() at "/people" in Shell {
  live everyone = await Server.people.list()
  live is_admin = await Server.account.is_admin()

  <title>"People"</title>
  <header>
    <hgroup>
      <h1>"People"</h1>
      <p>"To make someone a manager, open " <a href="/companies">"their company"</a> "."</p>
    </hgroup>
  </header>
  <ul class="list people">
    for person in @everyone { <PersonRow person={person} is_admin={@is_admin}/> }
  </ul>
  <h2>"Invite someone"</h2>
  <form
    class="card"
    on.submit={
      await Server.people.invite(form)
      form.reset()
    }
  >
    <Field label="Their name" name="name" required autocomplete="off"/>
    <Field label="Their email" name="email" type="email" required autocomplete="off"/>
    <label>
      "Their role"
      <select name="role">
        for role in Role.all.filter(it => @is_admin or it is :member) key role {
          <option value={role}>{role.name}</option>
        }
      </select>
    </label>
    if @is_admin {
      <p class="muted">"An admin can demote or disable any other admin, including you."</p>
    }
    <button class="primary">"Invite"</button>
  </form>
}

fn position(person: Person) -> Text {
  match (person.role, person.company) {
    (:member, some(company)) => "Manages {company}"
    (:member, none) => "No company yet"
    (:archivist, _) => "Archivist"
    (:admin, _) => "Admin"
  }
}

view PersonRow(person: Person, is_admin: Bool) {
  <li tabindex="-1">
    <Avatar name={person.name} class="wide-only"/>
    <div>
      <span>
        "{person.name} "
        if person.is_invited { <span class="badge">"Invited"</span> }
        if person.is_disabled { <span class="badge danger">"Disabled"</span> }
      </span>
      <small>"{position(person)} · {person.email}"</small>
      if person.invited_by is some(sender) {
        <small>"Invited by {sender.email} ({sender.name})"</small>
      }
    </div>
    if person.may_change {
      for role in Role.all.filter(it => is_admin and it != person.role) key role {
        <button
          class="ghost small"
          aria-label="Make {person.email} {role.name}"
          on.click={await Server.people.set_role(person.id, role)}
        >
          "Make {role.name}"
        </button>
      }
      verb = if person.is_disabled { "Enable" } else { "Disable" }
      <button
        class="ghost small"
        aria-label="{verb} {person.email}"
        on.click={await Server.people.set_disabled(person.id, not person.is_disabled)}
      >
        {verb}
      </button>
      if person.is_invited {
        <button
          class="ghost small"
          aria-label="Delete {person.email}"
          on.click={await Server.people.withdraw(person.id)}
        >
          "Delete"
        </button>
      }
    }
  </li>
}
