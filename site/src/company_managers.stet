// The people who act for a company, and the two ways to add one.
import avatar { Avatar }
import widgets/dialog
import widgets/tabs
import ../../src/managers { Contact, Managers }
import ./layout { Field }

pub view ManagersSection(company_id: Text, people: Managers) {
  var is_adding = false

  <section>
    <header>
      <h2>"Managers"</h2>
      <button on.click={@is_adding = true}>"Add a manager"</button>
    </header>
    if people.current.is_empty() {
      <p class="empty">"Nobody can see this company's refunds or request a place for it yet."</p>
    }
    <ul class="list managers">
      for manager in people.current { <ManagerRow company_id={company_id} manager={manager}/> }
    </ul>
  </section>
  if @is_adding {
    <NewManagerDialog
      company_id={company_id}
      candidates={people.candidates}
      on.close={@is_adding = false}
    />
  }
}

table Way | label: Str {
  appoint | "Has an account"
  invite  | "Is new here"
}

view NewManagerDialog(company_id: Text, candidates: List<Contact>, on.close) {
  var way = if candidates.is_empty() { Way.invite } else { Way.appoint }

  <dialog.Dialog aria-label="New manager" on.close={on.close()}>
    <h2>"New manager"</h2>
    if not candidates.is_empty() {
      <tabs.Tabs
        id="ways"
        aria-label="Who"
        items={Way.all}
        selected={@way}
        on.select={@way = value}
      >
        view label(choice) { "{choice.label}" }
      </tabs.Tabs>
    }
    <tabs.Panel id="ways">
      match @way {
        :appoint => <AppointForm
          company_id={company_id}
          candidates={candidates}
          on.close={on.close()}
        />
        :invite => <InviteForm company_id={company_id} on.close={on.close()}/>
      }
    </tabs.Panel>
  </dialog.Dialog>
}

view ManagerRow(company_id: Text, manager: Contact) {
  <li>
    <Avatar name={manager.name}/>
    <div>{manager.name} <small>{manager.email}</small></div>
    if manager.is_invited { <span class="badge">"Invited"</span> }
    if manager.is_disabled { <span class="badge danger">"Disabled"</span> }
    <button
      class="ghost small"
      aria-label="Remove {manager.name}"
      on.click={
        detail = "They'll keep their account, but will no longer see this company's books."
        if await dialog.confirm("Remove {manager.name}?", detail: detail, accept: "Remove") {
          await Server.managers.remove(company_id, manager.id)
        }
      }
    >
      "Remove"
    </button>
  </li>
}

// Anyone can choose any name, so the address comes first, and is shown again where it has room.
view AppointForm(company_id: Text, candidates: List<Contact>, on.close) {
  var user_id = ""

  <form
    on.submit={
      await Server.managers.appoint(company_id, @user_id)
      await on.close()
    }
  >
    <label>
      "Member"
      <select value={edit @user_id} required>
        <option value="">"Choose…"</option>
        for person in candidates {
          <option value={person.id}>"{person.email} ({person.name})"</option>
        }
      </select>
    </label>
    <div role="status">
      if candidates.first_where(it => it.id == @user_id) is some(chosen) {
        <small class="muted">"This account's address is"</small>
        <strong class="chosen-address">{chosen.email}</strong>
      }
    </div>
    <footer>
      <button type="button" on.click={on.close()}>"Cancel"</button>
      <button class="primary">"Appoint"</button>
    </footer>
  </form>
}

view InviteForm(company_id: Text, on.close) {
  <form
    on.submit={
      await Server.managers.invite(company_id, form)
      await on.close()
    }
  >
    <p class="muted">"They get an email with a link to choose their password."</p>
    <Field label="Their name" name="name" required autocomplete="off"/>
    <Field label="Their email" name="email" type="email" required autocomplete="off"/>
    <footer>
      <button type="button" on.click={on.close()}>"Cancel"</button>
      <button class="primary">"Send invitation"</button>
    </footer>
  </form>
}
