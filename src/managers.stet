// Appointing the people who act for a company.
import calls
import fields
import server/backend { After, Staff, Tx }
import server/members
import ./account
import ./account { UserName }
import ./account_mail
import ./invitations
import ./roles { Role }
import ./state { database, State }

pub data Contact { key id: Text, name: Text, email: Text, is_invited: Bool, is_disabled: Bool }

pub Contact is fields.Fields

// `candidates` are the members who have no company yet.
pub data Managers { current: List<Contact>, candidates: List<Contact> }

export query of_company(archivist: Staff, company_id: Text) -> Managers {
  (db, accounts) = (database.state(), database.members().list().items)
  manager_ids = db.manager_ids(archivist, company_id)
  Managers {
    current: accounts.filter(it => manager_ids.has(it.id)).map(it => Contact(db, it)),
    candidates: accounts
      .filter(it => may_manage(it) and db.company_managed_by(archivist, it.id) is none)
      .map(it => Contact(db, it)),
  }
}

pub fn Contact.new(db: State, member: members.Member) -> Contact {
  name = account.name_of(db, member.id)
  Contact {
    id: member.id,
    name,
    email: member.name,
    is_invited: member.invited,
    is_disabled: member.disabled,
  }
}

fn may_manage(member: members.Member) -> Bool {
  member.role < Role.archivist.rank() and not member.disabled
}

export mutation appoint(_: Staff, edit db: State, edit tx: Tx, company_id: Text, user_id: Text) {
  member = tx.members.get(user_id) else fail calls.not_found("That account no longer exists.")
  if not may_manage(member) {
    fail calls.invalid("An archivist or a disabled account can't manage a company.")
  }

  db.appoint_manager(user_id, company_id)
}

// This names the company, so that an old screen can't remove someone who has since moved to
// another.
export mutation remove(archivist: Staff, edit db: State, company_id: Text, user_id: Text) {
  if db.manager_ids(archivist, company_id).has(user_id) { db.remove_manager(user_id) }
}

// Makes an account for a new manager, and mails them a link to choose their password.
export mutation invite(
  _: Staff,
  company_id: Text,
  name: UserName,
  email: Text,
) -> After<Invitation, ()> {
  account_mail.check_can_send()
  After(Invitation { company_id, name, email })
}

data Invitation { company_id: Text, name: UserName, email: Text }

Invitation is backend.Change {
  fn save(self, archivist: Staff, edit db: State, edit tx: Tx) {
    member = invitations.send(edit db, edit tx, archivist, @name, @email)
    if not may_manage(member) { fail calls.invalid("They've been invited as an archivist.") }
    db.appoint_manager(member.id, @company_id)
  }
}
