// An invitation is its last sender's word, so it goes when they're disabled or demoted.
import server/backend { Staff, Tx }
import server/members
import server/password_reset
import ./state { database, State, UserName }

// Adds a member, and mails them a link. Until they've used it, inviting them again sends a new one.
pub fn send(
  edit db: State,
  edit tx: Tx,
  staff: Staff,
  name: UserName,
  email: Str,
) -> members.Member {
  member = password_reset.invite(edit tx, email, members.as_staff(staff), database)
  db.names.put(member.id, name)
  db.record_sender(tx, member.id)
  member
}

// Removes someone who hasn't accepted, which ends their link and frees their address.
pub fn delete(edit db: State, edit tx: Tx, staff: Staff, invitee_id: Str) {
  members.withdraw_invitation(edit tx, invitee_id, members.as_staff(staff), database)
  db.names.remove(invitee_id)
  db.remove_manager(invitee_id)
  db.forget_sender(invitee_id)
}

pub fn delete_all_from(edit db: State, edit tx: Tx, staff: Staff, sender_id: Str) {
  for id in db.invitee_ids(staff, sender_id) { delete(edit db, edit tx, staff, id) }
}
