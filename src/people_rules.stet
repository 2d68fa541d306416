// Who may name someone, and how long an invitation lasts.
part of state

fn check_names(before: State, after: State, edit tx: saved_state.Tx) {
  is_archivist = tx.role >= Role.archivist.rank()
  only_own_name =
    after.names.all_changes(before.names, (member_id, _, _) => member_id == tx.user_id)
  kept_names =
    tx.keeps_rule("only an archivist can set someone else's name", only_own_name or is_archivist)
  proved require kept_names
}

fn check_invitations(before: State, after: State, edit tx: saved_state.Tx) {
  senders_are_true = after.senders.all_changes(before.senders, (invitee_id, _, sender) => {
    is_open = tx.members.get(invitee_id)?.invited == true
    sender == if is_open { Sender { id: tx.user_id, role: tx.role } } else { none }
  })

  tx.guard_rule("an invitation names its last sender while it's open", senders_are_true)

  // A rule can't tell which accounts have changed, so this looks at every open invitation.
  senders_stand = after.senders.all().values().all(sender => {
    tx.members.get(sender.id) is some(member) and not member.disabled and member.role >= sender.role
  })

  tx.guard_rule("no invitation outlasts its sender's role or account", senders_stand)
}
