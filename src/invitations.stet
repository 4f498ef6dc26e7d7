// An invitation belongs to whoever last sent it, and lasts only while they're a lead.
import server/members { Permission }
import server/rules
import server/saved_state { Tx }
import ./access
import ./state { database, State }

// Ends the link, and frees the name and the address. It fails if they've accepted.
pub fn withdraw(edit db: State, edit tx: Tx, id: Str, permission: Permission) {
  members.withdraw_invitation(edit tx, id, permission, database)
  db.names.remove(id)
  db.inviters.remove(id)
}

// For a lead who is being disabled or demoted. One with no known sender may be theirs too.
pub fn withdraw_all_from(edit db: State, edit tx: Tx, lead: Str, permission: Permission) {
  for member in tx.members.list().items {
    may_be_theirs = db.inviters.get(member.id) is not some(sender) or sender == lead
    if member.invited and may_be_theirs { withdraw(edit db, edit tx, member.id, permission) }
  }
}

// An earlier release saved no senders, and left a disabled lead's invitations working.
pub fn withdraw_any_left_behind() {
  database.change(rules.no_caller(), (db, tx) => {
    for member in tx.members.list().items {
      if member.disabled and access.is_lead(member.role) {
        withdraw_all_from(edit db, edit tx, member.id, members.allowed_by_app())
      }
    }
  })
}
