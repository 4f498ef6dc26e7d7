// What leads do to people's accounts. They can demote or disable each other, but not themselves, so
// a lead is always left.
//
// Nothing here sets a password or an address, since whoever can do that can enter results in
// anyone's name. People choose their own passwords, by a link that's mailed to them.
import calls { Edit }
import fields
import server/backend { After, Staff, Tx }
import server/members
import server/password_reset
import ./access
import ./account
import ./account { UserName }
import ./account_mail
import ./invitations
import ./naming
import ./roles
import ./roles { Role }
import ./state { database, State }

// If the role went to whoever joined first, a stranger could take over a new server. If no lead
// can sign in, a new ADMIN_EMAIL adds another, who can then disable the old ones.
pub fn add_first_lead() {
  members.add_admin_from_env_with(
    "ADMIN_EMAIL",
    "ADMIN_PASSWORD",
    database,
    Role.lead.rank(),
    (draft, lead) => {
      draft.state.names.insert(lead.id, unused_lead_name(draft.state))
    },
  )
}

fn unused_lead_name(db: State) -> UserName {
  taken = db.names.all().map(row => Text(row.value()))
  var name = "Lab lead", number = 1
  while naming.count_matches(name, taken) > 0 {
    number += 1
    name = "Lab lead {number}"
  }

  name
}

pub data Person {
  key id: Text,
  name: UserName,
  email: Text,
  role: Role,
  is_invited: Bool,
  is_disabled: Bool,
  may_change: Bool,  // its role, or whether it's disabled
}

pub Person is fields.Fields

export query list(staff: Staff) -> List<Person> {
  database.members().list().items.map(member => Person {
    id: member.id,
    name: account.name_of(database.state(), member.id),
    email: member.name,
    role: roles.with_rank(member.role),
    is_invited: member.invited,
    is_disabled: member.disabled,
    may_change: member.id != staff.id,
  })
}

// Adds a member, and mails them a link. Until they've used it, inviting them again sends a new one.
// Checking the mail settings needs a port, which a transaction can't use. So this returns `After`,
// and Invitation's `save` is the transaction.
export mutation invite(_: Staff, name: UserName, email: Text, role: Role) -> After<Invitation, ()> {
  account_mail.check_can_send()
  After(Invitation { name, email, role })
}

data Invitation { name: UserName, email: Text, role: Role }

Invitation is backend.Change {
  fn save(self, staff: Staff, edit db: State, edit tx: Tx) {
    member = password_reset.invite(edit tx, @email, members.as_staff(staff), database)
    members.set_role(edit tx, member.id, @role.rank(), members.as_staff(staff), database)
    account.set_name(edit db, member.id, @name)
    db.inviters.put(member.id, staff.id)
  }
}

export mutation withdraw(staff: Staff, edit db: State, edit tx: Tx, id: Text) {
  invitations.withdraw(edit db, edit tx, id, members.as_staff(staff))
}

export mutation rename(
  _: Staff,
  edit db: State,
  edit tx: Tx,
  id: Text,
  name: Edit<UserName>,
) -> UserName {
  if tx.members.get(id) is none { fail calls.not_found("There's no such person.") }
  new_name = name.over(account.name_of(db, id))
  account.set_name(edit db, id, new_name)
  new_name
}

export mutation set_role(staff: Staff, edit db: State, edit tx: Tx, id: Text, role: Role) {
  is_demoted_lead = has_lead_role(tx, id) and role is not :lead
  members.set_role(edit tx, id, role.rank(), members.as_staff(staff), database)
  if is_demoted_lead {
    invitations.withdraw_all_from(edit db, edit tx, id, members.as_staff(staff))
  }
}

// For someone who has left. They're signed out and can't sign in, and their rows stay.
export mutation set_disabled(
  staff: Staff,
  edit db: State,
  edit tx: Tx,
  id: Text,
  is_disabled: Bool,
) {
  if not is_disabled {
    members.enable(edit tx, id, members.as_staff(staff), database)
    return
  }

  members.disable(edit tx, id, members.as_staff(staff), database)
  if has_lead_role(tx, id) {
    invitations.withdraw_all_from(edit db, edit tx, id, members.as_staff(staff))
  }
}

fn has_lead_role(tx: Tx, id: Str) -> Bool {
  tx.members.get(id) is some(member) and access.is_lead(member.role)
}
