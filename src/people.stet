// What maintainers do to other people's accounts. They can demote or disable each other, but nobody
// can change their own, so a maintainer is always left.
//
// Nothing here sets a password or an address, since whoever can do that can sign in as anyone, and
// read what's private to them. People choose their own passwords, by a link that's mailed to them.
import server/backend { After, Staff, Tx }
import server/members
import server/password_reset
import ./account { UserName }
import ./account_mail
import ./roles
import ./roles { Role }
import ./state { database, State }

// If the role went to whoever joined first, a stranger could take over a new server. If no
// maintainer can sign in, a new ADMIN_EMAIL adds another, who can then disable the old ones.
pub fn add_first_maintainer() {
  members.add_admin_from_env_with(
    "ADMIN_EMAIL",
    "ADMIN_PASSWORD",
    database,
    Role.maintainer.rank(),
    (draft, first) => {
      draft.state.put_name(first.id, spare_name(draft.state, first.id))
    },
  )
}

// The settings give no name, so it's the first of "Maintainer", "Maintainer 2" and so on that's
// free.
fn spare_name(db: State, user_id: Str) -> UserName {
  claim db.may_have_name(user_id, result)

  var name: UserName = "Maintainer", number = 1
  while not db.may_have_name(user_id, name) {
    number += 1
    name = UserName.of("Maintainer {number}") else never
  }

  name
}

// `invited_by` is who sent an unaccepted invitation, if that was recorded.
pub data Person {
  key id: Text,
  name: Text,
  email: Text,
  role: Role,
  is_invited: Bool,
  invited_by: Text?,
  is_disabled: Bool,
  may_change: Bool,
}

export query list(staff: Staff) -> List<Person> {
  database.members().list().items.map(member => Person {
    id: member.id,
    name: database.state().name_of(member.id),
    email: member.name,
    role: roles.with_rank(member.role),
    is_invited: member.invited,
    invited_by: database.state().sender_of(member.id),
    is_disabled: member.disabled,
    may_change: member.id != staff.id,
  })
}

// Adds a member, and mails them a link. Until they've used it, inviting them again sends a new one.
// Checking the mail settings needs a port, which a transaction can't use. So this returns `After`,
// and Invitation's `save` is the transaction.
export mutation invite(_: Staff, name: UserName, email: Text, role: Role) -> After<Invitation, ()> {
  account_mail.check_can_send()
  After(Invitation { name, email, role })
}

data Invitation { name: UserName, email: Text, role: Role }

Invitation is backend.Change {
  fn save(self, staff: Staff, edit db: State, edit tx: Tx) {
    member = password_reset.invite(edit tx, @email, members.as_staff(staff), database)
    members.set_role(edit tx, member.id, @role.rank(), members.as_staff(staff), database)
    account.set_name(edit db, member.id, @name, field: "name")
    db.put_invitation(tx, member.id)
  }
}

export mutation withdraw(staff: Staff, edit db: State, edit tx: Tx, id: Text) {
  withdraw_invitation(staff, edit db, edit tx, id)
}

export mutation set_role(staff: Staff, edit db: State, edit tx: Tx, id: Text, role: Role) {
  members.set_role(edit tx, id, role.rank(), members.as_staff(staff), database)
  if role is not :maintainer { withdraw_invitations_from(staff, edit db, edit tx, id) }
}

// For someone who has left. They're signed out and can't sign in, and their rows stay.
export mutation set_disabled(
  staff: Staff,
  edit db: State,
  edit tx: Tx,
  id: Text,
  is_disabled: Bool,
) {
  if is_disabled {
    members.disable(edit tx, id, members.as_staff(staff), database)
    withdraw_invitations_from(staff, edit db, edit tx, id)
  } else {
    members.enable(edit tx, id, members.as_staff(staff), database)
  }
}

// Otherwise they could come back by a link that they'd sent to another address of their own.
fn withdraw_invitations_from(staff: Staff, edit db: State, edit tx: Tx, sender_id: Str) {
  for id in db.invitees_of(sender_id) { withdraw_invitation(staff, edit db, edit tx, id) }
}

// Removes someone who hasn't accepted, which ends their link and frees their name and address.
fn withdraw_invitation(staff: Staff, edit db: State, edit tx: Tx, id: Str) {
  members.withdraw_invitation(edit tx, id, members.as_staff(staff), database)
  db.delete_name(id)
  db.delete_invitation(id)
}
