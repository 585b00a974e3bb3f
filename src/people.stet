// What a superintendent does to other people's accounts. Superintendents can demote or disable each
// other, but nobody can change their own account, so one is always left.
//
// Nothing here sets a password or an address, since whoever can do that can sign in as anyone, and
// read what's private to them. People choose their own passwords, by a link that's mailed to them.
import fields
import server/backend { After, Staff, Tx, User }
import server/members
import server/password_reset
import ./access
import ./account { Apartment, UserName }
import ./account_mail
import ./roles { Role }
import ./state { database, State }

// If the role went to whoever joined first, a stranger could take over a new server. If no
// superintendent can sign in, a new ADMIN_EMAIL adds another, who can then disable the old ones.
pub fn add_first_superintendent() {
  members.add_admin_from_env_with(
    "ADMIN_EMAIL",
    "ADMIN_PASSWORD",
    database,
    Role.superintendent.rank(),
    (draft, admin) => {
      account.add_details(edit draft.state, admin.id, "Superintendent", "Office")
    },
  )
}

pub data Person {
  key id: Text,
  name: Text,
  apartment: Text,
  email: Text,
  role: Role,
  is_newcomer: Bool,
  is_invited: Bool,
  is_disabled: Bool,
  may_change: Bool,
}

pub Person is fields.Fields

export query list(staff: Staff) -> List<Person> {
  database.members().list().items.map(member => Person {
    id: member.id,
    name: account.name_of(database.state(), member.id),
    apartment: access.apartment(database.state(), User.of_staff(staff), member.id) else "",
    email: member.name,
    role: roles.with_rank(member.role),
    is_newcomer: member.role == Role.waiting.rank() and not member.disabled,
    is_invited: member.invited,
    is_disabled: member.disabled,
    may_change: member.id != staff.id,
  })
}

// Adds a resident, and mails them a link. Until they've used it, inviting them again sends a new
// one, and keeps their role. Checking the mail settings needs a port, which a transaction can't
// use. So this returns `After`, and Invitation's `save` is the transaction.
export mutation invite(
  _: Staff,
  name: UserName,
  apartment: Apartment,
  email: Text,
) -> After<Invitation, ()> {
  account_mail.check_can_send()
  After(Invitation { name, apartment, email })
}

data Invitation { name: UserName, apartment: Apartment, email: Text }

Invitation is backend.Change {
  fn save(self, staff: Staff, edit db: State, edit tx: Tx) {
    member = password_reset.invite(edit tx, @email, members.as_staff(staff), database)
    if member.id == tx.user_id { panic("an address that's in use can't be invited") }
    if member.role < Role.resident.rank() {
      members.set_role(edit tx, member.id, Role.resident.rank(), members.as_staff(staff), database)
    }

    account.save_details(edit db, member.id, @name, @apartment)
  }
}

// Removes someone who hasn't accepted, which ends their link and frees their address.
export mutation withdraw(staff: Staff, edit db: State, edit tx: Tx, id: Text) {
  members.withdraw_invitation(edit tx, id, members.as_staff(staff), database)
  db.names.remove(id)
  db.apartments.remove(id)
}

export mutation set_role(staff: Staff, edit _db: State, edit tx: Tx, id: Text, role: Role) {
  members.set_role(edit tx, id, role.rank(), members.as_staff(staff), database)
}

// For someone who has left. They're signed out and can't sign in, and their rows stay.
export mutation set_disabled(
  staff: Staff,
  edit _db: State,
  edit tx: Tx,
  id: Text,
  is_disabled: Bool,
) {
  if is_disabled {
    members.disable(edit tx, id, members.as_staff(staff), database)
  } else {
    members.enable(edit tx, id, members.as_staff(staff), database)
  }
}
