// Joining, signing in, and a user's own account.
import calls { Edit }
import server/backend { Password, Session, Tx, User }
import server/private_rows { Private }
import ./access
import ./account_mail
import ./state { database, State }

pub type UserName = state.UserName
pub type Apartment = state.Apartment

pub fn name_of(db: State, user_id: Str) -> Text { db.names.get(user_id) else "" }

pub fn save_details(edit db: State, user_id: Str, name: UserName, apartment: Str) {
  db.names.put(user_id, name)
  db.apartments.put(user_id, Private(user_id, Text(apartment)))
}

pub fn add_details(edit db: State, new_id: Str, name: UserName, apartment: Str) {
  if db.names.has(new_id) { panic("a new account has no name yet") }
  save_details(edit db, new_id, name, apartment)
}

pub data Me { name: Text, is_superintendent: Bool, wants_mail: Bool }

export query me(user: User, db: State) -> Me {
  Me {
    name: name_of(db, user.id),
    is_superintendent: access.is_superintendent(user),
    wants_mail: db.wants_mail.get(user.id) else true,
  }
}

export mutation set_wants_mail(user: User, edit db: State, wants_mail: Bool) {
  db.wants_mail.put(user.id, wants_mail)
}

pub data Profile { name: UserName, apartment: Apartment }

export query profile(user: User, db: State) -> Profile { profile_of(db, user) }

export mutation change_profile(
  user: User,
  edit db: State,
  edit tx: Tx,
  change: Edit<Profile>,
) -> Profile {
  changed = change.over(profile_of(db, user))
  if not access.may_take_name(db, tx.members, user, changed.name) {
    fail calls.invalid("That name is taken. Add an initial.", field: "name")
  }

  save_details(edit db, user.id, changed.name, changed.apartment)
  changed
}

fn profile_of(db: State, user: User) -> Profile {
  Profile {
    name: db.names.get(user.id) else panic("every account is given a name"),
    apartment: access.apartment(db, user, user.id)
      else panic("every account is given an apartment"),
  }
}

// The page calls this twice: the first call mails a code, and the second brings it. Without that, a
// stranger could take someone's address, and be let in by a superintendent who goes by it. The
// function that's passed last runs in the transaction that adds the user. It can refuse them or
// save rows.
export mutation join(
  edit session: Session,
  name: UserName,
  apartment: Apartment,
  email: Text,
  password: Password,
  code: Text?,
) by anyone {
  safe to repeat

  account_mail.check_can_send()
  backend.sign_up_with_code(edit session, email, password, code, database, (draft, user) => {
    add_details(edit draft.state, user.id, name, apartment)
  })
}

export mutation sign_in(edit session: Session, email: Text, password: Password) by anyone {
  safe to repeat

  backend.sign_in(edit session, email, password, database)
}

export mutation change_password(
  edit session: Session,
  user: User,
  old_password: Password,
  new_password: Password,
) {
  backend.change_password(edit session, user, old_password, new_password, database, (_, _) => {})
}
