// What the server saves, and the rules that it follows. Rows are held in memory, and each change is
// synced to a log on disk before the reply is sent.
import server/members
import server/private_rows { Private }
import server/saved_state
import server/store
import ../share/laundry { Kind, MachineName, Minutes, Note }
import ./roles { Role }

// A form shows the message that follows each `where`.
pub type UserName = Text
  where not it.is_blank() and it.char_count() <= 100, "Enter a name of up to 100 characters."

pub type Apartment = Text
  where not it.is_blank() and it.char_count() <= 20, "Enter an apartment, such as 4B."

// A machine is out of order while it has a fault.
pub data Machine { name: MachineName, kind: Kind, usual_minutes: Minutes, fault: Fault? = none }
pub data Fault { note: Note, since: Moment }

pub type State {
  // By user id. Show these to others, and not email addresses.
  pub names: store.Table<Text, UserName> = store.Table(),
  pub apartments: store.Table<Text, Private<Text>> = store.Table(),  // by user id
  pub machines: store.Table<Text, Machine> = store.Table(),          // by id
}

pub State is store.Tables

pub const database = saved_state.Database<State>.new()

// Users sign in with an email address that they've shown is theirs. Their session is in a cookie.
pub const store_options: saved_state.Options = saved_state.Options {
  members: members.Options {
    token_transport: :cookie,
    names: :confirmed_emails,
    // So that a superintendent who leaves can be removed by another.
    top_role: Role.superintendent.rank(),
  },
}

pub State is saved_state.Stored {
  keeps_members = true
  keeps_jobs = true
  staff_role = Role.superintendent.rank()  // The lowest rank for an export that takes `Staff`.

  // This runs after every change, whichever mutation, job or sign-up made it. If a rule is broken,
  // nothing is saved. To add a rule, copy one of these, and test it in state.tests.
  fn rules(before: State, after: State, edit tx: saved_state.Tx) {
    // A new table won't compile until it's listed here. Give it a rule, or write `name: _`.
    State { names, apartments, machines } = after
    is_superintendent = tx.role >= Role.superintendent.rank()

    only_own_details = names.all_changes(before.names, (id, _, _) => id == tx.user_id)
      and apartments.all_changes(before.apartments, (id, _, _) => id == tx.user_id)
    tx.guard_rule(
      "only the superintendent can set someone else's details",
      only_own_details or is_superintendent,
    )

    machines_stay = machines.all_changes(before.machines, (_, _, _) => false)
    kept_machines = tx.keeps_rule(
      "only the superintendent can change the machines",
      machines_stay or is_superintendent,
    )
    proved require kept_machines
  }
}
