// Checking a load in, and all that happens to it until it's collected.
import calls
import server/backend { Tx, User }
import ../share/laundry { Minutes, Terms }
import ./access { Viewer }
import ./state { Cycle, Load, Machine, State }

export mutation check_in(
  user: User,
  edit db: State,
  edit tx: Tx,
  machine_id: Text,
  minutes: Minutes,
  terms: Terms,
) -> Text {
  machine = free_machine(db, access.viewer(user), machine_id)
  id = tx.new_id()
  cycle = Cycle(machine.kind, tx.now, minutes)
  db.loads.insert(id, Load { owner_id: user.id, terms, cycle, place: :machine(machine_id) })
  id
}

// Changes take turns, so a machine that's free here is still free when the change is saved.
fn free_machine(db: State, viewer: Viewer, id: Str) -> Machine {
  // The rules would hold if every load were refused, so this says exactly when one is accepted.
  claim succeeds
    == (db.machines.row(id) is some(wanted) and wanted.fault is none and db.load_count(id) == 0)

  machine = access.machine(db, viewer, id)
  if machine.fault is not none { fail calls.invalid("{machine.name} is out of order.") }
  if db.load_count(id) > 0 {
    fail calls.invalid("{machine.name} already has a load in it. Choose another machine.")
  }

  machine
}
