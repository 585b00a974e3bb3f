// What each rule in state.stet asks of a change. These look only at the rows, and share no code
// with access.stet, so a mistake there can't hide here.
import server/saved_state { Tx }
import ./roles { Role }
import ./state { Load, State }

fn is_by_superintendent(tx: Tx) -> Bool { tx.role >= Role.superintendent.rank() }

pub fn details_are_own(before: State, after: State, tx: Tx) -> Bool {
  is_by_superintendent(tx)
    or (after.names.all_changes(before.names, (id, _, _) => id == tx.user_id)
      and after.apartments.all_changes(before.apartments, (id, _, _) => id == tx.user_id)
      and after.wants_mail.all_changes(before.wants_mail, (id, _, _) => id == tx.user_id))
}

pub fn machines_are_managed(before: State, after: State, tx: Tx) -> Bool {
  is_by_superintendent(tx) or after.machines.all_changes(before.machines, (_, _, _) => false)
}

pub fn owners_stay(before: State, after: State, tx: Tx) -> Bool {
  after.loads.all_changes(before.loads, (_, old_load, new_load) => {
    load = new_load else return true
    if old_load is some(previous) { return load.owner_id == previous.owner_id }
    load.owner_id == tx.user_id and tx.role >= Role.resident.rank()
  })
}

pub fn moves_are_allowed(before: State, after: State, tx: Tx) -> Bool {
  after.loads.all_changes(before.loads, (_, old_load, new_load) => {
    previous = old_load else return true
    previous.owner_id == tx.user_id
      or is_by_superintendent(tx)
      or is_neighborly(previous, new_load, tx)
  })
}

// `new_load` is none if the change takes the load off the board.
fn is_neighborly(previous: Load, new_load: Load?, tx: Tx) -> Bool {
  load = new_load else return false
  tx.role >= Role.resident.rank()
    and previous.terms.may_move
    and previous.cycle.ends <= tx.now
    and match load.place {
      :aside(_) => previous.place is :machine(_) and load.cycle == previous.cycle
      :machine(_) => load.place != previous.place  // `washes_go_on_to_dryers` says which.
    }
}

pub fn washes_go_on_to_dryers(before: State, after: State, tx: Tx) -> Bool {
  after.loads.all_changes(before.loads, (_, old_load, new_load) => {
    (some(previous), some(load)) = (old_load, new_load) else return true
    :machine(id) = load.place else return true
    if load.place == previous.place { return true }
    previous.cycle.kind is :washer
      and after.machines.get(id)?.kind == :dryer
      and load.cycle.started == tx.now
      and (previous.owner_id == tx.user_id or previous.terms.dry_minutes is not none)
  })
}

pub fn movers_are_named(before: State, after: State, tx: Tx) -> Bool {
  after.loads.all_new_values(
    before.loads,
    load => load.place,
    place => {
      :aside(aside) = place else return true
      aside.mover_id == tx.user_id and aside.since == tx.now
    },
  )
}

pub fn runs_are_possible(before: State, after: State, tx: Tx) -> Bool {
  after.loads.all_changes(before.loads, (_, old_load, new_load) => {
    load = new_load else return true
    :machine(id) = load.place else return true
    if old_load?.cycle == load.cycle { return true }
    tx.now + 1m <= load.cycle.ends <= tx.now + 240m and after.machines.get(id)?.fault is none
  })
}

pub fn terms_stay(before: State, after: State, tx: Tx) -> Bool {
  after.loads.all_changes(before.loads, (_, old_load, new_load) => {
    (some(previous), some(load)) = (old_load, new_load) else return true
    previous.owner_id == tx.user_id or load.terms == previous.terms
  })
}

pub fn filled_machines_work(before: State, after: State) -> Bool {
  after.loads.all_new_values(
    before.loads,
    load => load.place,
    place => {
      :machine(id) = place else return true
      after.machines.get(id) is some(machine) and machine.fault is none
    },
  )
}

pub fn loads_are_alone(before: State, after: State) -> Bool {
  after.loads.all_new_values(
    before.loads,
    load => load.place,
    place => {
      :machine(id) = place else return true
      after.loads.count_by(it => it.machine, id) <= 1
    },
  )
}

pub fn no_load_is_stranded(before: State, after: State) -> Bool {
  after.machines.all_changes(before.machines, (id, _, _) => {
    after.machines.has(id) or after.loads.count_by(it => it.machine, id) == 0
  })
}
