// What each rule in state/guards.stet asks of a change. These look only at the rows, and share no
// code with access.stet, so a mistake there can't hide here.
import server/saved_state { Tx }
import ./naming { name_key }
import ./roles { Role }
import ./state { Cycle, Load, State }

pub fn is_by_superintendent(tx: Tx) -> Bool { tx.role >= Role.superintendent.rank() }

fn is_by_resident(tx: Tx) -> Bool { tx.role >= Role.resident.rank() }

// A job has no user and no role, and it rings timers, keeps the line and adds notices.
pub fn room_is_for_residents(before: State, after: State, tx: Tx) -> Bool {
  if is_by_resident(tx) { return true }
  is_job = tx.user_id == ""
  after.machines.all_changes(before.machines, (_, _, _) => false)
    and after.loads.all_changes(before.loads, (_, _, _) => false)
    and after.reports.all_changes(before.reports, (_, _, _) => false)
    and after.nudges.all_changes(before.nudges, (_, _, _) => false)
    and after.washes.all_changes(before.washes, (_, _, _) => false)
    and after.timers.all_changes(before.timers, (_, _, timer) => is_job and timer is none)
    and after.notices.all_changes(before.notices, (_, _, _) => is_job)
    and after.holds.all_changes(before.holds, (_, _, _) => is_job)
    and after.missed_turns.all_changes(before.missed_turns, (_, _, _) => is_job)
}

pub fn details_are_own(before: State, after: State, tx: Tx) -> Bool {
  is_by_superintendent(tx)
    or (after.names.all_changes(before.names, (id, _, _) => id == tx.user_id)
      and after.apartments.all_changes(before.apartments, (id, _, _) => id == tx.user_id)
      and after.wants_mail.all_changes(before.wants_mail, (id, _, _) => id == tx.user_id))
}

pub fn names_are_not_borrowed(before: State, after: State, tx: Tx) -> Bool {
  after.names.all_changes(before.names, (id, old_name, new_name) => {
    (some(previous), some(name)) = (old_name, new_name) else return true
    key = name_key(name)
    if id != tx.user_id or not is_by_resident(tx) or key == name_key(previous) { return true }
    if key == name_key("Superintendent") and not is_by_superintendent(tx) { return false }
    before.names.all().to_list().all(((other_id, other_name)) => {
      other = tx.members.get(other_id) else return true
      other.disabled or other.role < Role.resident.rank() or name_key(other_name) != key
    })
  })
}

// A row's owner decides who can read it, so one with the wrong owner would leak.
pub fn private_rows_are_owned(before: State, after: State) -> Bool {
  after.apartments.all_changes(before.apartments, (id, _, row) => row is none or row?.owner == id)
    and after.notices.all_changes(
      before.notices,
      (key, _, row) => row is none or row?.owner == key.0,
    )
}

pub fn machines_are_managed(before: State, after: State, tx: Tx) -> Bool {
  is_by_superintendent(tx) or after.machines.all_changes(before.machines, (_, _, _) => false)
}

// Whether a breakdown stopped a load goes by this time.
pub fn faults_are_dated(before: State, after: State, tx: Tx) -> Bool {
  after.machines.all_changes(before.machines, (_, old_machine, new_machine) => {
    fault = new_machine?.fault else return true
    fault.since == (old_machine?.fault?.since else tx.now)
  })
}

pub fn kinds_stay(before: State, after: State) -> Bool {
  after.machines.all_changes(before.machines, (_, old_machine, new_machine) => {
    (some(previous), some(machine)) = (old_machine, new_machine) else return true
    machine.kind == previous.kind
  })
}

pub fn reports_are_own(before: State, after: State, tx: Tx) -> Bool {
  after.reports.all_changes(before.reports, (key, _, problem) => {
    if problem is none { is_by_superintendent(tx) } else { key.1 == tx.user_id }
  })
}

// A nudge is only forgotten along with its load, or its owner could be nudged all over again.
pub fn nudges_are_fair(before: State, after: State, tx: Tx) -> Bool {
  after.nudges.all_changes(before.nudges, (load_id, old_nudge, new_nudge) => {
    load = after.loads.get(load_id) else return new_nudge is none
    if old_nudge is some(earlier) and earlier >= load.cycle.ends { return false }
    new_nudge == tx.now
      and load.owner_id != tx.user_id
      and load.place is :machine(_)
      and load.cycle.ends <= tx.now
  })
}

pub fn owners_stay(before: State, after: State, tx: Tx) -> Bool {
  after.loads.all_changes(before.loads, (_, old_load, new_load) => {
    load = new_load else return true
    if old_load is some(previous) { return load.owner_id == previous.owner_id }
    load.owner_id == tx.user_id and is_by_resident(tx)
  })
}

pub fn loads_are_bounded(before: State, after: State) -> Bool {
  after.loads.all_changes(before.loads, (_, old_load, new_load) => {
    (none, some(load)) = (old_load, new_load) else return true
    load.place is :machine(_)
      and before.loads.count_by(it => it.aside_for, load.owner_id) < state.aside_limit
  })
}

pub fn moves_are_allowed(before: State, after: State, tx: Tx) -> Bool {
  after.loads.all_changes(before.loads, (_, old_load, new_load) => {
    previous = old_load else return true
    previous.owner_id == tx.user_id
      or is_by_superintendent(tx)
      or is_neighborly(before, previous, new_load, tx)
  })
}

// `new_load` is none if the change takes the load off the board.
fn is_neighborly(before: State, previous: Load, new_load: Load?, tx: Tx) -> Bool {
  load = new_load else return false
  is_by_resident(tx)
    and previous.terms.may_move
    and previous.cycle.ends <= tx.now
    and not was_stopped(before, previous)
    and match load.place {
      :aside(_) => previous.place is :machine(_) and load.cycle == previous.cycle
      :machine(_) => load.place != previous.place  // The next two rules say which.
    }
}

pub fn washes_go_on_to_dryers(before: State, after: State, tx: Tx) -> Bool {
  after.loads.all_changes(before.loads, (_, old_load, new_load) => {
    (some(previous), some(load)) = (old_load, new_load) else return true
    :machine(id) = load.place else return true
    if load.place == previous.place or is_correction(previous, load) { return true }
    is_as_asked =
      previous.terms.dry_minutes is some(asked) and load.cycle.ends <= tx.now + 1m * asked
    previous.cycle.kind is :washer
      and after.machines.get(id)?.kind == :dryer
      and load.cycle.started == tx.now
      and (previous.owner_id == tx.user_id or is_as_asked)
  })
}

pub fn corrections_are_by_owners(before: State, after: State, tx: Tx) -> Bool {
  after.loads.all_changes(before.loads, (_, old_load, new_load) => {
    (some(previous), some(load)) = (old_load, new_load) else return true
    not is_correction(previous, load) or previous.owner_id == tx.user_id
  })
}

// Whether a load was stopped can hang on its machine's fault, so it takes that fact along. Its hold
// is covered by `corrections_cost_no_hold`, and may run out just as it's corrected.
pub fn corrections_change_only_the_machine(before: State, after: State, tx: Tx) -> Bool {
  after.loads.all_changes(before.loads, (id, old_load, new_load) => {
    (some(previous), some(load)) = (old_load, new_load) else return true
    if not is_correction(previous, load) { return true }
    cycle = Cycle { ..previous.cycle, had_breakdown: was_stopped(before, previous) }
    has_run_out = before.holds.get(id) is some(hold) and hold.until <= tx.now
    load == Load { ..previous, cycle, place: load.place }
      and after.timers.get(id) == before.timers.get(id)
      and after.nudges.get(id) == before.nudges.get(id)
      and (after.missed_turns.get(id) == before.missed_turns.get(id)
        or (has_run_out and after.missed_turns.has(id)))
      and after.washes.all_changes(before.washes, (_, _, _) => false)
  })
}

// Whether a load has gone from one machine to another of the same kind.
pub fn is_correction(previous: Load, load: Load) -> Bool {
  (:machine(from), :machine(to)) = (previous.place, load.place) else return false
  from != to and load.cycle.kind == previous.cycle.kind
}

pub fn movers_are_named(before: State, after: State, tx: Tx) -> Bool {
  after.loads.all_new_values(
    before.loads,
    load => load.place,
    place => {
      :aside(aside) = place else return true
      aside.mover_id == tx.user_id and aside.since == tx.now
    },
  )
}

pub fn runs_are_possible(before: State, after: State, tx: Tx) -> Bool {
  after.loads.all_changes(before.loads, (_, old_load, new_load) => {
    load = new_load else return true
    :machine(id) = load.place else return true
    if old_load is some(previous) and is_same_run(previous.cycle, load.cycle) { return true }
    tx.now + 1m <= load.cycle.ends <= tx.now + 240m and after.machines.get(id)?.fault is none
  })
}

fn is_same_run(previous: Cycle, cycle: Cycle) -> Bool {
  cycle == previous or cycle == Cycle { ..previous, had_breakdown: true }
}

// A change to either the load or its machine could lose the fact, so this looks at both.
pub fn breakdowns_are_remembered(before: State, after: State, tx: Tx) -> Bool {
  by_loads = after.loads.all_changes(before.loads, (_, old_load, new_load) => {
    load = new_load else return true
    previous = old_load else return not was_stopped(after, load)
    is_run_again = not is_same_run(previous.cycle, load.cycle) and load.cycle.ends > tx.now
    was_stopped(after, load) == (was_stopped(before, previous) and not is_run_again)
  })

  by_loads and after.machines.all_changes(before.machines, (machine_id, _, _) => {
    inside = before.loads.all_with_key(it => it.machine, machine_id).to_list()
    (id, previous) = inside.first() else return true  // `loads_are_alone` rules out a second.
    after.loads.get(id) != previous
      or not was_stopped(before, previous)
      or was_stopped(after, previous)
  })
}

pub fn was_stopped(db: State, load: Load) -> Bool {
  if load.cycle.had_breakdown { return true }
  :machine(id) = load.place else return false
  db.machines.get(id)?.fault is some(fault) and fault.since < load.cycle.ends
}

pub fn terms_stay(before: State, after: State, tx: Tx) -> Bool {
  after.loads.all_changes(before.loads, (_, old_load, new_load) => {
    (some(previous), some(load)) = (old_load, new_load) else return true
    previous.owner_id == tx.user_id or load.terms == previous.terms
  })
}

pub fn filled_machines_work(before: State, after: State) -> Bool {
  after.loads.all_new_values(
    before.loads,
    load => load.place,
    place => {
      :machine(id) = place else return true
      after.machines.get(id) is some(machine) and machine.fault is none
    },
  )
}

pub fn loads_are_alone(before: State, after: State) -> Bool {
  after.loads.all_new_values(
    before.loads,
    load => load.place,
    place => {
      :machine(id) = place else return true
      after.loads.count_by(it => it.machine, id) <= 1
    },
  )
}

pub fn no_load_is_stranded(before: State, after: State) -> Bool {
  after.machines.all_changes(before.machines, (id, _, _) => {
    after.machines.has(id) or after.loads.count_by(it => it.machine, id) == 0
  })
}

pub fn runs_suit_machines(before: State, after: State) -> Bool {
  after.loads.all_new_values(
    before.loads,
    load => (load.place, load.cycle.kind),
    ((place, kind)) => {
      :machine(id) = place else return true
      after.machines.get(id)?.kind == kind
    },
  )
}

pub fn all_loads_are_placed(db: State) -> Bool {
  claim result == db.are_loads_placed()

  rows = db.loads.all().to_list()
  prove every (id, load) in rows { db.loads.row(id) == load }
  rows.all(((load_id, load)) => {
    :machine(id) = load.place else return true
    db.machines.get(id)?.kind == load.cycle.kind
      and rows.all(((other_id, other)) => other_id == load_id or other.place != load.place)
  })
}
