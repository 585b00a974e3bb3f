// Turns the saved machines and loads into the facts that the forecast plays forward.
import ../share/forecast { Slot, WetLoad }
import ../share/laundry { Kind }
import ../share/room { NextWash, Room }
import ./access { Viewer }
import ./real_room
import ./state { Load, Machine, State }

// After this long, the owner of a load that a neighbor may not move can't be counted on to come.
const blocks_after = 1h

pub fn survey(db: State, viewer: Viewer, now: Moment) -> Room {
  claim if db.is_valid() { real_room.is_true(db, result, now) }

  washers = slots_of(db, viewer, :washer, now)
  Room {
    now,
    next_wash: next_wash(db, washers, now),
    washers,
    dryers: slots_of(db, viewer, :dryer, now),
    wet: wet_loads(db, viewer, now),
  }
}

fn next_wash(db: State, washers: [Slot], now: Moment) -> NextWash? {
  claim if real_room.has_the_machines(db, washers, :washer, now) {
    real_room.is_the_next_wash(db, result, now)
  }

  washer = washers[try forecast.soonest(washers, now)]
  saved = db.machines.get(washer.id) else panic("each slot is made from a saved machine")
  NextWash { washer, starts: max(now, washer.free_at), minutes: saved.usual_minutes }
}

fn slots_of(db: State, viewer: Viewer, kind: Kind, now: Moment) -> List<Slot> {
  claim if db.is_valid() { real_room.has_the_machines(db, result, kind, now) }

  machines = access.machines(db, viewer).filter(((_, machine)) => machine.kind == kind)
  prove every j in 0..machines.size {
    every i in 0..j { machines[i].0 != machines[j].0 }
  }

  prove every (id, machine) in machines { db.machines.row(id) == machine }
  prove every id: Text {
    if db.machines.row(id)?.kind == kind {
      any i in 0..machines.size { machines[i].0 == id }
    }
  }

  slots = machines.map(((id, machine)) => slot_for(db, id, machine, now))
  prove every i in 0..slots.size { slots[i].id == machines[i].0 }

  slots
}

fn slot_for(db: State, id: Str, machine: Machine, now: Moment) -> Slot {
  claim if db.is_valid() { real_room.has_its_load(db, result, now) }
  claim if db.is_valid() { real_room.is_held_for(db, id, result.held_for, now) }

  empty = Slot {
    id,
    name: machine.name,
    is_broken: machine.fault is not none,
    is_blocked: false,
    free_at: now,
    handover: :empty,
    held_for: held_load(db, id, now),
  }

  (_, load) = db.load_in(id) else return empty
  may_move = load.terms.may_move and not db.was_stopped(load)
  Slot {
    ..empty,
    is_blocked: not may_move and now - load.cycle.ends >= blocks_after,
    free_at: load.cycle.ends,
    handover: forecast.handover_after(:empty, may_move),
  }
}

fn held_load(db: State, dryer_id: Str, now: Moment) -> WetLoad? {
  claim if db.is_valid() { real_room.is_held_for(db, dryer_id, result, now) }

  (id, _) = try db.hold_on(dryer_id)
  as_wet_load(db, id, try db.loads.get(id), now)
}

fn wet_loads(db: State, viewer: Viewer, now: Moment) -> List<WetLoad> {
  claim real_room.has_the_line(db, result, now)

  loads = access.loads(db, viewer)
  var wet = List<WetLoad>()
  for done, (id, load) in loads {
    invariant every earlier in wet {
      every i in done..loads.size { earlier.id != loads[i].0 }
    }

    invariant every j in 0..wet.size {
      every i in 0..j { wet[i].id != wet[j].id }
    }

    invariant every i in 0..done {
      if real_room.is_in_line(db, loads[i].0, loads[i].1, now)
          and db.holds.row(loads[i].0) is none {
        any listed in wet { listed.id == loads[i].0 }
      }
    }

    if db.holds.has(id) { continue }
    if as_wet_load(db, id, load, now) is some(next) { wet.push(next) }
  }

  wet
}

// Returns none unless the load is in line for a dryer.
fn as_wet_load(db: State, id: Str, load: Load, now: Moment) -> WetLoad? {
  if not db.is_in_line(id, load, now) { return none }
  dry_minutes = try load.terms.dry_minutes
  leaves_at = if load.place is :aside(aside) {
    some(aside.since + state.place_in_line_lasts)
  } else {
    none
  }

  WetLoad { id, washed_at: load.cycle.ends, dry_minutes, may_move: load.terms.may_move, leaves_at }
}
