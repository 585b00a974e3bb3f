// Turns the saved machines and loads into the facts that the forecast plays forward.
import ../share/forecast { Slot, WetLoad }
import ../share/room { NextWash, Room }
import ./access { Viewer }
import ./state { Load, Machine, State }

// After this long, a load that was set aside has probably gone home without being marked collected.
const place_in_line_lasts = 3h

pub fn survey(db: State, viewer: Viewer, now: Moment) -> Room {
  (machines, loads) = (access.machines(db, viewer), access.loads(db, viewer))
  washers = machines.filter(((_, machine)) => machine.kind is :washer)
  dryers = machines.filter(((_, machine)) => machine.kind is :dryer)
  Room {
    now,
    next_wash: next_wash(washers, loads, now),
    dryers: dryers.map(((id, dryer)) => slot_for(id, dryer, loads, now)),
    wet: loads.filter_map(((id, load)) => as_wet_load(db, id, load, now)),
  }
}

fn next_wash(washers: [(Text, Machine)], loads: [(Text, Load)], now: Moment) -> NextWash? {
  slots = washers.map(((id, washer)) => slot_for(id, washer, loads, now))
  chosen = try forecast.soonest(slots, now)
  NextWash {
    washer_id: washers[chosen].0,
    washer: slots[chosen],
    starts: max(now, slots[chosen].free_at),
    minutes: washers[chosen].1.usual_minutes,
  }
}

fn slot_for(id: Str, machine: Machine, loads: [(Text, Load)], now: Moment) -> Slot {
  empty = Slot {
    name: machine.name,
    is_broken: machine.fault is not none,
    free_at: now,
    handover: :empty,
  }

  (_, load) = loads.first_where(((_, it)) => it.place == :machine(id)) else return empty
  Slot {
    ..empty,
    free_at: load.cycle.ends,
    handover: forecast.handover_after(:empty, load.terms.may_move),
  }
}

// Returns none unless the load is in line for a dryer.
fn as_wet_load(db: State, id: Str, load: Load, now: Moment) -> WetLoad? {
  if load.cycle.kind is :dryer or db.is_stuck(load) { return none }
  if load.place is :aside(aside) and now - aside.since >= place_in_line_lasts { return none }
  dry_minutes = try load.terms.dry_minutes
  WetLoad { id, washed_at: load.cycle.ends, dry_minutes, may_move: load.terms.may_move }
}
