// What it means for the board to be true of the saved machines and loads. These read the rows, and
// share no code with survey.stet or board.stet, so a mistake there can't hide here.
import ../share/forecast { Slot, Turn, WetLoad }
import ../share/laundry { Kind }
import ../share/room { NextWash, Obstacle, Room }
import ./board { ShownLoad, Stage }
import ./state { Load, State }

pub spec fn is_true(db: State, room: Room, now: Moment) -> Bool {
  room.now == now
    and has_the_machines(db, room.washers, :washer, now)
    and has_the_machines(db, room.dryers, :dryer, now)
    and has_the_line(db, room.wet, now)
    and is_the_next_wash(db, room.next_wash, now)
}

// The brief's rule, in terms of what's saved: held loads come first, and then dryers are forecast
// in the order that washes finish, skipping broken machines, and blocked ones too.
pub proof fn forecast_follows_the_rows(db: State, room: Room, now: Moment) {
  require is_true(db, room, now) and db.is_valid()

  claim if room.turns() returns turns {
    every id: Text {
      if db.holds.row(id) is some(hold)
          and db.loads.row(id) is some(wash)
          and is_in_line(db, id, wash, now) {
        any turn in turns {
          turn.load.id == id
            and room.dryers[turn.dryer].id == hold.dryer_id
            and turn.starts == max(now, wash.cycle.ends)
        }
      }
    }
  }

  claim if room.turns() returns turns {
    every turn in turns { turn.is_held == (db.holds.row(turn.load.id) is not none) }
  }

  claim if room.turns() returns turns {
    every turn in turns { fits_the_rows(db, turn, room.dryers[turn.dryer].id, now) }
  }

  // Nobody is told of a turn that they'll no longer be in line for. A wash that's still running is
  // in a washer, where it keeps its place.
  claim if room.turns() returns turns {
    every turn in turns {
      if db.loads.row(turn.load.id) is some(wash) and wash.cycle.ends <= now {
        is_in_line(db, turn.load.id, wash, turn.starts)
      }
    }
  }

  claim if room.turns() returns turns {
    every a in turns {
      every b in turns {
        if db.loads.row(a.load.id) is some(first)
            and db.loads.row(b.load.id) is some(second)
            and not a.is_held
            and not b.is_held
            and first.cycle.ends < second.cycle.ends {
          a.starts <= b.starts
        }
      }
    }
  }

  claim if room.turns() returns turns and any id: Text { is_usable(db, id, :dryer, now) } {
    any left_out: List<WetLoad> {
      has_the_line(db, forecast.unheld_loads(turns) + left_out, now)
        and every load in left_out { forecast.leaves_first(load, turns, now, room.dryers) }
    }
  }

  prove every line: List<WetLoad> {
    if is_permutation(line, room.wet) { has_the_line(db, line, now) }
  }

  prove if room.turns() returns turns {
    every turn in turns { is_wash_in_line(db, turn.load, now) }
  }

  prove if room.turns() returns turns {
    every turn in turns { is_usable(db, room.dryers[turn.dryer].id, :dryer, now) }
  }
}

// The answer has either a time or the true reason that there's none, and never both.
pub proof fn obstacle_follows_the_rows(db: State, room: Room, now: Moment) {
  require is_true(db, room, now)

  claim room.obstacle() == obstacle_in(db, now)
  claim if room.next_wash is none { room.obstacle() is not none }
  claim if room.next_wash is some(wash)
      and room.outlook(wash.starts, wash.minutes) returns outlook {
    (outlook is none) == (room.obstacle() is not none)
  }
}

spec fn obstacle_in(db: State, now: Moment) -> Obstacle? {
  if every id: Text { not works(db, id, :washer) } { return :no_washer_works }
  if every id: Text { not works(db, id, :dryer) } { return :no_dryer_works }
  if every id: Text { not is_usable(db, id, :washer, now) } { return :washers_are_blocked }
  if every id: Text { not is_usable(db, id, :dryer, now) } { return :dryers_are_blocked }
  none
}

spec fn fits_the_rows(db: State, turn: Turn, dryer_id: Text, now: Moment) -> Bool {
  is_usable(db, dryer_id, :dryer, now)
    and db.loads.row(turn.load.id) is some(wash)
    and wash.cycle.ends <= turn.starts
    and every id: Text {
      if db.loads.row(id) is some(drying) and db.is_in(id, dryer_id) {
        drying.cycle.ends <= turn.starts
      }
    }
}

// Each saved machine of this kind is there once, and nothing else is.
pub spec fn has_the_machines(db: State, slots: [Slot], kind: Kind, now: Moment) -> Bool {
  every slot in slots { is_machine(db, slot, kind, now) }
    and every id: Text {
      if db.machines.row(id)?.kind == kind {
        any slot in slots { slot.id == id }
      }
    }
    and every j in 0..slots.size {
      every i in 0..j { slots[i].id != slots[j].id }
    }
}

// Each wash that's in line and has no hold is there once, and nothing else is.
pub spec fn has_the_line(db: State, wet: [WetLoad], now: Moment) -> Bool {
  every load in wet {
    is_wash_in_line(db, load, now) and db.holds.row(load.id) is none
  }
    and every id: Text {
      if db.loads.row(id) is some(saved)
          and is_in_line(db, id, saved, now)
          and db.holds.row(id) is none {
        any load in wet { load.id == id }
      }
    }
    and every j in 0..wet.size {
      every i in 0..j { wet[i].id != wet[j].id }
    }
}

// It's in a usable washer, and any other that's usable has a load in it until then at least.
pub spec fn is_the_next_wash(db: State, next: NextWash?, now: Moment) -> Bool {
  wash = next else return every id: Text { not is_usable(db, id, :washer, now) }
  is_machine(db, wash.washer, :washer, now)
    and is_usable(db, wash.washer.id, :washer, now)
    and wash.starts == max(now, wash.washer.free_at)
    and db.machines.row(wash.washer.id)?.usual_minutes == wash.minutes
    and every id: Text {
      if is_usable(db, id, :washer, now) and wash.starts > now {
        is_busy_until(db, id, wash.starts)
      }
    }
}

spec fn works(db: State, id: Text, kind: Kind) -> Bool {
  db.machines.row(id) is some(machine) and machine.kind == kind and machine.fault is none
}

spec fn is_usable(db: State, machine_id: Text, kind: Kind, now: Moment) -> Bool {
  works(db, machine_id, kind) and every id: Text {
    if db.loads.row(id) is some(load) and db.is_in(id, machine_id) {
      not is_forgotten(db, load, now)
    }
  }
}

spec fn is_busy_until(db: State, machine_id: Text, until: Moment) -> Bool {
  any id: Text {
    db.loads.row(id) is some(load) and db.is_in(id, machine_id) and load.cycle.ends >= until
  }
}

spec fn is_machine(db: State, slot: Slot, kind: Kind, now: Moment) -> Bool {
  db.machines.row(slot.id) is some(machine)
    and machine.kind == kind
    and slot.name == machine.name
    and slot.is_broken == (machine.fault is not none)
    and has_its_load(db, slot, now)
    and is_held_for(db, slot.id, slot.held_for, now)
}

// A wash whose place in line has just lapsed isn't forecast, though its hold may still be saved.
pub spec fn is_held_for(db: State, dryer_id: Str, held: WetLoad?, now: Moment) -> Bool {
  if held is some(load) {
    return is_wash_in_line(db, load, now) and db.holds.row(load.id)?.dryer_id == dryer_id
  }

  every id: Text {
    if db.holds.row(id)?.dryer_id == dryer_id and db.loads.row(id) is some(saved) {
      not is_in_line(db, id, saved, now)
    }
  }
}

// A full machine is busy until its load ends, and an empty one is free now.
pub spec fn has_its_load(db: State, slot: Slot, now: Moment) -> Bool {
  if every id: Text { not db.is_in(id, slot.id) } {
    return slot.free_at == now and slot.handover is :empty and not slot.is_blocked
  }

  every id: Text {
    if db.loads.row(id) is some(load) and db.is_in(id, slot.id) {
      may_empty = load.terms.may_move and not was_stopped(db, load)
      slot.free_at == load.cycle.ends
        and slot.is_blocked == is_forgotten(db, load, now)
        and slot.handover == if may_empty { :anyone_may_empty } else { :owner_must_empty }
    }
  }
}

// Such a load blocks the machine that it's in.
spec fn is_forgotten(db: State, load: Load, now: Moment) -> Bool {
  now - load.cycle.ends >= 1h and (was_stopped(db, load) or not load.terms.may_move)
}

spec fn is_wash_in_line(db: State, load: WetLoad, now: Moment) -> Bool {
  db.loads.row(load.id) is some(saved)
    and is_in_line(db, load.id, saved, now)
    and load.washed_at == saved.cycle.ends
    and saved.terms.dry_minutes == load.dry_minutes
    and load.may_move == saved.terms.may_move
    and match saved.place {
      :aside(aside) => load.leaves_at == aside.since + 3h
      :machine(_) => load.leaves_at is none
    }
}

// A wash that wants a dryer is in line while it's in a washer, and for three hours after it's set
// aside. One that a breakdown stopped isn't, wherever it is, and nor is one that missed its turn.
pub spec fn is_in_line(db: State, id: Text, load: Load, now: Moment) -> Bool {
  if was_stopped(db, load) or db.missed_turns.row(id) is not none { return false }
  load.cycle.kind is :washer and load.terms.dry_minutes is not none and match load.place {
    :aside(aside) => now - aside.since < 3h
    :machine(_) => true
  }
}

// Each saved load is on the board, and nothing else is. The page raises those that aren't running.
pub spec fn has_the_loads(db: State, shown: [ShownLoad], now: Moment) -> Bool {
  shown.size == db.loads.entries().size
    and every load in shown { is_load(db, load, now) }
    and every id: Text {
      db.loads.row(id) is none or any load in shown { load.id == id }
    }
}

spec fn is_load(db: State, load: ShownLoad, now: Moment) -> Bool {
  saved = db.loads.row(load.id) else return false
  if load.owner != (db.names.row(saved.owner_id) else "") { return false }
  if load.was_stopped != was_stopped(db, saved) { return false }
  if load.has_missed_turn != (db.missed_turns.row(load.id) is not none) { return false }
  hold = db.holds.row(load.id)
  if load.hold?.dryer_id != hold?.dryer_id or load.hold?.until != hold?.until { return false }
  if load.hold?.ends != hold?.ends { return false }
  load.ends == saved.cycle.ends and load.terms == saved.terms and match saved.place {
    :aside(_) => load.machine_id is none and load.stage is :set_aside
    :machine(id) => load.machine_id == id and load.stage == stage_in_machine(db, saved, now)
  }
}

spec fn stage_in_machine(db: State, load: Load, now: Moment) -> Stage {
  if was_stopped(db, load) { return :stuck }
  if load.cycle.ends <= now { :finished } else { :running }
}

spec fn was_stopped(db: State, load: Load) -> Bool {
  if load.cycle.had_breakdown { return true }
  :machine(id) = load.place else return false
  db.machines.row(id)?.fault is some(fault) and fault.since < load.cycle.ends
}
