// What it means for the line to be kept. These read the rows, and share no code with holds.stet or
// line_rules.stet, which are each proved against them.
import ./real_room { is_in_line }
import ./state { Hold, State }

// Whether this is a finished wash that's in line.
pub spec fn is_waiting(db: State, id: Text, now: Moment) -> Bool {
  db.loads.row(id) is some(load) and load.cycle.ends <= now and is_in_line(db, id, load, now)
}

pub spec fn needs_hold(db: State, id: Text, now: Moment) -> Bool {
  is_waiting(db, id, now) and db.holds.row(id) is none
}

pub spec fn is_free_dryer(db: State, id: Text) -> Bool { db.is_ready(id) and not db.is_held(id) }

pub spec fn is_in_force(db: State, id: Text, hold: Hold, now: Moment) -> Bool {
  now < hold.until and is_waiting(db, id, now) and db.is_ready(hold.dryer_id)
}

pub spec fn all_holds_are_in_force(db: State, now: Moment) -> Bool {
  every id: Text {
    if db.holds.row(id) is some(hold) { is_in_force(db, id, hold, now) }
  }
}

pub spec fn leaves_no_dryer_idle(db: State, now: Moment) -> Bool {
  every wash: Text, dryer: Text { not (needs_hold(db, wash, now) and is_free_dryer(db, dryer)) }
}

// ## What bringing the holds up to date does

// A wash misses its turn just when its hold's time is up, if it was still waiting then.
pub spec fn turns_have_run_out(before: State, after: State, now: Moment) -> Bool {
  every id: Text { misses_if_run_out(before, after, id, now) }
}

pub spec fn misses_if_run_out(before: State, after: State, id: Text, now: Moment) -> Bool {
  if before.holds.row(id) is some(hold)
      and hold.until <= now
      and is_waiting(before, id, hold.until) {
    return after.missed_turns.row(id) is not none
  }

  after.missed_turns.row(id) == before.missed_turns.row(id)
}

pub spec fn holds_carry_on(before: State, after: State, now: Moment) -> Bool {
  every id: Text {
    if before.holds.row(id) is some(hold) and is_in_force(before, id, hold, now) {
      after.holds.row(id) == hold
    }
  }
}

pub spec fn new_holds_are_fair(before: State, after: State, now: Moment) -> Bool {
  every id: Text {
    if after.holds.row(id) is some(hold) {
      (before.holds.row(id) == hold and is_in_force(before, id, hold, now))
        or is_new_and_first(after, id, hold, now)
    }
  }
}

pub spec fn is_new_and_first(db: State, id: Text, hold: Hold, now: Moment) -> Bool {
  hold.until == now + 10m and has_its_real_end(db, id, hold) and every other: Text {
    if db.loads.row(id) is some(first)
        and db.loads.row(other) is some(later)
        and needs_hold(db, other, now) {
      first.cycle.ends <= later.cycle.ends
    }
  }
}

// A hold is only cut short by the three hours of a wash that's set aside.
pub spec fn has_its_real_end(db: State, id: Text, hold: Hold) -> Bool {
  some(:aside(aside)) = db.loads.row(id)?.place else return hold.ends == hold.until
  hold.ends == min(hold.until, aside.since + 3h)
}

pub spec fn notices_are_private(before: State, after: State) -> Bool {
  every key: (Text, Text) {
    if after.notices.row(key) is some(notice) {
      notice.owner == key.0 or before.notices.row(key) == notice
    }
  }
}

// ## What its proof keeps track of

pub spec fn stays_if_in_force(before: State, after: State, id: Text, now: Moment) -> Bool {
  if before.holds.row(id) is some(hold) and is_in_force(before, id, hold, now) {
    return after.holds.row(id) == hold
  }

  after.holds.row(id) is none
}

pub spec fn is_untouched(before: State, after: State, id: Text) -> Bool {
  after.holds.row(id) == before.holds.row(id)
    and after.missed_turns.row(id) == before.missed_turns.row(id)
}
