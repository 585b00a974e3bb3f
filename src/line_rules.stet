// What each rule about holds in state/guards.stet asks of a change. These share only proved lookups
// with holds.stet, so a mistake there can't hide here.
import server/saved_state { Tx }
import ./real_line
import ./rules { is_by_superintendent, is_correction, was_stopped }
import ./state { Hold, Load, State }

// ## The exception for corrections
// A correction only puts the record right, so it may take a dryer that the line is owed, if the
// dryer that it empties is then held in its place. The rules below call that a trade.

// Whether a load's change is a trade. This doesn't ask for a hold on the dryer that it fills, since
// the same change may both begin that hold and move it, if a timer is late.
fn is_trade(after: State, old_load: Load?, new_load: Load?) -> Bool {
  (emptied_id, _) = corrected_machines(old_load, new_load) else return false
  after.hold_count(emptied_id) > 0
}

// Whether a trade has moved this wash's hold, and changed nothing else about it.
fn was_traded(before: State, after: State, wash_id: Str) -> Bool {
  (some(hold), some(moved)) =
    (before.holds.get(wash_id), after.holds.get(wash_id)) else return false
  moved == Hold { ..hold, dryer_id: moved.dryer_id }
    and not after.loads.all_changes(before.loads, (_, old_load, new_load) => {
      (emptied_id, filled_id) = corrected_machines(old_load, new_load) else return true
      emptied_id != moved.dryer_id or filled_id != hold.dryer_id
    })
}

// The machines that a correction empties and fills, or none if this change isn't one.
fn corrected_machines(old_load: Load?, new_load: Load?) -> (Text, Text)? {
  (previous, load) = (try old_load, try new_load)
  (:machine(emptied_id), :machine(filled_id)) = (previous.place, load.place) else return none
  if is_correction(previous, load) { (emptied_id, filled_id) } else { none }
}

// ## The rules

pub fn holds_are_honored(before: State, after: State, tx: Tx) -> Bool {
  after.loads.all_changes(before.loads, (id, old_load, new_load) => {
    dryer_id = dryer_entered(old_load, new_load) else return true
    before.holds_on(dryer_id).all(((held_id, hold)) => {
      held_id == id
        or not is_in_force(before, held_id, hold, tx.now)
        or was_traded(before, after, held_id)
    })
  })
}

pub fn nobody_jumps_the_line(before: State, after: State, tx: Tx) -> Bool {
  after.loads.all_changes(before.loads, (id, old_load, new_load) => {
    dryer_id = dryer_entered(old_load, new_load) else return true
    if before.holds.get(id) is some(hold)
        and hold.dryer_id == dryer_id
        and is_in_force(before, id, hold, tx.now) {
      return true
    }

    if is_trade(after, old_load, new_load) { return true }
    first = first_with_no_hold(after, tx.now) else return true
    is_waiting(before, id, tx.now) and old_load is some(wash) and wash.cycle.ends <= first
  })
}

// The time of each hold is only tested when the room changes. A job makes that happen when it's up.
pub fn the_line_is_kept(before: State, after: State, tx: Tx) -> Bool {
  if is_room_unchanged(before, after) { return true }
  if not all_holds_are_in_force(after, tx.now) { return false }
  first = first_with_no_hold(after, tx.now) else return true
  not has_free_dryer(after) and after.holds.all_changes(before.holds, (id, _, hold) => {
    hold is none
      or was_traded(before, after, id)
      or (after.loads.get(id) is some(wash) and wash.cycle.ends <= first)
  })
}

// While the reasons for a hold last, nobody can end it or lengthen it, and only a trade moves it.
pub fn holds_last_ten_minutes(before: State, after: State, tx: Tx) -> Bool {
  after.holds.all_changes(before.holds, (id, old_hold, new_hold) => {
    if was_traded(before, after, id) { return true }
    if old_hold is some(hold)
        and is_in_force(before, id, hold, tx.now)
        and is_in_force(after, id, hold, tx.now) {
      return false
    }

    hold = new_hold else return true
    if hold.until != tx.now + 10m { return false }
    some(:aside(aside)) = after.loads.get(id)?.place else return hold.ends == hold.until
    hold.ends == min(hold.until, aside.since + 3h)
  })
}

pub fn corrections_cost_no_hold(before: State, after: State, tx: Tx) -> Bool {
  has_no_correction = after.loads.all_changes(before.loads, (_, old_load, new_load) => {
    corrected_machines(old_load, new_load) is none
  })

  has_no_correction or after.holds.all_changes(before.holds, (id, old_hold, new_hold) => {
    hold = old_hold else return true
    not is_in_force(before, id, hold, tx.now)
      or (new_hold?.until == hold.until and new_hold?.ends == hold.ends)
  })
}

pub fn turns_are_missed_fairly(before: State, after: State, tx: Tx) -> Bool {
  after.missed_turns.all_changes(before.missed_turns, (id, _, missed) => {
    load = after.loads.get(id) else return missed is none
    is_owner = load.owner_id == tx.user_id
    if missed is none { return is_owner or load.cycle.ends > tx.now }
    hold = before.holds.get(id) else return false
    hold.until <= tx.now or is_owner or is_by_superintendent(tx)
  })
}

// A wash can't have two, since its id is the key.
pub fn held_dryers_are_ready(db: State) -> Bool {
  claim result == db.has_a_dryer_for_each_hold()

  rows = db.holds.all().to_list()
  prove every (id, hold) in rows { db.holds.row(id) == hold }
  rows.all(
    ((id, hold)) => is_empty_dryer(db, hold.dryer_id) and is_only_hold(db, id, hold.dryer_id)
  )
}

// ## What the rules look up

fn is_only_hold(db: State, load_id: Str, dryer_id: Str) -> Bool {
  claim result == every id: Text { db.holds.row(id)?.dryer_id != dryer_id or id == load_id }

  db.holds_on(dryer_id).all(((id, _)) => id == load_id)
}

fn is_room_unchanged(before: State, after: State) -> Bool {
  after.machines.all_changes(before.machines, (_, _, _) => false)
    and after.loads.all_changes(before.loads, (_, _, _) => false)
    and after.timers.all_changes(before.timers, (_, _, _) => false)
    and after.holds.all_changes(before.holds, (_, _, _) => false)
    and after.missed_turns.all_changes(before.missed_turns, (_, _, _) => false)
}

fn all_holds_are_in_force(db: State, now: Moment) -> Bool {
  claim result == real_line.all_holds_are_in_force(db, now)

  db.holds.all().to_list().all(((id, hold)) => is_in_force(db, id, hold, now))
}

fn has_free_dryer(db: State) -> Bool {
  claim result == any id: Text { real_line.is_free_dryer(db, id) }

  db.machines.all().to_list().any(((id, _)) => is_empty_dryer(db, id) and db.hold_count(id) == 0)
}

// The dryer that a change puts this load in, whether it's checked in or moved.
fn dryer_entered(old_load: Load?, new_load: Load?) -> Text? {
  load = try new_load
  :machine(id) = load.place else return none
  if load.cycle.kind is :dryer and old_load?.place != load.place { id } else { none }
}

// When the first of the waiting washes that have no hold finished.
fn first_with_no_hold(db: State, now: Moment) -> Moment? {
  claim every id: Text {
    if real_line.needs_hold(db, id, now) and db.loads.row(id) is some(load) {
      result is some(first) and first <= load.cycle.ends
    }
  }

  claim if result is some(first) {
    any id: Text {
      real_line.needs_hold(db, id, now) and db.loads.row(id)?.cycle.ends == first
    }
  }

  db.loads.all()
    .to_list()
    .filter(((id, _)) => is_waiting(db, id, now) and not db.holds.has(id))
    .map(((_, load)) => load.cycle.ends)
    .min()
}

fn is_in_force(db: State, load_id: Str, hold: Hold, now: Moment) -> Bool {
  now < hold.until and is_waiting(db, load_id, now) and is_empty_dryer(db, hold.dryer_id)
}

// Whether this is a finished wash that's in line.
fn is_waiting(db: State, id: Str, now: Moment) -> Bool {
  load = db.loads.get(id) else return false
  if db.missed_turns.has(id) or was_stopped(db, load) { return false }
  if load.place is :aside(aside) and now - aside.since >= 3h { return false }
  load.cycle.kind is :washer and load.terms.dry_minutes is not none and load.cycle.ends <= now
}

fn is_empty_dryer(db: State, id: Str) -> Bool {
  claim result == db.is_ready(id)

  db.machines.get(id) is some(machine)
    and machine.kind is :dryer
    and machine.fault is none
    and db.load_count(id) == 0
}
