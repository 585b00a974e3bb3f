// Checking a load in, and all that happens to it until it's collected.
import calls { Edit, Seen }
import server/backend { Tx, User }
import ../share/laundry { Kind, LoadAction, Minutes, Spot, Terms }
import ./access { Viewer }
import ./account
import ./holds
import ./notices
import ./state { Aside, Cycle, Load, Machine, State }
import ./usage

// Where a load was when someone chose to move it. Their screen may be out of date, so the page
// passes this in place of an id, and the move is refused if the load has gone on since.
pub data Position { load_id: Text, place: Text, ends: Moment }

pub fn position_of(db: State, load_id: Str, load: Load) -> Position {
  Position { load_id, place: db.name_of_place(load.place), ends: load.cycle.ends }
}

const has_changed = "That load has been moved or restarted since you saw it. Have another look."

export mutation check_in(
  user: User,
  edit db: State,
  edit tx: Tx,
  machine_id: Text,
  minutes: Minutes,
  terms: Terms,
) -> Text {
  viewer = access.viewer(user)
  holds.settle(edit db, edit tx)
  machine = free_machine(db, viewer, machine_id, none)
  aside = db.loads.count_by(it => it.aside_for, user.id)
  if aside >= state.aside_limit {
    fail calls.invalid("You have {aside} loads set aside. Mark some collected first.")
  }

  id = tx.new_id()
  cycle = Cycle(machine.kind, tx.now, minutes)
  db.loads.insert(id, Load { owner_id: user.id, terms, cycle, place: :machine(machine_id) })
  db.timers.put(id, cycle.ends)
  if machine.kind is :washer { usage.count_wash(edit db, tx.now) }
  holds.settle(edit db, edit tx)
  id
}

// Takes a load out of its machine, and leaves it on the board for its owner to find.
export mutation set_aside(
  user: User,
  edit db: State,
  edit tx: Tx,
  seen: Seen<Position>,
  spot: Spot,
) {
  var load = load_as_seen(db, access.viewer(user), tx.now, seen, :set_aside)
  machine = db.name_of_place(load.place)
  load = db.remembering_breakdown(load)
  load.place = :aside(Aside { spot, mover_id: user.id, since: tx.now })
  load.cycle.ends = min(load.cycle.ends, tx.now)
  db.loads.put(seen.value.load_id, load)
  tell_owner(edit db, edit tx, load, "moved your load from {machine} to: {spot}")
  holds.settle(edit db, edit tx)
}

export mutation dry(
  user: User,
  edit db: State,
  edit tx: Tx,
  seen: Seen<Position>,
  dryer_id: Text,
  minutes: Minutes,
) {
  viewer = access.viewer(user)
  var load = load_as_seen(db, viewer, tx.now, seen, :dry)
  access.check_dry_minutes(viewer, load, minutes)
  holds.settle(edit db, edit tx)
  dryer = free_machine(db, viewer, dryer_id, seen.value.load_id)
  if dryer.kind is not :dryer { fail calls.invalid("{dryer.name} isn't a dryer.") }
  load.place = :machine(dryer_id)
  load.cycle = Cycle(:dryer, tx.now, minutes)
  save_running(edit db, seen.value.load_id, load)
  tell_owner(edit db, edit tx, load, "moved your load to {dryer.name}, for {in_words(minutes)}.")
  holds.settle(edit db, edit tx)
}

export mutation collect(user: User, edit db: State, edit tx: Tx, seen: Seen<Position>) {
  load = load_as_seen(db, access.viewer(user), tx.now, seen, :collect)
  db.loads.remove(seen.value.load_id)
  db.nudges.remove(seen.value.load_id)
  db.missed_turns.remove(seen.value.load_id)
  tell_owner(edit db, edit tx, load, "marked your load as collected.")
  holds.settle(edit db, edit tx)
}

// Corrects the time that a load has left, or gives a finished one another run.
export mutation retime(
  user: User,
  edit db: State,
  edit tx: Tx,
  seen: Seen<Position>,
  minutes: Minutes,
) {
  var load = load_as_seen(db, access.viewer(user), tx.now, seen, :retime)
  if db.fault_at(load.place) is not none { fail calls.invalid("That machine is out of order.") }
  started = if tx.now < load.cycle.ends { load.cycle.started } else { tx.now }
  load.cycle = Cycle { ..Cycle(load.cycle.kind, tx.now, minutes), started }
  save_running(edit db, seen.value.load_id, load)
  tell_owner(edit db, edit tx, load, "gave your load {in_words(minutes)} to run.")
  holds.settle(edit db, edit tx)
}

export mutation change_terms(
  user: User,
  edit db: State,
  edit tx: Tx,
  id: Text,
  change: Edit<Terms>,
) -> Terms {
  var load = access.load(db, access.viewer(user), tx.now, id, :change_terms)
  load.terms = change.over(load.terms)
  db.loads.put(id, load)
  holds.settle(edit db, edit tx)
  load.terms
}

// For a load that was checked in to the wrong machine. This only corrects the record, so its timer
// and its place in line are left alone. If it's really in a held dryer, the hold gets the other.
export mutation correct_machine(
  user: User,
  edit db: State,
  edit tx: Tx,
  seen: Seen<Position>,
  machine_id: Text,
) {
  viewer = access.viewer(user)
  var load = load_as_seen(db, viewer, tx.now, seen, :correct_machine)
  :machine(recorded_id) = copy load.place else panic("only a load in a machine can be corrected")
  check_correction(db, viewer, recorded_id, load.cycle.kind, machine_id)
  holds.settle(edit db, edit tx)
  check_hold_can_move(db, from_id: machine_id, to_id: recorded_id)

  load = db.remembering_breakdown(load)
  load.place = :machine(machine_id)
  db.loads.put(seen.value.load_id, load)
  holds.move_hold(edit db, edit tx, from_id: machine_id, to_id: recorded_id)
  holds.settle(edit db, edit tx)
}

// A load can only really be in another machine of its kind, which works and has no load.
fn check_correction(db: State, viewer: Viewer, recorded_id: Str, kind: Kind, real_id: Str) {
  spec works = db.machines.row(real_id) is some(real) and real.kind == kind and real.fault is none
  spec is_empty = every id: Text { not db.is_in(id, real_id) }
  claim succeeds == (real_id != recorded_id and works and is_empty)

  machine = access.machine(db, viewer, real_id)
  if machine.kind != kind { fail calls.invalid("{machine.name} isn't a {kind.name}.") }
  if real_id == recorded_id {
    fail calls.invalid("Your load is already in {machine.name}.")
  }

  check_works_and_is_empty(db, real_id, machine)
}

// A hold can't move to a dryer that's out of order.
fn check_hold_can_move(db: State, from_id: Str, to_id: Str) {
  claim fails == (db.is_held(from_id) and db.machines.row(to_id)?.fault is not none)

  if db.fault_at(:machine(to_id)) is not none { check_not_held(db, from_id, none) }
}

fn save_running(edit db: State, id: Str, load: Load) {
  db.loads.put(id, load)
  db.timers.put(id, load.cycle.ends)
  db.missed_turns.remove(id)
}

// `deed` follows the name of whoever is making this change.
fn tell_owner(edit db: State, edit tx: Tx, load: Load, deed: Str) {
  if load.owner_id == tx.user_id { return }
  news: Text = "{account.name_of(db, tx.user_id)} {deed}"
  notices.tell(edit db, edit tx, load.owner_id, news)
}

fn in_words(minutes: Int) -> Text { minutes.with_noun("minute", "minutes") }

fn load_as_seen(
  db: State,
  viewer: Viewer,
  now: Moment,
  seen: Seen<Position>,
  action: LoadAction,
) -> Load {
  load = access.load(db, viewer, now, seen.value.load_id, action)
  seen.check_unchanged(position_of(db, seen.value.load_id, load), message: has_changed)
  load
}

// Changes take turns, so a machine that's free here is still free when the change is saved.
// `load_id` is none for a load that's being checked in.
fn free_machine(db: State, viewer: Viewer, id: Str, load_id: Text?) -> Machine {
  // The rules would hold if every load were refused, so this says exactly when one is accepted.
  spec is_empty = every other: Text { not db.is_in(other, id) }
  spec is_held_for_another = any other: Text {
    db.holds.row(other)?.dryer_id == id and load_id != other
  }

  spec works = db.machines.row(id) is some(wanted) and wanted.fault is none
  claim succeeds == (works and is_empty and not is_held_for_another)

  machine = access.machine(db, viewer, id)
  check_works_and_is_empty(db, id, machine)
  check_not_held(db, id, load_id)
  machine
}

fn check_works_and_is_empty(db: State, id: Str, machine: Machine) {
  if machine.fault is not none { fail calls.invalid("{machine.name} is out of order.") }
  if db.load_count(id) > 0 {
    fail calls.invalid("{machine.name} already has a load in it. Choose another machine.")
  }
}

// A hold for `load_id` doesn't count.
fn check_not_held(db: State, id: Str, load_id: Text?) {
  (held_id, _) = db.holds_on(id).first_where(((other, _)) => load_id != other) else return
  owner = account.name_of(db, db.owner_of_held(held_id))
  fail calls.invalid("{db.name_of_place(:machine(id))} is held for {owner}'s load.")
}
