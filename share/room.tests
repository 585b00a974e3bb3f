import ./forecast { at, held, minute_of, slot, wet }

// The one dryer is busy until minute 20. Ann then has it until 60, and Bo until 90.
fn busy_room() -> Room {
  loads: List<WetLoad> = [wet("ann", 10, 40), wet("bo", 35, 30)]
  Room { now: at(0), next_wash: none, washers: [], dryers: [slot("A", 20)], wet: loads }
}

fn wait_and_ahead(minutes: Minutes) -> (Duration, Int)? {
  busy_room().outlook(at(0), minutes).map(it => (it.wait, it.ahead))
}

test "a new wash joins the line where it finishes, and behind one that finishes with it" {
  expect wait_and_ahead(9) == some((11m, 0))
  expect wait_and_ahead(10) == some((50m, 1))
  expect wait_and_ahead(30) == some((30m, 1))
  expect wait_and_ahead(40) == some((50m, 2))
  expect wait_and_ahead(90) == some((0m, 2))
}

test "a held load is ahead of a new wash, which may need its owner to come" {
  (may_move, expected) = each((true, Verdict.yes), (false, Verdict.probably))
  room = Room { ..busy_room(), dryers: [held("A", wet("ann", -5, 45, may_move))], wet: [] }
  expect room.outlook(at(0), 30).map(it => (it.wait, it.ahead)) == some((15m, 1))
  expect room.start_with_no_wait(at(0), 30) == at(15)
  expect room.outlook(at(15), 30)?.verdict == expected
}

test "the time to start allows for a wash that gets ahead meanwhile" {
  expect busy_room().start_with_no_wait(at(0), 30).map(minute_of) == 60
}

test "the advice skips a minute in whose last moment another wash gets ahead" {
  (washed_at, expected) = each((at(46) - 1us, 60), (at(46), 15))
  ahead = WetLoad { ..wet("ann", 0, 45), washed_at }
  room = Room { ..busy_room(), now: at(5) + each(0s, 35s), dryers: [slot("A", 45)], wet: [ahead] }
  expect room.start_with_no_wait(room.now, 30) == at(expected)
}

test "there's no outlook if no dryer works" {
  room = Room { ..busy_room(), dryers: [slot("A", is_broken: true)] }
  expect room.outlook(at(0), 30) is none and room.start_with_no_wait(at(0), 30) is none
}

test "a wash that's started when advised doesn't wait, and a minute sooner it does" (
  loads: List<(i8, Minutes)>,
  minutes: Minutes,
) {
  room = Room {
    ..busy_room(),
    dryers: [slot("A", 20), slot("B", 50)],
    wet: loads.map(((washed_at, dry_minutes)) => wet("load", washed_at, dry_minutes)),
  }

  advised = room.start_with_no_wait(at(0), minutes) else panic("the dryers work")
  expect room.outlook(advised, minutes)?.wait == 0m
  expect advised == at(0) or room.outlook(advised - 1m, minutes)?.wait != 0m
}

// Times are in steps of 40 seconds, so that they often tie, or differ within one clock minute.
pub data DrawnDryer { free_at: i8, handover: Handover, is_broken: Bool, held_for: DrawnLoad? }
pub data DrawnLoad { washed_at: i8, dry_minutes: Minutes, may_move: Bool, leaves_in: u8? }

fn after_steps(steps: Int) -> Moment { at(0) + 40s * steps }

pub fn drawn_room(dryers: [DrawnDryer], loads: [DrawnLoad]) -> Room {
  Room {
    now: at(0),
    next_wash: none,
    washers: [],
    dryers: dryers.map(drawn_slot),
    wet: loads.map(drawn_load),
  }
}

fn drawn_slot(drawn: DrawnDryer) -> Slot {
  if drawn.held_for is some(load) and load.washed_at <= 0 { return held("dryer", drawn_load(load)) }
  Slot {
    ..slot("dryer", handover: drawn.handover, is_broken: drawn.is_broken),
    is_blocked: drawn.handover is :owner_must_empty and after_steps(drawn.free_at) <= at(-60),
    free_at: after_steps(drawn.free_at),
  }
}

fn drawn_load(drawn: DrawnLoad) -> WetLoad {
  WetLoad {
    ..wet("load", 0, drawn.dry_minutes, drawn.may_move),
    washed_at: after_steps(drawn.washed_at),
    leaves_at: drawn.leaves_in.map(steps => after_steps(1 + Int(steps))),
  }
}

test "a wash that's checked in gets just the turn that it was told of" (
  dryers: List<DrawnDryer>,
  loads: List<DrawnLoad>,
  minutes: Minutes,
) {
  var room = drawn_room(dryers, loads)
  told = room.outlook(at(0), minutes).map(it => (it.ahead, it.turn))
  room.wet.push(wet("", minutes, 1, may_move: false))
  turns = room.turns()
  expect told == turns.find_where(turn => turn.load.id == "").map(i => (Int(i), turns[i]))
}

// Dryer A's load has finished, and B's will at minute 25. Ann is due to have A at minute 10.
test "the answer is only Probably if a wash ahead would take your dryer when an owner stays away" {
  (in_a, expected) =
    each((Handover.anyone_may_empty, Verdict.yes), (Handover.owner_must_empty, Verdict.probably))
  dryers: List<Slot> = [slot("A", -5, in_a), slot("B", 25, :anyone_may_empty)]
  outlook = Room { ..busy_room(), dryers, wet: [wet("ann", 10, 45)] }.outlook(at(0), 30)
  expect outlook?.dryer == "B" and outlook?.verdict == expected
}

// When a wash gets a dryer if no owner ever empties one, so that each load takes the first that it
// may use. It's none if they all need an owner by then.
pub fn start_if_owners_stay_away(room: Room, washed_at: Moment) -> Moment? {
  usable = room.dryers.filter(it => not it.is_broken and it.handover is not :owner_must_empty)
  var free_at = List<Moment>()
  for dryer in usable {
    match dryer.held_for {
      none => free_at.push(max(room.now, dryer.free_at))
      some(load) => if load.may_move { free_at.push(room.now + 1m * load.dry_minutes) }
    }
  }

  for load in room.wet.sorted_by(it => it.washed_at) {
    if load.washed_at > washed_at { break }
    first = try free_at.min()
    starts = max(load.washed_at, first)
    if load.leaves_at is some(leaves_at) and leaves_at <= starts { continue }
    _ = free_at.remove(try free_at.find(first))
    if load.may_move { free_at.push(starts + 1m * load.dry_minutes) }
  }

  max(washed_at, try free_at.min())
}

test "a Yes comes true even if no owner ever comes" (
  dryers: List<DrawnDryer>,
  loads: List<DrawnLoad>,
) {
  room = drawn_room(dryers, loads)
  for minutes in 1..=240 by 7 {
    if room.outlook(at(0), minutes)?.verdict != :yes { continue }
    expect start_if_owners_stay_away(room, at(minutes)).map(minute_of) == minutes
  }
}

test "the answer goes by the minute on the clock" {
  (late_by, expected) = each((59s, Verdict.yes), (60s, Verdict.not_in_time))
  dryer = Slot { ..slot("A", handover: :anyone_may_empty), free_at: at(30) + late_by }
  expect Room { ..busy_room(), dryers: [dryer], wet: [] }.outlook(at(0), 30)?.verdict == expected
}
