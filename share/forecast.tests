// Times in these tests are minutes from now.

pub fn at(minutes: Int) -> Moment { Moment.epoch() + 1m * minutes }
pub fn minute_of(moment: Moment) -> Int { (moment - Moment.epoch()) / 1m }

pub fn slot(
  name: Str,
  free_at: Int = 0,
  handover: Handover = :empty,
  is_broken: Bool = false,
  is_blocked: Bool = false,
) -> Slot {
  Slot { id: name, name, is_broken, is_blocked, free_at: at(free_at), handover }
}

pub fn wet(id: Str, washed_at: Int, dry_minutes: Minutes, may_move: Bool = true) -> WetLoad {
  WetLoad { id, washed_at: at(washed_at), dry_minutes, may_move }
}

fn played(dryers: [Slot], loads: [WetLoad]) -> List<Text> {
  play(at(0), dryers, loads).map(turn => {
    "{turn.load.id} {dryers[turn.dryer].name} {minute_of(turn.starts)}-{minute_of(turn.ends)}"
  })
}

test "dryers go to loads in the order that their washes finish" {
  loads = [wet("cy", 30, 20), wet("ann", 5, 60), wet("bo", 10, 30)]
  expect played([slot("A", 25), slot("B")], loads) == ["ann B 5-65", "bo A 25-55", "cy A 55-75"]
}

test "washes that have already finished keep their order, and start no earlier than now" {
  expect played([slot("A", -50)], [wet("bo", -5, 10), wet("ann", -20, 10)])
    == ["ann A 0-10", "bo A 10-20"]
}

test "washes that finish together keep the order that they were given in" {
  expect played([slot("A")], [wet("bo", 5, 10), wet("ann", 5, 10)]) == ["bo A 5-15", "ann A 15-25"]
}

pub fn held(name: Str, load: WetLoad) -> Slot { Slot { ..slot(name), held_for: load } }

test "a held load has its own dryer from now, even ahead of a wash that finished earlier" {
  dryers: List<Slot> = [slot("A", 20), held("B", wet("bo", -5, 45))]
  expect played(dryers, [wet("cy", 10, 30), wet("ann", -10, 30)])
    == ["bo B 0-45", "ann A 20-50", "cy B 45-75"]
  expect played([slot("A"), held("B", wet("bo", -5, 45))], []) == ["bo B 0-45"]
}

test "a broken dryer is skipped, even if it's the only one that's empty" {
  broken = slot("A", is_broken: true)
  expect played([broken, slot("B", 40)], [wet("ann", 5, 30)]) == ["ann B 40-70"]
  expect played([broken], [wet("ann", 5, 30)]).is_empty()
  expect played([], [wet("ann", 5, 30)]).is_empty()
}

test "a blocked dryer is skipped, even if its load ended first" {
  blocked = slot("A", -60, :owner_must_empty, is_blocked: true)
  expect played([blocked, slot("B", 40)], [wet("ann", 5, 30)]) == ["ann B 40-70"]
  expect played([blocked], [wet("ann", 5, 30)]).is_empty()
}

test "a dryer isn't forecast to become blocked" {
  expect played([slot("A", -59, :owner_must_empty)], [wet("ann", 90, 30)]) == ["ann A 90-120"]
}

test "of the dryers that are ready in time, the surest is chosen" {
  dryers = [slot("A", -30, :owner_must_empty), slot("B", -5, :anyone_may_empty), slot("C")]
  loads = [wet("ann", 1, 30), wet("bo", 2, 30), wet("cy", 3, 30)]
  expect played(dryers, loads) == ["ann C 1-31", "bo B 2-32", "cy A 3-33"]
}

test "once a turn hangs on an owner, so do the turns behind it" {
  loads = [wet("a", 1, 9), wet("b", 2, 9, may_move: false), wet("c", 3, 9), wet("d", 4, 9)]
  expect play(at(0), [slot("A")], loads).map(turn => turn.handover)
    == [:empty, :anyone_may_empty, :owner_must_empty, :owner_must_empty]
}

test "a wash gets no turn from the moment that it leaves the line, and those behind it move up" {
  (leaves_at, expected) = each((at(60) + 1us, "ann A 60-105, bo A 105-135"), (at(60), "bo A 60-90"))
  loads: List<WetLoad> = [WetLoad { ..wet("ann", -10, 45), leaves_at }, wet("bo", 5, 30)]
  expect played([slot("A", 60)], loads).join(", ") == expected
}

test "a wash that moves up can get a turn that it would otherwise have left too soon for" {
  loads = [("ann", 50), ("bo", 70), ("cy", 70)].map(((id, leaves_at)) => {
    WetLoad { ..wet(id, -10, 45), leaves_at: at(leaves_at) }
  })

  expect played([slot("A", 60)], loads) == ["bo A 60-105"]
}

type Condition = usable | broken | blocked

// Watches the room a minute at a time, and returns when each load goes in a dryer. `holds` has the
// minutes of each held load, which goes in a further dryer at once. Each load has when it's washed,
// its minutes, and when it leaves the line.
fn watched(
  dryers: [(i8, Condition)],
  holds: [Minutes],
  loads: [(i8, Minutes, u8?)],
) -> Map<Text, Int> {
  var left = dryers.filter(((_, condition)) => condition is :usable).map(((busy, _)) => Int(busy))
  for minutes in holds { left.push(minutes) }
  var line = List<Int>(), starts = Map<Text, Int>(), minute = -128
  while (minute < 128 or not line.is_empty()) and not left.is_empty() {
    for i, load in loads {
      if load.0 == minute { line.push(i) }
    }

    line.retain(i => not (loads[i].2 is some(leaves) and leaves <= minute))
    for edit busy in left {
      if minute < 0 { break }
      if busy <= 0 and not line.is_empty() {
        next = line.remove(0)
        starts["{next}"] = minute
        busy = loads[next].1
      }

      busy -= 1
    }

    minute += 1
  }

  starts
}

test "the forecast agrees with watching the room" (
  dryers: List<(i8, Condition)>,
  holds: List<Minutes>,
  loads: List<(i8, Minutes, u8?)>,
) {
  var slots = dryers.map(((busy, condition)) => {
    slot("", busy, is_broken: condition is :broken, is_blocked: condition is :blocked)
  })

  for minutes in holds { slots.push(held("", wet("held", -1, minutes))) }
  washes = List.filled_by(loads.size, i => {
    WetLoad { ..wet("{i}", loads[i].0, loads[i].1), leaves_at: loads[i].2.map(it => at(it)) }
  })

  turns = play(at(0), slots, washes)
  expected = watched(dryers, holds, loads)
  expect turns.size == holds.size + expected.size
  for turn in turns[..holds.size] { expect turn.load.id == "held" and turn.starts == at(0) }
  for turn in turns[holds.size..] { expect expected.get(turn.load.id) == minute_of(turn.starts) }
}
