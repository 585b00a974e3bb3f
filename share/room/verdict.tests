import ../forecast { at, held, minute_of, slot, wet }

fn wait_and_ahead(minutes: Minutes) -> (Duration, Int)? {
  busy_room().outlook(at(0), minutes).map(it => (it.wait, it.ahead))
}

test "a new wash joins the line where it finishes, and behind one that finishes with it" {
  expect wait_and_ahead(9) == some((11m, 0))
  expect wait_and_ahead(10) == some((50m, 1))
  expect wait_and_ahead(30) == some((30m, 1))
  expect wait_and_ahead(40) == some((50m, 2))
  expect wait_and_ahead(90) == some((0m, 2))
}

test "a held load is ahead of a new wash, which may need its owner to come" {
  (may_move, expected) = each((true, Verdict.yes), (false, Verdict.probably))
  room = Room { ..busy_room(), dryers: [held("A", wet("ann", -5, 45, may_move))], wet: [] }
  expect room.outlook(at(0), 30).map(it => (it.wait, it.ahead)) == some((15m, 1))
  expect room.start_with_no_wait(at(0), 30) == at(15)
  expect room.outlook(at(15), 30)?.verdict == expected
}

test "there's no outlook if no dryer works" {
  room = Room { ..busy_room(), dryers: [slot("A", is_broken: true)] }
  expect room.outlook(at(0), 30) is none and room.start_with_no_wait(at(0), 30) is none
}

test "a wash that's checked in gets just the turn that it was told of" (
  dryers: List<DrawnDryer>,
  loads: List<DrawnLoad>,
  minutes: Minutes,
) {
  var room = drawn_room(dryers, loads)
  told = room.outlook(at(0), minutes).map(it => (it.ahead, it.turn))
  room.wet.push(wet("", minutes, 1, may_move: false))
  turns = room.turns()
  expect told == turns.find_where(turn => turn.load.id == "").map(i => (Int(i), turns[i]))
}

// Dryer A's load has finished, and B's will at minute 25. Ann is due to have A at minute 10.
test "the answer is only Probably if a wash ahead would take your dryer when an owner stays away" {
  (in_a, expected) =
    each((Handover.anyone_may_empty, Verdict.yes), (Handover.owner_must_empty, Verdict.probably))
  dryers: List<Slot> = [slot("A", -5, in_a), slot("B", 25, :anyone_may_empty)]
  outlook = Room { ..busy_room(), dryers, wet: [wet("ann", 10, 45)] }.outlook(at(0), 30)
  expect outlook?.dryer == "B" and outlook?.verdict == expected
}

test "a Yes comes true even if no owner ever comes" (
  dryers: List<DrawnDryer>,
  loads: List<DrawnLoad>,
) {
  room = drawn_room(dryers, loads)
  for minutes in 1..=240 by 7 {
    if room.outlook(at(0), minutes)?.verdict != :yes { continue }
    expect start_if_owners_stay_away(room, at(minutes)).map(minute_of) == minutes
  }
}

test "the answer goes by the minute on the clock" {
  (late_by, expected) = each((59s, Verdict.yes), (60s, Verdict.not_in_time))
  dryer = Slot { ..slot("A", handover: :anyone_may_empty), free_at: at(30) + late_by }
  expect Room { ..busy_room(), dryers: [dryer], wet: [] }.outlook(at(0), 30)?.verdict == expected
}
