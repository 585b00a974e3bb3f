import ../forecast { at, minute_of, slot, wet }

test "the time to start allows for a wash that gets ahead meanwhile" {
  expect busy_room().start_with_no_wait(at(0), 30).map(minute_of) == 60
}

test "the advice skips a minute in whose last moment another wash gets ahead" {
  (washed_at, expected) = each((at(46) - 1us, 60), (at(46), 15))
  ahead = WetLoad { ..wet("ann", 0, 45), washed_at }
  room = Room { ..busy_room(), now: at(5) + each(0s, 35s), dryers: [slot("A", 45)], wet: [ahead] }
  expect room.start_with_no_wait(room.now, 30) == at(expected)
}

test "a wash that's started when advised doesn't wait, and a minute sooner it does" (
  loads: List<(i8, Minutes)>,
  minutes: Minutes,
) {
  room = Room {
    ..busy_room(),
    dryers: [slot("A", 20), slot("B", 50)],
    wet: loads.map(((washed_at, dry_minutes)) => wet("load", washed_at, dry_minutes)),
  }

  advised = room.start_with_no_wait(at(0), minutes) else panic("the dryers work")
  expect room.outlook(advised, minutes)?.wait == 0m
  expect advised == at(0) or room.outlook(advised - 1m, minutes)?.wait != 0m
}
