// Whatever the page promises, with no word of emptying, has to come true if no owner ever comes.
import messages
import ../../share/forecast { Slot, at, minute_of, slot, wet }
import ../../share/room { DrawnDryer, DrawnLoad, drawn_room, start_if_owners_stay_away }

fn seconds_of(minute: Moment) -> List<Moment> {
  List.filled_by(60, seconds => minute.round_down(1m) + 1s * seconds)
}

test "advice that doesn't mention owners needs none" (
  dryers: List<DrawnDryer>,
  loads: List<DrawnLoad>,
) {
  room = drawn_room(dryers, loads)
  for minutes in 1..=60 by 7 {
    outlook = room.outlook(at(0), minutes) else return
    wash = NextWash { washer: slot("washer"), starts: at(0), minutes }
    if dryer_advice(room, wash, outlook).contains("owner") { continue }
    advised = room.start_with_no_wait(at(0), minutes) else panic("a dryer works")
    starts = if outlook.verdict is :not_in_time { seconds_of(advised) } else { [at(0)] }
    for start in starts {
      washed_at = start + 1m * minutes
      expect start_if_owners_stay_away(room, washed_at).map(minute_of) == minute_of(washed_at)
    }
  }
}

// Two dryers and a wash are done at around minute 30, in any order. The second dryer needs its
// owner, and there may be a third that doesn't.
test "the advice mentions owners just when some second of its minute hangs on one"
    with Intl = messages.English {} {
  (first, second) = (each(0s, 20s, 40s), each(0s, 20s, 40s))
  var dryers: List<Slot> = [
    Slot { ..slot("A", handover: :anyone_may_empty), free_at: at(30) + first },
    Slot { ..slot("B", handover: :owner_must_empty), free_at: at(30) + second },
  ]
  if each(false, true) { dryers.push(slot("C", 30, :anyone_may_empty)) }
  ahead = WetLoad { ..wet("ann", 0, 45), washed_at: at(30) + each(0s, 10s, 30s, 50s, 1m) }
  now = at(0) + each(5s, 55s)
  room = Room { now, next_wash: none, washers: [], dryers, wet: [ahead] }

  outlook = room.outlook(now, 10) else panic("a dryer works")
  words = dryer_advice(room, NextWash { washer: slot("washer"), starts: now, minutes: 10 }, outlook)
  verdicts = seconds_of(at(20)).map(start => room.outlook(start, 10)?.verdict)
  expect room.start_with_no_wait(now, 10).map(minute_of) == 20 and words.starts_with("Start at")
  expect words.contains("owners") == verdicts.any(verdict => verdict != :yes)
}

test "a turn that doesn't mention emptying needs no owner" (
  dryers: List<DrawnDryer>,
  loads: List<DrawnLoad>,
) {
  room = drawn_room(dryers, loads)
  for minutes in 1..=60 by 7 {
    turn = room.outlook(at(0), minutes)?.turn else return
    if turn_in_words(room, turn).contains("emptied") { continue }
    expect start_if_owners_stay_away(room, at(minutes)) == turn.starts
  }
}
