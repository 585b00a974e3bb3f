// Whatever the page promises, with no word of emptying, has to come true if no owner ever comes.
import ../../share/forecast { at, minute_of, slot }
import ../../share/room { DrawnDryer, DrawnLoad, drawn_room, start_if_owners_stay_away }

test "advice that doesn't mention owners needs none" (
  dryers: List<DrawnDryer>,
  loads: List<DrawnLoad>,
) {
  room = drawn_room(dryers, loads)
  for minutes in 1..=60 by 7 {
    outlook = room.outlook(at(0), minutes) else return
    wash = NextWash { washer: slot("washer"), starts: at(0), minutes }
    if dryer_advice(room, wash, outlook).contains("owner") { continue }
    advised = room.start_with_no_wait(at(0), minutes) else panic("a dryer works")
    washed_at = advised + 1m * minutes
    expect start_if_owners_stay_away(room, washed_at).map(minute_of) == minute_of(washed_at)
  }
}

test "a turn that doesn't mention emptying needs no owner" (
  dryers: List<DrawnDryer>,
  loads: List<DrawnLoad>,
) {
  room = drawn_room(dryers, loads)
  for minutes in 1..=60 by 7 {
    turn = room.outlook(at(0), minutes)?.turn else return
    if turn_in_words(room, turn).contains("emptied") { continue }
    expect start_if_owners_stay_away(room, at(minutes)) == turn.starts
  }
}
