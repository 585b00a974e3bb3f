// These scenes call the server directly. scenes/held_dryers.tests has what the page shows of holds.
import calls { Edit, Seen }
import server/saved_state
import server/scenarios { TestClient, checkpoint, kill, last_as_reply, start, wait }
import ./board
import ./helpers {
  Morning, as_seen, collect, correct, furnished, hold_as_seen, load_seen_by, mix_up, morning,
  morning_at_9_42, pass_for, race, resident, set_aside, start_load, terms, told,
}
import ./loads
import ./machines { Details }
import ./main { play }
import ./state { Cycle }

with scenarios

fn clock(moment: Moment) -> Text { "{moment}"[11..16] }

// Each load in line, with its dryer, and either when its hold ends or when its turn is.
fn line(viewer: TestClient) -> List<Text> {
  shown = viewer.send(Server.board.current())
  shown.room.turns().map(turn => {
    load = shown.loads.first_where(it => it.id == turn.load.id) else panic("it's on the board")
    dryer = shown.room.dryers[turn.dryer].name
    hold = load.hold else return "{load.owner}: {dryer} at {clock(turn.starts)}"
    "{load.owner}: {dryer} held until {clock(hold.ends)}"
  })
}

fn missed(viewer: TestClient) -> List<Text> {
  viewer.send(Server.board.current()).loads.filter(it => it.has_missed_turn).map(it => it.owner)
}

fn move_in(mover: TestClient, load_id: Str, dryer_id: Str) {
  mover.send(Server.loads.dry(as_seen(mover, load_id), dryer_id, 45))
}

const is_held = "Dryer 1 is held for your load for 10 minutes."

const has_missed =
  "Your load missed its turn for a dryer, and has left the line. You can rejoin it."

const held_for_ann = "Dryer 1 is held for Ann's load."

test "an emptied dryer is held for the first finished wash, whose owner is told and mailed once" {
  play(() => {
    day = morning()
    wait(41m)
    expect line(day.bo) == ["Ann: Dryer 1 at 09:41", "Bo: Dryer 1 at 10:26"]
    wait(1m)
    since = checkpoint()
    day.collect_cys()
    expect line(day.bo) == ["Ann: Dryer 1 held until 09:52", "Bo: Dryer 1 at 10:27"]

    wait(9m)
    expect since.outgoing_calls("MAIL ann@example.com").size == 1
    expect last_as_reply(since.outgoing_calls("MAIL ann@example.com")).contains(is_held)
    move_in(day.ann, day.anns, day.dryers[0])
    wait(20m)
    expect told(day.ann) == [is_held, "Your load in Washer 1 has finished."]
    expect missed(day.bo).is_empty() and line(day.bo) == ["Bo: Dryer 1 at 10:36"]
  })
}

test "a held dryer takes no other load, even the superintendent's or its owner's" {
  play(() => {
    day = morning_at_9_42()
    other = start_load(day.ann, day.washers[2], 1)
    wait(1m)
    for person in [day.ann, day.bo, day.admin] {
      expect start_load(person, day.dryers[0], 45) fails e and e.message == held_for_ann
    }

    for (mover, id) in [(day.bo, day.bos), (day.admin, day.bos), (day.ann, other)] {
      expect move_in(mover, id, day.dryers[0]) fails e and e.message == held_for_ann
    }

    expect move_in(day.bo, day.anns, day.dryers[0]) fails e and e.kind is :forbidden
    move_in(day.admin, day.anns, day.dryers[0])
  })
}

test "if nobody comes, each wash misses its turn, and a restart makes no difference" {
  play(() => {
    day = morning_at_9_42()
    wait(3m)
    if each(false, true) {
      kill()
      start([])
    }

    wait(7m - 2s)
    expect missed(day.cy).is_empty()
    wait(3s)
    expect missed(day.cy) == ["Ann"] and line(day.cy) == ["Bo: Dryer 1 held until 10:02"]
    expect told(day.ann)[..2] == [has_missed, is_held] and told(day.bo)[0] == is_held
    expect move_in(day.ann, day.anns, day.dryers[0]) fails e
      and e.message == "Dryer 1 is held for Bo's load."

    wait(10m)
    expect missed(day.cy) == ["Ann", "Bo"] and line(day.cy).is_empty()
    move_in(day.ann, day.anns, day.dryers[0])
    expect missed(day.cy) == ["Bo"] and told(day.ann).size == 3
  })
}

test "a hold that begins late, after an outage, still gets ten minutes" {
  play(() => {
    day = morning_at_9_42()
    kill()
    wait(48m)
    start([])
    expect missed(day.cy) == ["Ann"] and line(day.cy) == ["Bo: Dryer 1 held until 10:40"]
  })
}

test "an owner passes and rejoins, which takes nobody's hold" {
  play(() => {
    day = morning_at_9_42()
    wait(2m)
    expect pass_for(day.bo, day.anns) fails e and e.kind is :forbidden
    pass_for(day.ann, day.anns)
    expect missed(day.cy) == ["Ann"] and line(day.cy) == ["Bo: Dryer 1 held until 09:54"]
    expect told(day.ann)[0] == is_held

    wait(1m)
    expect day.admin.send(Server.holds.rejoin(day.anns)) fails e and e.kind is :forbidden
    day.ann.send(Server.holds.rejoin(day.anns))
    expect line(day.cy) == ["Bo: Dryer 1 held until 09:54", "Ann: Dryer 1 at 10:30"]
    expect missed(day.cy).is_empty()

    wait(9m + 1s)
    expect missed(day.cy) == ["Bo"] and line(day.cy) == ["Ann: Dryer 1 held until 10:04"]
  })
}

test "an owner is told if the superintendent passes, and running the wash again puts it back" {
  play(() => {
    day = morning_at_9_42()
    pass_for(day.admin, day.anns)
    expect told(day.ann)[..2] == ["Superintendent passed for you. {has_missed}", is_held]
    day.ann.send(Server.loads.retime(as_seen(day.ann, day.anns), 5))
    expect line(day.cy) == ["Bo: Dryer 1 held until 09:52", "Ann: Dryer 1 at 10:27"]
    expect missed(day.cy).is_empty()
  })
}

test "a wash that rejoins goes ahead of one that finished later and is still waiting" {
  play(() => {
    day = morning_at_9_42()
    _ = start_load(day.cy, day.washers[2], 1)
    pass_for(day.ann, day.anns)
    wait(2m)
    day.ann.send(Server.holds.rejoin(day.anns))
    pass_for(day.bo, day.bos)
    expect line(day.cy) == ["Ann: Dryer 1 held until 09:54", "Cy: Dryer 1 at 10:29"]
  })
}

test "a screen that shows an old hold can't give up a new one" {
  play(() => {
    day = morning_at_9_42()
    passing = Server.holds.pass(hold_as_seen(day.admin, day.anns))
    wait(21m)
    expect day.admin.send(passing) fails e and e.message == "No dryer is being held for that load."
    day.ann.send(Server.holds.rejoin(day.anns))
    expect day.admin.send(passing) fails e and e.message.starts_with("That hold has ended")
    expect line(day.cy) == ["Ann: Dryer 1 held until 10:13"]
  })
}

test "rejoining doesn't renew a set-aside wash's three hours, and is refused after them" {
  play(() => {
    day = morning_at_9_42()
    rejoining = Server.holds.rejoin(day.anns)
    expect day.ann.send(rejoining) fails e and e.message == "That load hasn't missed a turn."
    set_aside(day.ann, day.anns)
    pass_for(day.ann, day.anns)
    move_in(day.bo, day.bos, day.dryers[0])
    wait(179m)
    if each(false, true) {
      day.ann.send(rejoining)
      expect day.ann.send(Server.board.current()).room.wet.size == 1
      wait(1m)
    } else {
      wait(1m)
      expect day.ann.send(rejoining) fails e
        and e.message == "That load no longer has a place in line."
    }

    expect day.ann.send(Server.board.current()).room.wet.is_empty()
  })
}

test "a wash whose dryer is marked out of order or removed keeps its place, and is told" {
  play(() => {
    day = morning_at_9_42()
    details = Details { name: "Dryer 1", usual_minutes: 45 }
    fate = each("marked out of order", "removed")
    wait(3m)
    if fate == "removed" {
      day.admin.send(Server.machines.remove(day.dryers[0], Seen.of(details)))
    } else {
      day.admin.send(Server.machines.mark_out_of_order(day.dryers[0], ""))
    }

    wait(15m)
    expect told(day.ann)[0]
      == "Dryer 1 was {fate}, so your hold has ended. Your load keeps its place in line."
    expect missed(day.cy).is_empty() and load_seen_by(day.cy, day.anns).hold is none
    if fate == "removed" {
      _ = day.admin.send(Server.machines.add(:dryer, details))
    } else {
      day.admin.send(Server.machines.mark_working(day.dryers[0]))
    }

    expect line(day.cy) == ["Ann: Dryer 1 held until 10:10", "Bo: Dryer 1 at 10:45"]
  })
}

test "a hold outlasts setting its load aside, and ends if that leaves the line or is run again" {
  play(() => {
    day = morning_at_9_42()
    wait(2m)
    seen = as_seen(day.ann, day.anns)
    bos_hold: Text = "Bo: Dryer 1 held until 09:54"
    match each("set aside", "collect", "hang", "run again") {
      "set aside" => {
        day.ann.send(Server.loads.set_aside(seen, "Basket"))
        expect line(day.cy) == ["Ann: Dryer 1 held until 09:52", "Bo: Dryer 1 at 10:29"]
      }
      "collect" => {
        day.ann.send(Server.loads.collect(seen))
        expect line(day.cy) == [bos_hold]
      }
      "hang" => {
        hanging = Edit.of(terms(), terms(dry_minutes: none))
        _ = day.ann.send(Server.loads.change_terms(day.anns, hanging))
        expect line(day.cy) == [bos_hold]
      }
      else => {
        day.ann.send(Server.loads.retime(seen, 20))
        expect line(day.cy) == [bos_hold, "Ann: Dryer 1 at 10:29"]
      }
    }

    expect missed(day.cy).is_empty() and told(day.ann)[0] == is_held
  })
}

test "correcting its washer keeps a wash's hold, or its missed turn, and tells nobody" {
  play(() => {
    day = morning_at_9_42()
    (minutes, expected_line, expected_missed) =
      each((2, "Ann: Dryer 1 held until 09:52", ""), (12, "Bo: Dryer 1 held until 10:02", "Ann"))
    wait(1m * minutes)
    notices_before = (told(day.ann), told(day.bo))
    correct(day.ann, day.anns, day.washers[2])
    expect line(day.cy)[0] == expected_line and missed(day.cy).join("") == expected_missed
    expect (told(day.ann), told(day.bo)) == notices_before
  })
}

test "a hold ends with no missed turn when a set-aside wash's three hours are up" {
  play(() => {
    day = morning()
    day.leave_anns_aside(after: 30m, left: 5m)
    day.collect_cys()
    expect line(day.cy)[0] == "Ann: Dryer 1 held until 12:30"
    (outage, until) = each((false, "12:40"), (true, "12:55"))
    if outage {
      kill()
      wait(20m)
      start([])
    } else {
      wait(5m + 1s)
    }

    expect line(day.cy) == ["Bo: Dryer 1 held until {until}"] and missed(day.cy).is_empty()
  })
}

// Cy has just collected, with `left` to go of the three hours of the wash that Ann set aside at
// 9:30.
fn morning_cut_short(left: Duration) -> Morning {
  day = morning(bos_minutes: none)
  day.leave_anns_aside(after: 30m, left: left)
  day.collect_cys()
  day
}

test "a hold that will be cut short is announced with its real minutes, rounded up" {
  play(() => {
    (left, length) =
      each((20s, "1 minute"), (61s, "2 minutes"), (9m, "9 minutes"), (11m, "10 minutes"))
    expect told(morning_cut_short(left).ann)[0] == "Dryer 1 is held for your load for {length}."
  })
}

test "a screen that shows an old hold can't give up a new one that's cut short at the same time" {
  play(() => {
    day = morning_cut_short(4m)
    passing = Server.holds.pass(hold_as_seen(day.admin, day.anns))
    pass_for(day.ann, day.anns)
    wait(1m)
    day.ann.send(Server.holds.rejoin(day.anns))
    expect day.admin.send(passing) fails e and e.message.starts_with("That hold has ended")
    expect line(day.cy) == ["Ann: Dryer 1 held until 12:30"]
  })
}

test "the first empty dryer is held once a wash ends, which may still go in another" {
  play(() => {
    (room, ann, bo) = (furnished(), resident("Ann"), resident("Bo"))
    id = start_load(ann, room.washers[0], 30, may_move: true)
    wait(29m)
    expect line(bo) == ["Ann: Dryer 1 at 09:30"]
    wait(1m + 1s)
    expect line(bo) == ["Ann: Dryer 1 held until 09:40"]
    expect told(ann) == [is_held, "Your load in Washer 1 has finished."]

    wait(2m)
    move_in(bo, id, room.dryers[1])
    _ = start_load(bo, room.dryers[0], 45)
    expect missed(bo).is_empty()
  })
}

test "the first dryer is the one that's first on the board, and not the oldest" {
  play(() => {
    (room, ann) = (furnished(dryers: 0), resident("Ann"))
    names: List<Text> = ["Dryer 10", "Dryer 9"]
    for name in names {
      _ = room.admin.send(Server.machines.add(:dryer, Details { name, usual_minutes: 45 }))
    }

    _ = start_load(ann, room.washers[0], 1)
    wait(2m)
    expect line(ann) == ["Ann: Dryer 9 held until 09:11"]
  })
}

test "a later wash that races for a dryer as it's emptied is refused in either order" {
  play(() => {
    day = morning()
    wait(42m)
    moving = Server.loads.dry(as_seen(day.bo, day.bos), day.dryers[0], 45)
    collecting = Server.loads.collect(as_seen(day.cy, day.cys))
    statuses = race(day.bo, moving, day.cy, collecting)
    expect statuses == [400, 200] and line(day.cy)[0] == "Ann: Dryer 1 held until 09:52"
  })
}

test "a move that races with a pass either takes the dryer, or leaves it held for the next" {
  play(() => {
    day = morning_at_9_42()
    moving = Server.loads.dry(as_seen(day.ann, day.anns), day.dryers[0], 45)
    passing = Server.holds.pass(hold_as_seen(day.admin, day.anns))
    statuses = race(day.ann, moving, day.admin, passing)
    if load_seen_by(day.cy, day.anns).place == "Dryer 1" {
      expect statuses == [200, 400] and missed(day.cy).is_empty()
      expect line(day.cy) == ["Bo: Dryer 1 at 10:27"]
    } else {
      expect statuses == [400, 200] and missed(day.cy) == ["Ann"]
      expect line(day.cy) == ["Bo: Dryer 1 held until 09:52"]
    }
  })
}

test "a check-in that races with a wash's timer only gets the dryer before that wash ends" {
  play(() => {
    (room, ann, bo) = (furnished(dryers: 1), resident("Ann"), resident("Bo"))
    id = start_load(ann, room.washers[0], 1)
    shown = ann.send(Server.board.current())
    wait(shown.loads[0].ends - shown.now + 1ms * (each(0..8) - 4))
    reply =
      simulate(only: [], () => bo.post_call(Server.loads.check_in(room.dryers[0], 9, terms())))
    wait(1s)
    match ann.send(Server.board.current()).loads {
      [wash, drying] => expect drying.started < wash.ends and wash.hold is none
      else => expect reply.contains(held_for_ann) and load_seen_by(ann, id).hold is not none
    }
  })
}

// Rows like these, with no timer to ring, are what a release that had no holds leaves.
test "of washes that finished together, the first to be checked in gets the hold" {
  var db = State {}, tx = saved_state.fake_tx("", Moment.epoch() + 24h, 0)
  db.machines.insert("dryer", Machine { name: "Dryer 1", kind: :dryer, usual_minutes: 45 })
  for (id, minutes) in [("1", 31), ("2", 30), ("3", 30)] {
    cycle = Cycle(:washer, Moment.epoch(), minutes)
    db.loads.insert(id, Load { owner_id: "ann", terms: terms(), cycle, place: :machine(id) })
  }

  settle(edit db, edit tx)
  expect db.holds.all().keys() == ["2"] and db.holds.get("2")?.until == tx.now + 10m
}

// ## A held dryer that's really full

const has_moved = "Your hold has moved from Dryer 2 to Dryer 1. It ends at the same time."

test "a correction to a held dryer moves the hold, which keeps its end through a restart" {
  play(() => {
    day = mix_up()
    wait(33m)
    correct(day.cy, day.cys, day.dryers[1])
    wait(2m)
    if each(false, true) {
      kill()
      start([])
    }

    expect line(day.cy) == ["Ann: Dryer 1 held until 09:40", "Bo: Dryer 2 at 10:00"]
    expect told(day.ann) == [
      has_moved,
      "Dryer 2 is held for your load for 10 minutes.",
      "Your load in Washer 1 has finished.",
    ]
    expect told(day.bo) == ["Your load in Washer 2 has finished."] and told(day.cy).is_empty()

    wait(5m - 2s)
    expect missed(day.cy).is_empty()
    wait(3s)
    expect missed(day.cy) == ["Ann"] and line(day.cy) == ["Bo: Dryer 1 held until 09:50"]
  })
}

test "of a move and a correction that race for a held dryer, just one succeeds" {
  play(() => {
    day = mix_up()
    wait(33m)
    moving = Server.loads.dry(as_seen(day.ann, day.anns), day.dryers[1], 45)
    correcting = Server.loads.correct_machine(as_seen(day.cy, day.cys), day.dryers[1])
    delay = each(-1s, 0s, 1s)
    statuses = race(day.ann, moving, day.cy, correcting, delay: delay)
    places = [day.anns, day.cys].map(id => load_seen_by(day.bo, id).place)
    if statuses == [200, 400] {
      expect delay <= 0s and places == ["Dryer 2", "Dryer 1"]
    } else {
      expect delay >= 0s and statuses == [400, 200] and places == ["Washer 1", "Dryer 2"]
      expect line(day.bo)[0] == "Ann: Dryer 1 held until 09:40"
    }
  })
}

test "a hold that moves keeps its place ahead of a wash that has rejoined" {
  play(() => {
    day = mix_up()
    wait(32m)
    pass_for(day.ann, day.anns)
    day.ann.send(Server.holds.rejoin(day.anns))
    wait(1m)
    correct(day.cy, day.cys, day.dryers[1])
    expect line(day.cy) == ["Bo: Dryer 1 held until 09:42", "Ann: Dryer 2 at 10:00"]
  })
}

test "a hold that will be cut short still is once it has moved, and is told even to its mover" {
  play(() => {
    (room, ann) = (furnished(), resident("Ann"))
    ids = room.dryers.map(dryer => start_load(ann, dryer, 240))
    set_aside(ann, start_load(ann, room.washers[0], 30))
    wait(176m)
    collect(ann, ids[1])
    correct(ann, ids[0], room.dryers[1])
    expect line(ann) == ["Ann: Dryer 1 held until 12:00"] and told(ann)[0] == has_moved
  })
}

test "a correction is accepted just as a hold begins or runs out, before its timer has rung" {
  play(() => {
    day = mix_up()
    _ = start_load(day.cy, day.washers[2], 30)
    correcting = Server.loads.correct_machine(as_seen(day.cy, day.cys), day.dryers[1])
    (minutes, expected) =
      each((0, "Ann: Dryer 1 held until 09:40"), (10, "Cy: Dryer 1 held until 09:50"))
    shown = day.bo.send(Server.board.current())
    wait(shown.loads[0].ends + 1m * minutes - shown.now + 1ms * (each(0..8) - 4))
    day.cy.send(correcting)
    wait(1s)
    expect line(day.bo)[0] == expected
  })
}

test "a screen that shows a hold on its first dryer can't give it up, and says that it has moved" {
  play(() => {
    day = mix_up()
    wait(33m)
    passing = Server.holds.pass(hold_as_seen(day.ann, day.anns))
    correct(day.cy, day.cys, day.dryers[1])
    expect day.ann.send(passing) fails e
      and e.message == "That hold has moved to another dryer. Have another look."
    pass_for(day.ann, day.anns)
    expect line(day.cy) == ["Bo: Dryer 1 held until 09:43"]
  })
}
