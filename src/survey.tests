import calls { Edit }
import server/scenarios { TestClient, wait }
import ../share/laundry { LoadAction }
import ./board
import ./helpers {
  as_seen, collect, furnished, load_seen_by, resident, set_aside, start_load, terms,
}
import ./loads
import ./machines
import ./main { play }

with scenarios

fn minutes_away(moment: Moment, room: Room) -> Int { (moment - room.now).round_up(1m) / 1m }

// Each load in line for a dryer, with how many minutes away its turn is.
fn minutes_to_turns(viewer: TestClient) -> List<Text> {
  room = viewer.send(Server.board.current()).room
  room.turns().map(turn => {
    owner = load_seen_by(viewer, turn.load.id).owner
    "{owner}: {room.dryers[turn.dryer].name} in {minutes_away(turn.starts, room)}"
  })
}

fn next_washer(viewer: TestClient) -> Text? {
  room = viewer.send(Server.board.current()).room
  room.next_wash.map(wash => "{wash.washer.name} in {minutes_away(wash.starts, room)}")
}

test "the line has the washes that want a dryer, and skips broken machines" {
  play(() => {
    (room, ann, bo) = (furnished(), resident("Ann"), resident("Bo"))
    _ = start_load(ann, room.washers[0], 30)
    _ = start_load(bo, room.washers[1], 10, dry_minutes: 50)
    _ = start_load(bo, room.washers[2], 5, dry_minutes: none)
    _ = start_load(ann, room.dryers[0], 40)
    expect minutes_to_turns(ann) == ["Bo: Dryer 2 in 10", "Ann: Dryer 1 in 40"]

    room.admin.send(Server.machines.mark_out_of_order(room.dryers[1], ""))
    expect minutes_to_turns(ann) == ["Bo: Dryer 1 in 40", "Ann: Dryer 1 in 90"]
    room.admin.send(Server.machines.mark_out_of_order(room.washers[1], ""))
    expect minutes_to_turns(ann) == ["Ann: Dryer 1 in 40"]
  })
}

test "a wash that finished before its washer broke is still in line" {
  play(() => {
    (room, ann) = (furnished(), resident("Ann"))
    _ = start_load(ann, room.washers[0], 1)
    wait(2m)
    room.admin.send(Server.machines.mark_out_of_order(room.washers[0], ""))
    expect minutes_to_turns(ann) == ["Ann: Dryer 1 in 0"]
  })
}

test "a wet load that's set aside keeps its place in line for three hours" {
  play(() => {
    (room, ann) = (furnished(dryers: 1), resident("Ann"))
    _ = start_load(ann, room.dryers[0], 1, may_move: true)  // so that its turn never comes
    id = start_load(ann, room.washers[0], 30)
    set_aside(ann, id, "In my basket")
    expect minutes_to_turns(ann) == ["Ann: Dryer 1 in 1"]
    wait(179m)
    expect minutes_to_turns(ann) == ["Ann: Dryer 1 in 0"]
    wait(1m)
    expect minutes_to_turns(ann).is_empty() and load_seen_by(ann, id).stage is :set_aside
  })
}

test "the next wash is in the working washer that's free first" {
  play(() => {
    (room, ann) = (furnished(), resident("Ann"))
    room.admin.send(Server.machines.mark_out_of_order(room.washers[0], ""))
    _ = start_load(ann, room.washers[1], 30)
    expect next_washer(ann) == "Washer 3 in 0"
    _ = start_load(ann, room.washers[2], 40)
    expect next_washer(ann) == "Washer 2 in 30"
    for id in room.washers { room.admin.send(Server.machines.mark_out_of_order(id, "")) }
    expect next_washer(ann) is none
  })
}

test "washes that finish at the same moment go in the order that they were checked in" {
  play(() => {
    (room, ann) = (furnished(washers: 12), resident("Ann"))
    ids = room.washers.reversed().map(washer => start_load(ann, washer, 30))

    // Each request takes a moment, so the tie is made here.
    var tied = ann.send(Server.board.current()).room
    for edit load in tied.wet { load.washed_at = Moment.epoch() }
    expect tied.turns().map(turn => turn.load.id) == ids
  })
}

fn is_blocked(viewer: TestClient, machine_id: Str) -> Bool {
  viewer.send(Server.board.current()).room.is_blocked(machine_id)
}

test "a machine is blocked from an hour after its time is up, until anything is done to its load" {
  play(() => {
    (room, ann) = (furnished(dryers: 1), resident("Ann"))
    drying = start_load(ann, room.dryers[0], 1, may_move: true)  // so that its turn doesn't come
    id = start_load(ann, room.washers[0], 30)
    wait(90m - 1s)
    expect not is_blocked(ann, room.washers[0])
    wait(1s)
    expect is_blocked(ann, room.washers[0]) and minutes_to_turns(ann) == ["Ann: Dryer 1 in 0"]

    collect(ann, drying)
    seen = as_seen(ann, id)
    match LoadAction.all[each(0..LoadAction.all.size)] {
      :collect => ann.send(Server.loads.collect(seen))
      :set_aside => ann.send(Server.loads.set_aside(seen, "Basket"))
      :dry => ann.send(Server.loads.dry(seen, room.dryers[0], 45))
      :retime => ann.send(Server.loads.retime(seen, 5))
      :change_terms =>
        _ = ann.send(Server.loads.change_terms(id, Edit.of(terms(), terms(may_move: true))))
      :correct_machine => ann.send(Server.loads.correct_machine(seen, room.washers[1]))
    }

    expect not is_blocked(ann, room.washers[0])
  })
}

test "a stopped load blocks its machine despite permission, from when it would have ended" {
  play(() => {
    (room, ann) = (furnished(), resident("Ann"))
    for dryer in room.dryers { _ = start_load(ann, dryer, 45, may_move: true) }
    room.admin.send(Server.machines.mark_out_of_order(room.dryers[0], ""))
    room.admin.send(Server.machines.mark_working(room.dryers[0]))
    wait(104m)
    expect not is_blocked(ann, room.dryers[0])
    wait(1m)
    expect is_blocked(ann, room.dryers[0]) and not is_blocked(ann, room.dryers[1])
  })
}
