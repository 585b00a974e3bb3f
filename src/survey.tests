import server/scenarios { TestClient, wait }
import ./loads { as_seen, load_seen_by, start_load }
import ./machines { furnished }
import ./main { play }
import ./people { resident }
import ./board

with scenarios

fn minutes_away(moment: Moment, room: Room) -> Int { (moment - room.now).round_up(1m) / 1m }

// Each load in line for a dryer, with how many minutes away its turn is.
fn line(viewer: TestClient) -> List<Text> {
  room = viewer.send(Server.board.current()).room
  room.turns().map(turn => {
    owner = load_seen_by(viewer, turn.load.id).owner
    "{owner}: {room.dryers[turn.dryer].name} in {minutes_away(turn.starts, room)}"
  })
}

fn next_washer(viewer: TestClient) -> Text? {
  room = viewer.send(Server.board.current()).room
  room.next_wash.map(wash => "{wash.washer.name} in {minutes_away(wash.starts, room)}")
}

test "the line has the washes that want a dryer, and skips broken machines" {
  play(() => {
    (room, ann, bo) = (furnished(), resident("Ann"), resident("Bo"))
    _ = start_load(ann, room.washers[0], 30)
    _ = start_load(bo, room.washers[1], 10, dry_minutes: 50)
    _ = start_load(bo, room.washers[2], 5, dry_minutes: none)
    _ = start_load(ann, room.dryers[0], 40)
    expect line(ann) == ["Bo: Dryer 2 in 10", "Ann: Dryer 1 in 40"]

    room.admin.send(Server.machines.mark_out_of_order(room.dryers[1], ""))
    expect line(ann) == ["Bo: Dryer 1 in 40", "Ann: Dryer 1 in 90"]
    room.admin.send(Server.machines.mark_out_of_order(room.washers[1], ""))
    expect line(ann) == ["Ann: Dryer 1 in 40"]
  })
}

test "a wash that finished before its washer broke is still in line" {
  play(() => {
    (room, ann) = (furnished(), resident("Ann"))
    _ = start_load(ann, room.washers[0], 1)
    wait(2m)
    room.admin.send(Server.machines.mark_out_of_order(room.washers[0], ""))
    expect line(ann) == ["Ann: Dryer 1 in 0"]
  })
}

test "a wet load that's set aside keeps its place in line for three hours" {
  play(() => {
    (room, ann) = (furnished(), resident("Ann"))
    id = start_load(ann, room.washers[0], 30)
    ann.send(Server.loads.set_aside(as_seen(ann, id), "In my basket"))
    expect line(ann) == ["Ann: Dryer 1 in 0"]
    wait(179m)
    expect line(ann) == ["Ann: Dryer 1 in 0"]
    wait(1m)
    expect line(ann).is_empty() and load_seen_by(ann, id).stage is :set_aside
  })
}

test "the next wash is in the working washer that's free first" {
  play(() => {
    (room, ann) = (furnished(), resident("Ann"))
    room.admin.send(Server.machines.mark_out_of_order(room.washers[0], ""))
    _ = start_load(ann, room.washers[1], 30)
    expect next_washer(ann) == "Washer 3 in 0"
    _ = start_load(ann, room.washers[2], 40)
    expect next_washer(ann) == "Washer 2 in 30"
    for id in room.washers { room.admin.send(Server.machines.mark_out_of_order(id, "")) }
    expect next_washer(ann) is none
  })
}

test "washes that finish at the same moment go in the order that they were checked in" {
  play(() => {
    (room, ann) = (furnished(washers: 12), resident("Ann"))
    ids = room.washers.reversed().map(washer => start_load(ann, washer, 30))

    // Each request takes a moment, so the tie is made here.
    var tied = ann.send(Server.board.current()).room
    for edit load in tied.wet { load.washed_at = Moment.epoch() }
    expect tied.turns().map(turn => turn.load.id) == ids
  })
}
