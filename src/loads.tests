// These scenes call the server directly, as anyone could.
import tasks
import server/scenarios { TestClient, anonymous }
import ./account { joined }
import ./board { ShownLoad }
import ./machines { Details, furnished }
import ./main { play }
import ./people { resident }

with scenarios

pub fn terms(may_move: Bool = false, dry_minutes: Minutes? = 45) -> Terms {
  Terms { may_move, dry_minutes, note: "" }
}

// Checks a load in, and returns its id.
pub fn start_load(
  owner: TestClient,
  machine_id: Str,
  minutes: Minutes,
  may_move: Bool = false,
  dry_minutes: Minutes? = 45,
) -> Text {
  owner.send(Server.loads.check_in(machine_id, minutes, terms(may_move, dry_minutes)))
}

pub fn loads_seen_by(viewer: TestClient) -> List<ShownLoad> {
  viewer.send(Server.board.current()).loads
}

test "of four residents who claim a machine together, exactly one gets it" {
  play(() => {
    (room, rivals) = (furnished(), ["Ann", "Bo", "Cy", "Di"].map(name => resident(name)))
    claiming = Server.loads.check_in(room.washers[0], 30, terms())
    simulate(only: [], () => {
      replies = tasks.map_index(rivals.size, i => rivals[i].post_call(claiming))
      expect replies.count(reply => reply.status() == 200) == 1
      expect replies.count(reply => reply.contains("Washer 1 already has a load in it.")) == 3
    })

    expect loads_seen_by(room.admin).size == 1
  })
}

test "a load is checked in once, even if the server crashes or its disk fails" {
  play(() => {
    (room, ann) = (furnished(), resident("Ann"))
    same_call = ann.with_header("idempotency-key", "first-load")
    checking_in = Server.loads.check_in(room.washers[0], 30, terms())
    _ = simulate(() => same_call.post_call(checking_in))
    id = same_call.send(checking_in)
    expect loads_seen_by(ann).map(load => load.id) == [id]
  })
}

test "a finished load still holds its machine, which can't be removed" {
  play(() => {
    (room, ann) = (furnished(), resident("Ann"))
    _ = start_load(ann, room.washers[0], 30, may_move: true)
    scenarios.wait(31m)
    expect start_load(room.admin, room.washers[0], 30) fails e and e.message.contains("has a load")

    seen = calls.Seen.of(Details { name: "Washer 1", usual_minutes: 30 })
    expect room.admin.send(Server.machines.remove(room.washers[0], seen)) fails e
      and e.message == "Washer 1 has a load in it. Move that first."
  })
}

test "a machine takes no load while it's out of order, or if it isn't there" {
  play(() => {
    (room, ann) = (furnished(), resident("Ann"))
    room.admin.send(Server.machines.mark_out_of_order(room.dryers[0], ""))
    expect start_load(ann, room.dryers[0], 45) fails e and e.message == "Dryer 1 is out of order."
    expect start_load(ann, "nowhere", 45) fails e and e.message == "That machine has been removed."
    room.admin.send(Server.machines.mark_working(room.dryers[0]))
    _ = start_load(ann, room.dryers[0], 45)
  })
}

test "a stranger can't see the board or check a load in" {
  play(() => {
    (room, stranger) = (furnished(), joined("mal"))
    expect loads_seen_by(stranger) fails e and e.kind is :forbidden
    expect start_load(stranger, room.washers[0], 30) fails e and e.kind is :forbidden
    expect loads_seen_by(anonymous()) fails e and e.kind is :signed_out
    expect start_load(anonymous(), room.washers[0], 30) fails e and e.kind is :signed_out
  })
}
