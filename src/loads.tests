// These scenes call the server directly, as anyone could.
import tasks
import server/scenarios { TestClient, anonymous }
import ../share/laundry { LoadAction }
import ./board { ShownLoad }
import ./helpers {
  TestRoom, as_seen, correct, furnished, joined, load_seen_by, loads_seen_by, race, resident,
  start_load, terms, told,
}
import ./machines { Details }
import ./main { play }

with scenarios

test "of four residents who claim a machine together, exactly one gets it" {
  play(() => {
    (room, rivals) = (furnished(), ["Ann", "Bo", "Cy", "Di"].map(name => resident(name)))
    claiming = Server.loads.check_in(room.washers[0], 30, terms())
    simulate(only: [], () => {
      replies = tasks.map_index(rivals.size, i => rivals[i].post_call(claiming))
      expect replies.count(reply => reply.status() == 200) == 1
      expect replies.count(reply => reply.contains("Washer 1 already has a load in it.")) == 3
    })

    expect loads_seen_by(room.admin).size == 1
  })
}

test "a load is checked in once, even if the server crashes or its disk fails" {
  play(() => {
    (room, ann) = (furnished(), resident("Ann"))
    same_call = ann.with_header("idempotency-key", "first-load")
    checking_in = Server.loads.check_in(room.washers[0], 30, terms())
    _ = simulate(() => same_call.post_call(checking_in))
    id = same_call.send(checking_in)
    expect loads_seen_by(ann).map(load => load.id) == [id]
  })
}

test "a finished load still holds its machine, which can't be removed" {
  play(() => {
    (room, ann) = (furnished(), resident("Ann"))
    _ = start_load(ann, room.washers[0], 30, may_move: true)
    scenarios.wait(31m)
    expect start_load(room.admin, room.washers[0], 30) fails e and e.message.contains("has a load")

    seen = Seen.of(Details { name: "Washer 1", usual_minutes: 30 })
    expect room.admin.send(Server.machines.remove(room.washers[0], seen)) fails e
      and e.message == "Washer 1 has a load in it. Move that first."
  })
}

test "a machine takes no load while it's out of order, or if it isn't there" {
  play(() => {
    (room, ann) = (furnished(), resident("Ann"))
    room.admin.send(Server.machines.mark_out_of_order(room.dryers[0], ""))
    expect start_load(ann, room.dryers[0], 45) fails e and e.message == "Dryer 1 is out of order."
    expect start_load(ann, "nowhere", 45) fails e and e.message == "That machine has been removed."
    room.admin.send(Server.machines.mark_working(room.dryers[0]))
    _ = start_load(ann, room.dryers[0], 45)
  })
}

test "a stranger can't see the board or check a load in" {
  play(() => {
    (room, stranger) = (furnished(), joined("mal"))
    expect loads_seen_by(stranger) fails e and e.kind is :forbidden
    expect start_load(stranger, room.washers[0], 30) fails e and e.kind is :forbidden
    expect loads_seen_by(anonymous()) fails e and e.kind is :signed_out
    expect start_load(anonymous(), room.washers[0], 30) fails e and e.kind is :signed_out
  })
}

fn attempt(caller: TestClient, action: LoadAction, load: ShownLoad, room: TestRoom) {
  seen = Seen.of(load.position)
  match action {
    :collect => caller.send(Server.loads.collect(seen))
    :set_aside => caller.send(Server.loads.set_aside(seen, "On the table"))
    :dry => caller.send(Server.loads.dry(seen, room.dryers[0], 45))
    :retime => caller.send(Server.loads.retime(seen, 5))
    :change_terms =>
      _ = caller.send(Server.loads.change_terms(load.id, Edit.of(load.terms, terms())))
    :correct_machine => caller.send(Server.loads.correct_machine(seen, room.washers[1]))
  }
}

table expected_actions(caller: Str, may_move: Bool, has_finished: Bool) -> Str {
  "owner"    | _    | _    => "collect set_aside dry retime change_terms correct_machine"
  "admin"    | _    | _    => "collect set_aside dry retime"
  "neighbor" | true | true => "set_aside dry"
  _          | _    | _    => ""
}

test "each person is offered just what they may do, and the server refuses the rest" {
  set_time_limit(2m)
  play(() => {
    (room, ann, bo, mal) = (furnished(), resident("Ann"), resident("Bo"), joined("mal"))
    (may_move, has_finished) = (each(false, true), each(false, true))
    id = start_load(ann, room.washers[0], 1, may_move: may_move)
    scenarios.wait(if has_finished { 60s } else { 58s })

    (who, caller) = each(("owner", ann), ("admin", room.admin), ("neighbor", bo), ("stranger", mal))
    expected = expected_actions(who, may_move, has_finished)
    if who != "stranger" {
      expect load_seen_by(caller, id).actions.map(it => it.name).join(" ") == expected
    }

    scenarios.wait(500ms)  // for its timer to ring, which begins a hold
    (action, load) = (LoadAction.all[each(0..LoadAction.all.size)], load_seen_by(room.admin, id))
    if expected.contains(action.name) {
      attempt(caller, action, load, room)
    } else {
      expect attempt(caller, action, load, room) fails e and e.kind is :forbidden
      expect load_seen_by(room.admin, id) == load
    }
  })
}

test "permission that's taken back stops a neighbor whose screen still shows it" {
  play(() => {
    (room, ann, bo) = (furnished(), resident("Ann"), resident("Bo"))
    id = start_load(ann, room.washers[0], 1, may_move: true)
    scenarios.wait(1m)
    seen = as_seen(bo, id)
    _ = ann.send(Server.loads.change_terms(id, Edit.of(terms(may_move: true), terms())))
    expect bo.send(Server.loads.set_aside(seen, "On the table")) fails e
      and e.message == "Its owner hasn't given permission to move that load."
  })
}

test "a load that has gone on to a dryer isn't cleared from a screen that shows it in a washer" {
  play(() => {
    (room, ann) = (furnished(), resident("Ann"))
    id = start_load(ann, room.washers[0], 30)
    seen = as_seen(room.admin, id)
    ann.send(Server.loads.dry(seen, room.dryers[0], 45))
    expect room.admin.send(Server.loads.collect(seen)) fails e and e.message == has_changed
    _ = start_load(ann, room.washers[0], 30)
  })
}

test "of two wet loads that race for one dryer, the loser stays in its washer" {
  play(() => {
    (room, owners) = (furnished(), [resident("Ann"), resident("Bo")])
    moves = [0, 1].map(i => {
      id = start_load(owners[i], room.washers[i], 30)
      Server.loads.dry(as_seen(owners[i], id), room.dryers[0], 45)
    })

    expect race(owners[0], moves[0], owners[1], moves[1]).sorted() == [200, 400]
    places = loads_seen_by(room.admin).map(load => load.place)
    expect places == ["Washer 1", "Dryer 1"] or places == ["Washer 2", "Dryer 1"]
  })
}

test "a check-in that races with its machine's removal leaves no load without a machine" {
  play(() => {
    (room, ann) = (furnished(washers: 1, dryers: 0), resident("Ann"))
    seen = Seen.of(Details { name: "Washer 1", usual_minutes: 30 })
    checking_in = Server.loads.check_in(room.washers[0], 30, terms())
    statuses = race(ann, checking_in, room.admin, Server.machines.remove(room.washers[0], seen))
    shown = ann.send(Server.board.current())
    expect shown.loads.size == shown.machines.size
    expect statuses == if shown.loads.is_empty() { [404, 200] } else { [200, 400] }
  })
}

test "of two neighbors who move one load together, one does, and its owner is told just that" {
  play(() => {
    (room, ann) = (furnished(washers: 1), resident("Ann"))
    (names, id) = (["Bo", "Cy"], start_load(ann, room.washers[0], 1, may_move: true))
    neighbors = names.map(name => resident(name))
    scenarios.wait(2m)
    seen = as_seen(ann, id)
    moves = room.dryers.map(dryer => Server.loads.dry(seen, dryer, 45))
    expect race(neighbors[0], moves[0], neighbors[1], moves[1]).sorted() == [200, 403]

    place = load_seen_by(ann, id).place
    mover = names[if place == "Dryer 1" { 0 } else { 1 }]
    expect told(ann) == [
      "{mover} moved your load to {place}, for 45 minutes.",
      "Dryer 1 is held for your load for 10 minutes.",
      "Your load in Washer 1 has finished.",
    ]
  })
}

test "a load is dried only in a dryer that works, and only if its owner wants that" {
  play(() => {
    (room, ann) = (furnished(), resident("Ann"))
    seen = as_seen(ann, start_load(ann, room.washers[0], 30, may_move: true, dry_minutes: none))
    room.admin.send(Server.machines.mark_out_of_order(room.dryers[1], ""))
    expect ann.send(Server.loads.dry(seen, room.dryers[1], 45)) fails e
      and e.message == "Dryer 2 is out of order."
    expect ann.send(Server.loads.dry(seen, room.washers[1], 45)) fails e
      and e.message == "Washer 2 isn't a dryer."
    expect room.admin.send(Server.loads.dry(seen, room.dryers[0], 45)) fails e
      and e.message == "Its owner doesn't want that load in a dryer."
  })
}

test "a new time corrects a run or begins another, but not in a machine that's out of order" {
  play(() => {
    (room, ann) = (furnished(), resident("Ann"))
    id = start_load(ann, room.dryers[0], 30)
    started = load_seen_by(ann, id).started
    scenarios.wait(1m)
    ann.send(Server.loads.retime(as_seen(ann, id), 1))
    expect load_seen_by(ann, id).started == started

    scenarios.wait(2m)
    ann.send(Server.loads.retime(as_seen(ann, id), 10))
    again = load_seen_by(ann, id)
    expect again.stage is :running and again.ends - again.started == 10m

    room.admin.send(Server.machines.mark_out_of_order(room.dryers[0], ""))
    expect ann.send(Server.loads.retime(as_seen(ann, id), 10)) fails e
      and e.message == "That machine is out of order."
  })
}

test "a wash that a breakdown stopped isn't finished by waiting, or by mending its washer" {
  play(() => {
    (room, ann) = (furnished(), resident("Ann"))
    id = start_load(ann, room.washers[0], 5)
    room.admin.send(Server.machines.mark_out_of_order(room.washers[0], ""))
    scenarios.wait(10m)
    room.admin.send(Server.machines.mark_working(room.washers[0]))
    expect load_seen_by(ann, id).stage is :stuck
    expect ann.send(Server.board.current()).room.wet.is_empty()

    ann.send(Server.loads.retime(as_seen(ann, id), 5))
    scenarios.wait(6m)
    expect load_seen_by(ann, id).stage is :finished
    expect told(ann)[..2]
      == ["Dryer 1 is held for your load for 10 minutes.", "Your load in Washer 1 has finished."]
  })
}

test "a neighbor can't dry a wash that a breakdown stopped, even once it has been set aside" {
  play(() => {
    (room, ann, bo) = (furnished(), resident("Ann"), resident("Bo"))
    id = start_load(ann, room.washers[0], 5, may_move: true)
    room.admin.send(Server.machines.mark_out_of_order(room.washers[0], ""))
    scenarios.wait(10m)
    if each(false, true) {
      room.admin.send(Server.loads.set_aside(as_seen(ann, id), "In the sink"))
    }

    drying = Server.loads.dry(as_seen(bo, id), room.dryers[0], 45)
    expect bo.send(drying) fails e and e.message == "That load hasn't finished yet."
    ann.send(drying)
    expect load_seen_by(ann, id).stage is :running
  })
}

test "only its owner can dry a load for longer than they asked" {
  play(() => {
    (room, ann, bo) = (furnished(), resident("Ann"), resident("Bo"))
    id = start_load(ann, room.washers[0], 1, may_move: true, dry_minutes: 10)
    scenarios.wait(1m)
    (seen, other) = (as_seen(ann, id), each(bo, room.admin))
    expect other.send(Server.loads.dry(seen, room.dryers[0], 11)) fails e
      and e.message == "Its owner asked for 10 minutes, so don't dry it for longer."

    (mover, minutes) = each((other, 10), (ann, 240))
    mover.send(Server.loads.dry(seen, room.dryers[0], minutes))
    drying = load_seen_by(ann, id)
    expect drying.ends - drying.started == 1m * minutes
  })
}

test "a resident can fill every machine, but can't pile up loads without end" {
  play(() => {
    (room, ann, bo) = (furnished(washers: 21), resident("Ann"), resident("Bo"))
    ids = (room.washers + room.dryers).map(machine_id => start_load(ann, machine_id, 30))
    for id in ids[..21] { ann.send(Server.loads.set_aside(as_seen(ann, id), "Table")) }
    ann.send(Server.loads.collect(as_seen(ann, ids[0])))
    expect start_load(ann, room.washers[0], 30) fails e
      and e.message == "You have 20 loads set aside. Mark some collected first."
    _ = start_load(bo, room.washers[0], 30)

    ann.send(Server.loads.collect(as_seen(ann, ids[1])))
    _ = start_load(ann, room.washers[1], 30)
  })
}

// ## Wrong machine

test "a correction to any but an empty, working machine of the same kind is refused, with why" {
  play(() => {
    (room, ann, bo) = (furnished(), resident("Ann"), resident("Bo"))
    id = start_load(ann, room.washers[0], 30)
    _ = start_load(bo, room.washers[1], 30)
    room.admin.send(Server.machines.mark_out_of_order(room.washers[2], ""))
    scenarios.wait(5m)
    before = loads_seen_by(ann)
    refusals: List<(Text, Text)> = [
      (room.washers[0], "Your load is already in Washer 1."),
      (room.washers[1], "Washer 2 already has a load in it. Choose another machine."),
      (room.washers[2], "Washer 3 is out of order."),
      (room.dryers[0], "Dryer 1 isn't a washer."),
      ("nowhere", "That machine has been removed."),
    ]
    for (machine_id, reason) in refusals {
      expect correct(ann, id, machine_id) fails e and e.message == reason
    }

    expect loads_seen_by(ann) == before
    drying = start_load(ann, room.dryers[0], 45)
    room.admin.send(Server.machines.mark_working(room.washers[2]))
    expect correct(ann, drying, room.washers[2]) fails e and e.message == "Washer 3 isn't a dryer."
  })
}

test "only its owner can correct a load's machine, and only while it's in one" {
  play(() => {
    (room, ann, bo) = (furnished(), resident("Ann"), resident("Bo"))
    id = start_load(ann, room.washers[0], 30, may_move: true)
    scenarios.wait(31m)
    for other in [bo, room.admin] {
      expect correct(other, id, room.washers[1]) fails e
        and e.message == "Only its owner can change that."
    }

    ann.send(Server.loads.set_aside(as_seen(ann, id), "Basket"))
    expect correct(ann, id, room.washers[1]) fails e
      and e.message == "That load is already out of its machine."
  })
}

test "a load that a breakdown stopped is still stopped once it's corrected, until it's run again" {
  play(() => {
    (room, ann) = (furnished(), resident("Ann"))
    id = start_load(ann, room.washers[0], 30)
    room.admin.send(Server.machines.mark_out_of_order(room.washers[0], ""))
    correct(ann, id, room.washers[1])
    scenarios.wait(31m)
    expect load_seen_by(ann, id).stage is :stuck and load_seen_by(ann, id).place == "Washer 2"
    expect told(ann) == ["Washer 1 was marked out of order with your load in it."]

    ann.send(Server.loads.retime(as_seen(ann, id), 5))
    expect load_seen_by(ann, id).stage is :running
  })
}

test "a corrected load isn't cleared from a screen that shows it in its first machine" {
  play(() => {
    (room, ann) = (furnished(), resident("Ann"))
    id = start_load(ann, room.washers[0], 30)
    seen = as_seen(room.admin, id)
    correct(ann, id, room.washers[1])
    expect room.admin.send(Server.loads.collect(seen)) fails e and e.message == has_changed
    expect ann.send(Server.loads.correct_machine(seen, room.washers[2])) fails e
      and e.message == has_changed
  })
}

test "of a correction and a check-in that race for one washer, just one succeeds" {
  play(() => {
    (room, ann, bo) = (furnished(), resident("Ann"), resident("Bo"))
    id = start_load(ann, room.washers[0], 30)
    scenarios.wait(5m)
    correcting = Server.loads.correct_machine(as_seen(ann, id), room.washers[1])
    checking_in = Server.loads.check_in(room.washers[1], 30, terms())
    statuses = race(ann, correcting, bo, checking_in)
    places = loads_seen_by(ann).map(load => "{load.owner}: {load.place}")
    if statuses == [200, 400] {
      expect places == ["Ann: Washer 2"]
    } else {
      expect statuses == [400, 200] and places == ["Ann: Washer 1", "Bo: Washer 2"]
    }
  })
}
