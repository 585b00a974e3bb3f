import test_tabs { css }
import server/scenarios { Checkpoint, TestClient, checkpoint, kill, last_as_reply, start, wait }
import ./account
import ./helpers { as_seen, collect, furnished, invited, resident, set_aside, start_load, told }
import ./loads
import ./machines
import ./main { play }
import ./people
import ./reports

with scenarios

fn mail_count(since: Checkpoint) -> Int { since.outgoing_calls("MAIL ann@example.com").size }

test "an owner is told once that their load has finished, even across a restart" {
  play(() => {
    (room, ann, bo) = (furnished(), resident("Ann"), resident("Bo"))
    id = start_load(ann, room.washers[0], 5, dry_minutes: none)
    ann.send(Server.loads.retime(as_seen(ann, id), 10))
    since = checkpoint()
    wait(9m)
    expect told(ann).is_empty()
    kill()
    wait(2m)
    start([])
    wait(5m)
    expect told(ann) == ["Your load in Washer 1 has finished."] and told(bo).is_empty()
    expect mail_count(since) == 1
    expect last_as_reply(since.outgoing_calls("MAIL ann@example.com"))
      .contains("Washer 1 has finished.")
  })
}

test "an owner is told what others do to their load, and not what they do themselves"
    with test_tabs {
  play(() => {
    (room, ann, bo) = (furnished(), resident("Ann"), resident("Bo"))
    own = start_load(ann, room.washers[1], 1, dry_minutes: none)
    set_aside(ann, own, "In my basket")
    id = start_load(ann, room.washers[0], 1, may_move: true)
    wait(2m)
    set_aside(bo, id, "On the table")
    bo.send(Server.loads.dry(as_seen(bo, id), room.dryers[1], 2))
    wait(3m)
    room.admin.send(Server.loads.retime(as_seen(bo, id), 1))
    room.admin.send(Server.machines.mark_out_of_order(room.dryers[1], ""))
    wait(2m)
    collect(room.admin, id)
    expect ann.open_tab("/updates").texts(css("li p")) == [
      "Superintendent marked your load as collected.",
      "Dryer 2 was marked out of order with your load in it.",
      "Superintendent gave your load 1 minute to run.",
      "Your load in Dryer 2 has finished.",
      "Bo moved your load to Dryer 2, for 2 minutes.",
      "Bo moved your load from Washer 1 to: On the table",
      "Dryer 1 is held for your load for 10 minutes.",
      "Your load in Washer 1 has finished.",
    ]
  })
}

test "no mail goes to someone who has turned it off, or has left" with test_tabs {
  play(() => {
    (room, (ann, ann_id)) = (furnished(), invited("Ann"))
    _ = start_load(ann, room.washers[0], 1)
    if each(true, false) {
      ann.open_tab("/updates").click("Email these to me")
    } else {
      room.admin.send(Server.people.set_disabled(ann_id, true))
    }

    since = checkpoint()
    wait(2m)
    expect mail_count(since) == 0
  })
}

test "mail that's held up by an outage is sent afterward, unless it's over two hours late" {
  play(() => {
    (room, ann) = (furnished(), resident("Ann"))
    (outage, expected) = each((100m, 1), (120m, 0))
    _ = start_load(ann, room.washers[0], 1, dry_minutes: none)
    scenarios.set_peer("smtp", :down)
    wait(2m)
    kill()
    wait(outage)
    scenarios.set_peer("smtp", :ok, optional: true)
    since = checkpoint()
    start([])
    wait(15m)
    expect mail_count(since) == expected and told(ann).size == 1
  })
}

test "no mail goes to someone who is no longer let in" {
  play(() => {
    (room, (ann, ann_id)) = (furnished(), invited("Ann"))
    id = start_load(ann, room.washers[0], 30)
    room.admin.send(Server.people.set_role(ann_id, :waiting))
    since = checkpoint()
    set_aside(room.admin, id, "In the office")
    wait(1m)
    expect mail_count(since) == 0
  })
}

test "mail goes just to those who may read it and want it, as things stand when it's sent" {
  set_time_limit(2m)
  play(() => {
    (room, (ann, ann_id)) = (furnished(washers: 1, dryers: 0), invited("Ann"))
    _ = start_load(ann, room.washers[0], 1)
    is_already_queued = each(true, false)
    if is_already_queued {
      scenarios.set_peer("smtp", :down)
      wait(61s)
    }

    (wants_mail, is_disabled) = (each(false, true), each(false, true))
    role = each(Role.resident, Role.waiting, Role.superintendent)
    ann.send(Server.account.set_wants_mail(wants_mail))
    room.admin.send(Server.people.set_role(ann_id, role))
    room.admin.send(Server.people.set_disabled(ann_id, is_disabled))
    may_read = ann.post_call(Server.notices.mine()).status() == 200

    scenarios.set_peer("smtp", :ok, optional: true)
    since = checkpoint()
    wait(2m)
    expect mail_count(since) == if may_read and wants_mail { 1 } else { 0 }
  })
}

test "the first superintendent, who was never sent a code, is mailed a report" {
  play(() => {
    (room, ann, since) = (furnished(), resident("Ann"), checkpoint())
    _ = ann.send(Server.reports.add(room.dryers[0], "Smokes"))
    wait(1m)
    expect since.outgoing_calls("MAIL admin@example.com").size == 1
  })
}

test "only the latest thirty notices are kept" {
  play(() => {
    (room, ann) = (furnished(), resident("Ann"))
    id = start_load(ann, room.washers[0], 30)
    for minutes in 1..=32 {
      room.admin.send(Server.loads.retime(as_seen(ann, id), minutes))
    }

    expect told(ann).size == 30 and told(ann)[29].contains(" 3 minutes")
  })
}
