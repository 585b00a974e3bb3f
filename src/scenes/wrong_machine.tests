// Correcting the machine that a load was checked in to.
import test_tabs { BrowserTab, css }
import server/scenarios { kill, start, wait }
import ../helpers {
  as_seen, choices, collect, come_back_after, correct, furnished, loads_seen_by, mix_up, morning,
  resident, start_load, tiles, told, turns,
}
import ../loads
import ../machines
import ../main { play }
import ../nudges
import ../usage

with scenarios, test_tabs

fn open_correction(tab: BrowserTab, place: Str) {
  tab.click("More: Your load · {place}")
  tab.click("Wrong machine")
}

test "an owner corrects her washer, and keeps her timer and her turn, even through a restart" {
  play(() => {
    (room, ann) = (furnished(), resident("Ann"))
    _ = start_load(ann, room.washers[0], 30)
    wait(5m)
    tab = ann.open_tab("/")
    open_correction(tab, "Washer 1")
    expect choices(tab) == ["Washer 2", "Washer 3"]
    tab.click("Washer 2")
    tab.click("Correct it")
    expect tab.count(css("dialog")) == 0 and told(ann).is_empty()
    expect tiles(tab)[..2]
      == ["Washer 1 Free", "Washer 2 25 min left Your load, until 9:30 AM Please don't move"]

    come_back_after(tab, 5m)
    if each(false, true) {
      kill()
      start([])
      tab.reload()
    }

    expect tiles(tab)[..2]
      == ["Washer 1 Free", "Washer 2 20 min left Your load, until 9:30 AM Please don't move"]
    expect turns(tab) == ["Dryer 1 at 9:30 AM"]
    come_back_after(tab, 20m)
    expect told(ann)
      == ["Dryer 1 is held for your load for 10 minutes.", "Your load in Washer 2 has finished."]
    expect ann.send(Server.usage.recent()).map(it => it.washes) == [1]
  })
}

test "the form says so if no other washer is free, and offers one once it is" {
  play(() => {
    (room, ann, bo) = (furnished(), resident("Ann"), resident("Bo"))
    _ = start_load(ann, room.washers[0], 30)
    bos = start_load(bo, room.washers[1], 30)
    room.admin.send(Server.machines.mark_out_of_order(room.washers[2], ""))
    wait(5m)
    tab = ann.open_tab("/")
    open_correction(tab, "Washer 1")
    expect tab.texts(css("dialog .alert")) == ["No other washer is free."]
    expect choices(tab).is_empty() and not tab.is_visible("Correct it")

    collect(bo, bos)
    wait(3s)
    expect choices(tab) == ["Washer 2"] and tab.count(css("dialog .alert")) == 0
    tab.click("Washer 2")
    tab.click("Correct it")
    expect tiles(tab)[1].starts_with("Washer 2 25 min left Your load")
  })
}

test "neither a neighbor with permission nor the superintendent is offered Wrong machine" {
  play(() => {
    (room, ann, bo) = (furnished(), resident("Ann"), resident("Bo"))
    _ = start_load(ann, room.washers[0], 30, may_move: true)
    wait(31m)
    tab = each(bo, room.admin).open_tab("/")
    tab.click("More: Ann's load · Washer 1")
    expect tab.is_visible("Move to a dryer") and not tab.is_visible("Wrong machine")
  })
}

test "an owner corrects his dryer" {
  play(() => {
    (room, cy) = (furnished(), resident("Cy"))
    _ = start_load(cy, room.dryers[0], 40)
    wait(10m)
    tab = cy.open_tab("/")
    open_correction(tab, "Dryer 1")
    expect choices(tab) == ["Dryer 2"]
    tab.click("Correct it")
    expect tiles(tab)[3..]
      == ["Dryer 1 Free", "Dryer 2 30 min left Your load, until 9:40 AM Please don't move"]
  })
}

test "a forgotten load is still forgotten once it's corrected, and isn't announced or nudged again" {
  play(() => {
    (room, ann, bo) = (furnished(), resident("Ann"), resident("Bo"))
    id = start_load(ann, room.washers[0], 30, dry_minutes: none)
    wait(35m)
    bo.send(Server.nudges.send(id))
    wait(1h)
    tab = ann.open_tab("/")
    open_correction(tab, "Washer 1")
    tab.click("Washer 3")
    tab.click("Correct it")
    come_back_after(tab, 1m)
    expect tiles(tab)[..3]
      == ["Washer 1 Free", "Washer 2 Free", "Washer 3 Finished Left over an hour Your load"]
    expect told(ann) == [
      "A neighbor is waiting for Washer 1. Could you collect your load?",
      "Your load in Washer 1 has finished.",
    ]
    expect bo.send(Server.nudges.send(id)) fails e
      and e.message == "Its owner has already been nudged."
  })
}

test "a load isn't corrected to another washer when the chosen one is taken meanwhile" {
  play(() => {
    (room, ann, bo) = (furnished(), resident("Ann"), resident("Bo"))
    _ = start_load(ann, room.washers[0], 30)
    tab = ann.open_tab("/")
    open_correction(tab, "Washer 1")
    _ = start_load(bo, room.washers[1], 30)
    wait(3s)
    tab.click("Correct it")
    expect tab.is_visible("Washer 2 already has a load in it. Choose another machine.")
    tab.click("Washer 3")
    tab.click("Correct it")
    expect tiles(tab)[2].starts_with("Washer 3 30 min left Your load")
  })
}

test "a held dryer is offered for a correction, and its hold moves to the one that's emptied" {
  play(() => {
    day = mix_up()
    wait(33m)
    tab = day.cy.open_tab("/")
    open_correction(tab, "Dryer 1")
    expect choices(tab) == ["Dryer 2"]
    tab.click("Correct it")
    expect tiles(tab)[3..] == [
      "Dryer 1 Held for Ann until 9:40 AM",
      "Dryer 2 27 min left Your load, until 10:00 AM Please don't move",
    ]
    expect turns(tab)
      == ["Dryer 1 now Held for Ann until 9:40 AM", "Dryer 2 at 10:00 AM 27 min wait"]
  })
}

test "a held dryer isn't offered for a correction from one that's out of order, and is refused" {
  play(() => {
    day = mix_up()
    wait(32m)
    day.admin.send(Server.machines.mark_out_of_order(day.dryers[0], ""))
    wait(1m)
    tab = day.cy.open_tab("/")
    open_correction(tab, "Dryer 1")
    expect tab.is_visible("No other dryer is free.") and choices(tab).is_empty()
    is_held = "Dryer 2 is held for Ann's load."
    expect correct(day.cy, day.cys, day.dryers[1]) fails e and e.message == is_held
    expect start_load(day.cy, day.dryers[1], 45) fails e and e.message == is_held
    expect tiles(day.bo.open_tab("/"))[4] == "Dryer 2 Held for Ann until 9:40 AM"
  })
}

// Cy's load is recorded in Dryer 1. Ann's finished washes hold as many empty dryers as they can.
test "an owner can name any empty, working dryer, unless that would cost someone a hold" {
  set_time_limit(2m)
  play(() => {
    (room, ann, cy) = (furnished(dryers: 3), resident("Ann"), resident("Cy"))
    id = start_load(cy, room.dryers[0], 60)
    (is_first_broken, second) = (each(false, true), each("empty", "full", "broken"))
    if is_first_broken {
      room.admin.send(Server.machines.mark_out_of_order(room.dryers[0], ""))
    }

    if second == "broken" {
      room.admin.send(Server.machines.mark_out_of_order(room.dryers[1], ""))
    }

    if second == "full" { _ = start_load(ann, room.dryers[1], 60) }
    for i in 0..each(0, 1, 3) { _ = start_load(ann, room.washers[i], 1 + i) }
    wait(5m)

    (holds, notices) = (loads_seen_by(ann).filter_map(it => it.hold), told(ann))
    allowed = [1, 2].filter(i => {
      is_held = holds.any(it => it.dryer_id == room.dryers[i])
      (i == 2 or second == "empty") and not (is_held and is_first_broken)
    })

    tab = cy.open_tab("/")
    open_correction(tab, "Dryer 1")
    expect choices(tab) == allowed.map(i => "Dryer {i + 1}")

    chosen = each(1, 2)
    correcting = Server.loads.correct_machine(as_seen(cy, id), room.dryers[chosen])
    expect cy.post_call(correcting).status() == if allowed.has(chosen) { 200 } else { 400 }
    moved = holds.count(it => allowed.has(chosen) and it.dryer_id == room.dryers[chosen])
    kept = loads_seen_by(ann).filter_map(it => it.hold)
    expect kept.map(it => (it.load_id, it.ends)) == holds.map(it => (it.load_id, it.ends))
    expect kept.filter(it => not holds.has(it)).map(it => it.dryer_id) == room.dryers[..moved]
    expect told(ann)[moved..] == notices
  })
}

test "a hold moves back when a correction is undone, and its owner is told of both moves" {
  play(() => {
    day = morning(dryers: 2, cys_minutes: 60, bos_minutes: none)
    wait(33m)
    correct(day.cy, day.cys, day.dryers[1])
    wait(2m)
    correct(day.cy, day.cys, day.dryers[0])
    expect tiles(day.bo.open_tab("/"))[3..] == [
      "Dryer 1 25 min left Cy's load, until 10:00 AM Please don't move",
      "Dryer 2 Held for Ann until 9:40 AM",
    ]
    expect told(day.ann)[..2] == [
      "Your hold has moved from Dryer 1 to Dryer 2. It ends at the same time.",
      "Your hold has moved from Dryer 2 to Dryer 1. It ends at the same time.",
    ]
  })
}

test "a stopped load that's corrected out of a mended dryer stays stopped, and moves the hold" {
  play(() => {
    day = morning(dryers: 2, cys_minutes: 60, bos_minutes: none)
    wait(5m)
    day.admin.send(Server.machines.mark_out_of_order(day.dryers[0], ""))
    wait(5m)
    day.admin.send(Server.machines.mark_working(day.dryers[0]))
    wait(23m)
    correct(day.cy, day.cys, day.dryers[1])
    tab = day.bo.open_tab("/")
    expect tiles(tab)[3..] == ["Dryer 1 Held for Ann until 9:40 AM", "Dryer 2 Stopped Cy's load"]

    come_back_after(tab, 30m)
    expect tiles(tab)[4] == "Dryer 2 Stopped Cy's load"
    expect told(day.cy) == ["Dryer 1 was marked out of order with your load in it."]
  })
}
