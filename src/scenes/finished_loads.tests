// The loads that are waiting to be collected, and moving them.
import test_tabs { css }
import server/scenarios { becomes_true, wait }
import ../helpers {
  answer, come_back_after, furnished, resident, set_aside, start_load, tiles, uncollected,
}
import ../machines
import ../main { play }

with scenarios, test_tabs

test "finished loads rise above the machines, the longest wait first" {
  play(() => {
    (room, ann, bo) = (furnished(), resident("Ann"), resident("Bo"))
    _ = start_load(ann, room.washers[0], 20)
    _ = start_load(bo, room.washers[1], 60)
    _ = start_load(bo, room.dryers[1], 5)
    tab = ann.open_tab("/")
    expect not tab.is_visible("Waiting to be collected")

    come_back_after(tab, 30m)
    expect uncollected(tab)
      == ["Bo's load · Dryer 2 Dried 25 min ago", "Your load · Washer 1 Washed 10 min ago"]
    expect tab.texts(css("h2"))[0] == "Waiting to be collected"

    room.admin.send(Server.machines.mark_out_of_order(room.washers[1], ""))
    wait(1s)
    expect uncollected(tab)[2]
      == "Bo's load · Washer 2 The machine went out of order before it finished"
  })
}

test "a load that a breakdown stopped says so after the repair, and after it's set aside" {
  play(() => {
    (room, ann, bo) = (furnished(dryers: 1), resident("Ann"), resident("Bo"))
    id = start_load(ann, room.dryers[0], 5, may_move: true)
    room.admin.send(Server.machines.mark_out_of_order(room.dryers[0], ""))
    wait(10m)
    room.admin.send(Server.machines.mark_working(room.dryers[0]))
    tab = bo.open_tab("/")
    expect tiles(tab)[3] == "Dryer 1 Stopped Ann's load" and not tab.is_visible("OK to move")
    expect answer(tab)[0] == "Probably"

    set_aside(room.admin, id)
    wait(1s)
    expect uncollected(tab) == [
      "Ann's load · Basket The machine went out of order before it finished, and Superintendent moved it",
    ]
  })
}

test "a neighbor sets aside the load that they may move, and has no button for the other" {
  play(() => {
    (room, ann, bo) = (furnished(), resident("Ann"), resident("Bo"))
    _ = start_load(ann, room.washers[0], 5, may_move: true)
    _ = start_load(ann, room.washers[1], 8)
    wait(10m)
    tab = bo.open_tab("/")
    expect not tab.is_visible("Set aside: Ann's load · Washer 2")
    expect not tab.is_visible("More: Ann's load · Washer 2")

    tab.click("Set aside: Ann's load · Washer 1")
    tab.click("On the folding table")
    tab.click("Mark it moved")
    expect tiles(tab)[0] == "Washer 1 Free"
    expect uncollected(ann.open_tab("/")) == [
      "Your load · Washer 2 Washed 2 min ago",
      "Your load · On the folding table Washed 5 min ago, and moved by Bo",
    ]
  })
}

test "an owner corrects a wash, moves it to a dryer and collects it" {
  play(() => {
    (room, ann) = (furnished(), resident("Ann"))
    _ = start_load(ann, room.washers[0], 30, dry_minutes: 50)
    tab = ann.open_tab("/")
    tab.click("More: Your load · Washer 1")
    tab.click("Change the time")
    tab.type("Minutes left on the machine", "12")
    tab.click("Save")
    tab.click("More: Your load · Washer 1")
    tab.click("Change the details")
    tab.click("Others may move it")
    tab.click("Save")
    expect tiles(tab)[0] == "Washer 1 12 min left Your load, until 9:12 AM OK to move"

    come_back_after(tab, 15m)
    tab.click("Move to a dryer: Your load · Washer 1")
    tab.click("Dryer 2")
    tab.click("Start the timer")
    expect tiles(tab)[0] == "Washer 1 Free" and uncollected(tab).is_empty()
    expect tiles(tab)[4] == "Dryer 2 50 min left Your load, until 10:05 AM OK to move"

    come_back_after(tab, 50m)
    tab.click("Mark collected: Your load · Dryer 2")
    expect tiles(tab)[4] == "Dryer 2 Free" and uncollected(tab).is_empty()
  })
}

test "a load doesn't go in another dryer when the chosen one is taken meanwhile" {
  play(() => {
    (room, ann) = (furnished(), resident("Ann"))
    _ = start_load(ann, room.washers[0], 1)
    wait(12m)  // It has missed its turn, so no dryer is held for it.
    tab = ann.open_tab("/")
    tab.click("Move to a dryer: Your load · Washer 1")
    _ = start_load(room.admin, room.dryers[0], 45)
    wait(1s)
    tab.click("Start the timer")
    expect tab.is_visible("Dryer 1 already has a load in it. Choose another machine.")
  })
}

test "a dryer that's full or broken isn't offered" {
  play(() => {
    (room, ann) = (furnished(), resident("Ann"))
    _ = start_load(ann, room.washers[0], 1)
    _ = start_load(ann, room.dryers[0], 30)
    room.admin.send(Server.machines.mark_out_of_order(room.dryers[1], ""))
    wait(1m)
    tab = ann.open_tab("/")
    tab.click("Move to a dryer: Your load · Washer 1")
    expect tab.is_visible("No dryer is empty right now.") and not tab.is_visible("Start the timer")
  })
}

test "the superintendent clears a load, and a neighbor who was moving it is told" {
  play(() => {
    (room, ann, bo) = (furnished(), resident("Ann"), resident("Bo"))
    _ = start_load(ann, room.dryers[0], 1, may_move: true)
    wait(1m)
    (office, tab) = (room.admin.open_tab("/"), bo.open_tab("/"))
    tab.click("Set aside: Ann's load · Dryer 1")
    office.click("More: Ann's load · Dryer 1")
    office.click("Mark collected")
    office.click("Take it off the board")
    expect uncollected(office).is_empty() and office.count(css("dialog")) == 0
    expect becomes_true(2s, () => tab.is_visible("That load has already been collected."))
  })
}
