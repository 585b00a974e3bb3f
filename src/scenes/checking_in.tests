// The machines' tiles, and checking a load in.
import test_tabs { css }
import server/scenarios { kill, start, wait }
import ../../share/laundry { Terms }
import ../helpers { come_back_after, furnished, loads_seen_by, resident, start_load, tiles }
import ../machines
import ../main { play }

with scenarios, test_tabs

test "an empty room says so, and tells only the superintendent what to do" {
  play(() => {
    (office, tab) =
      (furnished(washers: 0, dryers: 0).admin.open_tab("/"), resident("Ann").open_tab("/"))
    expect tab.is_visible("No machines have been listed yet.")
    expect office.is_visible("List the machines") and not tab.is_visible("List the machines")
  })
}

test "each machine shows its state, which lasts through a restart" {
  play(() => {
    (room, ann, bo) = (furnished(), resident("Ann"), resident("Bo"))
    _ = start_load(ann, room.washers[0], 40, may_move: true)
    _ = start_load(bo, room.washers[1], 5)
    _ = start_load(bo, room.dryers[0], 80)
    room.admin.send(Server.machines.mark_out_of_order(room.dryers[1], "No heat"))
    kill()
    wait(10m)
    start([])
    tab = ann.open_tab("/")
    expect tiles(tab) == [
      "Washer 1 30 min left Your load, until 9:40 AM OK to move",
      "Washer 2 Finished Bo's load",
      "Washer 3 Free",
      "Dryer 1 1 hr 10 min left Bo's load, until 10:20 AM Please don't move",
      "Dryer 2 Out of order No heat",
    ]
    expect tab.attribute(css(".mine .ring"), "stroke-dasharray") == "25 100"
    expect tab.count(css(".tile button", text: "Check in")) == 1
  })
}

test "a resident checks in after a mistake, once, and a neighbor sees it" {
  play(() => {
    (room, tab, neighbor) =
      (furnished(), resident("Ann").open_tab("/"), resident("Bo").open_tab("/"))
    tab.click("Check in to Washer 2")
    tab.type("Minutes on the machine", "350")
    tab.click("Start the timer")
    expect tab.is_visible("Enter from 1 to 240 minutes.")

    tab.type("Minutes on the machine", "35")
    tab.type("Minutes in the dryer", "50")
    tab.click("Others may move it")
    tab.type("A note for neighbors", "Blue basket")
    tab.set_network(:lost_reply(1), only: "/_calls/loads/check_in")
    tab.click("Start the timer")
    wait(10s)
    expect not tab.is_visible("Start the timer")
    expect tiles(neighbor)[1] == "Washer 2 35 min left Ann's load, until 9:35 AM OK to move"
    expect loads_seen_by(room.admin).map(load => load.terms)
      == [Terms { may_move: true, dry_minutes: 50, note: "Blue basket" }]

    come_back_after(neighbor, 1m)
    expect neighbor.is_visible("34 min left")
  })
}

test "permission is withheld unless it's given, and a wash needn't want a dryer" {
  play(() => {
    (room, tab) = (furnished(), resident("Ann").open_tab("/"))
    tab.click("Check in to Washer 1")
    tab.click("It will need a dryer")
    tab.click("Start the timer")
    expect loads_seen_by(room.admin)[0].terms
      == Terms { may_move: false, dry_minutes: none, note: "" }
  })
}

test "of two residents with the same machine's form open, the second is told that it's taken" {
  play(() => {
    (_, ann, bo) = (furnished(), resident("Ann").open_tab("/"), resident("Bo").open_tab("/"))
    ann.click("Check in to Dryer 1")
    bo.click("Check in to Dryer 1")
    ann.click("Start the timer")
    wait(1s)
    bo.click("Start the timer")
    expect bo.is_visible("Dryer 1 already has a load in it. Choose another machine.")
    bo.click("Cancel")
    expect tiles(bo)[3] == "Dryer 1 45 min left Ann's load, until 9:45 AM Please don't move"
  })
}

test "someone who checks in to a dryer is reminded of their own finished wash" {
  play(() => {
    (room, ann, bo) = (furnished(dryers: 3), resident("Ann"), resident("Bo"))
    _ = start_load(ann, room.washers[0], 1)
    _ = start_load(bo, room.washers[1], 2)
    _ = start_load(ann, room.washers[2], 30)
    wait(each(3m, 13m))  // It has a hold, or has missed its turn.
    tab = ann.open_tab("/")
    tab.click("Check in to Dryer 3")
    expect tab.texts(css("dialog .alert"))
      == ["Your load · Washer 1 is waiting for a dryer. Move that one instead"]
    tab.click("Move that one instead")
    tab.click("Start the timer")
    expect tiles(tab)[0] == "Washer 1 Free"
      and tiles(tab)[5].starts_with("Dryer 3 45 min left Your load")
  })
}
