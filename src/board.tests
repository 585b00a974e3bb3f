// These scenes read the board as residents do. Each starts just after 9:00.
import calls { Edit }
import test_tabs { BrowserTab, css }
import server/scenarios { TestClient, becomes_true, kill, start, wait }
import ./helpers {
  Morning, as_seen, collect, correct, furnished, loads_seen_by, mix_up, morning, morning_at_9_42,
  rename, resident, set_aside, start_load, terms, told,
}
import ./loads
import ./machines { Details }
import ./main { play }
import ./nudges
import ./reports
import ./usage

with scenarios, test_tabs

// Lets time pass with the tab in the background, where it doesn't ask for news every two seconds.
fn come_back_after(tab: BrowserTab, time: Duration) {
  tab.hide()
  wait(time)
  tab.show()
  wait(1s)
}

fn tiles(tab: BrowserTab) -> List<Text> { tab.texts(css(".tile .about")) }

test "an empty room says so, and tells only the superintendent what to do" {
  play(() => {
    (office, tab) =
      (furnished(washers: 0, dryers: 0).admin.open_tab("/"), resident("Ann").open_tab("/"))
    expect tab.is_visible("No machines have been listed yet.")
    expect office.is_visible("List the machines") and not tab.is_visible("List the machines")
  })
}

test "each machine shows its state, which lasts through a restart" {
  play(() => {
    (room, ann, bo) = (furnished(), resident("Ann"), resident("Bo"))
    _ = start_load(ann, room.washers[0], 40, may_move: true)
    _ = start_load(bo, room.washers[1], 5)
    _ = start_load(bo, room.dryers[0], 80)
    room.admin.send(Server.machines.mark_out_of_order(room.dryers[1], "No heat"))
    kill()
    wait(10m)
    start([])
    tab = ann.open_tab("/")
    expect tiles(tab) == [
      "Washer 1 30 min left Your load, until 9:40 AM OK to move",
      "Washer 2 Finished Bo's load",
      "Washer 3 Free",
      "Dryer 1 1 hr 10 min left Bo's load, until 10:20 AM Please don't move",
      "Dryer 2 Out of order No heat",
    ]
    expect tab.attribute(css(".mine .ring"), "stroke-dasharray") == "25 100"
    expect tab.count(css(".tile button", text: "Check in")) == 1
  })
}

test "a resident checks in after a mistake, once, and a neighbor sees it" {
  play(() => {
    (room, tab, neighbor) =
      (furnished(), resident("Ann").open_tab("/"), resident("Bo").open_tab("/"))
    tab.click("Check in to Washer 2")
    tab.type("Minutes on the machine", "350")
    tab.click("Start the timer")
    expect tab.is_visible("Enter from 1 to 240 minutes.")

    tab.type("Minutes on the machine", "35")
    tab.type("Minutes in the dryer", "50")
    tab.click("Others may move it")
    tab.type("A note for neighbors", "Blue basket")
    tab.set_network(:lost_reply(1), only: "/_calls/loads/check_in")
    tab.click("Start the timer")
    wait(10s)
    expect not tab.is_visible("Start the timer")
    expect tiles(neighbor)[1] == "Washer 2 35 min left Ann's load, until 9:35 AM OK to move"
    expect loads_seen_by(room.admin).map(load => load.terms)
      == [Terms { may_move: true, dry_minutes: 50, note: "Blue basket" }]

    come_back_after(neighbor, 1m)
    expect neighbor.is_visible("34 min left")
  })
}

test "permission is withheld unless it's given, and a wash needn't want a dryer" {
  play(() => {
    (room, tab) = (furnished(), resident("Ann").open_tab("/"))
    tab.click("Check in to Washer 1")
    tab.click("It will need a dryer")
    tab.click("Start the timer")
    expect loads_seen_by(room.admin)[0].terms
      == Terms { may_move: false, dry_minutes: none, note: "" }
  })
}

test "of two residents with the same machine's form open, the second is told that it's taken" {
  play(() => {
    (_, ann, bo) = (furnished(), resident("Ann").open_tab("/"), resident("Bo").open_tab("/"))
    ann.click("Check in to Dryer 1")
    bo.click("Check in to Dryer 1")
    ann.click("Start the timer")
    wait(1s)
    bo.click("Start the timer")
    expect bo.is_visible("Dryer 1 already has a load in it. Choose another machine.")
    bo.click("Cancel")
    expect tiles(bo)[3] == "Dryer 1 45 min left Ann's load, until 9:45 AM Please don't move"
  })
}

// ## Finished loads

fn uncollected(tab: BrowserTab) -> List<Text> { tab.texts(css(".uncollected .about")) }

test "finished loads rise above the machines, the longest wait first" {
  play(() => {
    (room, ann, bo) = (furnished(), resident("Ann"), resident("Bo"))
    _ = start_load(ann, room.washers[0], 20)
    _ = start_load(bo, room.washers[1], 60)
    _ = start_load(bo, room.dryers[1], 5)
    tab = ann.open_tab("/")
    expect not tab.is_visible("Waiting to be collected")

    come_back_after(tab, 30m)
    expect uncollected(tab)
      == ["Bo's load · Dryer 2 Dried 25 min ago", "Your load · Washer 1 Washed 10 min ago"]
    expect tab.texts(css("h2"))[0] == "Waiting to be collected"

    room.admin.send(Server.machines.mark_out_of_order(room.washers[1], ""))
    wait(1s)
    expect uncollected(tab)[2]
      == "Bo's load · Washer 2 The machine went out of order before it finished"
  })
}

test "a load that a breakdown stopped says so after the repair, and after it's set aside" {
  play(() => {
    (room, ann, bo) = (furnished(dryers: 1), resident("Ann"), resident("Bo"))
    id = start_load(ann, room.dryers[0], 5, may_move: true)
    room.admin.send(Server.machines.mark_out_of_order(room.dryers[0], ""))
    wait(10m)
    room.admin.send(Server.machines.mark_working(room.dryers[0]))
    tab = bo.open_tab("/")
    expect tiles(tab)[3] == "Dryer 1 Stopped Ann's load" and not tab.is_visible("OK to move")
    expect answer(tab)[0] == "Probably"

    set_aside(room.admin, id)
    wait(1s)
    expect uncollected(tab) == [
      "Ann's load · Basket The machine went out of order before it finished, and Superintendent moved it",
    ]
  })
}

test "a neighbor sets aside the load that they may move, and has no button for the other" {
  play(() => {
    (room, ann, bo) = (furnished(), resident("Ann"), resident("Bo"))
    _ = start_load(ann, room.washers[0], 5, may_move: true)
    _ = start_load(ann, room.washers[1], 8)
    wait(10m)
    tab = bo.open_tab("/")
    expect not tab.is_visible("Set aside: Ann's load · Washer 2")
    expect not tab.is_visible("More: Ann's load · Washer 2")

    tab.click("Set aside: Ann's load · Washer 1")
    tab.click("On the folding table")
    tab.click("Mark it moved")
    expect tiles(tab)[0] == "Washer 1 Free"
    expect uncollected(ann.open_tab("/")) == [
      "Your load · Washer 2 Washed 2 min ago",
      "Your load · On the folding table Washed 5 min ago, and moved by Bo",
    ]
  })
}

test "an owner corrects a wash, moves it to a dryer and collects it" {
  play(() => {
    (room, ann) = (furnished(), resident("Ann"))
    _ = start_load(ann, room.washers[0], 30, dry_minutes: 50)
    tab = ann.open_tab("/")
    tab.click("More: Your load · Washer 1")
    tab.click("Change the time")
    tab.type("Minutes left on the machine", "12")
    tab.click("Save")
    tab.click("More: Your load · Washer 1")
    tab.click("Change the details")
    tab.click("Others may move it")
    tab.click("Save")
    expect tiles(tab)[0] == "Washer 1 12 min left Your load, until 9:12 AM OK to move"

    come_back_after(tab, 15m)
    tab.click("Move to a dryer: Your load · Washer 1")
    tab.click("Dryer 2")
    tab.click("Start the timer")
    expect tiles(tab)[0] == "Washer 1 Free" and uncollected(tab).is_empty()
    expect tiles(tab)[4] == "Dryer 2 50 min left Your load, until 10:05 AM OK to move"

    come_back_after(tab, 50m)
    tab.click("Mark collected: Your load · Dryer 2")
    expect tiles(tab)[4] == "Dryer 2 Free" and uncollected(tab).is_empty()
  })
}

test "a load doesn't go in another dryer when the chosen one is taken meanwhile" {
  play(() => {
    (room, ann) = (furnished(), resident("Ann"))
    _ = start_load(ann, room.washers[0], 1)
    wait(12m)  // It has missed its turn, so no dryer is held for it.
    tab = ann.open_tab("/")
    tab.click("Move to a dryer: Your load · Washer 1")
    _ = start_load(room.admin, room.dryers[0], 45)
    wait(1s)
    tab.click("Start the timer")
    expect tab.is_visible("Dryer 1 already has a load in it. Choose another machine.")
  })
}

test "a dryer that's full or broken isn't offered" {
  play(() => {
    (room, ann) = (furnished(), resident("Ann"))
    _ = start_load(ann, room.washers[0], 1)
    _ = start_load(ann, room.dryers[0], 30)
    room.admin.send(Server.machines.mark_out_of_order(room.dryers[1], ""))
    wait(1m)
    tab = ann.open_tab("/")
    tab.click("Move to a dryer: Your load · Washer 1")
    expect tab.is_visible("No dryer is empty right now.") and not tab.is_visible("Start the timer")
  })
}

test "the superintendent clears a load, and a neighbor who was moving it is told" {
  play(() => {
    (room, ann, bo) = (furnished(), resident("Ann"), resident("Bo"))
    _ = start_load(ann, room.dryers[0], 1, may_move: true)
    wait(1m)
    (office, tab) = (room.admin.open_tab("/"), bo.open_tab("/"))
    tab.click("Set aside: Ann's load · Dryer 1")
    office.click("More: Ann's load · Dryer 1")
    office.click("Mark collected")
    office.click("Take it off the board")
    expect uncollected(office).is_empty() and office.count(css("dialog")) == 0
    expect becomes_true(2s, () => tab.is_visible("That load has already been collected."))
  })
}

// ## The forecast

fn answer(tab: BrowserTab) -> List<Text> { tab.texts(css(".verdict, .reason")) }

test "the answer is Yes, and only Probably if an owner has to come" {
  play(() => {
    (room, ann) = (furnished(), resident("Ann"))
    tab = ann.open_tab("/")
    _ = start_load(ann, room.dryers[0], 10)
    wait(1s)
    expect answer(tab) == ["Yes", "Dryer 2 is empty, and no wash ahead of yours needs it."]

    _ = start_load(ann, room.dryers[1], 20, may_move: true)
    wait(1s)
    expect answer(tab) == ["Yes", "Dryer 2 will be done in time, and you may empty it."]

    room.admin.send(Server.machines.mark_out_of_order(room.dryers[1], ""))
    wait(1s)
    expect answer(tab)
      == ["Probably", "Dryer 1 will be done in time, but an owner has to come and empty it."]

    room.admin.send(Server.machines.mark_out_of_order(room.dryers[0], ""))
    wait(1s)
    expect answer(tab)[0] == "No dryer is working"
  })
}

test "the answer is Probably while a wash ahead is waiting for an owner to empty its dryer" {
  play(() => {
    (room, ann, bo) = (furnished(), resident("Ann"), resident("Bo"))
    in_the_way = start_load(bo, room.dryers[0], 5)
    _ = start_load(bo, room.dryers[1], 25, may_move: true)
    _ = start_load(bo, room.washers[0], 10)
    tab = ann.open_tab("/")
    expect answer(tab) == [
      "Probably",
      "A wash ahead of yours may take Dryer 2, unless an owner empties another dryer.",
    ]
    tab.click("Start a wash")
    expect tab.is_visible(
      "Dryer 2 should be free at 9:30 AM, when this wash ends, if the others are emptied on time."
    )

    tab.click("Cancel")
    collect(bo, in_the_way)
    wait(1s)
    expect answer(tab) == ["Yes", "Dryer 2 will be done in time, and you may empty it."]
  })
}

test "the advice on when to start says if it hangs on an owner" {
  play(() => {
    (room, ann) = (furnished(dryers: 1), resident("Ann"))
    (may_move, ending) = each((true, "."), (false, " and owners empty their dryers on time."))
    _ = start_load(room.admin, room.dryers[0], 60, may_move: may_move)
    expect answer(ann.open_tab("/"))[1]
      == "Start at 9:30 AM to skip the wait, if nobody starts before you{ending}"
  })
}

// Waits until that long after 9:00:00.
fn wait_until(time: Duration, viewer: TestClient) {
  now = viewer.send(Server.board.current()).now
  wait(now.round_down(24h) + 9h + time - now)
}

test "the advice is the same at every second, and a wash at either end of its minute has no wait" {
  play(() => {
    (room, ann, bo, cy) = (furnished(dryers: 1), resident("Ann"), resident("Bo"), resident("Cy"))
    (ann_starts, advised, minute) = each((25s, "10:00 AM", 60m), (65s, "9:15 AM", 15m))
    _ = start_load(cy, room.dryers[0], 45, may_move: true)
    wait_until(ann_starts, ann)
    _ = start_load(ann, room.washers[0], 45, may_move: true)
    for time in [5m + 5s, 5m + 35s, 6m + 5s] {
      wait_until(time, bo)
      tab = bo.open_tab("/")
      expect answer(tab) == [
        "Not until 9:45 AM",
        "Start at {advised} to skip the wait, if nobody starts before you.",
      ]
      tab.close()
    }

    if minute > 15m { return }  // Nobody is here to move Ann's wash on time.
    wait_until(minute + each(0s, 59s), bo)
    _ = start_load(bo, room.washers[1], 30)
    expect bo.open_tab("/").texts(css(".yours"))
      == ["Your load · Washer 2: Dryer 1 should be free at 9:45 AM, when this wash ends."]
  })
}

test "an empty dryer isn't promised when wet loads will reach it first" {
  play(() => {
    (room, ann, bo) = (furnished(), resident("Ann"), resident("Bo"))
    _ = start_load(ann, room.washers[0], 20, dry_minutes: 60)
    _ = start_load(bo, room.washers[1], 10, dry_minutes: 45)
    _ = start_load(bo, room.dryers[0], 40)
    tab = ann.open_tab("/")
    expect answer(tab) == [
      "Not until 9:55 AM",
      "Start at 9:25 AM to skip the wait, if nobody starts before you and owners empty their dryers on time.",
    ]
    expect tab.texts(css(".journey li"))
      == ["Washer 3 Now to 9:30 AM", "25 min wait 2 loads ahead", "Dryer 2 From 9:55 AM"]
    expect tab.texts(css(".turn > div")) == [
      "Bo's load · Washer 2 Wash ends at 9:10 AM",
      "Dryer 2 at 9:10 AM",
      "Your load · Washer 1 Wash ends at 9:20 AM",
      "Dryer 1 at 9:40 AM 20 min wait",
    ]

    // The chart covers 100 minutes, so each percent is a minute.
    expect tab.texts(css(".track")) == ["In use You", "Bo"]
    expect tab.attribute(css(".bar", text: "In use"), "style") == "left: 0%; width: 40%;"
    expect tab.attribute(css(".bar", text: "You"), "style") == "left: 40%; width: 60%;"
    expect tab.attribute(css(".bar", text: "Bo"), "style") == "left: 10%; width: 45%;"
    expect tab.attribute(css(".axis span", text: "10:00 AM"), "style") == "left: 60%;"

    tab.click("Start a wash")
    expect tab.is_visible(
      "Dryer 2 should be free at 9:55 AM, 25 min after this wash ends, if it's emptied on time."
    )
    tab.type("Minutes on the machine", "5")
    expect tab.is_visible("Dryer 2 should be free at 9:05 AM, when this wash ends.")
  })
}

test "if no washer is free, the answer is for the next one" {
  play(() => {
    (room, ann) = (furnished(washers: 1), resident("Ann"))
    _ = start_load(ann, room.washers[0], 15)
    tab = ann.open_tab("/")
    expect answer(tab)[1].starts_with("No washer is free until 9:15 AM.")
      and not tab.is_visible("Start a wash")
    expect tab.texts(css(".journey li"))[0] == "Washer 1 9:15 AM to 9:45 AM"

    come_back_after(tab, 20m)
    expect answer(tab)[1].starts_with("The load in Washer 1 has to be collected first.")
    room.admin.send(Server.machines.mark_out_of_order(room.washers[0], ""))
    wait(1s)
    expect answer(tab)[0] == "No washer is working"
  })
}

test "a neighbor is told that they may empty the only washer, and sees its owner's note" {
  play(() => {
    (room, ann) = (furnished(washers: 1), resident("Ann"))
    asked = Terms { may_move: true, dry_minutes: none, note: "Blue basket" }
    _ = ann.send(Server.loads.check_in(room.washers[0], 1, asked))
    wait(1m)
    tab = resident("Bo").open_tab("/")
    expect answer(tab)[1].starts_with("You'd have to empty Washer 1 first.")
    expect uncollected(tab) == ["Ann's load · Washer 1 Washed just now “Blue basket”"]
    tab.click("Set aside: Ann's load · Washer 1")
    expect tab.texts(css("dialog .alert")) == ["“Blue basket”"]
  })
}

test "if no dryer works, the line and the form for checking in both say so" {
  play(() => {
    (room, ann) = (furnished(dryers: 1), resident("Ann"))
    _ = start_load(ann, room.washers[0], 10)
    room.admin.send(Server.machines.mark_out_of_order(room.dryers[0], ""))
    tab = ann.open_tab("/")
    expect tab.is_visible("No dryer is working, so the wet loads have nowhere to go.")
    tab.click("Check in to Washer 2")
    expect tab.texts(css("dialog .alert")) == ["No dryer is working."]
  })
}

test "someone who checks in to a dryer is reminded of their own finished wash" {
  play(() => {
    (room, ann, bo) = (furnished(dryers: 3), resident("Ann"), resident("Bo"))
    _ = start_load(ann, room.washers[0], 1)
    _ = start_load(bo, room.washers[1], 2)
    _ = start_load(ann, room.washers[2], 30)
    wait(each(3m, 13m))  // It has a hold, or has missed its turn.
    tab = ann.open_tab("/")
    tab.click("Check in to Dryer 3")
    expect tab.texts(css("dialog .alert"))
      == ["Your load · Washer 1 is waiting for a dryer. Move that one instead"]
    tab.click("Move that one instead")
    tab.click("Start the timer")
    expect tiles(tab)[0] == "Washer 1 Free"
      and tiles(tab)[5].starts_with("Dryer 3 45 min left Your load")
  })
}

test "each resident is told when their own wash will get a dryer" {
  play(() => {
    (room, ann, bo) = (furnished(dryers: 1), resident("Ann"), resident("Bo"))
    _ = start_load(ann, room.washers[0], 5)
    _ = start_load(bo, room.washers[1], 30)
    drying = start_load(bo, room.dryers[0], 12, may_move: true)
    tab = ann.open_tab("/")
    expect tab.texts(css(".yours"))
      == ["Your load · Washer 1: Dryer 1 should be free at 9:12 AM, 7 min after this wash ends."]
    come_back_after(tab, 6m)
    expect tab.has_text(css(".yours"), "Dryer 1 should be free at 9:12 AM.")
    come_back_after(tab, 6m)
    expect tab.has_text(css(".yours"), "Dryer 1 has to be emptied first.")
    expect tab.is_visible("Dryer 1, once emptied") and tab.texts(css(".unemptied")) == ["Full"]
    collect(bo, drying)
    expect becomes_true(2s, () => tab.has_text(css(".yours"), "Held for you until 9:22 AM"))
  })
}

test "the chart shows both that a dryer is still full and whose wash is next" {
  set_time_limit(2m)
  play(() => {
    (room, ann) = (furnished(dryers: 1), resident("Ann"))
    _ = start_load(room.admin, room.dryers[0], 2, may_move: true)
    _ = start_load(ann, room.washers[0], 1)
    wait(3m)
    tab = room.admin.open_tab("/")
    expect tab.texts(css(".track")) == ["Full Ann"]
    (full, bar) = (tab.bounding_box(css(".unemptied")), tab.bounding_box(css(".bar")))
    expect full.y + full.height <= bar.y and bar.height >= full.height
  })
}

test "a wash that a breakdown stopped holds nobody up once it's set aside, and can still be dried" {
  play(() => {
    (room, ann) = (furnished(washers: 2, dryers: 1), resident("Ann"))
    id = start_load(ann, room.washers[0], 30, may_move: true)
    wait(2m)
    room.admin.send(Server.machines.mark_out_of_order(room.washers[0], ""))
    set_aside(room.admin, id)
    tab = ann.open_tab("/")
    expect answer(tab)[0] == "Yes" and tab.is_visible("0 loads ahead")
    expect tab.is_visible("No wet loads are waiting for a dryer.")
    expect tab.count(css(".turn, .yours")) == 0

    tab.click("Move to a dryer: Your load · Basket")
    tab.click("Start the timer")
    expect tiles(tab)[2] == "Dryer 1 45 min left Your load, until 9:47 AM OK to move"
  })
}

// Cy has the only dryer, with permission. Ann set her wash aside at 9:31, and it's now 12:00.
fn noon_with_a_wash_set_aside(cys_minutes: Minutes) -> Morning {
  day = morning(cys_minutes: cys_minutes, may_move_cys: true, bos_minutes: none)
  day.leave_anns_aside(after: 31m, left: 31m)
  day
}

test "a wash that will have left the line gets no turn, and holds nobody up" {
  play(() => {
    day = noon_with_a_wash_set_aside(240)
    expect day.ann.open_tab("/").texts(css(".yours"))
      == ["Your load · Basket: No dryer is expected before it leaves the line at 12:31 PM."]
    tab = day.bo.open_tab("/")
    expect answer(tab)
      == ["Not until 1:00 PM", "Start at 12:30 PM to skip the wait, if nobody starts before you."]
    expect tab.is_visible("0 loads ahead") and tab.count(css(".turn, .yours")) == 0
    expect tab.texts(css("section > p"))
      == ["The wet loads are likely to leave the line before a dryer is free."]
    come_back_after(tab, 30m)
    expect answer(tab)[0] == "Yes"
  })
}

test "a wash with no turn is still in line, and gets a dryer that's emptied early" {
  play(() => {
    day = noon_with_a_wash_set_aside(240)
    wait(27m)
    day.collect_cys()
    expect day.ann.open_tab("/").texts(css(".yours"))
      == ["Your load · Basket: Dryer 1 is empty. Held for you until 12:31 PM Move to a dryer Pass"]
  })
}

test "an owner's washes are in the line's order, and have no forecast if no dryer can be used" {
  play(() => {
    day = noon_with_a_wash_set_aside(240)
    _ = start_load(day.ann, day.washers[0], 30)
    tab = day.ann.open_tab("/")
    expect tab.texts(css(".yours")) == [
      "Your load · Basket: No dryer is expected before it leaves the line at 12:31 PM.",
      "Your load · Washer 1: Dryer 1 should be free at 1:00 PM, 30 min after this wash ends.",
    ]
    expect turns(tab) == ["Dryer 1 at 1:00 PM 30 min wait"] and tab.count(css("section > p")) == 0

    day.admin.send(Server.machines.mark_out_of_order(day.dryers[0], ""))
    wait(1s)
    expect answer(tab)[0] == "No dryer is working" and tab.count(css(".yours")) == 0
  })
}

test "a set-aside wash keeps a turn that begins in its last minute" {
  play(() => {
    day = noon_with_a_wash_set_aside(210)
    expect day.ann.open_tab("/").texts(css(".yours"))
      == ["Your load · Basket: Dryer 1 should be free at 12:30 PM."]
  })
}

// ## Forgotten loads

test "a blocked machine is marked on its tile and on the chart, and is out of order only if it is" {
  play(() => {
    (room, ann) = (furnished(washers: 2), resident("Ann"))
    for id in [room.washers[0]] + room.dryers { _ = start_load(ann, id, 30, dry_minutes: none) }
    _ = start_load(ann, room.washers[1], 30, may_move: true, dry_minutes: none)
    wait(90m)
    room.admin.send(Server.machines.mark_out_of_order(room.dryers[1], ""))
    tab = resident("Bo").open_tab("/")
    expect tiles(tab) == [
      "Washer 1 Finished Left over an hour Ann's load",
      "Washer 2 Finished Ann's load",
      "Dryer 1 Finished Left over an hour Ann's load",
      "Dryer 2 Out of order Left over an hour Ann's load",
    ]
    expect tab.texts(css(".track")) == ["Left over an hour", "Out of order Left over an hour"]
  })
}

fn journey(tab: BrowserTab) -> List<Text> { tab.texts(css(".journey li")) }

test "the forecast gives up on a dryer after an hour, until its load is moved or may be" {
  play(() => {
    (room, ann, bo) = (furnished(washers: 2), resident("Ann"), resident("Bo"))
    id = start_load(ann, room.dryers[0], 45)
    wait(90m)
    _ = start_load(bo, room.dryers[1], 60, may_move: true)
    wait(14m)
    tab = bo.open_tab("/")
    expect answer(tab)[0] == "Probably" and journey(tab)[2] == "Dryer 1 From 11:14 AM"
    expect not tab.is_visible("Left over an hour")

    wait(1m)
    expect becomes_true(3s, () => tiles(tab)[2] == "Dryer 1 Finished Left over an hour Ann's load")
    expect answer(tab)
      == ["Not until 11:30 AM", "Start at 11:00 AM to skip the wait, if nobody starts before you."]
    expect journey(tab)[1..] == ["15 min wait 0 loads ahead", "Dryer 2 From 11:30 AM"]
    expect set_aside(bo, id, "Floor") fails e and e.kind is :forbidden

    _ = ann.send(Server.loads.change_terms(id, Edit.of(terms(), terms(may_move: true))))
    wait(1s)
    expect answer(tab) == ["Yes", "Dryer 1 will be done in time, and you may empty it."]
    _ = ann.send(Server.loads.change_terms(id, Edit.of(terms(may_move: true), terms())))
    wait(1s)
    expect answer(tab)[0] == "Not until 11:30 AM"
    set_aside(room.admin, id)
    wait(1s)
    expect answer(tab)[0] == "Yes" and not tab.is_visible("Left over an hour")
  })
}

test "if every working dryer is blocked, the answer, the form and the line say so, with no time" {
  play(() => {
    (room, ann, bo) = (furnished(washers: 2), resident("Ann"), resident("Bo"))
    for dryer in room.dryers { _ = start_load(ann, dryer, 45) }
    wait(2h)
    tab = bo.open_tab("/")
    expect answer(tab)
      == ["Not until a dryer is emptied", "An owner or the superintendent has to empty one."]
    tab.click("Check in to Washer 1")
    expect tab.texts(css("dialog .alert"))
      == ["A dryer has to be emptied first, by an owner or the superintendent."]
    tab.click("Start the timer")
    expect tab.is_visible(
      "A dryer has to be emptied for the wet loads, by an owner or the superintendent."
    )
    expect tab.count(css(".journey, .turn, .yours, .bar")) == 0

    room.admin.send(Server.machines.mark_out_of_order(room.dryers[1], ""))
    wait(1s)
    expect answer(tab)[0] == "Not until a dryer is emptied"
    expect not tab.screen().contains("is working")
    room.admin.send(Server.machines.mark_out_of_order(room.dryers[0], ""))
    wait(1s)
    expect answer(tab)[0] == "No dryer is working" and not tab.screen().contains("emptied")
  })
}

test "the answer skips a blocked washer, and says so if no other works" {
  play(() => {
    (room, ann, bo) = (furnished(washers: 2), resident("Ann"), resident("Bo"))
    _ = start_load(ann, room.washers[0], 30, dry_minutes: none)
    wait(2h)
    _ = start_load(bo, room.washers[1], 5, may_move: true, dry_minutes: none)
    tab = bo.open_tab("/")
    expect answer(tab)[0] == "Yes" and journey(tab)[0] == "Washer 2 11:05 AM to 11:35 AM"

    room.admin.send(Server.machines.mark_out_of_order(room.washers[1], ""))
    wait(1s)
    expect answer(tab)
      == ["Not until a washer is emptied", "An owner or the superintendent has to empty one."]
    expect journey(tab).is_empty() and not tab.screen().contains("is working")
  })
}

test "with every machine blocked, the answer puts broken ones first, and washers before dryers" {
  play(() => {
    (room, ann) = (furnished(washers: 1, dryers: 1), resident("Ann"))
    for id in room.washers + room.dryers { _ = start_load(ann, id, 30) }
    wait(2h)
    tab = ann.open_tab("/")
    expect answer(tab)[0] == "Not until a washer is emptied"
    room.admin.send(Server.machines.mark_out_of_order(room.dryers[0], ""))
    wait(1s)
    expect answer(tab)[0] == "No dryer is working"
    room.admin.send(Server.machines.mark_out_of_order(room.washers[0], ""))
    wait(1s)
    expect answer(tab)[0] == "No washer is working"
  })
}

// ## Holds

fn turns(tab: BrowserTab) -> List<Text> { tab.texts(css(".turn .when")) }

test "a hold shows on its dryer, in the line and in its owner's answer, who moves her wash in" {
  play(() => {
    day = morning()
    wait(41m)
    (ann, bo) = (day.ann.open_tab("/"), day.bo.open_tab("/"))
    expect not ann.screen().contains("Held for") and not ann.screen().contains("reserve")
    wait(1m)
    day.collect_cys()
    wait(3s)
    expect tiles(bo)[3] == "Dryer 1 Held for Ann until 9:52 AM"
    expect tiles(ann)[3] == "Dryer 1 Held for you until 9:52 AM"
    expect turns(bo)
      == ["Dryer 1 now Held for Ann until 9:52 AM", "Dryer 1 at 10:27 AM 45 min wait"]
    expect turns(ann)[0] == "Dryer 1 now Held for you until 9:52 AM"
    expect bo.texts(css(".track")) == ["Ann You"]
    expect answer(bo)[0] == "Not until 11:12 AM" and answer(bo)[1].starts_with("Start at 10:42 AM")
    expect bo.texts(css(".yours"))
      == ["Your load · Washer 2: Dryer 1 should be free at 10:27 AM, if it's emptied on time."]
    expect ann.texts(css(".yours"))
      == ["Your load · Washer 1: Dryer 1 is empty. Held for you until 9:52 AM Move to a dryer Pass"]

    expect not ann.is_visible("Check in to Dryer 1") and not bo.is_visible("Check in to Dryer 1")
    expect bo.count(css("button", text: "Pass")) == 0
    bo.click("Start a wash")
    expect bo.has_text(css("dialog .alert"), "Dryer 1 should be free at 11:12 AM")
    bo.click("Cancel")
    bo.click("Move to a dryer: Your load · Washer 2")
    expect bo.is_visible("Every empty dryer is held for another load.")
    expect bo.count(css("dialog input")) == 0

    ann.click(css(".yours button", text: "Move to a dryer"))
    ann.click("Start the timer")
    expect tiles(ann)[3].starts_with("Dryer 1 45 min left Your load")
    expect not ann.screen().contains("Held for")
  })
}

test "washes that miss their turns are marked, and leave the forecast" {
  play(() => {
    day = morning_at_9_42()
    wait(10m + 1s)
    tab = day.ann.open_tab("/")
    expect tab.texts(css(".uncollected"))[0].contains("Missed its turn")
    expect tab.count(css(".badge", text: "Missed its turn")) == 1 and tab.count(css(".yours")) == 0
    expect turns(tab) == ["Dryer 1 now Held for Bo until 10:02 AM"]
    expect answer(tab)[0] == "Not until 10:37 AM" and tab.is_visible("1 load ahead")
    expect not tab.is_visible("No wet loads are waiting for a dryer.")

    come_back_after(tab, 10m)
    expect tiles(tab)[3] == "Dryer 1 Free" and answer(tab)[0] == "Yes"
    expect tab.is_visible("No wet loads are waiting for a dryer.")
    tab.click("Move to a dryer: Your load · Washer 1")
    tab.click("Start the timer")
    expect tiles(tab)[3].starts_with("Dryer 1 45 min left Your load")
  })
}

test "a hold that will be cut short shows its real end, and then ends with no more said" {
  play(() => {
    day = morning(dryers: 2, cys_minutes: 240, bos_minutes: none)
    day.admin.send(Server.machines.mark_out_of_order(day.dryers[1], ""))
    day.leave_anns_aside(after: 31m, left: 4m)
    day.collect_cys()
    tab = day.ann.open_tab("/")
    expect tiles(tab)[3] == "Dryer 1 Held for you until 12:31 PM"
    expect turns(tab) == ["Dryer 1 now Held for you until 12:31 PM"]
    expect tab.has_text(css(".yours"), "Held for you until 12:31 PM")

    come_back_after(tab, 4m)
    expect tiles(tab)[3] == "Dryer 1 Free"
    come_back_after(tab, 10m)
    expect not tab.is_visible("Missed its turn")
    expect told(day.ann)
      == ["Dryer 1 is held for your load for 4 minutes.", "Your load in Washer 1 has finished."]
  })
}

test "an owner passes and rejoins, and the superintendent can only pass" {
  play(() => {
    day = morning_at_9_42()
    wait(2m)
    (ann, office) = (day.ann.open_tab("/"), day.admin.open_tab("/"))
    ann.click("Pass")
    expect tiles(ann)[3] == "Dryer 1 Held for Bo until 9:54 AM"
    wait(1m)
    expect office.is_visible("Missed its turn") and not office.screen().contains("Rejoin")

    ann.click("Rejoin the line: Your load · Washer 1")
    expect turns(ann)
      == ["Dryer 1 now Held for Bo until 9:54 AM", "Dryer 1 at 10:30 AM 45 min wait"]
    office.click("Pass: Bo's load · Washer 2")
    expect tiles(office)[3] == "Dryer 1 Held for Ann until 9:55 AM"
  })
}

test "the form for drying chooses a load's held dryer, and leaves out another's" {
  play(() => {
    (room, ann, bo) = (furnished(dryers: 3), resident("Ann"), resident("Bo"))
    first = start_load(bo, room.dryers[0], 5)
    _ = start_load(bo, room.washers[0], 1)
    _ = start_load(ann, room.washers[1], 2)
    wait(3m)
    collect(bo, first)
    tab = ann.open_tab("/")
    tab.click("Move to a dryer: Your load · Washer 2")
    expect tab.texts(css("[role=radiogroup] label")) == ["Dryer 1", "Dryer 3"]
    tab.click("Start the timer")
    expect tiles(tab)[5].starts_with("Dryer 3 45 min left Your load")
  })
}

test "a form for drying that's already open chooses the dryer once it's held" {
  play(() => {
    day = morning()
    wait(42m)
    tab = day.ann.open_tab("/")
    tab.click("Move to a dryer: Your load · Washer 1")
    day.collect_cys()
    wait(3s)
    tab.click("Start the timer")
    expect tiles(tab)[3].starts_with("Dryer 1 45 min left Your load")
  })
}

test "a form for checking in that's already open says when its dryer becomes held" {
  play(() => {
    (room, ann, bo) = (furnished(), resident("Ann"), resident("Bo"))
    _ = start_load(ann, room.washers[0], 1)
    _ = start_load(bo, room.washers[1], 1)
    tab = bo.open_tab("/")
    tab.click("Check in to Dryer 1")
    wait(63s)
    expect tab.texts(css("dialog .alert")) == ["Held for Ann until 9:11 AM"]
    tab.click("Start the timer")
    expect tab.is_visible("Dryer 1 is held for Ann's load.")
  })
}

test "someone who sets aside a dryer's load is warned of whose turn is next" {
  play(() => {
    day = morning(may_move_cys: true)
    wait(41m)
    (ann, bo) = (day.ann.open_tab("/"), day.bo.open_tab("/"))
    expect bo.texts(css(".track")) == ["Full Ann You"]
    ann.click("Set aside: Cy's load · Dryer 1")
    expect ann.texts(css("dialog .alert")) == ["Dryer 1 will then be held for you."]
    bo.click("Set aside: Cy's load · Dryer 1")
    expect bo.texts(css("dialog .alert")) == ["Dryer 1 will then be held for Ann."]
    bo.click("On the folding table")
    bo.click("Mark it moved")
    expect tiles(bo)[3] == "Dryer 1 Held for Ann until 9:51 AM"
  })
}

test "there's no such warning for a washer or a broken dryer, or while the next wash is running" {
  play(() => {
    (room, ann, bo) = (furnished(dryers: 1), resident("Ann"), resident("Bo"))
    (minutes, place) = each((30, "Dryer 1"), (1, "Washer 1"), (1, "Dryer 1"))
    _ = start_load(ann, room.dryers[0], 1, may_move: true)
    _ = start_load(ann, room.washers[0], minutes, may_move: true)
    wait(2m)
    if (minutes, place) == (1, "Dryer 1") {
      room.admin.send(Server.machines.mark_out_of_order(room.dryers[0], ""))
    }

    tab = bo.open_tab("/")
    tab.click("Set aside: Ann's load · {place}")
    expect tab.is_visible("Mark it moved") and tab.count(css("dialog .alert")) == 0
  })
}

// ## Wrong machine

fn open_correction(tab: BrowserTab, place: Str) {
  tab.click("More: Your load · {place}")
  tab.click("Wrong machine")
}

fn choices(tab: BrowserTab) -> List<Text> { tab.texts(css("[role=radiogroup] label")) }

test "an owner corrects her washer, and keeps her timer and her turn, even through a restart" {
  play(() => {
    (room, ann) = (furnished(), resident("Ann"))
    _ = start_load(ann, room.washers[0], 30)
    wait(5m)
    tab = ann.open_tab("/")
    open_correction(tab, "Washer 1")
    expect choices(tab) == ["Washer 2", "Washer 3"]
    tab.click("Washer 2")
    tab.click("Correct it")
    expect tab.count(css("dialog")) == 0 and told(ann).is_empty()
    expect tiles(tab)[..2]
      == ["Washer 1 Free", "Washer 2 25 min left Your load, until 9:30 AM Please don't move"]

    come_back_after(tab, 5m)
    if each(false, true) {
      kill()
      start([])
      tab.reload()
    }

    expect tiles(tab)[..2]
      == ["Washer 1 Free", "Washer 2 20 min left Your load, until 9:30 AM Please don't move"]
    expect turns(tab) == ["Dryer 1 at 9:30 AM"]
    come_back_after(tab, 20m)
    expect told(ann)
      == ["Dryer 1 is held for your load for 10 minutes.", "Your load in Washer 2 has finished."]
    expect ann.send(Server.usage.recent()).map(it => it.washes) == [1]
  })
}

test "the form says so if no other washer is free, and offers one once it is" {
  play(() => {
    (room, ann, bo) = (furnished(), resident("Ann"), resident("Bo"))
    _ = start_load(ann, room.washers[0], 30)
    bos = start_load(bo, room.washers[1], 30)
    room.admin.send(Server.machines.mark_out_of_order(room.washers[2], ""))
    wait(5m)
    tab = ann.open_tab("/")
    open_correction(tab, "Washer 1")
    expect tab.texts(css("dialog .alert")) == ["No other washer is free."]
    expect choices(tab).is_empty() and not tab.is_visible("Correct it")

    collect(bo, bos)
    wait(3s)
    expect choices(tab) == ["Washer 2"] and tab.count(css("dialog .alert")) == 0
    tab.click("Washer 2")
    tab.click("Correct it")
    expect tiles(tab)[1].starts_with("Washer 2 25 min left Your load")
  })
}

test "neither a neighbor with permission nor the superintendent is offered Wrong machine" {
  play(() => {
    (room, ann, bo) = (furnished(), resident("Ann"), resident("Bo"))
    _ = start_load(ann, room.washers[0], 30, may_move: true)
    wait(31m)
    tab = each(bo, room.admin).open_tab("/")
    tab.click("More: Ann's load · Washer 1")
    expect tab.is_visible("Move to a dryer") and not tab.is_visible("Wrong machine")
  })
}

test "an owner corrects his dryer" {
  play(() => {
    (room, cy) = (furnished(), resident("Cy"))
    _ = start_load(cy, room.dryers[0], 40)
    wait(10m)
    tab = cy.open_tab("/")
    open_correction(tab, "Dryer 1")
    expect choices(tab) == ["Dryer 2"]
    tab.click("Correct it")
    expect tiles(tab)[3..]
      == ["Dryer 1 Free", "Dryer 2 30 min left Your load, until 9:40 AM Please don't move"]
  })
}

test "a forgotten load is still forgotten once it's corrected, and isn't announced or nudged again" {
  play(() => {
    (room, ann, bo) = (furnished(), resident("Ann"), resident("Bo"))
    id = start_load(ann, room.washers[0], 30, dry_minutes: none)
    wait(35m)
    bo.send(Server.nudges.send(id))
    wait(1h)
    tab = ann.open_tab("/")
    open_correction(tab, "Washer 1")
    tab.click("Washer 3")
    tab.click("Correct it")
    come_back_after(tab, 1m)
    expect tiles(tab)[..3]
      == ["Washer 1 Free", "Washer 2 Free", "Washer 3 Finished Left over an hour Your load"]
    expect told(ann) == [
      "A neighbor is waiting for Washer 1. Could you collect your load?",
      "Your load in Washer 1 has finished.",
    ]
    expect bo.send(Server.nudges.send(id)) fails e
      and e.message == "Its owner has already been nudged."
  })
}

test "a load isn't corrected to another washer when the chosen one is taken meanwhile" {
  play(() => {
    (room, ann, bo) = (furnished(), resident("Ann"), resident("Bo"))
    _ = start_load(ann, room.washers[0], 30)
    tab = ann.open_tab("/")
    open_correction(tab, "Washer 1")
    _ = start_load(bo, room.washers[1], 30)
    wait(3s)
    tab.click("Correct it")
    expect tab.is_visible("Washer 2 already has a load in it. Choose another machine.")
    tab.click("Washer 3")
    tab.click("Correct it")
    expect tiles(tab)[2].starts_with("Washer 3 30 min left Your load")
  })
}

test "a held dryer is offered for a correction, and its hold moves to the one that's emptied" {
  play(() => {
    day = mix_up()
    wait(33m)
    tab = day.cy.open_tab("/")
    open_correction(tab, "Dryer 1")
    expect choices(tab) == ["Dryer 2"]
    tab.click("Correct it")
    expect tiles(tab)[3..] == [
      "Dryer 1 Held for Ann until 9:40 AM",
      "Dryer 2 27 min left Your load, until 10:00 AM Please don't move",
    ]
    expect turns(tab)
      == ["Dryer 1 now Held for Ann until 9:40 AM", "Dryer 2 at 10:00 AM 27 min wait"]
  })
}

test "a held dryer isn't offered for a correction from one that's out of order, and is refused" {
  play(() => {
    day = mix_up()
    wait(32m)
    day.admin.send(Server.machines.mark_out_of_order(day.dryers[0], ""))
    wait(1m)
    tab = day.cy.open_tab("/")
    open_correction(tab, "Dryer 1")
    expect tab.is_visible("No other dryer is free.") and choices(tab).is_empty()
    is_held = "Dryer 2 is held for Ann's load."
    expect correct(day.cy, day.cys, day.dryers[1]) fails e and e.message == is_held
    expect start_load(day.cy, day.dryers[1], 45) fails e and e.message == is_held
    expect tiles(day.bo.open_tab("/"))[4] == "Dryer 2 Held for Ann until 9:40 AM"
  })
}

// Cy's load is recorded in Dryer 1. Ann's finished washes hold as many empty dryers as they can.
test "an owner can name any empty, working dryer, unless that would cost someone a hold" {
  set_time_limit(2m)
  play(() => {
    (room, ann, cy) = (furnished(dryers: 3), resident("Ann"), resident("Cy"))
    id = start_load(cy, room.dryers[0], 60)
    (is_first_broken, second) = (each(false, true), each("empty", "full", "broken"))
    if is_first_broken {
      room.admin.send(Server.machines.mark_out_of_order(room.dryers[0], ""))
    }

    if second == "broken" {
      room.admin.send(Server.machines.mark_out_of_order(room.dryers[1], ""))
    }

    if second == "full" { _ = start_load(ann, room.dryers[1], 60) }
    for i in 0..each(0, 1, 3) { _ = start_load(ann, room.washers[i], 1 + i) }
    wait(5m)

    (holds, notices) = (loads_seen_by(ann).filter_map(it => it.hold), told(ann))
    allowed = [1, 2].filter(i => {
      is_held = holds.any(it => it.dryer_id == room.dryers[i])
      (i == 2 or second == "empty") and not (is_held and is_first_broken)
    })

    tab = cy.open_tab("/")
    open_correction(tab, "Dryer 1")
    expect choices(tab) == allowed.map(i => "Dryer {i + 1}")

    chosen = each(1, 2)
    correcting = Server.loads.correct_machine(as_seen(cy, id), room.dryers[chosen])
    expect cy.post_call(correcting).status() == if allowed.has(chosen) { 200 } else { 400 }
    moved = holds.count(it => allowed.has(chosen) and it.dryer_id == room.dryers[chosen])
    kept = loads_seen_by(ann).filter_map(it => it.hold)
    expect kept.map(it => (it.load_id, it.ends)) == holds.map(it => (it.load_id, it.ends))
    expect kept.filter(it => not holds.has(it)).map(it => it.dryer_id) == room.dryers[..moved]
    expect told(ann)[moved..] == notices
  })
}

// ## A neighbor called You

test "a neighbor called You isn't mistaken for the reader" {
  play(() => {
    (room, ann, bo) = (furnished(dryers: 1), resident("Ann"), resident("Bo"))
    rename(ann, "You")
    _ = start_load(ann, room.washers[0], 30)
    _ = start_load(bo, room.washers[1], 31)
    wait(32m)
    tab = bo.open_tab("/")
    expect tiles(tab)[3] == "Dryer 1 Held for You (a neighbor) until 9:40 AM"
    expect turns(tab)[0] == "Dryer 1 now Held for You (a neighbor) until 9:40 AM"
    expect tab.texts(css(".bar")) == ["You (a neighbor)", "You"]
    expect tiles(ann.open_tab("/"))[3] == "Dryer 1 Held for you until 9:40 AM"
  })
}

// Ann holds one dryer and is next for the other, so she's named on the board and in two forms. The
// reader's own loads are "Your load", which no name turns into.
test "wherever a neighbor's name stands for \"you\", it's marked just if it reads the same" {
  play(() => {
    (room, ann, bo) = (furnished(), resident("Ann"), resident("Bo"))
    _ = start_load(bo, room.dryers[1], 60)
    for washer in room.washers[..2] { _ = start_load(ann, washer, 1) }
    (checking_in, setting_aside) = (bo.open_tab("/"), bo.open_tab("/"))
    checking_in.click("Check in to Dryer 1")
    setting_aside.click("More: Your load · Dryer 2")
    setting_aside.click("Set aside")
    wait(63s)
    before = checking_in.screen() + setting_aside.screen()
    expect before.contains("Held for Ann until") and before.contains("then be held for Ann.")

    (name, is_marked) = each(
      ("you", true),
      ("YOU", true),
      ("Y o U", true),
      ("Young", false),
      ("You B.", false),
      ("Yo", false),
    )
    rename(ann, name)
    wait(3s)
    expect checking_in.screen() + setting_aside.screen()
      == before
        .replace("Ann's", "{name}'s")
        .replace("Ann", if is_marked { "{name} (a neighbor)" } else { name })
  })
}

// ## Long words

test "a long word for where your load was put doesn't push the board off a phone" {
  play(() => {
    (room, ann) = (furnished(), resident("Ann"))
    id = start_load(ann, room.washers[0], 1)
    set_aside(room.admin, id, "W".repeat(60))
    tab = ann.open_tab("/")
    tab.resize(390, 800)
    expect not tab.overflows_horizontally(css("main"))
  })
}

test "the longest names and notes that are accepted fit on a phone" {
  set_time_limit(2m)
  play(() => {
    (room, ann, bo) = (furnished(washers: 1), resident("Ann"), resident("Bo"))
    rename(bo, "W".repeat(100))
    details = Details { name: "W".repeat(24), usual_minutes: 30 }
    washer = room.admin.send(Server.machines.add(:washer, details))
    _ = bo.send(Server.reports.add(washer, "W".repeat(120)))
    room.admin.send(Server.machines.mark_out_of_order(room.dryers[1], "W".repeat(120)))
    _ = bo.send(Server.loads.check_in(washer, 1, Terms { ..terms(true), note: "W".repeat(120) }))
    id = start_load(ann, room.washers[0], 1, may_move: true)
    wait(1m)
    set_aside(bo, id, "W".repeat(60))
    room.admin.send(Server.machines.mark_out_of_order(room.washers[0], ""))

    tab = ann.open_tab("/updates")
    tab.resize(390, 800)
    expect not tab.overflows_horizontally(css("main"))
    tab.click("Board")
    expect not tab.overflows_horizontally(css("main, .card"))
    tab.click(css("button", text: "Set aside"))
    expect not tab.overflows_horizontally(css("dialog"))
  })
}

test "a hold for someone with the longest name fits on a phone" {
  set_time_limit(2m)
  play(() => {
    day = morning_at_9_42()
    rename(day.ann, "W".repeat(100))
    tab = day.admin.open_tab("/")
    tab.resize(390, 800)
    expect not tab.overflows_horizontally(css("main, .card, .tile, .turn, .when, .when small"))
  })
}
