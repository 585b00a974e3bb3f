// The answer at the top of the board, and its advice on when to start.
import test_tabs { css }
import server/scenarios { TestClient, wait }
import ../../share/laundry { Terms }
import ../board
import ../helpers {
  answer, collect, come_back_after, furnished, journey, resident, start_load, uncollected,
}
import ../loads
import ../machines
import ../main { play }

with scenarios, test_tabs

test "the answer is Yes, and only Probably if an owner has to come" {
  play(() => {
    (room, ann) = (furnished(), resident("Ann"))
    tab = ann.open_tab("/")
    _ = start_load(ann, room.dryers[0], 10)
    wait(1s)
    expect answer(tab) == ["Yes", "Dryer 2 is empty, and no wash ahead of yours needs it."]

    _ = start_load(ann, room.dryers[1], 20, may_move: true)
    wait(1s)
    expect answer(tab) == ["Yes", "Dryer 2 will be done in time, and you may empty it."]

    room.admin.send(Server.machines.mark_out_of_order(room.dryers[1], ""))
    wait(1s)
    expect answer(tab)
      == ["Probably", "Dryer 1 will be done in time, but an owner has to come and empty it."]

    room.admin.send(Server.machines.mark_out_of_order(room.dryers[0], ""))
    wait(1s)
    expect answer(tab)[0] == "No dryer is working"
  })
}

test "the answer is Probably while a wash ahead is waiting for an owner to empty its dryer" {
  play(() => {
    (room, ann, bo) = (furnished(), resident("Ann"), resident("Bo"))
    in_the_way = start_load(bo, room.dryers[0], 5)
    _ = start_load(bo, room.dryers[1], 25, may_move: true)
    _ = start_load(bo, room.washers[0], 10)
    tab = ann.open_tab("/")
    expect answer(tab) == [
      "Probably",
      "A wash ahead of yours may take Dryer 2, unless an owner empties another dryer.",
    ]
    tab.click("Start a wash")
    expect tab.is_visible(
      "Dryer 2 should be free at 9:30 AM, when this wash ends, if the others are emptied on time."
    )

    tab.click("Cancel")
    collect(bo, in_the_way)
    wait(1s)
    expect answer(tab) == ["Yes", "Dryer 2 will be done in time, and you may empty it."]
  })
}

test "the advice on when to start says if it hangs on an owner" {
  play(() => {
    (room, ann) = (furnished(dryers: 1), resident("Ann"))
    (may_move, ending) = each((true, "."), (false, " and owners empty their dryers on time."))
    _ = start_load(room.admin, room.dryers[0], 60, may_move: may_move)
    expect answer(ann.open_tab("/"))[1]
      == "Start at 9:30 AM to skip the wait, if nobody starts before you{ending}"
  })
}

// Waits until that long after 9:00:00.
fn wait_until(time: Duration, viewer: TestClient) {
  now = viewer.send(Server.board.current()).now
  wait(now.round_down(24h) + 9h + time - now)
}

test "the advice is the same at every second, and a wash at either end of its minute has no wait" {
  play(() => {
    (room, ann, bo, cy) = (furnished(dryers: 1), resident("Ann"), resident("Bo"), resident("Cy"))
    (ann_starts, advised, minute) = each((25s, "10:00 AM", 60m), (65s, "9:15 AM", 15m))
    _ = start_load(cy, room.dryers[0], 45, may_move: true)
    wait_until(ann_starts, ann)
    _ = start_load(ann, room.washers[0], 45, may_move: true)
    for time in [5m + 5s, 5m + 35s, 6m + 5s] {
      wait_until(time, bo)
      tab = bo.open_tab("/")
      expect answer(tab) == [
        "Not until 9:45 AM",
        "Start at {advised} to skip the wait, if nobody starts before you.",
      ]
      tab.close()
    }

    if minute > 15m { return }  // Nobody is here to move Ann's wash on time.
    wait_until(minute + each(0s, 59s), bo)
    _ = start_load(bo, room.washers[1], 30)
    expect bo.open_tab("/").texts(css(".yours"))
      == ["Your load · Washer 2: Dryer 1 should be free at 9:45 AM, when this wash ends."]
  })
}

test "an empty dryer isn't promised when wet loads will reach it first" {
  play(() => {
    (room, ann, bo) = (furnished(), resident("Ann"), resident("Bo"))
    _ = start_load(ann, room.washers[0], 20, dry_minutes: 60)
    _ = start_load(bo, room.washers[1], 10, dry_minutes: 45)
    _ = start_load(bo, room.dryers[0], 40)
    tab = ann.open_tab("/")
    expect answer(tab) == [
      "Not until 9:55 AM",
      "Start at 9:25 AM to skip the wait, if nobody starts before you and owners empty their dryers on time.",
    ]
    expect journey(tab)
      == ["Washer 3 Now to 9:30 AM", "25 min wait 2 loads ahead", "Dryer 2 From 9:55 AM"]
    expect tab.texts(css(".turn > div")) == [
      "Bo's load · Washer 2 Wash ends at 9:10 AM",
      "Dryer 2 at 9:10 AM",
      "Your load · Washer 1 Wash ends at 9:20 AM",
      "Dryer 1 at 9:40 AM 20 min wait",
    ]

    // The chart covers 100 minutes, so each percent is a minute.
    expect tab.texts(css(".track")) == ["In use You", "Bo"]
    expect tab.attribute(css(".bar", text: "In use"), "style") == "left: 0%; width: 40%;"
    expect tab.attribute(css(".bar", text: "You"), "style") == "left: 40%; width: 60%;"
    expect tab.attribute(css(".bar", text: "Bo"), "style") == "left: 10%; width: 45%;"
    expect tab.attribute(css(".axis span", text: "10:00 AM"), "style") == "left: 60%;"

    tab.click("Start a wash")
    expect tab.is_visible(
      "Dryer 2 should be free at 9:55 AM, 25 min after this wash ends, if it's emptied on time."
    )
    tab.type("Minutes on the machine", "5")
    expect tab.is_visible("Dryer 2 should be free at 9:05 AM, when this wash ends.")
  })
}

test "if no washer is free, the answer is for the next one" {
  play(() => {
    (room, ann) = (furnished(washers: 1), resident("Ann"))
    _ = start_load(ann, room.washers[0], 15)
    tab = ann.open_tab("/")
    expect answer(tab)[1].starts_with("No washer is free until 9:15 AM.")
      and not tab.is_visible("Start a wash")
    expect journey(tab)[0] == "Washer 1 9:15 AM to 9:45 AM"

    come_back_after(tab, 20m)
    expect answer(tab)[1].starts_with("The load in Washer 1 has to be collected first.")
    room.admin.send(Server.machines.mark_out_of_order(room.washers[0], ""))
    wait(1s)
    expect answer(tab)[0] == "No washer is working"
  })
}

test "a neighbor is told that they may empty the only washer, and sees its owner's note" {
  play(() => {
    (room, ann) = (furnished(washers: 1), resident("Ann"))
    asked = Terms { may_move: true, dry_minutes: none, note: "Blue basket" }
    _ = ann.send(Server.loads.check_in(room.washers[0], 1, asked))
    wait(1m)
    tab = resident("Bo").open_tab("/")
    expect answer(tab)[1].starts_with("You'd have to empty Washer 1 first.")
    expect uncollected(tab) == ["Ann's load · Washer 1 Washed just now “Blue basket”"]
    tab.click("Set aside: Ann's load · Washer 1")
    expect tab.texts(css("dialog .alert")) == ["“Blue basket”"]
  })
}

test "if no washer is free and the dryer is busy, the answer gives both times, and no button" {
  play(() => {
    (room, ann, cy) = (furnished(dryers: 1), resident("Ann"), resident("Cy"))
    _ = start_load(cy, room.dryers[0], 60, may_move: true)
    for i, washer in room.washers { _ = start_load(ann, washer, 15 + 5 * i, dry_minutes: none) }
    tab = resident("Bo").open_tab("/")
    expect answer(tab) == [
      "Not until 10:00 AM",
      "No washer is free until 9:15 AM. Start at 9:30 AM to skip the wait, if nobody starts before you.",
    ]
    expect not tab.is_visible("Start a wash")
  })
}
