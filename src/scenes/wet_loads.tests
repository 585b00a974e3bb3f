// What the board forecasts for the washes that are in line.
import test_tabs { css }
import server/scenarios { becomes_true, wait }
import ../../share/laundry { Minutes }
import ../helpers {
  Morning, answer, as_seen, collect, come_back_after, furnished, morning, resident, set_aside,
  start_load, tiles, told, turns,
}
import ../loads
import ../machines
import ../main { play }

with scenarios, test_tabs

test "if no dryer works, the line and the form for checking in both say so" {
  play(() => {
    (room, ann) = (furnished(dryers: 1), resident("Ann"))
    _ = start_load(ann, room.washers[0], 10)
    room.admin.send(Server.machines.mark_out_of_order(room.dryers[0], ""))
    tab = ann.open_tab("/")
    expect tab.is_visible("No dryer is working, so the wet loads have nowhere to go.")
    tab.click("Check in to Washer 2")
    expect tab.texts(css("dialog .alert")) == ["No dryer is working."]
  })
}

test "each resident is told when their own wash will get a dryer" {
  play(() => {
    (room, ann, bo) = (furnished(dryers: 1), resident("Ann"), resident("Bo"))
    _ = start_load(ann, room.washers[0], 5)
    _ = start_load(bo, room.washers[1], 30)
    drying = start_load(bo, room.dryers[0], 12, may_move: true)
    tab = ann.open_tab("/")
    expect tab.texts(css(".yours"))
      == ["Your load · Washer 1: Dryer 1 should be free at 9:12 AM, 7 min after this wash ends."]
    come_back_after(tab, 6m)
    expect tab.has_text(css(".yours"), "Dryer 1 should be free at 9:12 AM.")
    come_back_after(tab, 6m)
    expect tab.has_text(css(".yours"), "Dryer 1 has to be emptied first.")
    expect tab.is_visible("Dryer 1, once emptied") and tab.texts(css(".unemptied")) == ["Full"]
    collect(bo, drying)
    expect becomes_true(2s, () => tab.has_text(css(".yours"), "Held for you until 9:22 AM"))
  })
}

test "the chart shows both that a dryer is still full and whose wash is next" {
  set_time_limit(2m)
  play(() => {
    (room, ann) = (furnished(dryers: 1), resident("Ann"))
    _ = start_load(room.admin, room.dryers[0], 2, may_move: true)
    _ = start_load(ann, room.washers[0], 1)
    wait(3m)
    tab = room.admin.open_tab("/")
    expect tab.texts(css(".track")) == ["Full Ann"]
    (full, bar) = (tab.bounding_box(css(".unemptied")), tab.bounding_box(css(".bar")))
    expect full.y + full.height <= bar.y and bar.height >= full.height
  })
}

test "a wash that a breakdown stopped holds nobody up once it's set aside, and can still be dried" {
  play(() => {
    (room, ann) = (furnished(washers: 2, dryers: 1), resident("Ann"))
    id = start_load(ann, room.washers[0], 30, may_move: true)
    wait(2m)
    room.admin.send(Server.machines.mark_out_of_order(room.washers[0], ""))
    set_aside(room.admin, id)
    tab = ann.open_tab("/")
    expect answer(tab)[0] == "Yes" and tab.is_visible("0 loads ahead")
    expect tab.is_visible("No wet loads are waiting for a dryer.")
    expect tab.count(css(".turn, .yours")) == 0

    tab.click("Move to a dryer: Your load · Basket")
    tab.click("Start the timer")
    expect tiles(tab)[2] == "Dryer 1 45 min left Your load, until 9:47 AM OK to move"
  })
}

// Cy has the only dryer, with permission. Ann set her wash aside at 9:31, and it's now 12:00.
fn noon_with_a_wash_set_aside(cys_minutes: Minutes) -> Morning {
  day = morning(cys_minutes: cys_minutes, may_move_cys: true, bos_minutes: none)
  day.leave_anns_aside(after: 31m, left: 31m)
  day
}

test "a wash that will have left the line gets no turn, and holds nobody up" {
  play(() => {
    day = noon_with_a_wash_set_aside(240)
    expect day.ann.open_tab("/").texts(css(".yours"))
      == ["Your load · Basket: No dryer is expected before it leaves the line at 12:31 PM."]
    tab = day.bo.open_tab("/")
    expect answer(tab)
      == ["Not until 1:00 PM", "Start at 12:30 PM to skip the wait, if nobody starts before you."]
    expect tab.is_visible("0 loads ahead") and tab.count(css(".turn, .yours")) == 0
    expect tab.texts(css("section > p"))
      == ["The wet loads are likely to leave the line before a dryer is free."]
    come_back_after(tab, 30m)
    expect answer(tab)[0] == "Yes"
  })
}

test "a wash with no turn is still in line, and gets a dryer that's emptied early" {
  play(() => {
    day = noon_with_a_wash_set_aside(240)
    wait(27m)
    day.collect_cys()
    expect day.ann.open_tab("/").texts(css(".yours"))
      == ["Your load · Basket: Dryer 1 is empty. Held for you until 12:31 PM Move to a dryer Pass"]
  })
}

test "an owner's washes are in the line's order, and have no forecast if no dryer can be used" {
  play(() => {
    day = noon_with_a_wash_set_aside(240)
    _ = start_load(day.ann, day.washers[0], 30)
    tab = day.ann.open_tab("/")
    expect tab.texts(css(".yours")) == [
      "Your load · Basket: No dryer is expected before it leaves the line at 12:31 PM.",
      "Your load · Washer 1: Dryer 1 should be free at 1:00 PM, 30 min after this wash ends.",
    ]
    expect turns(tab) == ["Dryer 1 at 1:00 PM 30 min wait"] and tab.count(css("section > p")) == 0

    day.admin.send(Server.machines.mark_out_of_order(day.dryers[0], ""))
    wait(1s)
    expect answer(tab)[0] == "No dryer is working" and tab.count(css(".yours")) == 0
  })
}

test "a set-aside wash keeps a turn that begins in its last minute" {
  play(() => {
    day = noon_with_a_wash_set_aside(210)
    expect day.ann.open_tab("/").texts(css(".yours"))
      == ["Your load · Basket: Dryer 1 should be free at 12:30 PM."]
  })
}

test "a wash with no turn gets one if the dryer's time is cut, and is then ahead of a new wash" {
  play(() => {
    day = noon_with_a_wash_set_aside(240)
    tab = day.ann.open_tab("/")
    expect tab.texts(css(".yours"))
      == ["Your load · Basket: No dryer is expected before it leaves the line at 12:31 PM."]

    day.cy.send(Server.loads.retime(as_seen(day.cy, day.cys), 20))
    wait(3s)
    expect tab.texts(css(".yours")) == ["Your load · Basket: Dryer 1 should be free at 12:20 PM."]
    expect answer(day.bo.open_tab("/")) == [
      "Not until 1:05 PM",
      "Start at 12:35 PM to skip the wait, if nobody starts before you and owners empty their dryers on time.",
    ]
  })
}

test "a finished load can be run again while a wash waits for its dryer, whose turn is put off" {
  play(() => {
    day = morning(may_move_cys: true, bos_minutes: none)
    wait(42m)
    tab = day.ann.open_tab("/")
    expect tab.texts(css(".yours")) == ["Your load · Washer 1: Dryer 1 has to be emptied first."]

    day.cy.send(Server.loads.retime(as_seen(day.cy, day.cys), 20))
    wait(3s)
    expect tab.texts(css(".yours")) == ["Your load · Washer 1: Dryer 1 should be free at 10:02 AM."]
    expect told(day.ann) == ["Your load in Washer 1 has finished."]
  })
}
