// What the page shows of holds. holds.tests has what the server does with them.
import calls { Edit }
import test_tabs { css }
import server/scenarios { wait }
import ../helpers {
  answer, choices, collect, come_back_after, furnished, morning, morning_at_9_42, resident,
  start_load, tiles, told, turns,
}
import ../machines { Details }
import ../main { play }

with scenarios, test_tabs

test "a hold shows on its dryer, in the line and in its owner's answer, who moves her wash in" {
  play(() => {
    day = morning()
    wait(41m)
    (ann, bo) = (day.ann.open_tab("/"), day.bo.open_tab("/"))
    expect not ann.screen().contains("Held for") and not ann.screen().contains("reserve")
    wait(1m)
    day.collect_cys()
    wait(3s)
    expect tiles(bo)[3] == "Dryer 1 Held for Ann until 9:52 AM"
    expect tiles(ann)[3] == "Dryer 1 Held for you until 9:52 AM"
    expect turns(bo)
      == ["Dryer 1 now Held for Ann until 9:52 AM", "Dryer 1 at 10:27 AM 45 min wait"]
    expect turns(ann)[0] == "Dryer 1 now Held for you until 9:52 AM"
    expect bo.texts(css(".track")) == ["Ann You"]
    expect answer(bo)[0] == "Not until 11:12 AM" and answer(bo)[1].starts_with("Start at 10:42 AM")
    expect bo.texts(css(".yours"))
      == ["Your load · Washer 2: Dryer 1 should be free at 10:27 AM, if it's emptied on time."]
    expect ann.texts(css(".yours"))
      == ["Your load · Washer 1: Dryer 1 is empty. Held for you until 9:52 AM Move to a dryer Pass"]

    expect not ann.is_visible("Check in to Dryer 1") and not bo.is_visible("Check in to Dryer 1")
    expect bo.count(css("button", text: "Pass")) == 0
    bo.click("Start a wash")
    expect bo.has_text(css("dialog .alert"), "Dryer 1 should be free at 11:12 AM")
    bo.click("Cancel")
    bo.click("Move to a dryer: Your load · Washer 2")
    expect bo.is_visible("Every empty dryer is held for another load.")
    expect bo.count(css("dialog input")) == 0

    ann.click(css(".yours button", text: "Move to a dryer"))
    ann.click("Start the timer")
    expect tiles(ann)[3].starts_with("Dryer 1 45 min left Your load")
    expect not ann.screen().contains("Held for")
  })
}

test "washes that miss their turns are marked, and leave the forecast" {
  play(() => {
    day = morning_at_9_42()
    wait(10m + 1s)
    tab = day.ann.open_tab("/")
    expect tab.texts(css(".uncollected"))[0].contains("Missed its turn")
    expect tab.count(css(".badge", text: "Missed its turn")) == 1 and tab.count(css(".yours")) == 0
    expect turns(tab) == ["Dryer 1 now Held for Bo until 10:02 AM"]
    expect answer(tab)[0] == "Not until 10:37 AM" and tab.is_visible("1 load ahead")
    expect not tab.is_visible("No wet loads are waiting for a dryer.")

    come_back_after(tab, 10m)
    expect tiles(tab)[3] == "Dryer 1 Free" and answer(tab)[0] == "Yes"
    expect tab.is_visible("No wet loads are waiting for a dryer.")
    tab.click("Move to a dryer: Your load · Washer 1")
    tab.click("Start the timer")
    expect tiles(tab)[3].starts_with("Dryer 1 45 min left Your load")
  })
}

test "a hold that will be cut short shows its real end, and then ends with no more said" {
  play(() => {
    day = morning(dryers: 2, cys_minutes: 240, bos_minutes: none)
    day.admin.send(Server.machines.mark_out_of_order(day.dryers[1], ""))
    day.leave_anns_aside(after: 31m, left: 4m)
    day.collect_cys()
    tab = day.ann.open_tab("/")
    expect tiles(tab)[3] == "Dryer 1 Held for you until 12:31 PM"
    expect turns(tab) == ["Dryer 1 now Held for you until 12:31 PM"]
    expect tab.has_text(css(".yours"), "Held for you until 12:31 PM")

    come_back_after(tab, 4m)
    expect tiles(tab)[3] == "Dryer 1 Free"
    come_back_after(tab, 10m)
    expect not tab.is_visible("Missed its turn")
    expect told(day.ann)
      == ["Dryer 1 is held for your load for 4 minutes.", "Your load in Washer 1 has finished."]
  })
}

test "an owner passes and rejoins, and the superintendent can only pass" {
  play(() => {
    day = morning_at_9_42()
    wait(2m)
    (ann, office) = (day.ann.open_tab("/"), day.admin.open_tab("/"))
    ann.click("Pass")
    expect tiles(ann)[3] == "Dryer 1 Held for Bo until 9:54 AM"
    wait(1m)
    expect office.is_visible("Missed its turn") and not office.screen().contains("Rejoin")

    ann.click("Rejoin the line: Your load · Washer 1")
    expect turns(ann)
      == ["Dryer 1 now Held for Bo until 9:54 AM", "Dryer 1 at 10:30 AM 45 min wait"]
    office.click("Pass: Bo's load · Washer 2")
    expect tiles(office)[3] == "Dryer 1 Held for Ann until 9:55 AM"
  })
}

test "the form for drying chooses a load's held dryer, and leaves out another's" {
  play(() => {
    (room, ann, bo) = (furnished(dryers: 3), resident("Ann"), resident("Bo"))
    first = start_load(bo, room.dryers[0], 5)
    _ = start_load(bo, room.washers[0], 1)
    _ = start_load(ann, room.washers[1], 2)
    wait(3m)
    collect(bo, first)
    tab = ann.open_tab("/")
    tab.click("Move to a dryer: Your load · Washer 2")
    expect choices(tab) == ["Dryer 1", "Dryer 3"]
    tab.click("Start the timer")
    expect tiles(tab)[5].starts_with("Dryer 3 45 min left Your load")
  })
}

test "a form for drying that's already open chooses the dryer once it's held" {
  play(() => {
    day = morning()
    wait(42m)
    tab = day.ann.open_tab("/")
    tab.click("Move to a dryer: Your load · Washer 1")
    day.collect_cys()
    wait(3s)
    tab.click("Start the timer")
    expect tiles(tab)[3].starts_with("Dryer 1 45 min left Your load")
  })
}

test "a form for checking in that's already open says when its dryer becomes held" {
  play(() => {
    (room, ann, bo) = (furnished(), resident("Ann"), resident("Bo"))
    _ = start_load(ann, room.washers[0], 1)
    _ = start_load(bo, room.washers[1], 1)
    tab = bo.open_tab("/")
    tab.click("Check in to Dryer 1")
    wait(63s)
    expect tab.texts(css("dialog .alert")) == ["Held for Ann until 9:11 AM"]
    tab.click("Start the timer")
    expect tab.is_visible("Dryer 1 is held for Ann's load.")
  })
}

test "someone who sets aside a dryer's load is warned of whose turn is next" {
  play(() => {
    day = morning(may_move_cys: true)
    wait(41m)
    (ann, bo) = (day.ann.open_tab("/"), day.bo.open_tab("/"))
    expect bo.texts(css(".track")) == ["Full Ann You"]
    ann.click("Set aside: Cy's load · Dryer 1")
    expect ann.texts(css("dialog .alert")) == ["Dryer 1 will then be held for you."]
    bo.click("Set aside: Cy's load · Dryer 1")
    expect bo.texts(css("dialog .alert")) == ["Dryer 1 will then be held for Ann."]
    bo.click("On the folding table")
    bo.click("Mark it moved")
    expect tiles(bo)[3] == "Dryer 1 Held for Ann until 9:51 AM"
  })
}

test "there's no such warning for a washer or a broken dryer, or while the next wash is running" {
  play(() => {
    (room, ann, bo) = (furnished(dryers: 1), resident("Ann"), resident("Bo"))
    (minutes, place) = each((30, "Dryer 1"), (1, "Washer 1"), (1, "Dryer 1"))
    _ = start_load(ann, room.dryers[0], 1, may_move: true)
    _ = start_load(ann, room.washers[0], minutes, may_move: true)
    wait(2m)
    if (minutes, place) == (1, "Dryer 1") {
      room.admin.send(Server.machines.mark_out_of_order(room.dryers[0], ""))
    }

    tab = bo.open_tab("/")
    tab.click("Set aside: Ann's load · {place}")
    expect tab.is_visible("Mark it moved") and tab.count(css("dialog .alert")) == 0
  })
}

test "a wash whose held dryer breaks doesn't take a later wash's hold, and is next after it" {
  play(() => {
    (room, ann, bo) = (furnished(), resident("Ann"), resident("Bo"))
    _ = start_load(ann, room.washers[0], 30)
    _ = start_load(bo, room.washers[1], 31, may_move: true)
    wait(33m)
    room.admin.send(Server.machines.mark_out_of_order(room.dryers[0], ""))
    tab = ann.open_tab("/")
    expect tiles(tab)[4] == "Dryer 2 Held for Bo until 9:41 AM"
    expect tab.texts(css(".yours")) == ["Your load · Washer 1: Dryer 2 should be free at 10:18 AM."]

    wait(9m)
    expect tiles(bo.open_tab("/"))[4] == "Dryer 2 Held for Ann until 9:51 AM"
  })
}

test "a held dryer that's renamed keeps its hold, which an open page can still pass" {
  play(() => {
    (room, ann) = (furnished(dryers: 1), resident("Ann"))
    _ = start_load(ann, room.washers[0], 30)
    wait(31m)
    tab = ann.open_tab("/")
    wait(1m)
    (notices, was) = (told(ann), Details { name: "Dryer 1", usual_minutes: 45 })
    renaming = Edit.of(was, Details { ..was, name: "Big dryer" })
    _ = room.admin.send(Server.machines.update(room.dryers[0], renaming))
    wait(3s)
    expect tab.has_text(css(".yours"), "Big dryer is empty. Held for you until 9:40 AM")
    expect told(ann) == notices

    tab.click("Pass")
    expect tiles(tab)[3] == "Big dryer Free"
  })
}
