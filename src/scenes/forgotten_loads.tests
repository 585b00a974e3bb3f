// Machines that are blocked by a load that nobody has come for.
import calls { Edit }
import test_tabs { css }
import server/scenarios { becomes_true, wait }
import ../helpers { answer, furnished, journey, resident, set_aside, start_load, terms, tiles }
import ../loads
import ../machines
import ../main { play }

with scenarios, test_tabs

test "a blocked machine is marked on its tile and on the chart, and is out of order only if it is" {
  play(() => {
    (room, ann) = (furnished(washers: 2), resident("Ann"))
    for id in [room.washers[0]] + room.dryers { _ = start_load(ann, id, 30, dry_minutes: none) }
    _ = start_load(ann, room.washers[1], 30, may_move: true, dry_minutes: none)
    wait(90m)
    room.admin.send(Server.machines.mark_out_of_order(room.dryers[1], ""))
    tab = resident("Bo").open_tab("/")
    expect tiles(tab) == [
      "Washer 1 Finished Left over an hour Ann's load",
      "Washer 2 Finished Ann's load",
      "Dryer 1 Finished Left over an hour Ann's load",
      "Dryer 2 Out of order Left over an hour Ann's load",
    ]
    expect tab.texts(css(".track")) == ["Left over an hour", "Out of order Left over an hour"]
  })
}

test "the forecast gives up on a dryer after an hour, until its load is moved or may be" {
  play(() => {
    (room, ann, bo) = (furnished(washers: 2), resident("Ann"), resident("Bo"))
    id = start_load(ann, room.dryers[0], 45)
    wait(90m)
    _ = start_load(bo, room.dryers[1], 60, may_move: true)
    wait(14m)
    tab = bo.open_tab("/")
    expect answer(tab)[0] == "Probably" and journey(tab)[2] == "Dryer 1 From 11:14 AM"
    expect not tab.is_visible("Left over an hour")

    wait(1m)
    expect becomes_true(3s, () => tiles(tab)[2] == "Dryer 1 Finished Left over an hour Ann's load")
    expect answer(tab)
      == ["Not until 11:30 AM", "Start at 11:00 AM to skip the wait, if nobody starts before you."]
    expect journey(tab)[1..] == ["15 min wait 0 loads ahead", "Dryer 2 From 11:30 AM"]
    expect set_aside(bo, id, "Floor") fails e and e.kind is :forbidden

    _ = ann.send(Server.loads.change_terms(id, Edit.of(terms(), terms(may_move: true))))
    wait(1s)
    expect answer(tab) == ["Yes", "Dryer 1 will be done in time, and you may empty it."]
    _ = ann.send(Server.loads.change_terms(id, Edit.of(terms(may_move: true), terms())))
    wait(1s)
    expect answer(tab)[0] == "Not until 11:30 AM"
    set_aside(room.admin, id)
    wait(1s)
    expect answer(tab)[0] == "Yes" and not tab.is_visible("Left over an hour")
  })
}

test "if every working dryer is blocked, the answer, the form and the line say so, with no time" {
  play(() => {
    (room, ann, bo) = (furnished(washers: 2), resident("Ann"), resident("Bo"))
    for dryer in room.dryers { _ = start_load(ann, dryer, 45) }
    wait(2h)
    tab = bo.open_tab("/")
    expect answer(tab)
      == ["Not until a dryer is emptied", "An owner or the superintendent has to empty one."]
    tab.click("Check in to Washer 1")
    expect tab.texts(css("dialog .alert"))
      == ["A dryer has to be emptied first, by an owner or the superintendent."]
    tab.click("Start the timer")
    expect tab.is_visible(
      "A dryer has to be emptied for the wet loads, by an owner or the superintendent."
    )
    expect tab.count(css(".journey, .turn, .yours, .bar")) == 0

    room.admin.send(Server.machines.mark_out_of_order(room.dryers[1], ""))
    wait(1s)
    expect answer(tab)[0] == "Not until a dryer is emptied"
    expect not tab.screen().contains("is working")
    room.admin.send(Server.machines.mark_out_of_order(room.dryers[0], ""))
    wait(1s)
    expect answer(tab)[0] == "No dryer is working" and not tab.screen().contains("emptied")
  })
}

test "the answer skips a blocked washer, and says so if no other works" {
  play(() => {
    (room, ann, bo) = (furnished(washers: 2), resident("Ann"), resident("Bo"))
    _ = start_load(ann, room.washers[0], 30, dry_minutes: none)
    wait(2h)
    _ = start_load(bo, room.washers[1], 5, may_move: true, dry_minutes: none)
    tab = bo.open_tab("/")
    expect answer(tab)[0] == "Yes" and journey(tab)[0] == "Washer 2 11:05 AM to 11:35 AM"

    room.admin.send(Server.machines.mark_out_of_order(room.washers[1], ""))
    wait(1s)
    expect answer(tab)
      == ["Not until a washer is emptied", "An owner or the superintendent has to empty one."]
    expect journey(tab).is_empty() and not tab.screen().contains("is working")
  })
}

test "with every machine blocked, the answer puts broken ones first, and washers before dryers" {
  play(() => {
    (room, ann) = (furnished(washers: 1, dryers: 1), resident("Ann"))
    for id in room.washers + room.dryers { _ = start_load(ann, id, 30) }
    wait(2h)
    tab = ann.open_tab("/")
    expect answer(tab)[0] == "Not until a washer is emptied"
    room.admin.send(Server.machines.mark_out_of_order(room.dryers[0], ""))
    wait(1s)
    expect answer(tab)[0] == "No dryer is working"
    room.admin.send(Server.machines.mark_out_of_order(room.washers[0], ""))
    wait(1s)
    expect answer(tab)[0] == "No washer is working"
  })
}
