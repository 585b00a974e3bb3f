// The longest text that's accepted has to fit on a phone.
import test_tabs { css }
import server/scenarios { wait }
import ../../share/laundry { Terms }
import ../helpers { furnished, morning_at_9_42, rename, resident, set_aside, start_load, terms }
import ../loads
import ../machines { Details }
import ../main { play }
import ../reports

with scenarios, test_tabs

test "a long word for where your load was put doesn't push the board off a phone" {
  play(() => {
    (room, ann) = (furnished(), resident("Ann"))
    id = start_load(ann, room.washers[0], 1)
    set_aside(room.admin, id, "W".repeat(60))
    tab = ann.open_tab("/")
    tab.resize(390, 800)
    expect not tab.overflows_horizontally(css("main"))
  })
}

test "the longest names and notes that are accepted fit on a phone" {
  set_time_limit(2m)
  play(() => {
    (room, ann, bo) = (furnished(washers: 1), resident("Ann"), resident("Bo"))
    rename(bo, "W".repeat(100))
    details = Details { name: "W".repeat(24), usual_minutes: 30 }
    washer = room.admin.send(Server.machines.add(:washer, details))
    _ = bo.send(Server.reports.add(washer, "W".repeat(120)))
    room.admin.send(Server.machines.mark_out_of_order(room.dryers[1], "W".repeat(120)))
    _ = bo.send(Server.loads.check_in(washer, 1, Terms { ..terms(true), note: "W".repeat(120) }))
    id = start_load(ann, room.washers[0], 1, may_move: true)
    wait(1m)
    set_aside(bo, id, "W".repeat(60))
    room.admin.send(Server.machines.mark_out_of_order(room.washers[0], ""))

    tab = ann.open_tab("/updates")
    tab.resize(390, 800)
    expect not tab.overflows_horizontally(css("main"))
    tab.click("Board")
    expect not tab.overflows_horizontally(css("main, .card"))
    tab.click(css("button", text: "Set aside"))
    expect not tab.overflows_horizontally(css("dialog"))
  })
}

test "a hold for someone with the longest name fits on a phone" {
  set_time_limit(2m)
  play(() => {
    day = morning_at_9_42()
    rename(day.ann, "W".repeat(100))
    tab = day.admin.open_tab("/")
    tab.resize(390, 800)
    expect not tab.overflows_horizontally(css("main, .card, .tile, .turn, .when, .when small"))
  })
}
