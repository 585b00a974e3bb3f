import test_tabs { css }
import server/scenarios { wait }
import ./helpers { furnished, resident, sign_in_by_form, signed_in, start_load }
import ./main { play }

with scenarios

test "washes are counted by the reader's own day and hour, and dryers aren't" with test_tabs {
  play(() => {
    (room, ann) = (furnished(), resident("Ann"))
    for id in room.washers[..2] + room.dryers { _ = start_load(ann, id, 30) }
    wait(8h)
    _ = start_load(ann, room.washers[2], 30)

    tab = ann.open_tab("/quiet-times")
    expect tab.texts(css("tbody tr"))[..2] == ["Mon 0 2 0 1 0", "Tue 0 0 0 0 0"]
    expect tab.texts(css(".heat-4")) == ["2"] and tab.texts(css(".heat-2")) == ["1"]

    traveler = test_tabs.open_blank_tab(browser: "phone")
    traveler.set_time_zone("Asia/Tokyo")
    traveler.visit("/quiet-times")
    sign_in_by_form(traveler, "ann", "a-password")
    expect traveler.texts(css("tbody tr"))[..2] == ["Mon 0 0 0 2 0", "Tue 1 0 0 0 0"]
  })
}

test "a wash stops counting after four weeks" {
  play(() => {
    room = furnished()
    _ = start_load(room.admin, room.washers[0], 30)
    days = each(27, 29)
    scenarios.kill()
    wait(24h * days)
    scenarios.start([])
    expect signed_in("admin").send(Server.usage.recent()).is_empty() == (days == 29)
  })
}
