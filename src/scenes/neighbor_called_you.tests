// A neighbor whose name is the page's word for its reader.
import test_tabs { css }
import server/scenarios { wait }
import ../helpers { furnished, rename, resident, start_load, tiles, turns }
import ../main { play }

with scenarios, test_tabs

test "a neighbor called You isn't mistaken for the reader" {
  play(() => {
    (room, ann, bo) = (furnished(dryers: 1), resident("Ann"), resident("Bo"))
    rename(ann, "You")
    _ = start_load(ann, room.washers[0], 30)
    _ = start_load(bo, room.washers[1], 31)
    wait(32m)
    tab = bo.open_tab("/")
    expect tiles(tab)[3] == "Dryer 1 Held for You (a neighbor) until 9:40 AM"
    expect turns(tab)[0] == "Dryer 1 now Held for You (a neighbor) until 9:40 AM"
    expect tab.texts(css(".bar")) == ["You (a neighbor)", "You"]
    expect tiles(ann.open_tab("/"))[3] == "Dryer 1 Held for you until 9:40 AM"
  })
}

// Ann holds one dryer and is next for the other, so she's named on the board and in two forms. The
// reader's own loads are "Your load", which no name turns into.
test "wherever a neighbor's name stands for \"you\", it's marked just if it reads the same" {
  play(() => {
    (room, ann, bo) = (furnished(), resident("Ann"), resident("Bo"))
    _ = start_load(bo, room.dryers[1], 60)
    for washer in room.washers[..2] { _ = start_load(ann, washer, 1) }
    (checking_in, setting_aside) = (bo.open_tab("/"), bo.open_tab("/"))
    checking_in.click("Check in to Dryer 1")
    setting_aside.click("More: Your load · Dryer 2")
    setting_aside.click("Set aside")
    wait(63s)
    before = checking_in.screen() + setting_aside.screen()
    expect before.contains("Held for Ann until") and before.contains("then be held for Ann.")

    (name, is_marked) = each(
      ("you", true),
      ("YOU", true),
      ("Y o U", true),
      ("Young", false),
      ("You B.", false),
      ("Yo", false),
    )
    rename(ann, name)
    wait(3s)
    expect checking_in.screen() + setting_aside.screen()
      == before
        .replace("Ann's", "{name}'s")
        .replace("Ann", if is_marked { "{name} (a neighbor)" } else { name })
  })
}
