import test_tabs
import server/scenarios { wait }
import ./helpers { as_seen, furnished, joined, resident, set_aside, start_load, told }
import ./loads
import ./main { play }

with scenarios

test "an owner is nudged once for each run, however many neighbors ask" with test_tabs {
  play(() => {
    (room, ann, bo) = (furnished(), resident("Ann"), resident("Bo"))
    id = start_load(ann, room.washers[0], 1)
    wait(2m)
    tab = bo.open_tab("/")
    tab.click("Nudge: Ann's load · Washer 1")
    expect told(ann)[0] == "A neighbor is waiting for Washer 1. Could you collect your load?"
    expect tab.is_visible("Someone is waiting")
      and not tab.is_visible("Nudge: Ann's load · Washer 1")
    expect room.admin.send(Server.nudges.send(id)) fails e
      and e.message == "Its owner has already been nudged."

    ann.send(Server.loads.dry(as_seen(ann, id), room.dryers[0], 1))
    wait(1m)
    bo.send(Server.nudges.send(id))
    expect told(ann).count(text => text.contains("is waiting")) == 2
  })
}

test "only a neighbor can nudge, and only about a finished load that's holding a machine" {
  play(() => {
    (room, ann, bo) = (furnished(), resident("Ann"), resident("Bo"))
    id = start_load(ann, room.washers[0], 1)
    nudging = Server.nudges.send(id)
    expect bo.send(nudging) fails e and e.message == "That load hasn't finished yet."
    wait(1m)
    expect ann.send(nudging) fails e and e.message == "That's your own load."
    expect joined("mal").send(nudging) fails e and e.code == "waiting"
    set_aside(ann, id, "On the table")
    expect bo.send(nudging) fails e and e.message == "That load is already out of its machine."
  })
}
