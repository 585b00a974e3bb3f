import test_tabs { BrowserTab, css }
import server/scenarios { becomes_true }
import ./board
import ./helpers { furnished, joined, resident, told }
import ./machines
import ./main { play }

with scenarios

test "a report warns neighbors until the superintendent deals with it" with test_tabs {
  play(() => {
    (room, ann) = (furnished(), resident("Ann"))
    tab = ann.open_tab("/")
    tab.click("Report a problem")
    tab.type("Which one?", "Dryer 2")
    tab.type("What's wrong?", "No heat")
    tab.click("Send the report")
    expect tab.texts(css(".tile .about"))[4] == "Dryer 2 Free Reported: No heat"
    expect told(room.admin) == ["Ann reported a problem with Dryer 2: No heat"]
      and told(ann).is_empty()

    office = room.admin.open_tab("/machines")
    expect office.is_visible("Reported: No heat") and office.texts(css("nav .badge")) == ["1"]
    office.click("Change Dryer 2")
    if each(true, false) {
      office.click("Dismiss the reports")
    } else {
      office.click("Mark out of order")
      office.click("Mark out of order")
    }

    expect becomes_true(2s, () => not tab.is_visible("Reported: No heat"))
  })
}

test "a report isn't dismissed unread or by a resident, and a stranger can't make one" {
  play(() => {
    (room, ann) = (furnished(), resident("Ann"))
    _ = ann.send(Server.reports.add(room.dryers[0], "Squeaks"))
    dismissing = Server.reports.dismiss(room.dryers[0], Seen.of<List<Text>>(["Squeaks"]))
    expect ann.send(dismissing) fails e and e.kind is :forbidden
    _ = ann.send(Server.reports.add(room.dryers[0], "Smokes"))
    expect room.admin.send(dismissing) fails e and e.code == "changed_elsewhere"
    expect told(room.admin).size == 1
    expect joined("mal").send(Server.reports.add(room.dryers[0], "Ha")) fails e
      and e.code == "waiting"
  })
}

test "marking a machine out of order clears its own reports alone, and it takes no more" {
  play(() => {
    (room, ann) = (furnished(washers: 0), resident("Ann"))
    for dryer in room.dryers { _ = ann.send(Server.reports.add(dryer, "Squeaks")) }
    _ = room.admin.send(Server.reports.add(room.dryers[0], "Smokes"))
    room.admin.send(Server.machines.mark_out_of_order(room.dryers[0], ""))
    expect ann.send(Server.reports.add(room.dryers[0], "Still squeaks")) fails e
      and e.message == "Dryer 1 is already marked out of order."
    expect ann.send(Server.board.current()).machines.map(it => it.problems.size) == [0, 1]
  })
}

// Returns whether the page then says that the superintendent has been told.
fn report_smoke(tab: BrowserTab) -> Bool {
  tab.click("Report a problem")
  tab.type("Which one?", "Dryer 1")
  tab.type("What's wrong?", "Smokes")
  tab.click("Send the report")
  tab.is_visible("Thank you. The superintendent has been told.")
}

test "someone who changes their report learns that the superintendent isn't told again"
    with test_tabs {
  play(() => {
    (room, ann) = (furnished(), resident("Ann"))
    _ = ann.send(Server.reports.add(room.dryers[0], "Squeaks"))
    tab = ann.open_tab("/")
    expect not report_smoke(tab)
    expect tab.screen().contains("If it's urgent, tell the superintendent yourself.")
  })
}

test "the page says that the superintendent has been told just when they have" with test_tabs {
  play(() => {
    (room, ann, bo) = (furnished(washers: 0), resident("Ann"), resident("Bo"))
    (dryer, earlier) = (room.dryers[each(0, 1)], each("Squeaks", "Smokes"))
    _ = each(ann, bo).send(Server.reports.add(dryer, earlier))
    if each(false, true) {
      room.admin.send(Server.reports.dismiss(dryer, Seen.of<List<Text>>([earlier])))
    }

    told_before = told(room.admin).size
    says_so = report_smoke(ann.open_tab("/"))
    expect says_so == (told(room.admin).size > told_before)
  })
}
