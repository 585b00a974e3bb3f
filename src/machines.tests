import test_tabs { BrowserTab, css, role }
import server/scenarios { TestClient }
import ./helpers { furnished, resident, signed_in }
import ./main { play }

with scenarios

fn cells(tab: BrowserTab) -> List<Text> { tab.texts(css("tbody td")).filter(it => it != "") }

test "a resident can't add, edit, mark or remove a machine" {
  play(() => {
    (room, ann) = (furnished(), resident("Ann"))
    (id, details) = (copy room.washers[0], Details { name: "Washer 1", usual_minutes: 30 })
    expect ann.post_call(Server.machines.add(:washer, details)).status() == 403
    expect ann.post_call(Server.machines.update(id, Edit.of(details, details))).status() == 403
    expect ann.post_call(Server.machines.mark_out_of_order(id, "")).status() == 403
    expect ann.post_call(Server.machines.mark_working(id)).status() == 403
    expect ann.post_call(Server.machines.remove(id, Seen.of(details))).status() == 403
  })
}

test "no two machines share a name" {
  play(() => {
    room = furnished()
    twin = Details { name: " washer 1", usual_minutes: 45 }
    expect room.admin.send(Server.machines.add(:dryer, twin)) fails e
      and e.message == "Another machine has that name."
    renaming = Edit.of(Details { name: "Washer 2", usual_minutes: 30 }, twin)
    expect room.admin.send(Server.machines.update(room.washers[1], renaming)) fails e
      and e.message == "Another machine has that name."
  })
}

test "washers are listed before dryers, and Washer 10 after Washer 9" {
  play(() => {
    listed = furnished(washers: 10, dryers: 1).admin.send(Server.machines.list())
    expect listed[8..].map(it => "{it.details.name}") == ["Washer 9", "Washer 10", "Dryer 1"]
  })
}

test "the superintendent adds a machine, edits it, marks it and removes it" with test_tabs {
  play(() => {
    tab = signed_in("admin").open_tab("/machines")
    tab.click("Add a machine")
    tab.click("Dryer")
    tab.click("Add")
    expect cells(tab) == ["Dryer 1", "Dryer", "45", "Working"]

    tab.click("Change Dryer 1")
    tab.click("Edit")
    tab.type(role(:field, "Name"), "Big dryer")
    tab.type(role(:field, "Usual minutes"), "60")
    tab.click("Save")
    tab.click("Change Big dryer")
    tab.click("Mark out of order")
    tab.type("A note for residents", "No heat")
    tab.click("Mark out of order")
    expect cells(tab) == ["Big dryer", "Dryer", "60", "Out of order No heat"]

    tab.click("Change Big dryer")
    tab.click("Mark as working")
    expect cells(tab)[3] == "Working"
    tab.click("Change Big dryer")
    tab.click("Remove")
    tab.click("Remove it")
    expect cells(tab).is_empty()
  })
}
