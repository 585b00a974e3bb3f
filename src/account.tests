import tasks
import test_tabs { BrowserTab, css, open_tab }
import server/scenarios {
  Checkpoint, Reply, TestClient, anonymous, as_user, becomes_true, checkpoint, last_as_reply,
}
import ./helpers {
  id_of, invited, joined, mailed_code, post_join, resident, sign_in_by_form, signed_in,
}
import ./main { play }
import ./people

test "signing in takes the right password, which its owner can change" with scenarios, test_tabs {
  play(() => {
    (_, tab) = (joined("ann"), open_tab("/"))
    sign_in_by_form(tab, "ann", "a-wrong-one")
    expect tab.is_visible("Those details don't match an account.")
    sign_in_by_form(tab, "ann", "a-password")
    tab.visit("/account")
    tab.type("Current password", "a-password")
    tab.type("New password", "another-password")
    tab.click("Change password")
    expect tab.is_visible("Your password has been changed.")
  })
}

test "nobody joins without the code that was mailed to their address" with scenarios {
  play(() => {
    since = checkpoint()
    _ = post_join("ann", none)
    expect post_join("bo", mailed_code("ann", since)).contains("That code is wrong")
    expect anonymous().send(Server.account.sign_in("bo@example.com", "a-password")) fails _
  })
}

test "anyone can correct their own name and apartment" with scenarios, test_tabs {
  play(() => {
    (admin, ann) = (signed_in("admin"), joined("ann"))
    tab = each(admin, ann).open_tab("/account")
    tab.type("Name, which neighbors see", "Sam")
    tab.type("Apartment, which only the superintendent sees", "9Z")
    tab.click("Save")
    expect admin.send(Server.people.list()).count(it => it.name == "Sam" and it.apartment == "9Z")
      == 1
  })
}

// ## Names

const taken = "That name is taken. Add an initial."

// Returns whether the name was saved. If it's refused, the new apartment must be too.
fn try_renaming(person: TestClient, name: UserName) -> Bool {
  was = person.send(Server.account.profile())
  wanted = Profile { name, apartment: "{was.apartment}+" }
  reply = person.post_call(Server.account.change_profile(Edit.of(was, wanted)))
  is_saved = reply.status() == 200
  expect is_saved or reply.contains(taken)
  expect person.send(Server.account.profile()) == if is_saved { wanted } else { was }
  is_saved
}

test "a resident can't take a neighbor's name, or pass for the superintendent" with scenarios {
  play(() => {
    (admin, _, bo) = (signed_in("admin"), resident("Ann"), resident("Bo"))
    for name in ["Ann", " a NN ", "superintendent"] { expect not try_renaming(bo, name) }
    expect not try_renaming(admin, "Ann") and try_renaming(admin, "Pat")
    for name in ["superintendent", "Super Intendent", "Pat"] { expect not try_renaming(bo, name) }
    expect try_renaming(bo, "Ann B")
  })
}

test "a superintendent may be called that, unless another is" with scenarios {
  play(() => {
    (second, _) = invited("Sam", :superintendent)
    expect not try_renaming(second, "Superintendent")
    expect try_renaming(signed_in("admin"), "Pat") and try_renaming(second, "Superintendent")
  })
}

test "a name that's taken is refused beside its field" with scenarios, test_tabs {
  play(() => {
    (_, tab) = (resident("Ann"), resident("Bo").open_tab("/account"))
    tab.type("Name, which neighbors see", "Ann")
    tab.click("Save")
    expect tab.texts(css("form > div"))[0] == "Name, which neighbors see {taken}"
    tab.type("Name, which neighbors see", "Ann B")
    tab.click("Save")
    expect tab.is_visible("Your details have been saved.") and not tab.is_visible(taken)
  })
}

test "two people who came with one name can both keep it" with scenarios {
  play(() => {
    (admin, first) = (signed_in("admin"), resident("Annie"))
    expect try_renaming(first, "Ann")
    second = if each(false, true) { resident("Ann") } else { joined("Ann") }
    admin.send(Server.people.set_role(id_of(admin, "Ann"), :resident))
    for ann in [first, second] {
      expect try_renaming(ann, "Ann") and try_renaming(ann, "A NN")
    }
  })
}

test "someone who's waiting may take any name, and so learns none" with scenarios {
  play(() => {
    (_, newcomer) = (resident("Bo"), joined("mal"))
    for name in ["Bo", "Superintendent", "Cy"] { expect try_renaming(newcomer, name) }
  })
}

test "a name is held by someone who's invited, but not by one who's waiting or disabled"
    with scenarios {
  play(() => {
    (admin, bo, _) = (signed_in("admin"), resident("Bo"), joined("Mal"))
    admin.send(Server.people.set_disabled(invited("Ann").1, true))
    admin.send(Server.people.invite("Cy", "1A", "cy@example.com"))
    expect try_renaming(bo, "Mal") and try_renaming(bo, "Ann") and not try_renaming(bo, "Cy")
  })
}

test "nobody gets a new name by joining again, or by inviting themselves" with scenarios {
  play(() => {
    (admin, _, bo) = (signed_in("admin"), resident("Ann"), resident("Bo"))
    expect admin.send(Server.people.invite("Ann", "4B", "admin@example.com")) fails e
      and e.code == "taken"
    since = checkpoint()
    _ = post_join("Bo", none)
    code = mailed_code("Bo", since)
    expect bo.send(Server.account.join("Ann", "4B", "bo@example.com", "a-password", code)) fails e
      and e.kind is :invalid
    expect admin.send(Server.people.list()).map(it => it.name) == ["Superintendent", "Ann", "Bo"]
  })
}

test "of three residents who take a name together, exactly one gets it" with scenarios {
  play(() => {
    rivals = ["Ann", "Bo", "Cy"].map(name => resident(name))
    renamings = rivals.map(rival => {
      was = rival.send(Server.account.profile())
      Server.account.change_profile(Edit.of(was, Profile { ..was, name: "Di" }))
    })

    simulate(only: [], () => {
      replies = tasks.map_index(rivals.size, i => rivals[i].post_call(renamings[i]))
      expect replies.map(reply => reply.status()).sorted() == [200, 400, 400]
    })

    expect signed_in("admin").send(Server.people.list()).count(it => it.name == "Di") == 1
  })
}
