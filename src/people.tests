import test_tabs { BrowserTab, css, open_tab }
import server/scenarios { TestClient, anonymous, becomes_true, checkpoint, wait }
import ./account
import ./helpers { id_of, invited, join_by_form, joined, mailed_code, resident, signed_in }
import ./machines
import ./main { play }
import ./people
import ./reset
import ./roles { Role }

test "a newcomer sees the board only once they've been let in" with scenarios, test_tabs {
  play(() => {
    newcomer = open_tab("/")
    join_by_form(newcomer, "ann")
    expect newcomer.is_visible("The superintendent hasn't let you in yet.")

    office = signed_in("admin").open_tab("/people")
    expect office.is_visible("Apartment 4B · ann@example.com")
    expect office.texts(css("nav .badge")) == ["1"]
    office.click("Let in ann@example.com")
    expect becomes_true(15s, () => newcomer.is_visible("Board"))
  })
}

test "someone who is turned away is signed out" with scenarios, test_tabs {
  play(() => {
    stranger = joined("mal")
    office = signed_in("admin").open_tab("/people")
    office.click("Turn away mal@example.com")
    expect not office.is_visible("Waiting to be let in")
    expect stranger.send(Server.account.me()) fails e and e.kind is :signed_out
  })
}

test "the superintendent invites someone, promotes, demotes and disables them"
    with scenarios, test_tabs {
  play(() => {
    (office, since) = (signed_in("admin").open_tab("/"), checkpoint())
    office.click("People")
    office.click("Invite a resident")
    office.type("Their name", "Ann")
    office.type("Their apartment", "2C")
    office.type("Their email", "ann@example.com")
    office.click("Invite")
    expect office.texts(css("tbody td"))[..4] == ["Ann", "2C", "ann@example.com", "Invited"]
    anonymous().send(Server.reset.set_password(mailed_code("ann", since), "a-password"))

    ann = signed_in("ann")
    office.click("Change ann@example.com")
    office.click("Make superintendent")
    office.click("OK")
    expect ann.send(Server.people.list()).size == 2
    office.click("Change ann@example.com")
    office.click("Make resident")
    expect ann.send(Server.people.list()) fails e and e.kind is :forbidden
    office.click("Change ann@example.com")
    office.click("Disable")
    expect ann.send(Server.people.list()) fails e and e.kind is :signed_out
  })
}

fn invite_di(admin: TestClient) {
  admin.send(Server.people.invite("Di", "2C", "di@example.com"))
}

// Di's is the first row, since it's sorted by name.
fn standing(office: BrowserTab) -> Text {
  office.reload()
  copy office.texts(css("tbody td"))[3]
}

test "a repeated invitation keeps its role, unless the first was withdrawn"
    with scenarios, test_tabs {
  play(() => {
    admin = signed_in("admin")
    office = admin.open_tab("/people")
    invite_di(admin)
    expect standing(office) == "Invited"
    office.click("Change di@example.com")
    office.click("Make superintendent")
    office.click("OK")
    promoted = standing(office)

    is_withdrawn = each(false, true)
    if is_withdrawn { admin.send(Server.people.withdraw(id_of(admin, "Di"))) }
    wait(1m)
    since = checkpoint()
    invite_di(admin)
    invited_again = standing(office)
    anonymous().send(Server.reset.set_password(mailed_code("Di", since), "a-password"))
    status = signed_in("di").post_call(Server.machines.list()).status()
    expect status == if is_withdrawn { 403 } else { 200 }
    expect promoted == "Invited as superintendent"
    expect invited_again == if is_withdrawn { "Invited" } else { promoted }
  })
}

type Step = invite_again | promote | demote | disable_and_enable | withdraw_and_invite

test "whatever is done to an invitation, it has the role that was last chosen, and says so"
    with scenarios, test_tabs {
  play(() => {
    admin = signed_in("admin")
    invite_di(admin)
    var chosen = Role.resident
    for _ in 0..2 {
      id = id_of(admin, "Di")
      match Step.all[each(0..Step.all.size)] {
        :invite_again => invite_di(admin)
        :promote => {
          admin.send(Server.people.set_role(id, :superintendent))
          chosen = :superintendent
        }
        :demote => {
          admin.send(Server.people.set_role(id, :resident))
          chosen = :resident
        }
        :disable_and_enable => for is_disabled in [true, false] {
          admin.send(Server.people.set_disabled(id, is_disabled))
        }
        :withdraw_and_invite => {
          admin.send(Server.people.withdraw(id))
          invite_di(admin)
          chosen = :resident
        }
      }
    }

    expect admin.send(Server.people.list()).filter(it => it.is_invited).map(it => it.role)
      == [chosen]
    expect standing(admin.open_tab("/people"))
      == if chosen is :superintendent { "Invited as superintendent" } else { "Invited" }
  })
}

test "nobody else can invite, let in or disable anyone, even themselves" with scenarios {
  play(() => {
    (ann, mal) = (resident("ann"), joined("mal"))
    for caller in [ann, mal] {
      inviting = Server.people.invite("cy", "1A", "cy@example.com")
      expect caller.send(inviting) fails e and e.kind is :forbidden
      for person in signed_in("admin").send(Server.people.list()) {
        letting_in = Server.people.set_role(person.id, :resident)
        expect caller.send(letting_in) fails e and e.kind is :forbidden
        disabling = Server.people.set_disabled(person.id, true)
        expect caller.send(disabling) fails e and e.kind is :forbidden
      }
    }
  })
}

test "a superintendent can disable another, even the first, but not themselves" with scenarios {
  play(() => {
    ((ann, ann_id), first) = (invited("ann", :superintendent), signed_in("admin"))
    ann.send(Server.people.set_disabled(id_of(ann, "admin"), true))
    expect first.send(Server.people.list()) fails e and e.kind is :signed_out
    expect ann.send(Server.people.set_disabled(ann_id, true)) fails e and e.kind is :forbidden
  })
}
