import calls { Edit, Seen }
import server/access_test { Customer }
import server/scenarios { TestClient, anonymous, wait }
import server/two_worlds
import ./account { Profile }
import ./helpers {
  as_seen, collect, furnished, id_of, invited, joined, pass_for, resident, set_aside, signed_in,
  start_load, terms,
}
import ./holds
import ./loads
import ./machines { Details }
import ./main { play }
import ./nudges
import ./people
import ./reports

// This fails if a user can see or change what's another's, or use what's only for the
// superintendent. It finds each export by itself, and what's meant to be shared is listed here.
test "each route keeps users apart" with scenarios {
  set_time_limit(5m)
  access_test.run(play, set_up_users, [
    :shared("/_calls/account/join"),
    :shared("/_calls/reset/*"),
    :shared("/_calls/board/*"),
    :shared("/_calls/loads/check_in"),
    :shared("/_calls/reports/add"),
    :shared("/_calls/nudges/send"),
    :shared("/_calls/usage/recent"),
  ])
}

// The test above lets a `:shared` route send anything. This one plays a scene twice, changing only
// a secret, and fails if any route then sends an outsider something different.
test "a neighbor can't tell what someone's apartment or email address is" with scenarios {
  set_time_limit(5m)
  two_worlds.run(play, worlds => {
    (admin, bo) = (signed_in("admin"), resident("bo"))
    _ = worlds.secretly_either(
      owner: admin,
      outsiders: [bo, anonymous()],
      () => admin.post_call(Server.people.invite("Ann", "4B", "ann@example.com")),
      () => admin.post_call(Server.people.invite("Ann", "7C", "amy@example.com")),
    )

    try_the_rest(bo, "none")
  })
}

test "a neighbor can't tell the apartment of someone whose load is on the board" with scenarios {
  set_time_limit(5m)
  two_worlds.run(play, worlds => {
    (room, ann, bo) = (furnished(washers: 1, dryers: 1), resident("ann"), resident("bo"))
    was = ann.send(Server.account.profile())
    _ = worlds.secretly_either(
      owner: ann,
      outsiders: [bo],
      () => ann.post_call(Server.account.change_profile(Edit.of(was, Profile {
        ..was,
        apartment: "2A",
      }))),
      () => ann.post_call(Server.account.change_profile(Edit.of(was, Profile {
        ..was,
        apartment: "7C",
      }))),
    )

    load_id = start_load(ann, room.washers[0], 1, may_move: true)
    wait(1m)
    try_the_rest(bo, load_id)
  })
}

test "an owner can't tell who nudged them" with scenarios {
  set_time_limit(5m)
  two_worlds.run(play, worlds => {
    (room, ann, bo) = (furnished(washers: 1, dryers: 1), resident("ann"), resident("bo"))
    load_id = start_load(ann, room.washers[0], 1)
    wait(1m)
    _ = worlds.secretly_either(
      owner: bo,
      outsiders: [ann],
      () => nudge(bo, load_id),
      () => nudge(room.admin, load_id),
    )

    try_the_rest(ann, load_id)
  })
}

// two_worlds needs the secret's owner to see a difference, and a nudge alone shows none to anyone.
fn nudge(neighbor: TestClient, load_id: Str) -> scenarios.Reply {
  neighbor.send(Server.account.set_wants_mail(false))
  neighbor.post_call(Server.nudges.send(load_id))
}

// Ann joins between the other two, so an order that went by their accounts would tell her.
test "a neighbor can't tell who reported a problem" with scenarios {
  set_time_limit(5m)
  two_worlds.run(play, worlds => {
    room = furnished(washers: 1, dryers: 1)
    (bo, ann, cy) = (resident("bo"), resident("ann"), resident("cy"))
    _ = ann.send(Server.reports.add(room.dryers[0], "Squeaks"))
    reporting = Server.reports.add(room.dryers[0], "Smokes")
    _ = worlds.secretly_either(
      owner: room.admin,
      outsiders: [ann],
      () => bo.post_call(reporting),
      () => cy.post_call(reporting),
    )

    try_the_rest(ann, "none")
  })
}

// Makes the calls that two_worlds can't find arguments for.
fn try_the_rest(outsider: TestClient, id: Str) {
  _ = outsider.post_call(Server.nudges.send(id))
  _ = outsider.post_call(Server.holds.rejoin(id))
  _ = outsider.post_call(Server.reports.dismiss(id, Seen.of(List<Text>())))
}

// What a newcomer may use comes after `except`, so that a route that's added later is refused too.
const not_until_let_in =
  "/_calls/* except /_calls/account/* /_calls/reset/* /_calls/session /_calls/sign_out"

// This is called for each of two users, on one server. If the test can't make an export work, it
// prints a line to add here, and a release waits for that.
fn set_up_users(name: Str) -> Customer {
  (user, signed_out, admin) = (resident(name), resident("old-{name}"), signed_in("admin"))
  expect signed_out.post("/_calls/sign_out", "").status() == 204
  (newcomer, neighbor) = (joined("new-{name}"), resident("next-{name}"))
  (leaver, leaver_id) = invited("left-{name}", :superintendent)
  admin.send(Server.people.set_disabled(leaver_id, true))
  admin.send(Server.people.invite("gone-{name}", "1A", "gone-{name}@example.com"))
  admin.send(Server.people.withdraw(id_of(admin, "gone-{name}")))
  do_laundry(admin, user, name)
  leave_a_load(admin, user, name)
  Customer {
    people: [user],
    staff: [copy admin],  // They may see every user's data.
    staff_only: ["/_calls/people/*", "/_calls/machines/*", "/_calls/reports/dismiss"],
    refused: [
      (signed_out, "/_calls/account/me"),
      (newcomer, not_until_let_in),
      (leaver, not_until_let_in),
      // The board shows everyone each load's id, so the test can't tell whose a load is by itself.
      (neighbor, "/_calls/loads/* except /_calls/loads/check_in"),
      (neighbor, "/_calls/holds/*"),
    ],
  }
}

// The test can't guess which ids go together, so this shows it a request that works for each route.
fn do_laundry(admin: TestClient, user: TestClient, name: Str) {
  details = Details { name: "Washer {name.size}", usual_minutes: 30 }
  washer = admin.send(Server.machines.add(:washer, details))
  dryer = admin.send(Server.machines.add(:dryer, Details { ..details, name: "Dryer {name.size}" }))
  spare = Details { ..details, name: "Spare {name.size}" }
  wrong = admin.send(Server.machines.add(:washer, spare))
  id = start_load(user, wrong, 30)
  user.send(Server.loads.correct_machine(as_seen(user, id), washer))
  admin.send(Server.machines.remove(wrong, Seen.of(spare)))
  _ = user.send(Server.loads.change_terms(id, Edit.of(terms(), terms(dry_minutes: 20))))
  user.send(Server.loads.retime(as_seen(user, id), 1))
  wait(61s)  // for its timer to ring
  admin.send(Server.nudges.send(id))
  pass_for(user, id)
  user.send(Server.holds.rejoin(id))
  set_aside(user, id, "On the table")
  user.send(Server.loads.dry(as_seen(user, id), dryer, 45))
  set_aside(admin, id, "In the basket of {name}")
  collect(user, id)
  _ = user.send(Server.reports.add(dryer, "Squeaks"))
  admin.send(Server.machines.remove(washer, Seen.of(details)))
}

// The test acts on the first load and the first machine that it's shown. So the second user's load
// finishes before the first's, and an empty washer is listed before theirs.
fn leave_a_load(admin: TestClient, user: TestClient, name: Str) {
  washers = ["Empty", "Full"].map(state => {
    admin.send(Server.machines.add(:washer, Details {
      name: "{state} {name.size}",
      usual_minutes: 30,
    }))
  })

  _ = start_load(user, washers[1], if name == access_test.names[0] { 5 } else { 2 })
}
