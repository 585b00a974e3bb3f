// The helpers that scenes share. Each scene runs inside `play`, from main.tests, and starts just
// after 9:00.
//
// `Server.FILE.NAME(…)` makes the call that the page would. A client's `send` sends it and returns
// the result, or fails as it would on the page. `post_call` returns the whole reply.
import calls { Edit, ExportCall, Seen }
import tasks
import test_tabs { BrowserTab, css }
import server/scenarios {
  Checkpoint, Reply, TestClient, anonymous, as_user, becomes_true, checkpoint, last_as_reply, wait,
}
import ../share/laundry { Minutes, Spot, Terms }
import ./account { Profile, UserName }
import ./board { ShownLoad }
import ./holds { ShownHold }
import ./loads { Position }
import ./machines { Details }
import ./notices
import ./people
import ./reset
import ./roles { Role }

// ## People

// The settings in `play` add a superintendent, who is `signed_in("admin")`.
pub fn signed_in(name: Str) -> TestClient {
  signing_in = Server.account.sign_in("{name}@example.com", "a-password")
  as_user(name).with_login(anonymous().post_call(signing_in))
}

pub fn resident(name: Str) -> TestClient { invited(name).0 }

// Returns someone whom the superintendent has invited, and their account's id.
pub fn invited(name: Str, role: Role = :resident) -> (TestClient, Text) {
  (admin, since) = (signed_in("admin"), checkpoint())
  admin.send(Server.people.invite(name, "4B", "{name.lower_ascii()}@example.com"))
  anonymous().send(Server.reset.set_password(mailed_code(name, since), "a-password"))
  id = id_of(admin, name)
  if role is not :resident { admin.send(Server.people.set_role(id, role)) }
  (signed_in(name), id)
}

pub fn id_of(staff: TestClient, name: Str) -> Text {
  everyone = staff.send(Server.people.list())
  copy (everyone.first_where(it => it.email == "{name.lower_ascii()}@example.com")
    else panic("not listed")).id
}

// Returns someone who has joined, and is waiting to be let in.
pub fn joined(name: Str) -> TestClient {
  since = checkpoint()
  _ = post_join(name, none)
  as_user(name).with_login(post_join(name, mailed_code(name, since)))
}

pub fn post_join(name: Str, code: Text?) -> Reply {
  email: Text = "{name.lower_ascii()}@example.com"
  anonymous().post_call(Server.account.join(name, "4B", email, "a-password", code))
}

// Returns the code in the newest mail to them, which starts with that or with a link that ends in
// it.
pub fn mailed_code(name: Str, since: Checkpoint) -> Text {
  to_them: Text = "MAIL {name.lower_ascii()}@example.com"
  expect becomes_true(20s, () => not since.outgoing_calls(to_them).is_empty())
  line = copy last_as_reply(since.outgoing_calls(to_them)).body.lines()[0]
  Text(line.cut('#').1 else line)
}

pub fn join_by_form(tab: BrowserTab, name: Str) {
  tab.click("Create an account")
  tab.type("Email", "{name}@example.com")
  tab.type("Name", name)
  tab.type("Apartment", "4B")
  tab.type("Password", "a-password")
  since = checkpoint()
  tab.click("Join")
  tab.type("Code", mailed_code(name, since))
  tab.click("Join")
}

pub fn sign_in_by_form(tab: BrowserTab, name: Str, password: Str) {
  tab.type("Email", "{name}@example.com")
  tab.type("Password", password)
  tab.click("Sign in")
}

pub fn rename(person: TestClient, name: UserName) {
  was = person.send(Server.account.profile())
  _ = person.send(Server.account.change_profile(Edit.of(was, Profile { ..was, name })))
}

// Their notices, newest first.
pub fn told(person: TestClient) -> List<Text> {
  person.send(Server.notices.mine()).map(it => it.text)
}

// ## Machines and loads

// The room that most scenes are set in. Washers take 30 minutes, and dryers 45.
pub data TestRoom { admin: TestClient, washers: List<Text>, dryers: List<Text> }

pub fn furnished(washers: Int = 3, dryers: Int = 2) -> TestRoom {
  var room = TestRoom { admin: signed_in("admin"), washers: [], dryers: [] }
  for number in 1..=washers {
    details = Details { name: "Washer {number}", usual_minutes: 30 }
    room.washers.push(room.admin.send(Server.machines.add(:washer, details)))
  }

  for number in 1..=dryers {
    details = Details { name: "Dryer {number}", usual_minutes: 45 }
    room.dryers.push(room.admin.send(Server.machines.add(:dryer, details)))
  }

  room
}

pub fn terms(may_move: Bool = false, dry_minutes: Minutes? = 45) -> Terms {
  Terms { may_move, dry_minutes, note: "" }
}

// Checks a load in, and returns its id.
pub fn start_load(
  owner: TestClient,
  machine_id: Str,
  minutes: Minutes,
  may_move: Bool = false,
  dry_minutes: Minutes? = 45,
) -> Text {
  owner.send(Server.loads.check_in(machine_id, minutes, terms(may_move, dry_minutes)))
}

pub fn loads_seen_by(viewer: TestClient) -> List<ShownLoad> {
  viewer.send(Server.board.current()).loads
}

pub fn load_seen_by(viewer: TestClient, id: Str) -> ShownLoad {
  copy (loads_seen_by(viewer).first_where(load => load.id == id)
    else panic("it's not on the board"))
}

pub fn as_seen(viewer: TestClient, id: Str) -> Seen<Position> {
  Seen.of(load_seen_by(viewer, id).position)
}

pub fn collect(person: TestClient, load_id: Str) {
  person.send(Server.loads.collect(as_seen(person, load_id)))
}

pub fn set_aside(person: TestClient, load_id: Str, spot: Spot = "Basket") {
  person.send(Server.loads.set_aside(as_seen(person, load_id), spot))
}

pub fn correct(person: TestClient, load_id: Str, machine_id: Str) {
  person.send(Server.loads.correct_machine(as_seen(person, load_id), machine_id))
}

pub fn hold_as_seen(viewer: TestClient, load_id: Str) -> Seen<ShownHold> {
  Seen.of(load_seen_by(viewer, load_id).hold else panic("it has no hold"))
}

pub fn pass_for(person: TestClient, load_id: Str) {
  person.send(Server.holds.pass(hold_as_seen(person, load_id)))
}

// ## Reading the board

// Lets time pass with the tab in the background, where it doesn't ask for news every two seconds.
pub fn come_back_after(tab: BrowserTab, time: Duration) {
  tab.hide()
  wait(time)
  tab.show()
  wait(1s)
}

pub fn tiles(tab: BrowserTab) -> List<Text> { tab.texts(css(".tile .about")) }

pub fn uncollected(tab: BrowserTab) -> List<Text> { tab.texts(css(".uncollected .about")) }

pub fn answer(tab: BrowserTab) -> List<Text> { tab.texts(css(".verdict, .reason")) }

pub fn journey(tab: BrowserTab) -> List<Text> { tab.texts(css(".journey li")) }

pub fn turns(tab: BrowserTab) -> List<Text> { tab.texts(css(".turn .when")) }

pub fn choices(tab: BrowserTab) -> List<Text> { tab.texts(css("[role=radiogroup] label")) }

// ## Races

// Two people each make a call, in an order that the simulation varies. Returns their replies'
// statuses. The first call is sent `delay` after the second, or before it if that's negative.
pub fn race<A: Owned, B: Owned>(
  first: TestClient,
  first_call: ExportCall<A>,
  second: TestClient,
  second_call: ExportCall<B>,
  delay: Duration = 0s,
) -> List<Int> {
  simulate(only: [], () => tasks.map_index(2, i => {
    lag = if i == 0 { delay } else { -delay }
    if lag > 0s { wait(lag) }
    reply = if i == 0 { first.post_call(first_call) } else { second.post_call(second_call) }
    reply.status()
  }))
}

// ## Mornings that several scenes begin with

// `anns`, `bos` and `cys` are the ids of their loads.
pub data Morning {
  admin: TestClient,
  ann: TestClient,
  bo: TestClient,
  cy: TestClient,
  washers: List<Text>,
  dryers: List<Text>,
  anns: Text,
  bos: Text,
  cys: Text,
}

// At 9:00 Cy checks in to Dryer 1, Ann to Washer 1 for 30 minutes, and Bo to Washer 2. If
// `bos_minutes` is none, Bo has no load, and `bos` is empty.
pub fn morning(
  dryers: Int = 1,
  cys_minutes: Minutes = 40,
  may_move_cys: Bool = false,
  bos_minutes: Minutes? = 35,
) -> Morning {
  (room, ann, bo, cy) = (furnished(dryers: dryers), resident("Ann"), resident("Bo"), resident("Cy"))
  cys = start_load(cy, room.dryers[0], cys_minutes, may_move: may_move_cys)
  anns = start_load(ann, room.washers[0], 30)
  bos = bos_minutes.map(minutes => start_load(bo, room.washers[1], minutes)) else ""
  (admin, washers) = (room.admin, room.washers)
  Morning { admin, ann, bo, cy, washers, dryers: room.dryers, anns, bos, cys }
}

pub fn Morning.collect_cys(self) { collect(@cy, @cys) }

// Cy has just collected, so the only dryer is held for Ann.
pub fn morning_at_9_42() -> Morning {
  day = morning()
  wait(42m)
  day.collect_cys()
  day
}

// Cy's load is recorded in Dryer 1 until 10:00, though it's really in Dryer 2.
pub fn mix_up() -> Morning { morning(dryers: 2, cys_minutes: 60, bos_minutes: 31) }

// Ann sets her wash aside that long `after` 9:00, and time passes until it has `left` to go of its
// three hours in line.
pub fn Morning.leave_anns_aside(self, after: Duration, left: Duration) {
  wait(after)
  set_aside(@ann, @anns)
  wait(3h - left)
}
