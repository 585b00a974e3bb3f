// Who may see and do what. Queries and mutations ask these functions, and don't test the user
// themselves.
import calls
import server/backend { Staff, User }
import server/members { Member, Members }
import server/private_rows
import ../share/laundry { LoadAction, Minutes }
import ./naming { board_order, name_key }
import ./roles { Role }
import ./state { Hold, Load, Machine, Notice, State }

// A caller who has been let in. Only this module can make one, so a query can't skip the check.
pub check Viewer { pub readonly id: Text, pub readonly is_superintendent: Bool }

pub fn viewer(user: User) -> Viewer {
  claim succeeds == (user.role >= Role.resident.rank())
  claim if succeeds {
    result.id == user.id and result.is_superintendent == (user.role >= Role.superintendent.rank())
  }

  if user.role < Role.resident.rank() {
    fail calls.forbidden("The superintendent hasn't let you in yet.").with_code("waiting")
  }

  Viewer { id: user.id, is_superintendent: is_superintendent(user) }
}

pub fn superintendent(staff: Staff) -> Viewer { viewer(User.of_staff(staff)) }

pub fn is_superintendent(user: User) -> Bool { user.role >= Role.superintendent.rank() }

// The board shows who is downstairs, so it mustn't also show whose door that leaves unattended.
pub fn apartment(db: State, user: User, person_id: Str) -> Text? {
  claim if result is not none {
    db.apartments.row(person_id)?.owner == user.id or user.role >= Role.superintendent.rank()
  }

  stored = try db.apartments.get(person_id)
  if stored.owner != user.id and not is_superintendent(user) { return none }
  Text(try stored.read(private_rows.read_as(stored.owner)))
}

// Gives the viewer's own notices with their ids, newest first. They'd tell anyone else their
// habits.
pub fn notices(db: State, viewer: Viewer) -> List<(Text, Notice)> {
  claim every (id, _) in result { db.notices.row((viewer.id, id))?.owner == viewer.id }

  reader = private_rows.read_as(viewer.id)
  rows = db.notices.all().under(viewer.id).reversed().to_list()
  prove every (key, _) in rows { key.0 == viewer.id }
  rows.filter_map(((key, stored)) => (key.1, copy try stored.read(reader)))
}

// Mail repeats a person's notices, so it's only for someone who could read them on the page.
pub fn gets_mail(db: State, member: Member) -> Bool {
  is_let_in(member) and db.wants_mail.get(member.id) != false
}

fn is_let_in(member: Member) -> Bool { member.role >= Role.resident.rank() and not member.disabled }

// A name is all that tells an owner who moved their load. Someone who's waiting may take any, since
// a refusal would tell them who lives here.
pub fn may_take_name(db: State, everyone: Members, user: User, name: Str) -> Bool {
  claim if user.role < Role.resident.rank() { result }
  claim if db.names.row(user.id) is some(own) and name_key(own) == name_key(name) { result }

  if user.role < Role.resident.rank() { return true }
  key = name_key(name)
  if db.names.get(user.id) is some(own) and name_key(own) == key { return true }
  if key == name_key("Superintendent") and not is_superintendent(user) { return false }
  not db.names.all().to_list().any(((id, taken)) => {
    name_key(taken) == key and everyone.get(id) is some(member) and is_let_in(member)
  })
}

// Gives each machine with its id.
pub fn machines(db: State, _viewer: Viewer) -> List<(Text, Machine)> {
  db.machines.all().to_list().sorted_by(((_, it)) => board_order(it))
}

pub fn machine(db: State, _viewer: Viewer, id: Str) -> Machine {
  db.machines.get(id) else fail calls.not_found("That machine has been removed.")
}

pub fn loads(db: State, _viewer: Viewer) -> List<(Text, Load)> { db.loads.all().to_list() }

fn find_load(db: State, id: Str) -> Load {
  db.loads.get(id) else fail calls.not_found("That load has already been collected.")
}

// Returns the load if the viewer may do `action` to it. Otherwise the page shows why they may not.
pub fn load(db: State, viewer: Viewer, now: Moment, id: Str, action: LoadAction) -> Load {
  saved = find_load(db, id)
  if load_refusal(db, viewer, now, saved, action) is some(reason) { fail calls.forbidden(reason) }
  saved
}

// Returns why the viewer may not do `action` to this load, or none if they may. The board asks this
// too, so it offers only what the server would allow.
pub fn load_refusal(
  db: State,
  viewer: Viewer,
  now: Moment,
  saved: Load,
  action: LoadAction,
) -> Str? {
  spec is_owner = viewer.id == saved.owner_id
  spec is_in_charge = is_owner or viewer.is_superintendent
  spec is_permitted = saved.terms.may_move and saved.cycle.ends <= now and not db.was_stopped(saved)
  claim if result is none { is_in_charge or is_permitted }
  claim if action is :collect { (result is none) == is_in_charge }
  claim if action is :set_aside and saved.place is :machine(_) {
    (result is none) == (is_in_charge or is_permitted)
  }

  claim if action is :dry and saved.cycle.kind is :washer {
    is_wanted = saved.terms.dry_minutes is not none
    (result is none) == (is_owner or (is_wanted and (is_in_charge or is_permitted)))
  }

  claim if action is :retime and saved.place is :machine(_) { (result is none) == is_in_charge }
  claim if action is :change_terms { (result is none) == is_owner }
  claim if action is :correct_machine {
    (result is none) == (is_owner and saved.place is :machine(_))
  }

  // Nobody else, not even the superintendent, is told that they may shrink your sweaters.
  claim if action is :dry and result is none { is_owner or saved.terms.dry_minutes is not none }

  if action is :set_aside | :retime | :correct_machine and saved.place is :aside(_) {
    return "That load is already out of its machine."
  }

  if action is :dry and saved.cycle.kind is :dryer {
    return "That load has already gone in a dryer."
  }

  if viewer.id == saved.owner_id { return none }
  if action is :change_terms | :correct_machine { return "Only its owner can change that." }
  if action is :dry and saved.terms.dry_minutes is none {
    return "Its owner doesn't want that load in a dryer."
  }

  if viewer.is_superintendent { return none }
  has_finished = saved.cycle.ends <= now and not db.was_stopped(saved)
  neighbor_refusal(action, saved.terms.may_move, has_finished)
}

table neighbor_refusal(action: LoadAction, may_move: Bool, has_finished: Bool) -> Str? {
  :set_aside or :dry | true  | true  => none
  :set_aside or :dry | true  | false => "That load hasn't finished yet."
  :set_aside or :dry | false | _     => "Its owner hasn't given permission to move that load."
  _                  | _     | _     => "Only its owner or the superintendent can do that."
}

// Too long in a dryer can ruin clothes, so only their owner may go past what they asked for.
pub fn check_dry_minutes(viewer: Viewer, saved: Load, minutes: Minutes) {
  if viewer.id == saved.owner_id { return }
  if saved.terms.dry_minutes is some(asked) and minutes > asked {
    fail calls.invalid(
      "Its owner asked for {asked.with_noun("minute", "minutes")}, so don't dry it for longer.",
      field: "minutes",
    )
  }
}

pub fn load_to_nudge(db: State, viewer: Viewer, now: Moment, id: Str) -> Load {
  saved = find_load(db, id)
  if nudge_refusal(db, viewer, now, id, saved) is some(reason) { fail calls.invalid(reason) }
  saved
}

pub fn nudge_refusal(db: State, viewer: Viewer, now: Moment, id: Str, saved: Load) -> Str? {
  if saved.owner_id == viewer.id { return "That's your own load." }
  if saved.place is :aside(_) { return "That load is already out of its machine." }
  if now < saved.cycle.ends { return "That load hasn't finished yet." }
  if db.is_nudged(id, saved) { return "Its owner has already been nudged." }
  none
}

// Returns a load's hold, if the viewer may give it up. One whose time is up may not have been
// removed yet.
pub fn hold_to_pass(db: State, viewer: Viewer, now: Moment, id: Str) -> Hold {
  claim succeeds
    == (db.loads.row(id) is some(load)
      and (load.owner_id == viewer.id or viewer.is_superintendent)
      and db.holds.row(id) is some(held)
      and db.is_in_force(id, held, now))

  if not may_pass(viewer, find_load(db, id)) {
    fail calls.forbidden("Only its owner or the superintendent can do that.")
  }

  if db.holds.get(id) is some(hold) and db.is_in_force(id, hold, now) { return hold }
  fail calls.invalid("No dryer is being held for that load.")
}

pub fn may_pass(viewer: Viewer, saved: Load) -> Bool {
  saved.owner_id == viewer.id or viewer.is_superintendent
}

pub fn check_may_rejoin(db: State, viewer: Viewer, now: Moment, id: Str) {
  claim succeeds
    == (db.loads.row(id) is some(load)
      and load.owner_id == viewer.id
      and db.missed_turns.row(id) is not none
      and db.belongs_in_line(load, now))

  saved = find_load(db, id)
  reason = rejoin_refusal(db, viewer, now, id, saved) else return
  fail if saved.owner_id == viewer.id { calls.invalid(reason) } else { calls.forbidden(reason) }
}

pub fn rejoin_refusal(db: State, viewer: Viewer, now: Moment, id: Str, saved: Load) -> Str? {
  if saved.owner_id != viewer.id { return "Only its owner can do that." }
  if not db.missed_turns.has(id) { return "That load hasn't missed a turn." }
  if not db.belongs_in_line(saved, now) { return "That load no longer has a place in line." }
  none
}
