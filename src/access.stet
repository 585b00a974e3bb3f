// Who may see and do what. Queries and mutations ask these functions, and don't test the user
// themselves.
import calls
import extra/text_order
import server/backend { Staff, User }
import server/private_rows
import ./roles { Role }
import ./state { Load, Machine, State }

// A caller who has been let in. Only this module can make one, so a query can't skip the check.
pub check Viewer { pub readonly id: Text, pub readonly is_superintendent: Bool }

pub fn viewer(user: User) -> Viewer {
  claim succeeds == (user.role >= Role.resident.rank())

  if user.role < Role.resident.rank() {
    fail calls.forbidden("The superintendent hasn't let you in yet.").with_code("waiting")
  }

  Viewer { id: user.id, is_superintendent: is_superintendent(user) }
}

pub fn superintendent(staff: Staff) -> Viewer { viewer(User.of_staff(staff)) }

pub fn is_superintendent(user: User) -> Bool { user.role >= Role.superintendent.rank() }

// The board shows who is downstairs, so it mustn't also show whose door that leaves unattended.
pub fn apartment(db: State, user: User, person_id: Str) -> Text? {
  claim if result is not none {
    db.apartments.row(person_id)?.owner == user.id or user.role >= Role.superintendent.rank()
  }

  stored = try db.apartments.get(person_id)
  if stored.owner != user.id and not is_superintendent(user) { return none }
  Text(try stored.read(private_rows.read_as(stored.owner)))
}

// Gives each machine with its id: the washers and then the dryers, each in the order of their
// names.
pub fn machines(db: State, _viewer: Viewer) -> List<(Text, Machine)> {
  rows = db.machines.all().to_list()
  rows.sorted_by(((_, it)) => (Int(it.kind), text_order.sort_key(it.name)))
}

pub fn machine(db: State, _viewer: Viewer, id: Str) -> Machine {
  db.machines.get(id) else fail calls.not_found("That machine has been removed.")
}

pub fn loads(db: State, _viewer: Viewer) -> List<(Text, Load)> { db.loads.all().to_list() }
