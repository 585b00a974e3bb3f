// The superintendent's list of machines.
import calls
import unicode
import extra/text_order
import server/backend { Staff, Tx, User }
import ../share/laundry { Kind, MachineName, Minutes }
import ./access
import ./state { Machine, State }

pub data Details { name: MachineName, usual_minutes: Minutes }
pub data ListedMachine { key id: Text, kind: Kind, details: Details }

export query list(user: User, db: State) -> List<ListedMachine> {
  var listed = access.machines(db, access.viewer(user)).map((id, machine) => ListedMachine {
    id,
    kind: machine.kind,
    details: Details { name: machine.name, usual_minutes: machine.usual_minutes },
  })

  text_order.sort_by(edit listed, machine => machine.details.name)
  listed
}

export mutation add(_: Staff, edit db: State, edit tx: Tx, kind: Kind, details: Details) -> Text {
  id = tx.new_id()
  check_name_is_free(db, details.name, id)
  db.machines.insert(id, Machine { name: details.name, kind, usual_minutes: details.usual_minutes })
  id
}

// Residents tell machines apart by name alone.
fn check_name_is_free(db: State, name: Str, own_id: Str) {
  for row in db.machines.all() {
    if row.key() != own_id and unicode.name_key(row.value().name) == unicode.name_key(name) {
      fail calls.invalid("Another machine has that name.", field: "name")
    }
  }
}
