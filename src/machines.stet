// The superintendent's list of machines.
import calls { Edit, Seen }
import fields
import server/backend { Staff, Tx }
import ../share/laundry { Kind, MachineName, Minutes, Note }
import ./access
import ./holds
import ./naming { machine_key }
import ./notices
import ./reports
import ./state { Fault, Machine, State }

pub data Details { name: MachineName, usual_minutes: Minutes }

// `fault` is the note on a machine that's out of order, and `problems` are residents' reports.
pub data ListedMachine {
  key id: Text,
  kind: Kind,
  details: Details,
  fault: Text?,
  problems: List<Text>,
}

pub ListedMachine is fields.Fields

fn details_of(machine: Machine) -> Details {
  Details { name: machine.name, usual_minutes: machine.usual_minutes }
}

export query list(staff: Staff, db: State) -> List<ListedMachine> {
  access.machines(db, access.superintendent(staff)).map(((id, machine)) => ListedMachine {
    id,
    kind: machine.kind,
    details: details_of(machine),
    fault: machine.fault?.note,
    problems: db.problems_with(id),
  })
}

export mutation add(_: Staff, edit db: State, edit tx: Tx, kind: Kind, details: Details) -> Text {
  id = tx.new_id()
  check_name_is_free(db, details.name, id)
  db.machines.insert(id, Machine { name: details.name, kind, usual_minutes: details.usual_minutes })
  holds.settle(edit db, edit tx)
  id
}

export mutation update(
  staff: Staff,
  edit db: State,
  edit tx: Tx,
  id: Text,
  change: Edit<Details>,
) -> Details {
  saved = access.machine(db, access.superintendent(staff), id)
  details = change.over(details_of(saved))
  check_name_is_free(db, details.name, id)
  db.machines.put(id, Machine { ..saved, name: details.name, usual_minutes: details.usual_minutes })
  holds.settle(edit db, edit tx)
  details
}

export mutation mark_out_of_order(staff: Staff, edit db: State, edit tx: Tx, id: Text, note: Note) {
  saved = access.machine(db, access.superintendent(staff), id)
  fault = Fault { note, since: saved.fault?.since else tx.now }
  holds.tell_of_loss(edit db, edit tx, id, "was marked out of order")
  db.machines.put(id, Machine { ..saved, fault })
  reports.clear(edit db, id)
  if saved.fault is none and db.load_in(id) is some((_, load)) {
    news: Text = "{saved.name} was marked out of order with your load in it."
    notices.tell(edit db, edit tx, load.owner_id, news)
  }

  holds.settle(edit db, edit tx)
}

export mutation mark_working(staff: Staff, edit db: State, edit tx: Tx, id: Text) {
  saved = access.machine(db, access.superintendent(staff), id)
  if db.load_in(id) is some((load_id, load)) and db.was_stopped(load) {
    db.loads.put(load_id, db.remembering_breakdown(load))
  }

  db.machines.put(id, Machine { ..saved, fault: none })
  holds.settle(edit db, edit tx)
}

export mutation remove(staff: Staff, edit db: State, edit tx: Tx, id: Text, seen: Seen<Details>) {
  saved = access.machine(db, access.superintendent(staff), id)
  seen.check_unchanged(details_of(saved))
  if db.load_count(id) > 0 {
    fail calls.invalid("{saved.name} has a load in it. Move that first.")
  }

  holds.tell_of_loss(edit db, edit tx, id, "was removed")
  db.machines.remove(id)
  reports.clear(edit db, id)
  holds.settle(edit db, edit tx)
}

// Residents tell machines apart by name alone.
fn check_name_is_free(db: State, name: Str, own_id: Str) {
  for row in db.machines.all() {
    if row.key() != own_id and machine_key(row.value().name) == machine_key(name) {
      fail calls.invalid("Another machine has that name.", field: "name")
    }
  }
}
