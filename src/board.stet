// What a resident sees of the laundry room.
import server/backend { User }
import ../share/laundry { Kind, Minutes }
import ./access
import ./state { State }

// `fault` is the note on a machine that's out of order.
pub data ShownMachine { key id: Text, name: Text, kind: Kind, usual_minutes: Minutes, fault: Text? }

pub data Board { machines: List<ShownMachine> }

export query current(user: User, db: State) -> Board {
  machines = access.machines(db, access.viewer(user)).map(((id, machine)) => ShownMachine {
    id,
    name: machine.name,
    kind: machine.kind,
    usual_minutes: machine.usual_minutes,
    fault: machine.fault?.note,
  })

  Board { machines }
}
