// What a resident sees of the laundry room.
import server/backend { Now, User }
import ../share/laundry { Kind, LoadAction, Minutes, Terms }
import ../share/room { Room }
import ./access { Viewer }
import ./account
import ./holds { ShownHold, shown_hold }
import ./loads { Position, position_of }
import ./naming { name_key }
import ./real_room
import ./roles { Role }
import ./state { Load, Machine, State }
import ./survey { survey }

// `now` is the server's time, so that a phone whose clock is wrong still counts down correctly.
// The loads are in the order that they finish.
pub data Board { now: Moment, machines: List<ShownMachine>, loads: List<ShownLoad>, room: Room }

// `fault` is the note on a machine that's out of order, and `problems` are residents' reports.
pub data ShownMachine {
  key id: Text,
  name: Text,
  kind: Kind,
  usual_minutes: Minutes,
  fault: Text?,
  problems: List<Text>,
}

// A load that a breakdown stopped is `stuck` for as long as it's in a machine.
pub type Stage = running | finished | stuck | set_aside

pub data ShownLoad {
  key id: Text,
  owner: Text,
  is_owner_named_you: Bool,  // Names are compared here, to spare the page Unicode's tables.
  is_mine: Bool,
  terms: Terms,
  kind: Kind,
  started: Moment,
  ends: Moment,
  stage: Stage,
  was_stopped: Bool,  // By a breakdown, though it may have been set aside since.
  machine_id: Text?,
  place: Text,   // Its machine's name, or the spot where it was set aside.
  mover: Text?,  // Who set it aside.
  position: Position,
  actions: List<LoadAction>,  // What the viewer may do to it.
  may_nudge: Bool,
  is_nudged: Bool,
  hold: ShownHold?,
  may_pass: Bool,
  has_missed_turn: Bool,
  may_rejoin: Bool,
}

export query current(user: User, now: Now, db: State) -> Board {
  claim succeeds == (user.role >= Role.resident.rank())
  claim if succeeds and db.is_valid() { real_room.is_true(db, result.room, now) }
  claim if succeeds { real_room.has_the_loads(db, result.loads, now) }

  viewer = access.viewer(user)
  machines = access.machines(db, viewer).map(((id, machine)) => shown_machine(db, id, machine))
  shown = access.loads(db, viewer).map(((id, load)) => shown_load(db, viewer, now, id, load))
  Board { now, machines, loads: shown.sorted_by(load => load.ends), room: survey(db, viewer, now) }
}

fn shown_machine(db: State, id: Str, machine: Machine) -> ShownMachine {
  Machine { name, kind, usual_minutes, fault } = machine
  ShownMachine { id, name, kind, usual_minutes, fault: fault?.note, problems: db.problems_with(id) }
}

fn shown_load(db: State, viewer: Viewer, now: Moment, id: Str, load: Load) -> ShownLoad {
  owner = account.name_of(db, load.owner_id)
  ShownLoad {
    id,
    owner,
    is_owner_named_you: name_key(owner) == name_key("You"),
    is_mine: load.owner_id == viewer.id,
    terms: load.terms,
    kind: load.cycle.kind,
    started: load.cycle.started,
    ends: load.cycle.ends,
    stage: stage_of(db, load, now),
    was_stopped: db.was_stopped(load),
    machine_id: if load.place is :machine(machine_id) { some(machine_id) } else { none },
    place: db.name_of_place(load.place),
    mover: if load.place is :aside(aside) {
      some(account.name_of(db, aside.mover_id))
    } else {
      none
    },
    position: position_of(db, id, load),
    actions: LoadAction.all.filter(
      action => access.load_refusal(db, viewer, now, load, action) is none
    ),
    may_nudge: access.nudge_refusal(db, viewer, now, id, load) is none,
    is_nudged: db.is_nudged(id, load),
    hold: db.holds.get(id).map(hold => shown_hold(id, hold)),
    may_pass: db.holds.has(id) and access.may_pass(viewer, load),
    has_missed_turn: db.missed_turns.has(id),
    may_rejoin: access.rejoin_refusal(db, viewer, now, id, load) is none,
  }
}

fn stage_of(db: State, load: Load, now: Moment) -> Stage {
  if load.place is :aside(_) { return :set_aside }
  if db.was_stopped(load) { return :stuck }
  if now < load.cycle.ends { :running } else { :finished }
}
