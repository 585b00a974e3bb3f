// What's true of all the rows, in the terms that claims use.
part of state

// What `invariants` keeps true of all the rows.
pub spec fn State.is_valid(self) -> Bool { @are_loads_placed() and @has_a_dryer_for_each_hold() }

pub proof fn new_state_is_valid() { claim State {}.is_valid() }

pub spec fn State.are_loads_placed(self) -> Bool {
  @has_no_shared_machine() and @has_machine_for_each_load()
}

pub spec fn State.has_no_shared_machine(self) -> Bool {
  every a: Text, b: Text {
    if @loads.row(a) is some(load) and load.place is :machine(id) and @is_in(b, id) { a == b }
  }
}

spec fn State.has_machine_for_each_load(self) -> Bool {
  every load_id: Text {
    if @loads.row(load_id) is some(load) and load.place is :machine(id) {
      @machines.row(id) is some(machine) and machine.kind == load.cycle.kind
    }
  }
}

// Each hold is on an empty dryer that works, and has no other.
pub spec fn State.has_a_dryer_for_each_hold(self) -> Bool {
  every load_id: Text {
    if @holds.row(load_id) is some(hold) { @is_ready(hold.dryer_id) }
  } and @has_no_shared_hold()
}

pub spec fn State.has_no_shared_hold(self) -> Bool {
  every a: Text, b: Text {
    if @holds.row(a) is some(hold) and @holds.row(b)?.dryer_id == hold.dryer_id { a == b }
  }
}

// This goes by the load's own row, and not by the index.
pub spec fn State.is_in(self, load_id: Text, machine_id: Str) -> Bool {
  @loads.row(load_id) is some(load) and load.place is :machine(id) and id == machine_id
}

pub spec fn State.is_ready(self, dryer_id: Str) -> Bool {
  @machines.row(dryer_id) is some(dryer)
    and dryer.kind is :dryer
    and dryer.fault is none
    and every id: Text { not @is_in(id, dryer_id) }
}

pub spec fn State.is_held(self, dryer_id: Str) -> Bool {
  any load_id: Text {
    @holds.row(load_id) is some(hold) and hold.dryer_id == dryer_id
  }
}
