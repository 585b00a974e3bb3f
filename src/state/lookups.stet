// Looking up machines and their loads.
part of state

pub fn State.load_count(self, machine_id: Str) -> Int {
  claim result >= 0
  claim (result == 0) == every id: Text { not @is_in(id, machine_id) }

  @loads.count_by(it => it.machine, machine_id)
}

// Gives the load that's in a machine, with its id.
pub fn State.load_in(self, machine_id: Str) -> (Text, Load)? {
  claim (result is none) == every id: Text { not @is_in(id, machine_id) }
  claim if result is some((id, load)) { @loads.row(id) == load and @is_in(id, machine_id) }

  @loads.all_with_key(it => it.machine, machine_id).to_list().first()
}

pub fn State.name_of_place(self, place: Place) -> Text {
  match place {
    :machine(id) => @machines.get(id)?.name else panic("a machine with a load isn't removed")
    :aside(aside) => aside.spot
  }
}

pub fn State.fault_at(self, place: Place) -> Fault? {
  :machine(id) = place else return none
  @machines.get(id)?.fault
}

// Whether its machine was marked out of order before its latest run finished. It's then stopped
// until it's run again, wherever it goes.
pub fn State.was_stopped(self, load: Load) -> Bool {
  load.cycle.had_breakdown
    or (@fault_at(load.place) is some(fault) and fault.since < load.cycle.ends)
}

// A machine's fault only shows that a load was stopped while the load is in it and it's still out
// of order. So a change that takes a load out, or mends its machine, saves the fact with the load.
pub fn State.remembering_breakdown(self, load: Load) -> Load {
  Load { ..load, cycle: Cycle { ..load.cycle, had_breakdown: @was_stopped(load) } }
}

pub fn State.is_nudged(self, load_id: Str, load: Load) -> Bool {
  load.place is :machine(_) and @nudges.get(load_id) is some(nudged) and nudged >= load.cycle.ends
}

// The rows are in the order of their reporters' ids, which would hint at who made each.
pub fn State.problems_with(self, machine_id: Str) -> List<Text> {
  @reports.all().under(machine_id).map(row => Text(row.value())).sorted()
}
