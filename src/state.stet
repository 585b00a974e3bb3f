// What the server saves, and the rules that it follows. Rows are held in memory, and each change is
// synced to a log on disk before the reply is sent.
import unicode
import extra/text_order
import server/members
import server/private_rows { Private }
import server/saved_state
import server/store
import ../share/laundry { Kind, MachineName, Minutes, Note, Problem, Spot, Terms }
import ./line_rules
import ./roles { Role }
import ./rules

// A form shows the message that follows each `where`.
pub type UserName = Text
  where not it.is_blank() and it.char_count() <= 100, "Enter a name of up to 100 characters."

// Two people's names count as the same if they differ only in capitals and spaces.
pub fn name_key(name: Str) -> Text { unicode.name_key(unicode.words(name).join("")) }

pub type Apartment = Text
  where not it.is_blank() and it.char_count() <= 20, "Enter an apartment, such as 4B."

// A machine is out of order while it has a fault.
pub data Machine { name: MachineName, kind: Kind, usual_minutes: Minutes, fault: Fault? = none }
pub data Fault { note: Note, since: Moment }

// The board has the washers and then the dryers, each in the order of their names.
pub fn board_order(machine: Machine) -> (Int, Text) {
  (Int(machine.kind), text_order.sort_key(machine.name))
}

// A load is saved from when it's checked in until it's collected. `cycle` is its latest run.
pub data Load { owner_id: Text, terms: Terms, cycle: Cycle, place: Place }
pub type Place = machine(Text) | aside(Aside)
pub data Aside { spot: Spot, mover_id: Text, since: Moment }

// While a load is in the machine that broke down on it, that machine's fault shows as much.
// `had_breakdown` remembers it after the machine is mended, or the load is taken out.
pub data Cycle { kind: Kind, started: Moment, ends: Moment, had_breakdown: Bool = false }

pub fn Cycle.new(kind: Kind, now: Moment, minutes: Minutes) -> Cycle {
  Cycle { kind, started: now, ends: now + 1m * minutes }
}

// After this long, a load that was set aside has probably gone home without being marked collected.
pub const place_in_line_lasts = 3h

// Every page is sent every load, so nobody with this many set aside can check in another.
pub const aside_limit = 20

pub data LoadIndexes { machine: store.Index<Text>, aside_for: store.Index<Text> }

pub LoadIndexes is store.Indexes<Text, Load> {
  fn add_keys(edit self, _id: Text, load: Load) {
    match load.place {
      :machine(machine_id) => @machine.add(machine_id)
      :aside(_) => @aside_for.add(load.owner_id)
    }
  }
}

pub data TimerIndexes { rings: store.Due }

pub TimerIndexes is store.Indexes<Text, Moment> {
  fn add_keys(edit self, _load_id: Text, ends: Moment) { @rings.add(ends) }
}

// A dryer that's kept for a finished wash. `until` is when its ten minutes are up. It `ends` sooner
// than that if the wash is set aside, and its place in line lapses first.
pub data Hold { dryer_id: Text, until: Moment, ends: Moment }

pub data HoldIndexes { dryer: store.Index<Text>, ends: store.Due }

pub HoldIndexes is store.Indexes<Text, Hold> {
  fn add_keys(edit self, _load_id: Text, hold: Hold) {
    @dryer.add(hold.dryer_id)
    @ends.add(hold.ends)
  }
}

pub data Notice { at: Moment, text: Text }

pub type State {
  // These are by user id. Someone who isn't in `wants_mail` does want it.
  pub names: store.Table<Text, UserName> = store.Table(),
  pub apartments: store.Table<Text, Private<Text>> = store.Table(),
  pub wants_mail: store.Table<Text, Bool> = store.Table(),
  pub notices: store.Table<(Text, Text), Private<Notice>> = store.Table(),  // and then by id

  // These are by machine id.
  pub machines: store.Table<Text, Machine> = store.Table(),
  pub reports: store.Table<(Text, Text), Problem> = store.Table(),  // and then by user id

  // These are by load id.
  pub loads: store.Table<Text, Load, store.InMemory, LoadIndexes> = store.Table(),
  pub timers: store.Table<Text, Moment, store.InMemory, TimerIndexes> = store.Table(),
  pub nudges: store.Table<Text, Moment> = store.Table(),
  pub holds: store.Table<Text, Hold, store.InMemory, HoldIndexes> = store.Table(),
  pub missed_turns: store.Table<Text, Moment> = store.Table(),

  // How many washes began in each quarter of an hour.
  pub washes: store.Table<Moment, Int> = store.Table(),
}

pub State is store.Tables

// This goes by the load's own row, and not by the index.
pub spec fn State.is_in(self, load_id: Text, machine_id: Str) -> Bool {
  @loads.row(load_id) is some(load) and load.place is :machine(id) and id == machine_id
}

// What `invariants` keeps true of all the rows.
pub spec fn State.is_valid(self) -> Bool { @are_loads_placed() and @has_a_dryer_for_each_hold() }

pub spec fn State.are_loads_placed(self) -> Bool {
  @has_no_shared_machine() and @has_machine_for_each_load()
}

pub spec fn State.has_no_shared_machine(self) -> Bool {
  every a: Text, b: Text {
    if @loads.row(a) is some(load) and load.place is :machine(id) and @is_in(b, id) { a == b }
  }
}

spec fn State.has_machine_for_each_load(self) -> Bool {
  every load_id: Text {
    if @loads.row(load_id) is some(load) and load.place is :machine(id) {
      @machines.row(id) is some(machine) and machine.kind == load.cycle.kind
    }
  }
}

// Each hold is on an empty dryer that works, and has no other.
pub spec fn State.has_a_dryer_for_each_hold(self) -> Bool {
  every load_id: Text {
    if @holds.row(load_id) is some(hold) { @is_ready(hold.dryer_id) }
  } and @has_no_shared_hold()
}

pub spec fn State.is_ready(self, dryer_id: Str) -> Bool {
  @machines.row(dryer_id) is some(dryer)
    and dryer.kind is :dryer
    and dryer.fault is none
    and every id: Text { not @is_in(id, dryer_id) }
}

pub spec fn State.is_held(self, dryer_id: Str) -> Bool {
  any load_id: Text {
    @holds.row(load_id) is some(hold) and hold.dryer_id == dryer_id
  }
}

pub spec fn State.has_no_shared_hold(self) -> Bool {
  every a: Text, b: Text {
    if @holds.row(a) is some(hold) and @holds.row(b)?.dryer_id == hold.dryer_id { a == b }
  }
}

pub proof fn new_state_is_valid() { claim State {}.is_valid() }

pub fn State.load_count(self, machine_id: Str) -> Int {
  claim result >= 0
  claim (result == 0) == every id: Text { not @is_in(id, machine_id) }

  @loads.count_by(it => it.machine, machine_id)
}

pub fn State.name_of_place(self, place: Place) -> Text {
  match place {
    :machine(id) => @machines.get(id)?.name else panic("a machine with a load isn't removed")
    :aside(aside) => aside.spot
  }
}

pub fn State.fault_at(self, place: Place) -> Fault? {
  :machine(id) = place else return none
  @machines.get(id)?.fault
}

// Whether its machine was marked out of order before its latest run finished.
pub fn State.was_stopped(self, load: Load) -> Bool {
  load.cycle.had_breakdown
    or (@fault_at(load.place) is some(fault) and fault.since < load.cycle.ends)
}

pub fn State.is_stuck(self, load: Load) -> Bool { load.place is :machine(_) and @was_stopped(load) }

pub fn State.is_nudged(self, load_id: Str, load: Load) -> Bool {
  load.place is :machine(_) and @nudges.get(load_id) is some(nudged) and nudged >= load.cycle.ends
}

// Whether a load is in line for a dryer, or would be if it hadn't missed its turn.
pub fn State.belongs_in_line(self, load: Load, now: Moment) -> Bool {
  if load.place is :aside(aside) and now - aside.since >= place_in_line_lasts { return false }
  load.cycle.kind is :washer and load.terms.dry_minutes is not none and not @was_stopped(load)
}

pub fn State.is_in_line(self, load_id: Str, load: Load, now: Moment) -> Bool {
  @belongs_in_line(load, now) and not @missed_turns.has(load_id)
}

pub fn State.is_waiting(self, load_id: Str, load: Load, now: Moment) -> Bool {
  load.cycle.ends <= now and @is_in_line(load_id, load, now)
}

// Whether this is a dryer that works, and has no load in it.
pub fn State.is_empty_dryer(self, id: Str) -> Bool {
  claim result == @is_ready(id)

  machine = @machines.get(id) else return false
  machine.kind is :dryer and machine.fault is none and @load_count(id) == 0
}

pub fn State.hold_count(self, dryer_id: Str) -> Int {
  claim result >= 0
  claim (result > 0) == @is_held(dryer_id)

  @holds.count_by(it => it.dryer, dryer_id)
}

// Gives a dryer's hold, with the id of the load that it's for.
pub fn State.hold_on(self, dryer_id: Str) -> (Text, Hold)? {
  claim (result is not none) == @is_held(dryer_id)
  claim if result is some((id, hold)) { @holds.row(id) == hold and hold.dryer_id == dryer_id }

  @holds_on(dryer_id).first()
}

pub fn State.holds_on(self, dryer_id: Str) -> List<(Text, Hold)> {
  claim every (id, hold) in result { @holds.row(id) == hold and hold.dryer_id == dryer_id }
  claim every id: Text {
    if @holds.row(id)?.dryer_id == dryer_id {
      any i in 0..result.size { result[i].0 == id }
    }
  }

  @holds.all_with_key(it => it.dryer, dryer_id).to_list()
}

pub fn State.is_in_force(self, load_id: Str, hold: Hold, now: Moment) -> Bool {
  load = @loads.get(load_id) else return false
  now < hold.until and @is_waiting(load_id, load, now) and @is_empty_dryer(hold.dryer_id)
}

pub fn State.owner_of_held(self, load_id: Str) -> Text {
  @loads.get(load_id)?.owner_id else panic("a hold ends when its load is collected")
}

// The rows are in the order of their reporters' ids, which would hint at who made each.
pub fn State.problems_with(self, machine_id: Str) -> List<Text> {
  @reports.all().under(machine_id).map(row => Text(row.value())).sorted()
}

pub const database = saved_state.Database<State>.new()

// Users sign in with an email address that they've shown is theirs. Their session is in a cookie.
pub const store_options: saved_state.Options = saved_state.Options {
  members: members.Options {
    token_transport: :cookie,
    names: :confirmed_emails,
    // So that a superintendent who leaves can be removed by another.
    top_role: Role.superintendent.rank(),
  },
}

pub State is saved_state.Stored {
  keeps_members = true
  keeps_jobs = true
  staff_role = Role.superintendent.rank()  // The lowest rank for an export that takes `Staff`.

  // This runs after every change, whichever mutation, job or sign-up made it. If a rule is broken,
  // nothing is saved. `proved require` shows that no change can break it.
  fn rules(before: State, after: State, edit tx: saved_state.Tx) {
    kept_room = tx.keeps_rule(
      "someone who hasn't been let in changes nothing in the room",
      rules.room_is_for_residents(before, after, tx),
    )
    proved require kept_room

    kept_details = tx.keeps_rule(
      "only the superintendent can set someone else's details",
      rules.details_are_own(before, after, tx),
    )
    proved require kept_details

    kept_names = tx.keeps_rule(
      "once let in, nobody takes a neighbor's name, or passes for the superintendent",
      rules.names_are_not_borrowed(before, after, tx),
    )
    proved require kept_names

    kept_machines = tx.keeps_rule(
      "only the superintendent can change the machines",
      rules.machines_are_managed(before, after, tx),
    )
    proved require kept_machines

    kept_faults = tx.keeps_rule(
      "a machine is out of order from when it was first marked so",
      rules.faults_are_dated(before, after, tx),
    )
    proved require kept_faults

    kept_reports = tx.keeps_rule(
      "a report is made in one's own name, and only the superintendent can clear it",
      rules.reports_are_own(before, after, tx),
    )
    proved require kept_reports

    kept_nudges = tx.keeps_rule(
      "a neighbor can nudge once for each run, when a finished load is holding a machine",
      rules.nudges_are_fair(before, after, tx),
    )
    proved require kept_nudges

    kept_owners = tx.keeps_rule(
      "a load belongs to the resident who checked it in",
      rules.owners_stay(before, after, tx),
    )
    proved require kept_owners

    kept_bounded = tx.keeps_rule(
      "a new load goes in a machine, and not while its owner has too many set aside",
      rules.loads_are_bounded(before, after),
    )
    proved require kept_bounded

    kept_moves = tx.keeps_rule(
      "only its owner or the superintendent can move a load, unless the owner gave permission",
      rules.moves_are_allowed(before, after, tx),
    )
    proved require kept_moves

    kept_drying = tx.keeps_rule(
      "unless it's corrected, a load only goes on to a dryer, for no longer than its owner wants",
      rules.washes_go_on_to_dryers(before, after, tx),
    )
    proved require kept_drying

    kept_correctors = tx.keeps_rule(
      "only a load's owner can correct its machine",
      rules.corrections_are_by_owners(before, after, tx),
    )
    proved require kept_correctors

    kept_corrections = tx.keeps_rule(
      "a correction changes nothing about a load but the machine that it's in",
      rules.corrections_change_only_the_machine(before, after, tx),
    )
    proved require kept_corrections

    kept_movers = tx.keeps_rule(
      "a load that's set aside says who did that, and when",
      rules.movers_are_named(before, after, tx),
    )
    proved require kept_movers

    kept_runs = tx.keeps_rule(
      "a run is given from 1 to 240 minutes, in a machine that works",
      rules.runs_are_possible(before, after, tx),
    )
    proved require kept_runs

    kept_breakdowns = tx.keeps_rule(
      "a load that a breakdown stopped stays unfinished until it's run again",
      rules.breakdowns_are_remembered(before, after, tx),
    )
    proved require kept_breakdowns

    kept_terms = tx.keeps_rule(
      "only its owner can give or take back permission",
      rules.terms_stay(before, after, tx),
    )
    proved require kept_terms

    kept_working = tx.keeps_rule(
      "a load only goes into a machine that works",
      rules.filled_machines_work(before, after),
    )
    proved require kept_working

    kept_held = tx.keeps_rule(
      "no load goes into a dryer that's held for another",
      line_rules.held_dryers_take_no_other_load(before, after, tx),
    )
    proved require kept_held

    kept_order = tx.keeps_rule(
      "no load takes a dryer while a finished wash ahead of it has no hold",
      line_rules.nobody_jumps_the_line(before, after, tx),
    )
    proved require kept_order

    kept_line = tx.keeps_rule(
      "each empty dryer is held for the first finished wash in line, and for no other load",
      line_rules.the_line_is_kept(before, after, tx),
    )
    proved require kept_line

    kept_holds = tx.keeps_rule(
      "a hold lasts ten minutes, unless its wash or its dryer drops out",
      line_rules.holds_last_ten_minutes(before, after, tx),
    )
    proved require kept_holds

    kept_through_corrections = tx.keeps_rule(
      "a correction never costs anyone a hold, or changes when one ends",
      line_rules.corrections_cost_no_hold(before, after, tx),
    )
    proved require kept_through_corrections

    kept_turns = tx.keeps_rule(
      "a turn is only missed by running out or passing, and only its owner can rejoin",
      line_rules.turns_are_missed_fairly(before, after, tx),
    )
    proved require kept_turns

    // No change sets off the guard on held dryers in `invariants`.
    if not tx.skips_proof {
      proved require if before.is_valid() { after.has_a_dryer_for_each_hold() }
    }
  }

  // These are also tested on all the rows that a new release starts with.
  fn invariants(before: State, after: State, edit checks: saved_state.Checks) {
    kept_private = checks.keeps_rule(
      "an apartment or a notice is private to the person whose it is",
      rules.private_rows_are_owned(before, after),
    )
    proved require kept_private

    kept_alone = checks.keeps_rule("a machine holds one load", rules.loads_are_alone(before, after))
    proved require kept_alone

    kept_in_place = checks.keeps_rule(
      "a machine with a load in it isn't removed",
      rules.no_load_is_stranded(before, after),
    )
    proved require kept_in_place

    kept_kinds =
      checks.keeps_rule("a machine never changes its kind", rules.kinds_stay(before, after))
    proved require kept_kinds

    kept_suited = checks.keeps_rule(
      "a load is washed in a washer, and dried in a dryer",
      rules.runs_suit_machines(before, after),
    )
    proved require kept_suited

    are_ready = line_rules.held_dryers_are_ready(after)
    checks.guard_rule("a dryer that's held is empty and working, and has one hold", are_ready)

    // A start comes from an empty State, with rows that no proof has seen.
    are_placed = before.loads.size() > 0 or rules.all_loads_are_placed(after)
    checks.guard_rule("each stored load has a machine of its own", are_placed)

    // The proof of a start can't tell that `have_passed` implies those two, so this names them.
    proved require if before.is_valid() and are_ready and are_placed and checks.have_passed() {
      after.is_valid()
    }
  }
}
