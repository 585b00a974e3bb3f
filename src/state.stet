// What the server saves. Rows are held in memory, and each change is synced to a log on disk before
// the reply is sent.
import server/members
import server/private_rows { Private }
import server/saved_state
import server/store
import ../share/laundry { Kind, MachineName, Minutes, Note, Problem, Spot, Terms }
import ./line_rules
import ./roles { Role }
import ./rules

part state/guards, state/line, state/lookups, state/valid

// A form shows the message that follows each `where`.
pub type UserName = Text
  where not it.is_blank() and it.char_count() <= 100, "Enter a name of up to 100 characters."

pub type Apartment = Text
  where not it.is_blank() and it.char_count() <= 20, "Enter an apartment, such as 4B."

// A machine is out of order while it has a fault.
pub data Machine { name: MachineName, kind: Kind, usual_minutes: Minutes, fault: Fault? = none }
pub data Fault { note: Note, since: Moment }

// A load is saved from when it's checked in until it's collected. `cycle` is its latest run.
pub data Load { owner_id: Text, terms: Terms, cycle: Cycle, place: Place }
pub type Place = machine(Text) | aside(Aside)
pub data Aside { spot: Spot, mover_id: Text, since: Moment }

// While a load is in the machine that broke down on it, that machine's fault shows as much.
// `had_breakdown` remembers it after the machine is mended, or the load is taken out.
pub data Cycle { kind: Kind, started: Moment, ends: Moment, had_breakdown: Bool = false }

pub fn Cycle.new(kind: Kind, now: Moment, minutes: Minutes) -> Cycle {
  Cycle { kind, started: now, ends: now + 1m * minutes }
}

// Every page is sent every load, so nobody with this many set aside can check in another.
pub const aside_limit = 20

pub data LoadIndexes { machine: store.Index<Text>, aside_for: store.Index<Text> }

pub LoadIndexes is store.Indexes<Text, Load> {
  fn add_keys(edit self, _id: Text, load: Load) {
    match load.place {
      :machine(machine_id) => @machine.add(machine_id)
      :aside(_) => @aside_for.add(load.owner_id)
    }
  }
}

pub data TimerIndexes { rings: store.Due }

pub TimerIndexes is store.Indexes<Text, Moment> {
  fn add_keys(edit self, _load_id: Text, ends: Moment) { @rings.add(ends) }
}

// A dryer that's kept for a finished wash. `until` is when its ten minutes are up. It `ends` sooner
// than that if the wash is set aside, and its place in line lapses first.
pub data Hold { dryer_id: Text, until: Moment, ends: Moment }

pub data HoldIndexes { dryer: store.Index<Text>, ends: store.Due }

pub HoldIndexes is store.Indexes<Text, Hold> {
  fn add_keys(edit self, _load_id: Text, hold: Hold) {
    @dryer.add(hold.dryer_id)
    @ends.add(hold.ends)
  }
}

pub data Notice { at: Moment, text: Text }

pub type State {
  // These are by user id. Someone who isn't in `wants_mail` does want it.
  pub names: store.Table<Text, UserName> = store.Table(),
  pub apartments: store.Table<Text, Private<Text>> = store.Table(),
  pub wants_mail: store.Table<Text, Bool> = store.Table(),
  pub notices: store.Table<(Text, Text), Private<Notice>> = store.Table(),  // and then by id

  // These are by machine id.
  pub machines: store.Table<Text, Machine> = store.Table(),
  pub reports: store.Table<(Text, Text), Problem> = store.Table(),  // and then by user id

  // These are by load id.
  pub loads: store.Table<Text, Load, store.InMemory, LoadIndexes> = store.Table(),
  pub timers: store.Table<Text, Moment, store.InMemory, TimerIndexes> = store.Table(),
  pub nudges: store.Table<Text, Moment> = store.Table(),
  pub holds: store.Table<Text, Hold, store.InMemory, HoldIndexes> = store.Table(),
  pub missed_turns: store.Table<Text, Moment> = store.Table(),

  // How many washes began in each quarter of an hour.
  pub washes: store.Table<Moment, Int> = store.Table(),
}

pub State is store.Tables

pub const database = saved_state.Database<State>.new()

// Users sign in with an email address that they've shown is theirs. Their session is in a cookie.
pub const store_options: saved_state.Options = saved_state.Options {
  members: members.Options {
    token_transport: :cookie,
    names: :confirmed_emails,
    // So that a superintendent who leaves can be removed by another.
    top_role: Role.superintendent.rank(),
  },
}
