// The facts that a forecast is made from. room/verdict.stet says whether a dryer will be free for a
// new wash, and room/advice.stet says when to start it if not.
import ./forecast { Handover, Slot, Turn, WetLoad }
import ./laundry { Minutes }

part room/advice, room/verdict

// `next_wash` is none if every washer is broken or blocked. A wash that's in line is in `wet`,
// unless one of the dryers is held for it.
pub data Room {
  now: Moment,
  next_wash: NextWash?,
  washers: List<Slot>,
  dryers: List<Slot>,
  wet: List<WetLoad>,
}

// The soonest wash that anyone could start.
pub data NextWash { washer: Slot, starts: Moment, minutes: Minutes }

// Why there's no time to give for the next wash.
pub type Obstacle = no_washer_works | no_dryer_works | washers_are_blocked | dryers_are_blocked

pub fn Room.obstacle(self) -> Obstacle? { obstacle_for(shortage_of(@washers), @dryer_shortage()) }

table obstacle_for(washers: Shortage?, dryers: Shortage?) -> Obstacle? {
  some(:none_works) | _                 => :no_washer_works
  _                 | some(:none_works) => :no_dryer_works
  some(:blocked)    | _                 => :washers_are_blocked
  none              | some(:blocked)    => :dryers_are_blocked
  none              | none              => none
}

// Why no machine of one kind can be counted on. It's `blocked` if all those that work are.
pub type Shortage = none_works | blocked

// Why no wash has a forecast, or none if there's a dryer to make one with.
pub fn Room.dryer_shortage(self) -> Shortage? { shortage_of(@dryers) }

fn shortage_of(slots: [Slot]) -> Shortage? {
  if slots.all(slot => slot.is_broken) { return :none_works }
  if slots.all(slot => slot.is_skipped()) { return :blocked }
  none
}

pub fn Room.is_blocked(self, machine_id: Str) -> Bool {
  (@washers + @dryers).any(slot => slot.id == machine_id and slot.is_blocked)
}

pub fn Room.turns(self) -> List<Turn> {
  // The answers' claims are in terms of these turns, so they'd all hold of a line that ran late.
  claim forecast.no_dryer_stands_idle(result, @now, @dryers)
  claim forecast.holds_are_kept(result, @now, @dryers)

  forecast.play(@now, @dryers, @wet)
}

// This goes by the clock's minutes, so that it agrees with the two times that are shown beside it.
pub fn Room.wait_before(self, turn: Turn) -> Duration {
  turn.starts.round_down(1m) - max(@now, turn.load.washed_at).round_down(1m)
}
