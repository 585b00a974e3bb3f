// The facts that a forecast is made from, and the questions that the board asks of them.
import ./forecast { Slot, Turn, WetLoad }
import ./laundry { Minutes }

// `next_wash` is none if no washer works.
pub data Room { now: Moment, next_wash: NextWash?, dryers: List<Slot>, wet: List<WetLoad> }

// The soonest wash that anyone could start.
pub data NextWash { washer: Slot, starts: Moment, minutes: Minutes }

// What a wash that isn't on the board would meet. `ahead` counts the wet loads that go before it.
pub data Outlook { turn: Turn, dryer: Text, wait: Duration, ahead: Int }

pub fn Room.turns(self) -> List<Turn> { forecast.play(@now, @dryers, @wet) }

// This goes by the clock's minutes, so that it agrees with the two times that are shown beside it.
pub fn Room.wait_before(self, turn: Turn) -> Duration {
  turn.starts.round_down(1m) - max(@now, turn.load.washed_at).round_down(1m)
}

// Returns none if no dryer works. The wash goes behind any that finish at the same moment.
pub fn Room.outlook(self, starts: Moment, minutes: Minutes) -> Outlook? {
  // How long it dries makes no difference to when its own turn comes.
  trial = WetLoad { id: "", washed_at: starts + 1m * minutes, dry_minutes: 1, may_move: false }
  turns = forecast.play(@now, @dryers, @wet + [trial])
  ahead = try turns.find_where(turn => turn.load.id == trial.id)
  turn = turns[ahead]
  Outlook { turn, dryer: @dryers[turn.dryer].name, wait: @wait_before(turn), ahead }
}

// The first time, from `earliest` on, to start a wash that can go straight into a dryer. Putting it
// off lets other washes finish first, which can put it off again, but only once for each of them.
pub fn Room.start_with_no_wait(self, earliest: Moment, minutes: Minutes) -> Moment? {
  var starts = earliest
  for _ in 0..=@wet.size { starts += (try @outlook(starts, minutes)).wait }
  starts
}
