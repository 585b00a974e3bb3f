// The facts that a forecast is made from, and the questions that the board asks of them.
import ./forecast { Handover, Slot, Turn, WetLoad }
import ./laundry { Minutes }

// `next_wash` is none if every washer is broken or blocked. A wash that's in line is in `wet`,
// unless one of the dryers is held for it.
pub data Room {
  now: Moment,
  next_wash: NextWash?,
  washers: List<Slot>,
  dryers: List<Slot>,
  wet: List<WetLoad>,
}

// The soonest wash that anyone could start.
pub data NextWash { washer: Slot, starts: Moment, minutes: Minutes }

// What a wash that isn't on the board would meet. `ahead` counts the wet loads that go before it.
pub data Outlook { turn: Turn, dryer: Text, wait: Duration, ahead: Int, verdict: Verdict }

// Whether a dryer will be free when that wash finishes.
pub type Verdict = yes | probably | not_in_time

// Why there's no time to give for the next wash.
pub type Obstacle = no_washer_works | no_dryer_works | washers_are_blocked | dryers_are_blocked

pub fn Room.obstacle(self) -> Obstacle? {
  if @washers.all(washer => washer.is_broken) { return :no_washer_works }
  if not @has_working_dryer() { return :no_dryer_works }
  if @washers.all(washer => washer.is_skipped()) { return :washers_are_blocked }
  if not @has_usable_dryer() { return :dryers_are_blocked }
  none
}

pub fn Room.has_working_dryer(self) -> Bool { @dryers.any(dryer => not dryer.is_broken) }

pub fn Room.has_usable_dryer(self) -> Bool { @dryers.any(dryer => not dryer.is_skipped()) }

pub fn Room.is_blocked(self, machine_id: Str) -> Bool {
  (@washers + @dryers).any(slot => slot.id == machine_id and slot.is_blocked)
}

pub fn Room.turns(self) -> List<Turn> {
  // The answers' claims are in terms of these turns, so they'd all hold of a line that ran late.
  claim forecast.no_dryer_stands_idle(result, @now, @dryers)
  claim forecast.holds_are_kept(result, @now, @dryers)

  forecast.play(@now, @dryers, @wet)
}

// This goes by the clock's minutes, so that it agrees with the two times that are shown beside it.
pub fn Room.wait_before(self, turn: Turn) -> Duration {
  turn.starts.round_down(1m) - max(@now, turn.load.washed_at).round_down(1m)
}

// Returns none if every dryer is skipped. The wash goes behind any that finish at the same moment.
pub fn Room.outlook(self, starts: Moment, minutes: Minutes) -> Outlook? {
  claim (result is none) == @dryers.all(dryer => dryer.is_skipped())
  claim if result is some(outlook) and @turns() returns turns {
    @is_outlook(outlook, turns, starts + 1m * minutes) and @has_its_verdict(outlook, turns)
  }

  // Nobody is left holding a wet load after a Yes: their dryer is done within a minute, and neither
  // they nor anyone ahead of them, who would take it instead, has to wait for an owner to come.
  claim if result is some(outlook) and outlook.verdict is :yes and @turns() returns turns {
    washed_at = starts + 1m * minutes
    outlook.turn.starts - max(@now, washed_at) < 1m
      and outlook.turn.handover is not :owner_must_empty
      and every turn in turns {
        not is_ahead(turn, washed_at) or turn.handover is not :owner_must_empty
      }
  }

  @outlook_among(@turns(), starts + 1m * minutes)
}

fn Room.outlook_among(self, turns: [Turn], washed_at: Moment) -> Outlook? {
  proved require @is_forecast(turns)
  claim (result is none) == @dryers.all(dryer => dryer.is_skipped())
  claim if result is some(outlook) { @is_outlook(outlook, turns, washed_at) }
  claim if result is some(outlook) { @has_its_verdict(outlook, turns) }

  slots = List.filled_by(@dryers.size, dryer => @dryer_behind(turns, washed_at, dryer))
  ready = max(@now, washed_at)
  dryer = try forecast.soonest(slots, ready)
  starts = max(ready, slots[dryer].free_at)

  // How long it dries makes no difference to when its own turn comes.
  load = WetLoad { id: "", washed_at, dry_minutes: 1, may_move: false }
  turn = Turn { load, dryer, starts, ends: starts + 1m, handover: slots[dryer].handover }
  ahead = turns.count(other => other.is_ahead_of(washed_at))
  wait = @wait_before(turn)
  hangs_on_an_owner = turn.handover is :owner_must_empty or needs_owner_ahead(turns, washed_at)
  verdict = verdict_for(has_to_wait: wait > 0s, hangs_on_an_owner: hangs_on_an_owner)
  Outlook { turn, dryer: @dryers[dryer].name, wait, ahead, verdict }
}

// Whether a wash that finishes by `washed_at` needs an owner to empty its dryer. If they stay away,
// it will take the next dryer that's free, whoever that was forecast for.
pub fn needs_owner_ahead(turns: [Turn], washed_at: Moment) -> Bool {
  turns.any(turn => turn.is_ahead_of(washed_at) and turn.handover is :owner_must_empty)
}

table verdict_for(has_to_wait: Bool, hangs_on_an_owner: Bool) -> Verdict {
  true  | _     => :not_in_time
  false | true  => :probably
  false | false => :yes
}

// A dryer as it will be once held loads, and washes that finish by `washed_at`, have had their
// turns.
fn Room.dryer_behind(self, turns: [Turn], washed_at: Moment, dryer: Int) -> Slot {
  proved require @is_forecast(turns) and 0 <= dryer < @dryers.size
  claim result.is_skipped() == @dryers[dryer].is_skipped()
  claim every at: Moment {
    @is_free(dryer, at, turns, washed_at) == (not result.is_skipped() and result.free_at <= at)
  }

  claim result.handover == @handover_of(dryer, turns, washed_at)

  last = turns.last_where(turn => turn.dryer == dryer and turn.is_ahead_of(washed_at))
    else return @dryers[dryer]
  handover = forecast.handover_after(last.handover, last.load.may_move)
  Slot { ..@dryers[dryer], free_at: last.ends, handover }
}

// The first clock minute, from that of `earliest` on, in which a wash can go straight into a dryer
// whenever it's started. The page shows no seconds, so an exact moment would mislead.
pub fn Room.start_with_no_wait(self, earliest: Moment, minutes: Minutes) -> Moment? {
  claim (result is none) == @dryers.all(dryer => dryer.is_skipped())
  claim if result is some(advised)
      and @is_in_range(earliest, advised, year_10000)
      and @turns() returns turns {
    advised == advised.round_down(1m)
      and advised >= earliest.round_down(1m)
      and @never_waits_in(turns, advised + 1m * minutes)
      and every sooner: Moment {
        if earliest.round_down(1m) <= sooner < advised {
          not @never_waits_in(turns, sooner + 1m * minutes)
        }
      }
  }

  // The last wash of a minute has the most ahead of it, so if it doesn't wait, none does.
  length = 1m * minutes
  last = last_moment_of(earliest) + length
  turns = @turns()
  found = try @finish_with_no_wait(turns, last)
  advised = found.round_down(1m) - length
  proof @last_moments_decide(turns, earliest, minutes, last, found, advised)
  advised
}

fn last_moment_of(minute: Moment) -> Moment { minute.round_down(1m) + (1m - 1us) }

// Whether the verdict is Yes for a wash that's started at any moment in this clock minute.
pub fn Room.is_yes_throughout(self, minute: Moment, minutes: Minutes) -> Bool {
  claim if @is_in_range(minute, minute, year_10000) and @turns() returns turns {
    result == every washed_at: Moment {
      if washed_at.round_down(1m) == minute.round_down(1m) + 1m * minutes {
        @is_sure(turns, washed_at)
      }
    }
  }

  // A later moment can only be worse than the minute's first if another wash has got ahead.
  (turns, first) = (@turns(), minute.round_down(1m) + 1m * minutes)
  proof @sure_between_washes(turns, first)
  @is_yes(turns, first) and turns.all(turn => {
    turn.load.washed_at.round_down(1m) != first or @is_yes(turns, turn.load.washed_at)
  })
}

fn Room.is_yes(self, turns: [Turn], washed_at: Moment) -> Bool {
  proved require @is_forecast(turns)
  claim if @is_in_range(washed_at, washed_at, end_of_time) { result == @is_sure(turns, washed_at) }

  @outlook_among(turns, washed_at)?.verdict == :yes
}

// Putting a wash off lets others finish first, which can put it off again, but only once for each
// of them.
fn Room.finish_with_no_wait(self, turns: [Turn], earliest: Moment) -> Moment? {
  proved require @is_forecast(turns)
  claim (result is none) == @dryers.all(dryer => dryer.is_skipped())
  claim if result is some(found) { found >= earliest }
  claim if result is some(found) and @is_in_range(earliest, found, end_of_time) {
    is_whole_minutes(earliest, found)
      and @has_dryer_in_time(turns, found)
      and @waits_if_sooner(turns, earliest, found)
  }

  var washed_at = earliest
  for round in 0..turns.size + 1 {
    invariant washed_at >= earliest
    invariant round == 0 or not @dryers.all(dryer => dryer.is_skipped())
    invariant if @is_in_range(earliest, washed_at, end_of_time) {
      is_whole_minutes(earliest, washed_at)
        and @waits_if_sooner(turns, earliest, washed_at)
        and (@has_dryer_in_time(turns, washed_at) or is_behind(round, turns, washed_at))
    }

    outlook = try @outlook_among(turns, washed_at)
    later = washed_at + outlook.wait
    proof @waiting_once(turns, outlook, washed_at, later)
    washed_at = later
  }

  washed_at
}

// ## What the answers promise
// These are about a new wash that finishes at `washed_at`, and `turns` is the line on the board.

// The wash gets a dryer that's free, and none is free any sooner.
spec fn Room.is_outlook(self, outlook: Outlook, turns: [Turn], washed_at: Moment) -> Bool {
  (turn, ready) = (outlook.turn, max(@now, washed_at))
  turn.load.washed_at == washed_at
    and turn.starts >= ready
    and @is_free(turn.dryer, turn.starts, turns, washed_at)
    and every dryer in 0..@dryers.size {
      every at: Moment {
        if ready <= at < turn.starts { not @is_free(dryer, at, turns, washed_at) }
      }
    }
    and turn.handover == @handover_of(turn.dryer, turns, washed_at)
    and outlook.dryer == @dryers[turn.dryer].name
    and outlook.wait == turn.starts.round_down(1m) - ready.round_down(1m)
    and outlook.ahead == turns.count(other => is_ahead(other, washed_at))
}

// Probably means that an owner has to come, for a wash that's ahead or for every dryer that's free.
spec fn Room.has_its_verdict(self, outlook: Outlook, turns: [Turn]) -> Bool {
  washed_at = outlook.turn.load.washed_at
  if not @has_dryer_in_time(turns, washed_at) { return outlook.verdict is :not_in_time }
  is_sure = every turn in turns {
    not is_ahead(turn, washed_at) or turn.handover is not :owner_must_empty
  }
    and any dryer in 0..@dryers.size {
      @is_free(dryer, outlook.turn.starts, turns, washed_at)
        and @handover_of(dryer, turns, washed_at) is not :owner_must_empty
    }

  outlook.verdict == if is_sure { :yes } else { :probably }
}

// No wash ahead needs an owner, and nor does one of the dryers that are free first, which is in
// time.
spec fn Room.is_sure(self, turns: [Turn], washed_at: Moment) -> Bool {
  ready = max(@now, washed_at)
  every turn in turns {
    not is_ahead(turn, washed_at) or turn.handover is not :owner_must_empty
  }
    and any dryer in 0..@dryers.size {
      @handover_of(dryer, turns, washed_at) is not :owner_must_empty
        and @is_free(dryer, last_moment_of(ready), turns, washed_at)
        and every other in 0..@dryers.size {
          every at: Moment {
            if at >= ready and @is_free(other, at, turns, washed_at) {
              @is_free(dryer, at, turns, washed_at)
            }
          }
        }
    }
}

// Some dryer is free before the clock's minute turns.
spec fn Room.has_dryer_in_time(self, turns: [Turn], washed_at: Moment) -> Bool {
  any dryer in 0..@dryers.size {
    any at: Moment {
      @is_free(dryer, at, turns, washed_at)
        and at >= max(@now, washed_at)
        and at.round_down(1m) == max(@now, washed_at).round_down(1m)
    }
  }
}

// The wash has a dryer in time, whenever in this clock minute it finishes.
spec fn Room.never_waits_in(self, turns: [Turn], minute: Moment) -> Bool {
  every washed_at: Moment {
    if washed_at.round_down(1m) == minute.round_down(1m) { @has_dryer_in_time(turns, washed_at) }
  }
}

// The dryer works and isn't blocked, and by `at` it's done with its present load and with each wash
// that's ahead.
spec fn Room.is_free(self, dryer: Int, at: Moment, turns: [Turn], washed_at: Moment) -> Bool {
  0 <= dryer < @dryers.size
    and not @dryers[dryer].is_broken
    and not @dryers[dryer].is_blocked
    and @dryers[dryer].free_at <= at
    and every turn in turns {
      if is_ahead_in(dryer, turn, washed_at) { turn.ends <= at }
    }
}

spec fn Room.handover_of(self, dryer: Int, turns: [Turn], washed_at: Moment) -> Handover {
  if @dryers[dryer].handover is :owner_must_empty or any turn in turns {
    is_ahead_in(dryer, turn, washed_at) and not turn.load.may_move
  } {
    return :owner_must_empty
  }

  if any turn in turns { is_ahead_in(dryer, turn, washed_at) } { return :anyone_may_empty }
  @dryers[dryer].handover
}

spec fn is_ahead_in(dryer: Int, turn: Turn, washed_at: Moment) -> Bool {
  turn.dryer == dryer and is_ahead(turn, washed_at)
}

spec fn is_ahead(turn: Turn, washed_at: Moment) -> Bool {
  turn.is_held or turn.load.washed_at <= washed_at
}

// What the answers need of `forecast.play`.
spec fn Room.is_forecast(self, turns: [Turn]) -> Bool {
  every turn in turns { forecast.is_possible(turn, @now, @dryers) }
    and forecast.nobody_is_overtaken(turns)
    and forecast.no_dryer_is_shared(turns)
    and forecast.handovers_are_true(turns, @dryers)
}

// Sums of times are clamped near the year 20,000, so the advice is only proved up to 10,000.
const year_10000 = Moment.from_seconds(253_402_300_800)
const end_of_time = year_10000 + 24h

spec fn Room.is_in_range(self, from: Moment, to: Moment, limit: Moment) -> Bool {
  Moment.epoch() <= @now <= from and to < limit
}

// The wash would wait if it finished at `earliest`, or any whole minutes later, up to `until`.
spec fn Room.waits_if_sooner(self, turns: [Turn], earliest: Moment, until: Moment) -> Bool {
  every sooner: Moment {
    if earliest <= sooner < until and is_whole_minutes(earliest, sooner) {
      not @has_dryer_in_time(turns, sooner)
    }
  }
}

spec fn is_whole_minutes(from: Moment, to: Moment) -> Bool {
  to - to.round_down(1m) == from - from.round_down(1m)
}

// ## What the proof of the advice needs

spec fn is_behind(count: Int, turns: [Turn], washed_at: Moment) -> Bool {
  count <= turns.size and every i in 0..count { is_ahead(turns[i], washed_at) }
}

// Putting a wash off by its wait skips no better minute, and works unless another gets ahead.
proof fn Room.waiting_once(
  self,
  turns: [Turn],
  outlook: Outlook,
  washed_at: Moment,
  later: Moment,
) {
  require @is_outlook(outlook, turns, washed_at) and later == washed_at + outlook.wait

  spec in_range = @is_in_range(washed_at, later, end_of_time)
  claim later >= washed_at
  claim if in_range {
    is_whole_minutes(washed_at, later)
      and later.round_down(1m) == outlook.turn.starts.round_down(1m)
  }

  claim if in_range { @waits_if_sooner(turns, washed_at, later) }
  claim if in_range {
    @has_dryer_in_time(turns, later) or any turn in turns {
      not turn.is_held and washed_at < turn.load.washed_at <= later
    }
  }
}

// What `finish_with_no_wait` finds of each minute's last moment is true of the whole minute.
proof fn Room.last_moments_decide(
  self,
  turns: [Turn],
  earliest: Moment,
  minutes: Minutes,
  last: Moment,
  found: Moment,
  advised: Moment,
) {
  require last == last_moment_of(earliest) + 1m * minutes and found >= last
  require advised == found.round_down(1m) - 1m * minutes
  require if @is_in_range(last, found, end_of_time) {
    is_whole_minutes(last, found)
      and @has_dryer_in_time(turns, found)
      and @waits_if_sooner(turns, last, found)
  }

  spec in_range = @is_in_range(earliest, advised, year_10000)
  claim if in_range { @never_waits_in(turns, advised + 1m * minutes) }
  claim every sooner: Moment {
    if in_range and earliest.round_down(1m) <= sooner < advised {
      not @never_waits_in(turns, sooner + 1m * minutes)
    }
  }

  if not in_range { return }

  prove every sooner: Moment {
    if earliest.round_down(1m) <= sooner < advised {
      worst = last_moment_of(sooner + 1m * minutes)
      last <= worst < found
        and is_whole_minutes(last, worst)
        and worst.round_down(1m) == (sooner + 1m * minutes).round_down(1m)
        and not @has_dryer_in_time(turns, worst)
    }
  }
}

// A minute is sure throughout if it is at its first moment, and whenever a wash finishes in it.
proof fn Room.sure_between_washes(self, turns: [Turn], first: Moment) {
  spec is_sure_at_each = @is_in_range(first, first, end_of_time)
    and first == first.round_down(1m)
    and @is_sure(turns, first)
    and every turn in turns {
      if turn.load.washed_at.round_down(1m) == first { @is_sure(turns, turn.load.washed_at) }
    }

  claim every washed_at: Moment {
    if is_sure_at_each and washed_at.round_down(1m) == first { @is_sure(turns, washed_at) }
  }

  if not is_sure_at_each { return }
  prove every washed_at: Moment {
    if washed_at.round_down(1m) == first { @is_sure(turns, washed_at) }
  } by {
    if washed_at.round_down(1m) == first {
      finished = turns.map(turn => turn.load.washed_at).filter(it => first <= it <= washed_at)
      latest = finished.max() else first

      // The same washes are ahead as when the latest of them finished, which was sure.
      prove every turn in turns { is_ahead(turn, latest) == is_ahead(turn, washed_at) }
      @stays_sure(turns, latest, washed_at)
    }
  }
}

// Within a minute, and with the same washes ahead, finishing later only frees more dryers.
proof fn Room.stays_sure(self, turns: [Turn], from: Moment, to: Moment) {
  require @now <= from <= to and from.round_down(1m) == to.round_down(1m)
  require every turn in turns { is_ahead(turn, from) == is_ahead(turn, to) }
  require @is_sure(turns, from)
  claim @is_sure(turns, to)
}
