// Whether a dryer will be free for a new wash. Throughout, that wash finishes at `washed_at`, and
// `turns` is the line on the board.
part of room

// What a wash that isn't on the board would meet. `ahead` counts the wet loads that go before it.
pub data Outlook { turn: Turn, dryer: Text, wait: Duration, ahead: Int, verdict: Verdict }

// Whether a dryer will be free when that wash finishes.
pub type Verdict = yes | probably | not_in_time

// Returns none if every dryer is skipped. The wash goes behind any that finish at the same moment.
pub fn Room.outlook(self, starts: Moment, minutes: Minutes) -> Outlook? {
  claim (result is none) == @dryers.all(dryer => dryer.is_skipped())
  claim if result is some(outlook) and @turns() returns turns {
    @is_outlook(outlook, turns, starts + 1m * minutes) and @has_its_verdict(outlook, turns)
  }

  // Nobody is left holding a wet load after a Yes: their dryer is done within a minute, and neither
  // they nor anyone ahead of them, who would take it instead, has to wait for an owner to come.
  claim if result is some(outlook) and outlook.verdict is :yes and @turns() returns turns {
    washed_at = starts + 1m * minutes
    outlook.turn.starts - max(@now, washed_at) < 1m
      and outlook.turn.handover is not :owner_must_empty
      and every turn in turns {
        not is_ahead(turn, washed_at) or turn.handover is not :owner_must_empty
      }
  }

  @outlook_among(@turns(), starts + 1m * minutes)
}

fn Room.outlook_among(self, turns: [Turn], washed_at: Moment) -> Outlook? {
  proved require @is_forecast(turns)
  claim (result is none) == @dryers.all(dryer => dryer.is_skipped())
  claim if result is some(outlook) { @is_outlook(outlook, turns, washed_at) }
  claim if result is some(outlook) { @has_its_verdict(outlook, turns) }

  slots = List.filled_by(@dryers.size, dryer => @dryer_behind(turns, washed_at, dryer))
  ready = max(@now, washed_at)
  dryer = try forecast.soonest(slots, ready)
  starts = max(ready, slots[dryer].free_at)

  // How long it dries makes no difference to when its own turn comes.
  load = WetLoad { id: "", washed_at, dry_minutes: 1, may_move: false }
  turn = Turn { load, dryer, starts, ends: starts + 1m, handover: slots[dryer].handover }
  ahead = turns.count(other => other.is_ahead_of(washed_at))
  wait = @wait_before(turn)
  hangs_on_an_owner = turn.handover is :owner_must_empty or needs_owner_ahead(turns, washed_at)
  verdict = verdict_for(has_to_wait: wait > 0s, hangs_on_an_owner: hangs_on_an_owner)
  Outlook { turn, dryer: @dryers[dryer].name, wait, ahead, verdict }
}

// Whether a wash that finishes by `washed_at` needs an owner to empty its dryer. If they stay away,
// it will take the next dryer that's free, whoever that was forecast for.
pub fn needs_owner_ahead(turns: [Turn], washed_at: Moment) -> Bool {
  turns.any(turn => turn.is_ahead_of(washed_at) and turn.handover is :owner_must_empty)
}

table verdict_for(has_to_wait: Bool, hangs_on_an_owner: Bool) -> Verdict {
  true  | _     => :not_in_time
  false | true  => :probably
  false | false => :yes
}

// A dryer as it will be once held loads, and washes that finish by `washed_at`, have had their
// turns.
fn Room.dryer_behind(self, turns: [Turn], washed_at: Moment, dryer: Int) -> Slot {
  proved require @is_forecast(turns) and 0 <= dryer < @dryers.size
  claim result.is_skipped() == @dryers[dryer].is_skipped()
  claim every at: Moment {
    @is_free(dryer, at, turns, washed_at) == (not result.is_skipped() and result.free_at <= at)
  }

  claim result.handover == @handover_of(dryer, turns, washed_at)

  last = turns.last_where(turn => turn.dryer == dryer and turn.is_ahead_of(washed_at))
    else return @dryers[dryer]
  handover = forecast.handover_after(last.handover, last.load.may_move)
  Slot { ..@dryers[dryer], free_at: last.ends, handover }
}

// ## What an outlook promises

// The wash gets a dryer that's free, and none is free any sooner.
spec fn Room.is_outlook(self, outlook: Outlook, turns: [Turn], washed_at: Moment) -> Bool {
  (turn, ready) = (outlook.turn, max(@now, washed_at))
  turn.load.washed_at == washed_at
    and turn.starts >= ready
    and @is_free(turn.dryer, turn.starts, turns, washed_at)
    and every dryer in 0..@dryers.size {
      every at: Moment {
        if ready <= at < turn.starts { not @is_free(dryer, at, turns, washed_at) }
      }
    }
    and turn.handover == @handover_of(turn.dryer, turns, washed_at)
    and outlook.dryer == @dryers[turn.dryer].name
    and outlook.wait == turn.starts.round_down(1m) - ready.round_down(1m)
    and outlook.ahead == turns.count(other => is_ahead(other, washed_at))
}

// Probably means that an owner has to come, for a wash that's ahead or for every dryer that's free.
spec fn Room.has_its_verdict(self, outlook: Outlook, turns: [Turn]) -> Bool {
  washed_at = outlook.turn.load.washed_at
  if not @has_dryer_in_time(turns, washed_at) { return outlook.verdict is :not_in_time }
  outlook.verdict == if @is_sure(turns, washed_at) { :yes } else { :probably }
}

// What Yes means, for both the verdict and the advice: a dryer is free in time, no wash ahead needs
// an owner, and nor does one of the dryers that are free first.
spec fn Room.is_sure(self, turns: [Turn], washed_at: Moment) -> Bool {
  @has_dryer_in_time(turns, washed_at)
    and every turn in turns {
      not is_ahead(turn, washed_at) or turn.handover is not :owner_must_empty
    }
    and any dryer in 0..@dryers.size {
      @handover_of(dryer, turns, washed_at) is not :owner_must_empty
        and @is_free_first(dryer, turns, washed_at)
    }
}

// Once the wash is ready, this dryer is free whenever any is.
spec fn Room.is_free_first(self, dryer: Int, turns: [Turn], washed_at: Moment) -> Bool {
  every other in 0..@dryers.size {
    every at: Moment {
      if at >= max(@now, washed_at) and @is_free(other, at, turns, washed_at) {
        @is_free(dryer, at, turns, washed_at)
      }
    }
  }
}

// Some dryer is free before the clock's minute turns.
spec fn Room.has_dryer_in_time(self, turns: [Turn], washed_at: Moment) -> Bool {
  any dryer in 0..@dryers.size {
    any at: Moment {
      @is_free(dryer, at, turns, washed_at)
        and at >= max(@now, washed_at)
        and at.round_down(1m) == max(@now, washed_at).round_down(1m)
    }
  }
}

// The dryer works and isn't blocked, and by `at` it's done with its present load and with each wash
// that's ahead.
spec fn Room.is_free(self, dryer: Int, at: Moment, turns: [Turn], washed_at: Moment) -> Bool {
  0 <= dryer < @dryers.size
    and not @dryers[dryer].is_broken
    and not @dryers[dryer].is_blocked
    and @dryers[dryer].free_at <= at
    and every turn in turns {
      if is_ahead_in(dryer, turn, washed_at) { turn.ends <= at }
    }
}

spec fn Room.handover_of(self, dryer: Int, turns: [Turn], washed_at: Moment) -> Handover {
  if @dryers[dryer].handover is :owner_must_empty or any turn in turns {
    is_ahead_in(dryer, turn, washed_at) and not turn.load.may_move
  } {
    return :owner_must_empty
  }

  if any turn in turns { is_ahead_in(dryer, turn, washed_at) } { return :anyone_may_empty }
  @dryers[dryer].handover
}

spec fn is_ahead_in(dryer: Int, turn: Turn, washed_at: Moment) -> Bool {
  turn.dryer == dryer and is_ahead(turn, washed_at)
}

spec fn is_ahead(turn: Turn, washed_at: Moment) -> Bool {
  turn.is_held or turn.load.washed_at <= washed_at
}

// What the answers need of `forecast.play`.
spec fn Room.is_forecast(self, turns: [Turn]) -> Bool {
  every turn in turns { forecast.is_possible(turn, @now, @dryers) }
    and forecast.nobody_is_overtaken(turns)
    and forecast.no_dryer_is_shared(turns)
    and forecast.handovers_are_true(turns, @dryers)
}
