// The advice for a wash that would have to wait. Each function is followed by what its proof needs.
part of room

// Sums of times are clamped near the year 20,000, so the advice is only proved for a wash that
// starts before the year 10,000.
const start_limit = Moment.from_seconds(253_402_300_800)

// The helpers go by when that wash finishes, which can be 240 minutes after the end of the advised
// minute. So their claims need a later limit, and a day is more than enough.
const finish_limit = start_limit + 24h

spec fn Room.is_in_range(self, from: Moment, to: Moment, limit: Moment) -> Bool {
  Moment.epoch() <= @now <= from and to < limit
}

// ## When to start

// The first clock minute, from that of `earliest` on, in which a wash can go straight into a dryer
// whenever it's started. The page shows no seconds, so an exact moment would mislead.
pub fn Room.start_with_no_wait(self, earliest: Moment, minutes: Minutes) -> Moment? {
  claim (result is none) == @dryers.all(dryer => dryer.is_skipped())
  claim if result is some(advised)
      and @is_in_range(earliest, advised, start_limit)
      and @turns() returns turns {
    advised == advised.round_down(1m)
      and advised >= earliest.round_down(1m)
      and @never_waits_in(turns, advised + 1m * minutes)
      and every sooner: Moment {
        if earliest.round_down(1m) <= sooner < advised {
          not @never_waits_in(turns, sooner + 1m * minutes)
        }
      }
  }

  // The last wash of a minute has the most ahead of it, so if it doesn't wait, none does.
  length = 1m * minutes
  last = last_moment_of(earliest) + length
  turns = @turns()
  found = try @finish_with_no_wait(turns, last)
  advised = found.round_down(1m) - length
  proof @last_moments_decide(turns, earliest, minutes, last, found, advised)
  advised
}

fn last_moment_of(minute: Moment) -> Moment { minute.round_down(1m) + (1m - 1us) }

// The wash has a dryer in time, whenever in this clock minute it finishes.
spec fn Room.never_waits_in(self, turns: [Turn], minute: Moment) -> Bool {
  every washed_at: Moment {
    if washed_at.round_down(1m) == minute.round_down(1m) { @has_dryer_in_time(turns, washed_at) }
  }
}

// What `finish_with_no_wait` finds of each minute's last moment is true of the whole minute.
proof fn Room.last_moments_decide(
  self,
  turns: [Turn],
  earliest: Moment,
  minutes: Minutes,
  last: Moment,
  found: Moment,
  advised: Moment,
) {
  require last == last_moment_of(earliest) + 1m * minutes and found >= last
  require advised == found.round_down(1m) - 1m * minutes
  require if @is_in_range(last, found, finish_limit) {
    is_whole_minutes(last, found)
      and @has_dryer_in_time(turns, found)
      and @waits_if_sooner(turns, last, found)
  }

  spec in_range = @is_in_range(earliest, advised, start_limit)
  claim if in_range { @never_waits_in(turns, advised + 1m * minutes) }
  claim every sooner: Moment {
    if in_range and earliest.round_down(1m) <= sooner < advised {
      not @never_waits_in(turns, sooner + 1m * minutes)
    }
  }

  if not in_range { return }

  prove every sooner: Moment {
    if earliest.round_down(1m) <= sooner < advised {
      worst = last_moment_of(sooner + 1m * minutes)
      last <= worst < found
        and is_whole_minutes(last, worst)
        and worst.round_down(1m) == (sooner + 1m * minutes).round_down(1m)
        and not @has_dryer_in_time(turns, worst)
    }
  }
}

// Putting a wash off lets others finish first, which can put it off again, but only once for each
// of them.
fn Room.finish_with_no_wait(self, turns: [Turn], earliest: Moment) -> Moment? {
  proved require @is_forecast(turns)
  claim (result is none) == @dryers.all(dryer => dryer.is_skipped())
  claim if result is some(found) { found >= earliest }
  claim if result is some(found) and @is_in_range(earliest, found, finish_limit) {
    is_whole_minutes(earliest, found)
      and @has_dryer_in_time(turns, found)
      and @waits_if_sooner(turns, earliest, found)
  }

  var washed_at = earliest
  for round in 0..turns.size + 1 {
    invariant washed_at >= earliest
    invariant round == 0 or not @dryers.all(dryer => dryer.is_skipped())
    invariant if @is_in_range(earliest, washed_at, finish_limit) {
      is_whole_minutes(earliest, washed_at)
        and @waits_if_sooner(turns, earliest, washed_at)
        and (@has_dryer_in_time(turns, washed_at) or is_behind(round, turns, washed_at))
    }

    outlook = try @outlook_among(turns, washed_at)
    later = washed_at + outlook.wait
    proof @waiting_once(turns, outlook, washed_at, later)
    washed_at = later
  }

  washed_at
}

// The wash would wait if it finished at `earliest`, or any whole minutes later, up to `until`.
spec fn Room.waits_if_sooner(self, turns: [Turn], earliest: Moment, until: Moment) -> Bool {
  every sooner: Moment {
    if earliest <= sooner < until and is_whole_minutes(earliest, sooner) {
      not @has_dryer_in_time(turns, sooner)
    }
  }
}

spec fn is_whole_minutes(from: Moment, to: Moment) -> Bool {
  to - to.round_down(1m) == from - from.round_down(1m)
}

spec fn is_behind(count: Int, turns: [Turn], washed_at: Moment) -> Bool {
  count <= turns.size and every i in 0..count { is_ahead(turns[i], washed_at) }
}

// Putting a wash off by its wait skips no better minute, and works unless another gets ahead.
proof fn Room.waiting_once(
  self,
  turns: [Turn],
  outlook: Outlook,
  washed_at: Moment,
  later: Moment,
) {
  require @is_outlook(outlook, turns, washed_at) and later == washed_at + outlook.wait

  spec in_range = @is_in_range(washed_at, later, finish_limit)
  claim later >= washed_at
  claim if in_range {
    is_whole_minutes(washed_at, later)
      and later.round_down(1m) == outlook.turn.starts.round_down(1m)
  }

  claim if in_range { @waits_if_sooner(turns, washed_at, later) }
  claim if in_range {
    @has_dryer_in_time(turns, later) or any turn in turns {
      not turn.is_held and washed_at < turn.load.washed_at <= later
    }
  }
}

// ## Whether that hangs on an owner

// Whether the verdict is Yes for a wash that's started at any moment in this clock minute.
pub fn Room.is_yes_throughout(self, minute: Moment, minutes: Minutes) -> Bool {
  claim if @is_in_range(minute, minute, start_limit) and @turns() returns turns {
    result == every washed_at: Moment {
      if washed_at.round_down(1m) == minute.round_down(1m) + 1m * minutes {
        @is_sure(turns, washed_at)
      }
    }
  }

  // A later moment can only be worse than the minute's first if another wash has got ahead.
  (turns, first) = (@turns(), minute.round_down(1m) + 1m * minutes)
  proof @sure_between_washes(turns, first)
  @is_yes(turns, first) and turns.all(turn => {
    turn.load.washed_at.round_down(1m) != first or @is_yes(turns, turn.load.washed_at)
  })
}

fn Room.is_yes(self, turns: [Turn], washed_at: Moment) -> Bool {
  proved require @is_forecast(turns)
  claim result == @is_sure(turns, washed_at)

  @outlook_among(turns, washed_at)?.verdict == :yes
}

// A minute is sure throughout if it is at its first moment, and whenever a wash finishes in it.
proof fn Room.sure_between_washes(self, turns: [Turn], first: Moment) {
  spec is_sure_at_each = @is_in_range(first, first, finish_limit)
    and first == first.round_down(1m)
    and @is_sure(turns, first)
    and every turn in turns {
      if turn.load.washed_at.round_down(1m) == first { @is_sure(turns, turn.load.washed_at) }
    }

  claim every washed_at: Moment {
    if is_sure_at_each and washed_at.round_down(1m) == first { @is_sure(turns, washed_at) }
  }

  if not is_sure_at_each { return }
  prove every washed_at: Moment {
    if washed_at.round_down(1m) == first { @is_sure(turns, washed_at) }
  } by {
    if washed_at.round_down(1m) == first {
      finished = turns.map(turn => turn.load.washed_at).filter(it => first <= it <= washed_at)
      latest = finished.max() else first

      // The same washes are ahead as when the latest of them finished, which was sure.
      prove every turn in turns { is_ahead(turn, latest) == is_ahead(turn, washed_at) }
      @stays_sure(turns, latest, washed_at)
    }
  }
}

// Within a minute, and with the same washes ahead, finishing later only frees more dryers.
proof fn Room.stays_sure(self, turns: [Turn], from: Moment, to: Moment) {
  require @now <= from <= to and from.round_down(1m) == to.round_down(1m)
  require every turn in turns { is_ahead(turn, from) == is_ahead(turn, to) }
  require @is_sure(turns, from)
  claim @is_sure(turns, to)
}
