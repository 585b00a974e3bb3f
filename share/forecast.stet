// Plays the wet loads forward through the dryers. The page runs this on the server's facts, so it
// can answer "what if?" while someone is still typing their minutes.
import ./laundry { Minutes }

// What has to happen before the next load can go in a machine, from the surest to the least sure.
pub type Handover = empty | anyone_may_empty | owner_must_empty

// A machine, as the forecast sees it. It's blocked if it now holds a load that a neighbor may not
// move, and whose time was up an hour or more ago. Only an empty dryer is held for a wash.
pub data Slot {
  id: Text,
  name: Text,
  is_broken: Bool,
  is_blocked: Bool,
  free_at: Moment,
  handover: Handover,
  held_for: WetLoad? = none,
}

pub fn Slot.is_skipped(self) -> Bool { @is_broken or @is_blocked }

// A wash that's set aside leaves the line at `leaves_at`, and any other keeps its place.
pub data WetLoad {
  id: Text,
  washed_at: Moment,
  dry_minutes: Minutes,
  may_move: Bool,
  leaves_at: Moment? = none,
}

// A load's time in a dryer. `dryer` is a position in the list that was played.
pub data Turn {
  load: WetLoad,
  dryer: Size,
  starts: Moment,
  ends: Moment,
  handover: Handover,
  is_held: Bool = false,
}

// Whether this turn comes before that of a new wash that finishes at `washed_at`.
pub fn Turn.is_ahead_of(self, washed_at: Moment) -> Bool {
  @is_held or @load.washed_at <= washed_at
}

// Held loads come first, each in its own dryer. `wet` has the rest, which follow in the order that
// they finish. Washes that finish together keep the order that they were given in. One that will
// have left the line when a dryer is free for it gets no turn.
pub fn play(now: Moment, dryers: [Slot], wet: [WetLoad]) -> List<Turn> {
  // Unless every dryer is skipped, each load either gets one turn or leaves the line first.
  claim if dryers.all(dryer => dryer.is_skipped()) {
    result.is_empty()
  } else {
    any left_out: List<WetLoad> {
      is_permutation(unheld_loads(result) + left_out, wet)
        and every load in left_out { leaves_first(load, result, now, dryers) }
    }
  }

  claim every turn in result {
    turn.is_held or (wet.has(turn.load) and is_before_leaving(turn))
  }

  claim holds_are_kept(result, now, dryers)
  claim every turn in result { is_possible(turn, now, dryers) }
  claim nobody_is_overtaken(result)
  claim no_dryer_is_shared(result)
  claim no_dryer_stands_idle(result, now, dryers)
  claim handovers_are_true(result, dryers)

  line = wet.sorted_by(load => load.washed_at)
  var turns = List<Turn>(), slots: List<Slot> = dryers
  for i, dryer in dryers {
    invariant slots_follow(slots, turns, dryers)
    invariant every d in i..dryers.size { slots[d] == dryers[d] }
    invariant every turn in turns {
      turn.is_held and turn.dryer < i and is_possible(turn, now, dryers)
    }

    invariant holds_are_kept(turns, now, dryers[..i])
    invariant handovers_are_true(turns, dryers)
    invariant every d in 0..dryers.size {
      is_handover(slots[d].handover, dryers, d, turns, turns.size)
    }

    load = dryer.held_for else continue
    if not dryer.is_skipped() {
      turns.push(take_turn(edit slots, i, load, now, is_held: true))
    }
  }

  spec held = turns.size
  spec var served = List<WetLoad>(), left_out = List<WetLoad>()
  for done, load in line {
    invariant turns.size == held + served.size
      and every i in 0..served.size { turns[held + i].load == served[i] }
    invariant every it: WetLoad {
      served.count_of(it) + left_out.count_of(it) == line[..done].count_of(it)
    }

    invariant every it in left_out { leaves_first(it, turns, now, dryers) }
    invariant every turn in turns {
      turn.is_held or (wet.has(turn.load) and is_before_leaving(turn))
    }

    invariant every turn in turns {
      every i in done..line.size { turn.is_held or turn.load.washed_at <= line[i].washed_at }
    }

    invariant done == 0 or not dryers.all(dryer => dryer.is_skipped())
    invariant slots_follow(slots, turns, dryers)
    invariant every turn in turns {
      is_possible(turn, now, dryers) and was_soonest(turn, now, slots)
    }

    invariant every i in 0..turns.size { turns[i].is_held == (i < held) }
    invariant holds_are_kept(turns, now, dryers)
    invariant nobody_is_overtaken(turns)
    invariant no_dryer_is_shared(turns)
    invariant no_dryer_stands_idle(turns, now, dryers)
    invariant handovers_are_true(turns, dryers)
    invariant every d in 0..dryers.size {
      is_handover(slots[d].handover, dryers, d, turns, turns.size)
    }

    ready = max(now, load.washed_at)
    dryer = soonest(slots, ready) else return []
    if load.leaves_at is some(leaves_at) and leaves_at <= max(ready, slots[dryer].free_at) {
      spec left_out += [load]
      continue
    }

    turns.push(take_turn(edit slots, dryer, load, now, is_held: false))
    spec served += [load]
  }

  proof filter_join(turns[..held], turns[held..], turn => not turn.is_held)
  proof filter_none(turns[..held], turn => not turn.is_held)
  proof filter_all(turns[held..], turn => not turn.is_held)
  prove identical(turns, turns[..held] + turns[held..])
  prove identical(turns.filter(turn => not turn.is_held), turns[held..])
  prove identical(turns[held..].map(turn => turn.load), served)
  prove is_permutation(unheld_loads(turns) + left_out, wet)
  turns
}

fn take_turn(
  edit slots: List<Slot>,
  dryer: Size,
  load: WetLoad,
  now: Moment,
  is_held: Bool,
) -> Turn {
  starts = max(max(now, load.washed_at), slots[dryer].free_at)
  ends = starts + 1m * load.dry_minutes
  turn = Turn { load, dryer, starts, ends, handover: slots[dryer].handover, is_held }
  slots[dryer].free_at = ends
  slots[dryer].handover = handover_after(slots[dryer].handover, load.may_move)
  turn
}

// Finds the machine that can first take a load that's ready at `ready`. Of several, it chooses the
// one that's surest to be empty.
pub fn soonest(slots: [Slot], ready: Moment) -> Size? {
  claim (result is none) == slots.all(slot => slot.is_skipped())
  claim if result is some(chosen) {
    chosen < slots.size and not slots[chosen].is_skipped() and every slot in slots {
      slot.is_skipped() or slots[chosen].free_at <= max(ready, slot.free_at)
    }
  }

  claim if result is some(chosen) {
    every slot in slots {
      slot.is_skipped()
        or slot.free_at > max(ready, slots[chosen].free_at)
        or Int(slots[chosen].handover) <= Int(slot.handover)
    }
  }

  var best: Size? = none
  for i, slot in slots {
    if slot.is_skipped() { continue }
    if best is some(leader) and rank(slots[leader], ready) <= rank(slot, ready) { continue }
    best = i
  }

  best
}

fn rank(slot: Slot, ready: Moment) -> (Moment, Int) {
  (max(ready, slot.free_at), Int(slot.handover))
}

// An owner who has to come delays every later turn in that machine too.
pub table handover_after(before: Handover, may_move: Bool) -> Handover {
  :empty or :anyone_may_empty | true => :anyone_may_empty
  _                           | _    => :owner_must_empty
}

// ## What `play` promises

pub spec fn unheld_loads(turns: [Turn]) -> [WetLoad] {
  turns.filter(turn => not turn.is_held).map(turn => turn.load)
}

spec fn is_before_leaving(turn: Turn) -> Bool {
  leaves_at = turn.load.leaves_at else return true
  turn.starts < leaves_at
}

// Until this load leaves the line, each dryer that works and isn't blocked is busy with its present
// load, or with a turn that's ahead of it.
pub spec fn leaves_first(load: WetLoad, turns: [Turn], now: Moment, dryers: [Slot]) -> Bool {
  leaves_at = load.leaves_at else return false
  leaves_at <= max(now, load.washed_at) or every d in 0..dryers.size {
    dryers[d].is_broken
      or dryers[d].is_blocked
      or leaves_at <= dryers[d].free_at
      or any turn in turns {
        turn.dryer == d
          and (turn.is_held or turn.load.washed_at <= load.washed_at)
          and leaves_at <= turn.ends
      }
  }
}

// A turn is in a dryer that works and isn't blocked, after its present load and after the wash, and
// is long enough.
pub spec fn is_possible(turn: Turn, now: Moment, dryers: [Slot]) -> Bool {
  turn.dryer < dryers.size
    and not dryers[turn.dryer].is_broken
    and not dryers[turn.dryer].is_blocked
    and turn.starts >= dryers[turn.dryer].free_at
    and turn.starts >= turn.load.washed_at
    and turn.starts >= now
    and turn.ends == turn.starts + 1m * turn.load.dry_minutes
}

// A dryer that's held goes to its load, with no wait for any other, and no other turn is called
// held.
pub spec fn holds_are_kept(turns: [Turn], now: Moment, dryers: [Slot]) -> Bool {
  every turn in turns {
    if turn.is_held { is_held_turn(turn, now, dryers) }
  }
    and every d in 0..dryers.size {
      if dryers[d].held_for is not none and not dryers[d].is_broken and not dryers[d].is_blocked {
        any turn in turns { turn.is_held and turn.dryer == d }
      }
    }
    and every j in 0..turns.size {
      every i in 0..j { not turns[j].is_held or turns[i].dryer != turns[j].dryer }
    }
}

spec fn is_held_turn(turn: Turn, now: Moment, dryers: [Slot]) -> Bool {
  turn.dryer < dryers.size
    and dryers[turn.dryer].held_for == turn.load
    and turn.starts == max(max(now, turn.load.washed_at), dryers[turn.dryer].free_at)
}

// Only a held load goes ahead of a wash that finishes earlier.
pub spec fn nobody_is_overtaken(turns: [Turn]) -> Bool {
  every j in 0..turns.size {
    every i in 0..j {
      turns[i].is_held
        or (not turns[j].is_held
          and turns[i].load.washed_at <= turns[j].load.washed_at
          and turns[i].starts <= turns[j].starts)
    }
  }
}

pub spec fn no_dryer_is_shared(turns: [Turn]) -> Bool {
  every j in 0..turns.size {
    every i in 0..j {
      turns[i].dryer != turns[j].dryer or turns[i].ends <= turns[j].starts
    }
  }
}

// While a load with no hold waits, each dryer that works and isn't blocked is busy with its present
// load or with an earlier turn.
pub spec fn no_dryer_stands_idle(turns: [Turn], now: Moment, dryers: [Slot]) -> Bool {
  every j in 0..turns.size {
    every d in 0..dryers.size {
      is_no_sooner(dryers[d], turns[j], now)
        or any i in 0..j { turns[i].dryer == d and turns[j].starts <= turns[i].ends }
    }
  }
}

spec fn is_no_sooner(slot: Slot, turn: Turn, now: Moment) -> Bool {
  turn.is_held
    or slot.is_broken
    or slot.is_blocked
    or turn.starts <= now
    or turn.starts <= turn.load.washed_at
    or turn.starts <= slot.free_at
}

pub spec fn handovers_are_true(turns: [Turn], dryers: [Slot]) -> Bool {
  every j in 0..turns.size {
    is_handover(turns[j].handover, dryers, turns[j].dryer, turns, j)
  }
}

// After the first `count` turns, dryer `d` is empty only if it has had no load. It needs an owner
// if any load that it has had may not be moved.
spec fn is_handover(handover: Handover, dryers: [Slot], d: Int, turns: [Turn], count: Int) -> Bool {
  is_unused = dryers[d].handover is :empty and every i in 0..count { turns[i].dryer != d }
  needs_owner = dryers[d].handover is :owner_must_empty
    or any i in 0..count { turns[i].dryer == d and not turns[i].load.may_move }
  (handover is :empty) == is_unused and (handover is :owner_must_empty) == needs_owner
}

// ## What its proof keeps track of

spec fn was_soonest(turn: Turn, now: Moment, slots: [Slot]) -> Bool {
  every slot in slots { is_no_sooner(slot, turn, now) }
}

// Each slot is its dryer, but isn't free until the end of its last turn so far.
spec fn slots_follow(slots: [Slot], turns: [Turn], dryers: [Slot]) -> Bool {
  slots.size == dryers.size
    and every turn in turns {
      turn.dryer < slots.size and turn.ends <= slots[turn.dryer].free_at
    }
    and every d in 0..dryers.size {
      slots[d].is_broken == dryers[d].is_broken
        and slots[d].is_blocked == dryers[d].is_blocked
        and slots[d].free_at >= dryers[d].free_at
        and (slots[d].free_at == dryers[d].free_at
          or any i in 0..turns.size { turns[i].dryer == d and turns[i].ends == slots[d].free_at })
    }
}
