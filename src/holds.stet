// Keeps the line, by holding each empty dryer for the finished wash that's next.
import calls { Seen }
import server/backend { Tx, User }
import server/jobs
import server/rules { no_caller }
import ./access
import ./account
import ./naming { board_order }
import ./notices
import ./real_line
import ./state { Hold, Load, Machine, State, database }

const minutes_held = 10

const missed_its_turn =
  "Your load missed its turn for a dryer, and has left the line. You can rejoin it."

// The page passes this back, so that a screen that's out of date can't give up a later hold. It
// shows `ends`, and `until` tells apart two holds that are cut short at the same moment.
pub data ShownHold { load_id: Text, dryer_id: Text, until: Moment, ends: Moment }

pub fn shown_hold(load_id: Str, hold: Hold) -> ShownHold {
  ShownHold { load_id, dryer_id: hold.dryer_id, until: hold.until, ends: hold.ends }
}

export mutation pass(user: User, edit db: State, edit tx: Tx, seen: Seen<ShownHold>) {
  load_id = seen.value.load_id
  hold = access.hold_to_pass(db, access.viewer(user), tx.now, load_id)
  change = if seen.value.until == hold.until {
    "That hold has moved to another dryer."
  } else {
    "That hold has ended, and another has begun."
  }

  seen.check_unchanged(shown_hold(load_id, hold), message: "{change} Have another look.")

  db.missed_turns.put(load_id, tx.now)
  owner_id = db.owner_of_held(load_id)
  if owner_id != user.id {
    news: Text = "{account.name_of(db, user.id)} passed for you. {missed_its_turn}"
    notices.tell(edit db, edit tx, owner_id, news)
  }

  settle(edit db, edit tx)
}

export mutation rejoin(user: User, edit db: State, edit tx: Tx, load_id: Text) {
  access.check_may_rejoin(db, access.viewer(user), tx.now, load_id)
  db.missed_turns.remove(load_id)
  settle(edit db, edit tx)
}

// Brings the holds up to date. Each change to a load or a machine ends with this. The timers' jobs
// can run late, so a change that fills a machine begins with it too.
pub fn settle(edit db: State, edit tx: Tx) {
  claim real_line.notices_are_private(old db, db)
  claim real_line.turns_have_run_out(old db, db, tx.now)
  claim real_line.holds_carry_on(old db, db, tx.now)
  claim real_line.all_holds_are_in_force(db, tx.now)
  claim real_line.new_holds_are_fair(old db, db, tx.now)
  claim real_line.leaves_no_dryer_idle(db, tx.now)
  claim if (old db).has_no_shared_hold() { db.has_no_shared_hold() }

  end_holds(edit db, edit tx)
  begin_holds(edit db, edit tx)
}

pub fn end_when_due() {
  jobs.when_due(database, db => db.holds.times(it => it.ends), ring)
}

fn ring(edit db: State, edit tx: Tx, _load_id: Str) { settle(edit db, edit tx) }

// A release that had no holds may have left a wash waiting beside an empty dryer, with no timer.
pub fn settle_at_start() {
  database.change(no_caller(), (db, tx) => settle(edit db, edit tx)) catch e {
    Log.line("couldn't bring the holds up to date, so the next change will: {e}")
  }
}

fn end_holds(edit db: State, edit tx: Tx) {
  claim real_line.notices_are_private(old db, db)
  claim real_line.turns_have_run_out(old db, db, tx.now)
  claim every id: Text { real_line.stays_if_in_force(old db, db, id, tx.now) }

  holds = db.holds.all().to_list()
  for done, (load_id, hold) in holds {
    invariant every i in done..holds.size { real_line.is_untouched(old db, db, holds[i].0) }
    invariant every id: Text {
      if (old db).holds.row(id) is none { real_line.is_untouched(old db, db, id) }
    }

    invariant every i in 0..done {
      real_line.stays_if_in_force(old db, db, holds[i].0, tx.now)
        and real_line.misses_if_run_out(old db, db, holds[i].0, tx.now)
    }

    prove (old db).holds.row(load_id) == hold
    prove every i in 0..holds.size { i == done or holds[i].0 != load_id }
    if db.is_in_force(load_id, hold, tx.now) { continue }
    db.holds.remove(load_id)

    // After an outage, this goes by how things stood when the time ran out.
    load = db.loads.get(load_id) else continue
    if hold.until <= tx.now and db.is_waiting(load_id, load, hold.until) {
      db.missed_turns.put(load_id, hold.until)
      notices.tell(edit db, edit tx, load.owner_id, missed_its_turn)
    }
  }
}

fn begin_holds(edit db: State, edit tx: Tx) {
  claim real_line.notices_are_private(old db, db)
  claim every id: Text {
    if (old db).holds.row(id) is some(hold) { db.holds.row(id) == hold }
  }

  claim every id: Text {
    if (old db).holds.row(id) is none and db.holds.row(id) is some(hold) {
      real_line.is_in_force(db, id, hold, tx.now)
        and real_line.is_new_and_first(db, id, hold, tx.now)
    }
  }

  claim real_line.leaves_no_dryer_idle(db, tx.now)
  claim if (old db).has_no_shared_hold() { db.has_no_shared_hold() }

  (washes, dryers) = (washes_with_no_hold(db, tx.now), free_dryers(db))
  for i in 0..min(washes.size, dryers.size) {
    invariant every id: Text {
      if (old db).holds.row(id) is some(hold) { db.holds.row(id) == hold }
    }

    invariant every j in 0..i {
      db.holds.row(washes[j].0) is some(hold)
        and hold.dryer_id == dryers[j].0
        and hold.until == tx.now + 10m
        and real_line.has_its_real_end(db, washes[j].0, hold)
    }

    invariant every id: Text {
      db.holds.row(id) == (old db).holds.row(id) or any j in 0..i { washes[j].0 == id }
    }

    ((load_id, load), (dryer_id, dryer)) = (washes[i], dryers[i])
    hold = new_hold(dryer_id, load, tx.now)
    db.holds.put(load_id, hold)
    minutes = (hold.ends - tx.now).round_up(1m) / 1m
    news: Text = "{dryer.name} is held for your load for {minutes.with_noun("minute", "minutes")}."
    notices.tell(edit db, edit tx, load.owner_id, news)
  }
}

// The ids are in the order of check-in, which the sort keeps for washes that finished together.
fn washes_with_no_hold(db: State, now: Moment) -> List<(Text, Load)> {
  claim every (id, load) in result {
    db.loads.row(id) == load and real_line.needs_hold(db, id, now)
  }

  claim every id: Text {
    if real_line.needs_hold(db, id, now) {
      any i in 0..result.size { result[i].0 == id }
    }
  }

  claim every j in 0..result.size {
    every i in 0..j {
      result[i].0 != result[j].0 and result[i].1.cycle.ends <= result[j].1.cycle.ends
    }
  }

  loads = db.loads.all().to_list()
  prove every (id, load) in loads { db.loads.row(id) == load }
  waiting = loads.filter(((id, load)) => db.is_waiting(id, load, now) and not db.holds.has(id))
  prove every id: Text {
    if real_line.needs_hold(db, id, now) {
      any i in 0..waiting.size { waiting[i].0 == id }
    }
  }

  prove every j in 0..waiting.size {
    every i in 0..j { waiting[i].0 != waiting[j].0 }
  }

  waiting.sorted_by(((_, load)) => load.cycle.ends)
}

fn free_dryers(db: State) -> List<(Text, Machine)> {
  claim every (id, _) in result { real_line.is_free_dryer(db, id) }
  claim every id: Text {
    if real_line.is_free_dryer(db, id) {
      any i in 0..result.size { result[i].0 == id }
    }
  }

  claim every j in 0..result.size {
    every i in 0..j { result[i].0 != result[j].0 }
  }

  db.machines.all()
    .to_list()
    .filter(((id, _)) => db.is_empty_dryer(id) and db.hold_count(id) == 0)
    .sorted_by(((_, dryer)) => board_order(dryer))
}

fn new_hold(dryer_id: Str, load: Load, now: Moment) -> Hold {
  until = now + 1m * minutes_held
  :aside(aside) = load.place else return Hold { dryer_id, until, ends: until }
  Hold { dryer_id, until, ends: min(until, aside.since + state.place_in_line_lasts) }
}

// Moves any hold on the dryer that a correction has just filled to the one that it has emptied.
pub fn move_hold(edit db: State, edit tx: Tx, from_id: Str, to_id: Str) {
  claim real_line.notices_are_private(old db, db)
  claim if (old db).is_held(from_id) { db.is_ready(to_id) }
  claim every id: Text {
    if (old db).holds.row(id) is some(hold) and hold.dryer_id == from_id {
      db.holds.row(id) == Hold { ..hold, dryer_id: to_id }
    } else {
      db.holds.row(id) == (old db).holds.row(id)
    }
  }

  (load_id, hold) = db.hold_on(from_id) else return

  // The store's invariants ensure both, but the rules are proved from any rows at all.
  if not db.is_empty_dryer(to_id) { panic("a dryer holds one load, which has just left it") }
  if db.holds_on(from_id).size > 1 { panic("a dryer has one hold") }

  db.holds.put(load_id, Hold { ..hold, dryer_id: to_id })
  (from, to) = (db.name_of_place(:machine(from_id)), db.name_of_place(:machine(to_id)))
  news: Text = "Your hold has moved from {from} to {to}. It ends at the same time."
  notices.tell(edit db, edit tx, db.owner_of_held(load_id), news)
}

// Call this before a dryer is taken out of use. `fate` follows its name.
pub fn tell_of_loss(edit db: State, edit tx: Tx, dryer_id: Str, fate: Str) {
  (load_id, hold) = db.hold_on(dryer_id) else return
  if not db.is_in_force(load_id, hold, tx.now) { return }
  dryer = db.name_of_place(:machine(dryer_id))
  news: Text = "{dryer} {fate}, so your hold has ended. Your load keeps its place in line."
  notices.tell(edit db, edit tx, db.owner_of_held(load_id), news)
}
