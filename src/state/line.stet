// Looking up who is in line for a dryer, and which dryers are held.
part of state

// After this long, a load that was set aside has probably gone home without being marked collected.
pub const place_in_line_lasts = 3h

// Whether a load is in line for a dryer, or would be if it hadn't missed its turn.
pub fn State.belongs_in_line(self, load: Load, now: Moment) -> Bool {
  if load.place is :aside(aside) and now - aside.since >= place_in_line_lasts { return false }
  load.cycle.kind is :washer and load.terms.dry_minutes is not none and not @was_stopped(load)
}

pub fn State.is_in_line(self, load_id: Str, load: Load, now: Moment) -> Bool {
  @belongs_in_line(load, now) and not @missed_turns.has(load_id)
}

pub fn State.is_waiting(self, load_id: Str, load: Load, now: Moment) -> Bool {
  load.cycle.ends <= now and @is_in_line(load_id, load, now)
}

// Whether this is a dryer that works, and has no load in it.
pub fn State.is_empty_dryer(self, id: Str) -> Bool {
  claim result == @is_ready(id)

  machine = @machines.get(id) else return false
  machine.kind is :dryer and machine.fault is none and @load_count(id) == 0
}

pub fn State.hold_count(self, dryer_id: Str) -> Int {
  claim result >= 0
  claim (result > 0) == @is_held(dryer_id)

  @holds.count_by(it => it.dryer, dryer_id)
}

// Gives a dryer's hold, with the id of the load that it's for.
pub fn State.hold_on(self, dryer_id: Str) -> (Text, Hold)? {
  claim (result is not none) == @is_held(dryer_id)
  claim if result is some((id, hold)) { @holds.row(id) == hold and hold.dryer_id == dryer_id }

  @holds_on(dryer_id).first()
}

pub fn State.holds_on(self, dryer_id: Str) -> List<(Text, Hold)> {
  claim every (id, hold) in result { @holds.row(id) == hold and hold.dryer_id == dryer_id }
  claim every id: Text {
    if @holds.row(id)?.dryer_id == dryer_id {
      any i in 0..result.size { result[i].0 == id }
    }
  }

  @holds.all_with_key(it => it.dryer, dryer_id).to_list()
}

pub fn State.is_in_force(self, load_id: Str, hold: Hold, now: Moment) -> Bool {
  load = @loads.get(load_id) else return false
  now < hold.until and @is_waiting(load_id, load, now) and @is_empty_dryer(hold.dryer_id)
}

pub fn State.owner_of_held(self, load_id: Str) -> Text {
  @loads.get(load_id)?.owner_id else panic("a hold ends when its load is collected")
}
