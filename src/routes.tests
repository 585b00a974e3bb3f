// Plays generated days on the real server and on a plain model of NOTES.md. The rules would hold of
// a server that refused everything, or that saved something other than what was asked.
import calls { Edit, Seen }
import random
import server/scenarios { TestClient, kill, start, wait }
import ../share/laundry { Kind, Minutes, Terms }
import ./board { ShownLoad, Stage }
import ./helpers { as_seen, furnished, joined, load_seen_by, resident, terms }
import ./holds { ShownHold }
import ./loads
import ./machines
import ./main { play }

table Person | shown: Str {
  ann        | "Ann"
  bo         | "Bo"
  admin      | "Superintendent"
  newcomer   | "mal"
}

table Unit | shown: Str | kind: Kind {
  washer_1 | "Washer 1" | :washer
  washer_2 | "Washer 2" | :washer
  dryer_1  | "Dryer 1"  | :dryer
  dryer_2  | "Dryer 2"  | :dryer
}

// Times are in ticks. Each step takes one, which orders what happens within a minute.
const minute = 100

// A load has either a `unit` or a `mover`.
data PlainLoad {
  id: Text,
  owner: Person,
  terms: Terms,
  kind: Kind,
  ends: Int,
  unit: Unit?,
  mover: Person? = none,
  moved_at: Int = 0,
  is_nudged: Bool = false,
  is_stopped: Bool = false,
  held: Unit? = none,
  held_until: Int = 0,
  has_missed: Bool = false,
}

data Day {
  clients: List<TestClient>,
  machine_ids: List<Text>,
  now: Int = 0,
  loads: List<PlainLoad> = [],
  broken: Set<Unit> = Set(),
}

fn Day.is_free(self, unit: Unit) -> Bool {
  not @broken.has(unit) and @loads.all(load => load.unit != unit)
}

fn Day.is_held(self, unit: Unit) -> Bool { @loads.any(load => load.held == unit) }

fn Day.could_be_in_line(self, load: PlainLoad) -> Bool {
  load.kind is :washer
    and load.terms.dry_minutes is not none
    and not load.is_stopped
    and (load.unit is not none or @now < load.moved_at + 180 * minute)
}

fn Day.is_in_line(self, load: PlainLoad) -> Bool { @could_be_in_line(load) and not load.has_missed }

fn Day.is_waiting(self, load: PlainLoad) -> Bool { @is_in_line(load) and load.ends <= @now }

fn Day.keep_the_line(edit self) {
  for i in 0..@loads.size {
    load = copy @loads[i]
    dryer = load.held else continue
    if not @is_waiting(load) or not @is_free(dryer) {
      @loads[i].held = none
    } else if @now >= load.held_until {
      @loads[i] = PlainLoad { ..load, held: none, has_missed: true }
    }
  }

  for dryer in [Unit.dryer_1, Unit.dryer_2] {
    if not @is_free(dryer) or @is_held(dryer) { continue }
    line = @loads.filter(load => @is_waiting(load) and load.held is none)
    first = copy (line.min_by(load => load.ends) else return)
    for edit load in @loads {
      if load.id == first.id {
        load = PlainLoad { ..first, held: dryer, held_until: @now + 10 * minute }
      }
    }
  }
}

fn Day.let_pass(edit self, minutes: Int) {
  wait(1m * minutes)
  end = @now + minutes * minute
  while @now < end {
    events = @loads.flat_map(it => [it.ends, it.held_until, it.moved_at + 180 * minute])
    @now = events.filter(time => @now < time < end).min() else end
    @keep_the_line()
  }
}

fn Day.is_blocked(self, unit: Unit) -> Bool {
  load = @loads.first_where(it => it.unit == unit) else return false
  @now >= load.ends + 60 * minute and (load.is_stopped or not load.terms.may_move)
}

fn Day.stage_of(self, load: PlainLoad) -> Stage {
  if load.unit is none { return :set_aside }
  if load.is_stopped { return :stuck }
  if @now < load.ends { :running } else { :finished }
}

fn Day.check_in(edit self, who: Person, unit: Unit, minutes: Minutes, asked: Terms) {
  call = Server.loads.check_in(@machine_ids[Int(unit)], minutes, asked)
  if who is :newcomer or not @is_free(unit) or @is_held(unit) {
    expect @clients[Int(who)].post_call(call).status() == if who is :newcomer { 403 } else { 400 }
    return
  }

  id = @clients[Int(who)].send(call)
  @loads.push(PlainLoad {
    id,
    owner: who,
    terms: asked,
    kind: unit.kind,
    ends: @now + minutes * minute,
    unit,
  })
}

type Deed =
  | collect
  | set_aside
  | dry(Unit, Minutes)
  | retime(Minutes)
  | change_terms(Terms)
  | correct_machine(Unit)
  | nudge
  | pass
  | rejoin

fn Day.status_for(self, who: Person, load: PlainLoad, deed: Deed) -> Int {
  if who is :newcomer { return 403 }
  (is_owner, has_finished) = (who == load.owner, load.ends <= @now)
  is_in_charge = is_owner or who is :admin
  may_move = is_in_charge or (load.terms.may_move and has_finished and not load.is_stopped)
  (is_permitted, is_possible) = match deed {
    :collect => (is_in_charge, true)
    :set_aside => (may_move and load.unit is not none, true)
    :dry(unit, minutes) => (
      may_move and load.kind is :washer and (is_owner or load.terms.dry_minutes is not none),
      unit.kind is :dryer
        and @is_free(unit)
        and (load.held == unit or not @is_held(unit))
        and (is_owner or minutes <= (load.terms.dry_minutes else 0)),
    )
    :retime(_) =>
      (is_in_charge and load.unit is not none, load.unit is some(unit) and not @broken.has(unit))
    :change_terms(_) => (is_owner, true)
    :correct_machine(unit) => (
      is_owner and load.unit is not none,
      unit.kind == load.kind
        and @is_free(unit)
        and (not @is_held(unit) or (load.unit is some(recorded) and not @broken.has(recorded))),
    )
    :nudge => (true, not is_owner and has_finished and load.unit is not none and not load.is_nudged)
    :pass => (is_in_charge, load.held is not none)
    :rejoin => (is_owner, load.has_missed and @could_be_in_line(load))
  }

  if not is_permitted { 403 } else if not is_possible { 400 } else { 200 }
}

fn Day.request(self, who: Person, id: Str, deed: Deed) -> Int {
  (client, admin) = (@clients[Int(who)], @clients[Int(Person.admin)])
  seen = as_seen(admin, id)
  reply = match deed {
    :collect => client.post_call(Server.loads.collect(seen))
    :set_aside => client.post_call(Server.loads.set_aside(seen, "Table"))
    :dry(unit, minutes) =>
      client.post_call(Server.loads.dry(seen, @machine_ids[Int(unit)], minutes))
    :retime(minutes) => client.post_call(Server.loads.retime(seen, minutes))
    :change_terms(asked) =>
      client.post_call(Server.loads.change_terms(id, Edit.of(load_seen_by(admin, id).terms, asked)))
    :correct_machine(unit) =>
      client.post_call(Server.loads.correct_machine(seen, @machine_ids[Int(unit)]))
    :nudge => client.post_call(Server.nudges.send(id))
    :pass => {
      made_up = ShownHold { load_id: id, dryer_id: "", until: Moment.epoch(), ends: Moment.epoch() }
      client.post_call(Server.holds.pass(Seen.of(load_seen_by(admin, id).hold else made_up)))
    }
    :rejoin => client.post_call(Server.holds.rejoin(id))
  }

  reply.status()
}

fn Day.attempt(edit self, who: Person, index: Int, deed: Deed) {
  was = copy @loads[index]
  status = @status_for(who, was, deed)
  expect @request(who, was.id, deed) == status
  if status != 200 { return }
  match deed {
    :collect => _ = @loads.remove(index)
    :set_aside => @loads[index] = PlainLoad {
      ..was,
      unit: none,
      mover: who,
      moved_at: @now,
      ends: min(was.ends, @now),
    }
    :dry(unit, minutes) => @loads[index] = PlainLoad {
      ..was,
      unit,
      mover: none,
      kind: :dryer,
      ends: @now + minutes * minute,
      has_missed: false,
      is_nudged: false,
      is_stopped: false,
    }
    :retime(minutes) => @loads[index] = PlainLoad {
      ..was,
      ends: @now + minutes * minute,
      has_missed: false,
      is_nudged: false,
      is_stopped: false,
    }
    :change_terms(asked) => @loads[index].terms = asked
    :correct_machine(unit) => {
      @loads[index].unit = unit
      for edit load in @loads {
        if load.held == unit { load.held = was.unit }
      }
    }
    :nudge => @loads[index].is_nudged = true
    :pass => @loads[index] = PlainLoad { ..was, held: none, has_missed: true }
    :rejoin => @loads[index].has_missed = false
  }
}

fn Day.break_or_mend(edit self, unit: Unit) {
  (admin, id) = (@clients[Int(Person.admin)], @machine_ids[Int(unit)])
  if @broken.has(unit) {
    admin.send(Server.machines.mark_working(id))
    @broken.swap_remove(unit)
    return
  }

  admin.send(Server.machines.mark_out_of_order(id, ""))
  @broken.add(unit)
  for edit load in @loads {
    if load.unit == unit and @now < load.ends { load.is_stopped = true }
  }
}

fn Day.take_a_step(edit self, edit rng: random.Rng) {
  wait(200ms)  // so that the timers of different steps ring apart
  @now += 1
  (who, unit) = (Person.all[rng.below(4)], Unit.all[rng.below(4)])
  minutes: Minutes = 1 + rng.below(3)
  dry_times: List<Minutes?> = [none, 1, 40 + minutes]
  asked = terms(rng.below(3) > 0, dry_times[rng.below(3)])
  deeds: List<Deed> = [
    :collect,
    :set_aside,
    :dry(unit, minutes),
    :retime(minutes),
    :change_terms(asked),
    :correct_machine(unit),
    :nudge,
    :pass,
    :rejoin,
  ]
  match rng.below(50) {
    0 => {
      kill()
      start([])
    }
    1..=2 => @break_or_mend(unit)
    3..=7 => @let_pass(1)
    8..=9 => @let_pass(61)  // The shortest runs have then been left for just an hour.
    10..=11 => @let_pass(9)
    12..=33 if not @loads.is_empty() =>
      @attempt(who, rng.below(@loads.size), deeds[rng.below(deeds.size)])

    // By chance alone, a correction would almost never meet a held dryer.
    34..=39 if @loads.find_where(it => it.kind is :dryer and it.unit is not none) is some(i) => {
      other: Unit = if @loads[i].unit == :dryer_1 { :dryer_2 } else { :dryer_1 }
      @attempt(copy @loads[i].owner, i, :correct_machine(other))
    }
    else => @check_in(who, unit, minutes, asked)
  }

  @keep_the_line()
}

fn Day.compare(self, load: PlainLoad, shown: ShownLoad, now: Moment) {
  expect (shown.owner, shown.terms, shown.kind) == (load.owner.shown, load.terms, load.kind)
  expect shown.place == (load.unit?.shown else "Table") and shown.mover == load.mover?.shown
  expect shown.stage == @stage_of(load)
  expect shown.is_nudged == (load.is_nudged and load.unit is not none)
  expect shown.has_missed_turn == load.has_missed
  expect shown.may_pass == (@status_for(:bo, load, :pass) == 200)
  expect shown.may_rejoin == (@status_for(:bo, load, :rejoin) == 200)
  expect shown.hold?.dryer_id == load.held.map(unit => copy @machine_ids[Int(unit)])

  // The requests themselves take less than a minute in all.
  expect (shown.ends - now).round_up(1m) == 1m * (load.ends - @now).ceil_div(minute)
  if shown.hold is some(hold) {
    expect (hold.until - now).round_up(1m) == 1m * (load.held_until - @now).ceil_div(minute)
    lapses = if load.unit is none { load.moved_at + 180 * minute } else { load.held_until }
    expect (hold.ends - now).round_up(1m)
      == 1m * (min(load.held_until, lapses) - @now).ceil_div(minute)
  }
}

fn Day.compare_boards(self) {
  shown = @clients[Int(Person.bo)].send(Server.board.current())
  expect shown.loads.map(it => it.id).sorted() == @loads.map(it => it.id).sorted()
  for load in @loads {
    for twin in shown.loads.filter(it => it.id == load.id) { @compare(load, twin, shown.now) }
  }

  line = @loads.filter(load => @is_in_line(load) and load.held is none)
  expect shown.room.wet.map(it => it.id) == line.map(it => it.id)
  expect shown.room.dryers.map(it => it.held_for?.id)
    == [Unit.dryer_1, Unit.dryer_2].map(dryer => @loads.first_where(it => it.held == dryer)?.id)
  for unit in Unit.all {
    expect shown.room.is_blocked(@machine_ids[Int(unit)]) == @is_blocked(unit)
  }
}

test "the server accepts, refuses and saves just what a plain model does" (seed: u64)
    with scenarios {
  set_time_limit(2m)
  play(() => {
    room = furnished(washers: 2, dryers: 2)
    var rng = random.new(seed)
    var day = Day {
      clients: [resident("Ann"), resident("Bo"), room.admin, joined("mal")],
      machine_ids: room.washers + room.dryers,
    }

    for _ in 0..80 {
      day.take_a_step(edit rng)
      day.compare_boards()
    }
  })
}
