// These tests break each rule on purpose. The mutations never do, so nothing else would notice if
// one were weakened.

fn wash(owner_id: Str, machine_id: Str, may_move: Bool = false) -> Load {
  Load {
    owner_id,
    terms: Terms { may_move, dry_minutes: 45, note: "" },
    cycle: Cycle(:washer, Moment.epoch(), 30),
    place: :machine(machine_id),
  }
}

fn new_wash(owner_id: Str, machine_id: Str) -> Load {
  Load { ..wash(owner_id, machine_id), cycle: Cycle(:washer, washed, 30) }
}

// Ann lets others move any of her loads but "closed", and "wool" is to be hung. Mal checked in
// "left" before losing the role of resident. Each has missed its turn, so nobody is in line.
fn sample_state() -> State {
  var sample = State {}
  washer = Machine { name: "Washer", kind: :washer, usual_minutes: 30 }
  dryer = Machine { name: "Dryer", kind: :dryer, usual_minutes: 45 }
  fault = Fault { note: "", since: Moment.epoch() }
  for id in ["w1", "w2", "w3", "w4"] { sample.machines.insert(id, washer) }
  for id in ["d1", "d2"] { sample.machines.insert(id, dryer) }
  sample.machines.insert("broken", Machine { ..dryer, fault })
  sample.machines.insert("jammed", Machine { ..washer, fault })

  open = wash("ann", "w2", may_move: true)
  sample.loads.insert("closed", wash("ann", "w1"))
  sample.loads.insert("open", open)
  var wool = wash("ann", "w4", may_move: true)
  wool.terms.dry_minutes = none
  sample.loads.insert("wool", wool)
  sample.loads.insert("stuck", Load { ..open, place: :machine("jammed") })
  drying = Cycle(:dryer, Moment.epoch(), 30)
  sample.loads.insert("dried", Load { ..open, place: :machine("d2"), cycle: drying })
  basket = Aside { spot: "Basket", mover_id: "ann", since: washed }
  sample.loads.insert("basket", Load { ..open, place: :aside(basket) })
  sample.loads.insert("left", Load { ..open, owner_id: "mal", place: :aside(basket) })
  for id in ["bo", "mal", "sam"] { sample.names.insert(id, id) }
  sample.reports.insert(("d2", "ann"), "Squeaks")
  sample.nudges.insert("wool", washed)
  sample.nudges.insert("dried", Moment.epoch())
  sample.timers.insert("open", washed)
  for id in sample.loads.all().keys() { sample.missed_turns.insert(id, washed) }
  sample
}

table role_of(user_id: Str) -> Role {
  "sam"       => :superintendent
  "mal" or "" => :waiting  // A job or a visitor has no id.
  else        => :resident
}

// Returns whether the rules let `user_id` make this edit, when the washes have had `elapsed` to
// run.
fn is_allowed(user_id: Str, elapsed: Duration = 30m, make_edit: fn(edit State)) -> Bool {
  rule_broken_by(user_id, sample_state(), elapsed, make_edit) is none
}

fn rule_broken_by(
  user_id: Str,
  before: State,
  elapsed: Duration,
  make_edit: fn(edit State),
) -> Text? {
  var after = copy before
  var tx = saved_state.fake_tx(user_id, Moment.epoch() + elapsed, role_of(user_id).rank())
  make_edit(edit after)
  saved_state.run_rules(before, after, edit tx)
  tx.broken_rule.map(rule => "{rule}")
}

test "only the superintendent can set someone else's details" {
  expect is_allowed(each("ann", "sam"), db => db.names.put("ann", "Ann"))
  expect not is_allowed("bo", db => db.names.put("ann", "Ann"))
  expect not is_allowed("bo", db => db.wants_mail.put("ann", false))
  expect not is_allowed("bo", db => db.apartments.put("ann", Private("ann", "4B")))
}

test "a resident can't rename themselves Superintendent" {
  user_id = each("bo", "mal", "sam")
  expect is_allowed(user_id, db => db.names.put(user_id, "Pat"))
  expect is_allowed(user_id, db => db.names.put(user_id, "SUPER intendent")) == (user_id != "bo")
}

test "once let in, nobody can take the name of someone else who is" {
  (role, anns_role) = (Role.all[each(0..3)], Role.all[each(0..3)])
  var tx = saved_state.fake_tx("bo", washed, role.rank())
  ann = members.add_account(edit tx, "ann@example.com", members.no_password(), database)
  members.set_role(edit tx, ann.id, anns_role.rank(), members.allowed_by_app(), database)
  var before = sample_state()
  before.names.put(ann.id, "Ann")
  var after = copy before
  after.names.put("bo", " a NN ")
  saved_state.run_rules(before, after, edit tx)
  expect (tx.broken_rule is none) == (role is :waiting or anns_role is :waiting)
}

test "an apartment or a notice is private to the person whose it is" {
  owner = each("ann", "bo")
  notice = Private(owner, Notice { at: washed, text: "Done" })
  expect is_allowed("sam", db => db.apartments.put("ann", Private(owner, "4B"))) == (owner == "ann")
  expect is_allowed("sam", db => db.notices.put(("ann", "1"), notice)) == (owner == "ann")
}

test "only the superintendent can change the machines" {
  expect is_allowed("sam", db => db.machines.remove("w3"))
  expect not is_allowed("ann", db => db.machines.remove("w3"))
}

test "a machine is out of order from when it was first marked so" {
  (id, truth) = each(("w3", washed), ("broken", Moment.epoch()))
  since = each(Moment.epoch(), washed, washed + 1m)
  expect (since == truth) == is_allowed("sam", db => {
    _ = db.machines.update(id, it => { it.fault = Fault { note: "Leaks", since } })
  })
}

test "a washer can't be turned into a dryer, or a dryer into a washer" {
  expect is_allowed("sam", db => {
    _ = db.machines.update("w3", it => { it.name = "Big" })
  })

  expect not is_allowed("sam", db => {
    _ = db.machines.update("w3", it => { it.kind = :dryer })
  })

  expect not is_allowed("sam", db => {
    _ = db.machines.update("d1", it => { it.kind = :washer })
  })
}

test "a machine holds one load" {
  expect is_allowed("bo", db => db.loads.put("new", new_wash("bo", "w3")))
  expect not is_allowed("bo", db => db.loads.put("new", new_wash("bo", "w1")))
  expect not is_allowed("ann", db => db.loads.put("closed", wash("ann", "w2")))
  expect not is_allowed("ann", db => run_in(edit db, "closed", "d2"))
}

test "a load goes only into a machine that's there and works, which then stays" {
  machine_id = each("broken", "jammed", "nowhere")
  expect not is_allowed("bo", db => db.loads.put("new", new_wash("bo", machine_id)))
  expect not is_allowed("sam", db => db.machines.remove("w1"))
}

test "a load is washed in a washer, and dried in a dryer" {
  expect not is_allowed("bo", db => db.loads.put("new", new_wash("bo", "d1")))
  expect not is_allowed("ann", db => {
    change(edit db, "open", load => { load.cycle = Cycle(:dryer, washed, 30) })
  })
}

test "a load belongs to the resident who checked it in" {
  expect not is_allowed(each("bo", "sam"), db => db.loads.put("new", new_wash("ann", "w3")))
  expect not is_allowed("mal", db => db.loads.put("new", new_wash("mal", "w3")))
  expect not is_allowed("sam", db => db.loads.put("closed", wash("sam", "w1")))
}

test "a new load can't begin set aside, where no machine would limit it" {
  basket = Aside { spot: "Basket", mover_id: "bo", since: washed }
  load = Load { ..new_wash("bo", "w3"), place: :aside(basket) }
  expect not is_allowed("bo", db => db.loads.put("new", load))
}

fn change(edit db: State, id: Str, make_edit: fn(edit Load)) { _ = db.loads.update(id, make_edit) }

// When the sample's washes finish, which is when `is_allowed` makes its change.
const washed = Moment.epoch() + 30m

fn put_aside(edit db: State, id: Str, mover_id: Str, since: Moment = washed) {
  was_stopped = db.loads.get(id) is some(saved) and db.was_stopped(saved)
  change(edit db, id, load => {
    load.place = :aside(Aside { spot: "Table", mover_id, since })
    load.cycle.had_breakdown = was_stopped
  })
}

fn run_in(edit db: State, id: Str, machine_id: Str, from: Moment = washed, minutes: Minutes = 45) {
  kind = db.machines.get(machine_id)?.kind else panic("it isn't in the sample")
  change(edit db, id, load => {
    load.place = :machine(machine_id)
    load.cycle = Cycle(kind, from, minutes)
  })
}

fn may_move(user_id: Str, id: Str, to_dryer: Bool, elapsed: Duration = 30m) -> Bool {
  now = Moment.epoch() + elapsed
  is_allowed(user_id, elapsed: elapsed, db => {
    if to_dryer { run_in(edit db, id, "d1", now) } else { put_aside(edit db, id, user_id, now) }
  })
}

test "only its owner or the superintendent can move a load, unless the owner gave permission" {
  to_dryer = each(false, true)
  expect may_move(each("ann", "sam"), "closed", to_dryer)
  expect not may_move("bo", "closed", to_dryer)
  expect may_move("bo", "open", to_dryer)
  expect not may_move("mal", "open", to_dryer)
}

test "permission doesn't cover stopping a load, removing it, or drying one that's to be hung" {
  expect not may_move("bo", "open", to_dryer: each(false, true), elapsed: 29m)
  expect not is_allowed("bo", db => db.loads.remove("open"))
  expect may_move("bo", "wool", to_dryer: false)
  expect not may_move(each("bo", "sam"), "wool", to_dryer: true)
  expect may_move("ann", "wool", to_dryer: true)
}

test "only its owner can put a load in a dryer for longer than they asked" {
  (user_id, minutes) = (each("ann", "bo", "sam"), each(1, 45, 46, 240))
  expect is_allowed(user_id, db => run_in(edit db, "open", "d1", minutes: minutes))
    == (user_id == "ann" or minutes <= 45)
}

test "permission doesn't cover running a load again, or changing its time" {
  expect is_allowed(each("ann", "sam"), db => run_in(edit db, "open", "w2"))
  expect not is_allowed("bo", db => run_in(edit db, "open", "w2"))
  expect not is_allowed("bo", db => run_in(edit db, "dried", "d2"))
  expect not is_allowed("bo", db => {
    put_aside(edit db, "open", "bo")
    change(edit db, "open", load => { load.cycle.ends += 1h })
  })
}

test "a neighbor can dry a load that's been set aside, but can't say that it's somewhere else" {
  expect may_move("bo", "basket", to_dryer: true)
  expect not may_move("bo", "basket", to_dryer: false)
}

test "the only machine that a load goes on to for a new run is a dryer, after its wash" {
  user_id = each("ann", "bo", "sam")
  expect not is_allowed(user_id, db => run_in(edit db, "open", "w3"))
  expect not is_allowed(user_id, db => run_in(edit db, "dried", "d1"))
  expect not is_allowed(user_id, db => run_in(edit db, "open", "d1", from: washed - 1m))
}

test "a load that's set aside says who did that, and when" {
  user_id = each("ann", "bo", "sam")
  expect is_allowed(user_id, db => put_aside(edit db, "open", user_id))
  expect not is_allowed(user_id, db => put_aside(edit db, "open", "cy"))
  expect not is_allowed(user_id, db => put_aside(edit db, "open", user_id, since: washed - 3h))
}

test "a run is given from 1 to 240 minutes" {
  (left, is_in_range) = each((59s, false), (1m, true), (240m, true), (240m + 1s, false))
  expect is_in_range
    == is_allowed("ann", db => change(edit db, "open", load => { load.cycle.ends = washed + left }))
}

test "a load isn't run again in a machine that's out of order, but can be taken out" {
  expect not is_allowed(each("ann", "sam"), db => run_in(edit db, "stuck", "jammed"))
  expect may_move("ann", "stuck", to_dryer: each(false, true))
}

fn mend(edit db: State) {
  _ = db.machines.update("jammed", it => { it.fault = none })
}

test "a load that a breakdown stopped stays unfinished, and no other is said to be" {
  is_remembered = each(false, true)
  expect is_remembered == is_allowed("sam", db => {
    mend(edit db)
    if is_remembered {
      change(edit db, "stuck", load => { load.cycle.had_breakdown = true })
    }
  })

  id = each("stuck", "open")
  expect (is_remembered == (id == "stuck")) == is_allowed("sam", db => {
    put_aside(edit db, id, "sam")
    change(edit db, id, load => { load.cycle.had_breakdown = is_remembered })
  })
}

test "permission doesn't cover a load that a breakdown stopped" {
  expect not may_move("bo", "stuck", to_dryer: each(false, true))
}

test "only its owner can give or take back permission" {
  opened = wash("ann", "w1", may_move: true)
  expect is_allowed("ann", db => db.loads.put("closed", opened))
  expect not is_allowed(each("bo", "sam"), db => db.loads.put("closed", opened))
  expect not is_allowed("bo", db => db.loads.put("open", wash("ann", "w2")))
}

fn notify_ann(edit db: State) {
  db.notices.put(("ann", "1"), Private("ann", Notice { at: washed, text: "Done" }))
}

test "someone who hasn't been let in changes nothing in the room" {
  user_id = each("mal", "", "bo")
  is_let_in = user_id == "bo"
  expect is_allowed(user_id, db => db.reports.put(("d1", user_id), "Smokes")) == is_let_in
  expect is_allowed(user_id, db => db.nudges.put("open", washed)) == is_let_in
  expect is_allowed(user_id, db => db.washes.put(washed, 1)) == is_let_in
  expect is_allowed(user_id, db => db.timers.put("closed", washed)) == is_let_in
}

test "someone who is no longer a resident can't even collect their own load" {
  expect not is_allowed("mal", db => db.loads.remove("left"))
  expect is_allowed("sam", db => db.loads.remove("left"))
}

test "a job can ring a timer, and a newcomer can't" {
  expect is_allowed("", notify_ann) and is_allowed("", db => db.timers.remove("open"))
  expect not is_allowed("mal", notify_ann) and not is_allowed("mal", db => db.timers.remove("open"))
}

test "a report is made in one's own name, and only the superintendent can clear it" {
  expect is_allowed("ann", db => db.reports.put(("d2", "ann"), "Smokes"))
  expect not is_allowed(each("bo", "sam"), db => db.reports.put(("d2", "ann"), "Smokes"))
  expect is_allowed("sam", db => db.reports.remove(("d2", "ann")))
  expect not is_allowed(each("ann", "bo"), db => db.reports.remove(("d2", "ann")))
}

test "a neighbor can nudge once for each run, when a finished load is holding a machine" {
  (fair, unfair) = (each("closed", "dried"), each("wool", "basket", "gone"))
  expect is_allowed("bo", db => db.nudges.put(fair, washed))
  expect not is_allowed("bo", elapsed: 31m, db => db.nudges.put(unfair, washed + 1m))
  expect not is_allowed("ann", db => db.nudges.put(fair, washed))
  expect not is_allowed("bo", elapsed: 29m, db => db.nudges.put(fair, washed - 1m))
  expect not is_allowed("bo", db => db.nudges.put(fair, washed - 1m))
  expect not is_allowed("bo", db => db.nudges.remove("wool"))
}

test "stored rows are refused unless each load has a machine of its own, of the right kind" {
  var db = sample_state()
  machine_id = each("w3", "w1", "d1", "nowhere")
  db.loads.put("new", wash("bo", machine_id))
  expect rules.all_loads_are_placed(db) == (machine_id == "w3")
}

// ## Holds

fn hold_from(start: Moment, dryer_id: Str = "d1") -> Hold {
  Hold { dryer_id, until: start + 10m, ends: start + 10m }
}

// "closed", "open" and "basket" are in line, in that order. Only "d1" is empty, and it's been held
// for "closed" since the washes ended.
fn sample_line() -> State {
  var sample = sample_state()
  for (id, early) in [("closed", 2m), ("open", 1m), ("basket", 0m)] {
    sample.missed_turns.remove(id)
    change(edit sample, id, load => { load.cycle.ends = washed - early })
  }

  sample.holds.insert("closed", hold_from(washed))
  sample
}

// Gives the first rule that this edit breaks, or "", when that hold is `minutes` old.
fn broken_in_line(user_id: Str, minutes: Int = 1, make_edit: fn(edit State)) -> Text {
  rule_broken_by(user_id, sample_line(), 30m + 1m * minutes, make_edit) else ""
}

fn miss(edit db: State, next: Str, minutes: Int = 1) {
  db.holds.remove("closed")
  db.missed_turns.put("closed", washed + 1m * minutes)
  db.holds.put(next, hold_from(washed + 1m * minutes))
}

const takes_a_held_dryer =
  "no load goes into a dryer that's held for another, unless a correction moves that hold"

test "no load goes into a dryer that's held for another" {
  id = each("closed", "open", "wool")
  broken = broken_in_line("ann", db => {
    run_in(edit db, id, "d1", washed + 1m)
    db.holds.remove("closed")
  })

  expect broken == if id == "closed" { "" } else { takes_a_held_dryer }
}

test "no load takes a dryer while a finished wash ahead of it has no hold" {
  var before = sample_line()
  before.holds.remove("closed")
  id = each("closed", "open", "wool", "new")
  broken = rule_broken_by("ann", before, 30m, db => {
    if id == "new" { db.loads.put(id, new_wash("ann", "w3")) }
    run_in(edit db, id, "d1")
  })

  expect if id == "closed" { broken is none } else { (broken else "").starts_with("no load takes") }
}

test "an empty dryer is held for the first finished wash in line, and for no other load" {
  next = each("open", "basket", "wool", "stuck", "dried", "gone")
  broken = broken_in_line("ann", db => miss(edit db, next))
  expect if next == "open" { broken == "" } else { broken.starts_with("each empty dryer is held") }
  expect broken_in_line("ann", db => db.loads.remove("dried")).starts_with("each empty dryer")
}

test "a hold doesn't outlast its time, its load or its dryer" {
  is_stale =
    "each empty dryer is held for the first wash waiting, unless a correction moves a hold to it"
  expect broken_in_line("", minutes: 9, db => db.timers.remove("open")) == ""
  expect broken_in_line("", minutes: 10, db => db.timers.remove("open")) == is_stale
  expect broken_in_line("ann", db => db.loads.remove("closed")) == is_stale
  expect broken_in_line("ann", db => run_in(edit db, "closed", "w1", washed + 1m)) == is_stale
  expect broken_in_line("sam", db => db.machines.remove("d1")) == is_stale
}

test "a dryer has one hold" {
  expect broken_in_line("ann", db => db.holds.put("open", hold_from(washed + 1m)))
    == "a dryer that's held is empty and working, and has one hold"
}

test "a hold is for ten minutes, and isn't renewed or taken away" {
  expect broken_in_line("sam", db => db.holds.put("closed", hold_from(washed + 1m)))
    .starts_with("a hold lasts")
  expect broken_in_line("sam", db => {
    miss(edit db, "open")
    db.holds.put("open", hold_from(washed + each(0m, 2m)))
  }).starts_with("a hold lasts")

  var before = sample_line()
  miss(edit before, "open")
  broken = rule_broken_by("ann", before, 32m, db => {
    db.missed_turns.remove("closed")
    db.holds.remove("open")
    db.holds.put("closed", hold_from(washed + 2m))
  })

  expect (broken else "").starts_with("a hold lasts")
}

test "a hold ends early just when its wash's three hours do" {
  (lapses_in, ends_in) = (each(4m, 20m), each(3m, 4m, 10m))
  var before = sample_line()
  put_aside(edit before, "open", "ann", since: washed + lapses_in - 3h)
  broken = rule_broken_by("ann", before, 30m, db => {
    miss(edit db, "open", 0)
    db.holds.put("open", Hold { ..hold_from(washed), ends: washed + ends_in })
  })

  expect (broken is none) == (ends_in == min(lapses_in, 10m))
}

test "a turn is only missed when it runs out, or its owner or the superintendent passes" {
  (user_id, minutes) = (each("ann", "sam", "bo", "", "mal"), each(9, 10))
  is_fair = user_id is "ann" | "sam" or (minutes == 10 and user_id != "mal")
  expect (broken_in_line(user_id, minutes: minutes, db => miss(edit db, "open", minutes)) == "")
    == is_fair
  expect broken_in_line(user_id, db => db.missed_turns.put("open", washed)) != ""
}

test "only its owner can put a wash back in line, without running it again" {
  var before = sample_line()
  miss(edit before, "open")
  user_id = each("ann", "sam", "bo", "")
  broken = rule_broken_by(user_id, before, 32m, db => db.missed_turns.remove("closed"))
  expect (broken is none) == (user_id == "ann")
}

// ## Corrections

const changes_more = "a correction changes nothing about a load but the machine that it's in"

fn correct(edit db: State, id: Str, machine_id: Str) {
  change(edit db, id, load => { load.place = :machine(machine_id) })
}

test "only a load's owner can correct its machine, even if she gave permission" {
  (id, machine_id) = each(("open", "w3"), ("dried", "d1"))
  user_id = each("ann", "bo", "sam")
  broken = rule_broken_by(user_id, sample_state(), 30m, db => correct(edit db, id, machine_id))
  expect (broken else "")
    == if user_id == "ann" { "" } else { "only a load's owner can correct its machine" }
}

test "a correction changes nothing about a load but the machine that it's in" {
  broken = rule_broken_by("ann", sample_state(), 30m, db => {
    correct(edit db, "open", "w3")
    match each("start", "end", "details", "timer", "missed turn", "count") {
      "start" => change(edit db, "open", load => { load.cycle.started += 1m })
      "end" => change(edit db, "open", load => { load.cycle.ends += 1m })
      "details" => change(edit db, "open", load => { load.terms.may_move = false })
      "timer" => db.timers.remove("open")
      "missed turn" => db.missed_turns.remove("open")
      else => db.washes.put(washed, 1)
    }
  })

  expect broken == changes_more
}

test "a load that a breakdown stopped is still stopped once it's corrected, and no other is" {
  (id, is_marked) = (each("stuck", "open"), each(false, true))
  expect (is_marked == (id == "stuck")) == is_allowed("ann", db => {
    correct(edit db, id, "w3")
    change(edit db, id, load => { load.cycle.had_breakdown = is_marked })
  })
}

test "a correction is to an empty, working machine of the same kind, and not from a basket" {
  (id, machine_id) = each(("open", "w1"), ("open", "d1"), ("dried", "broken"), ("basket", "w3"))
  expect not is_allowed("ann", db => correct(edit db, id, machine_id))
}

test "a corrected wash keeps its hold, unless that has run out" {
  expect broken_in_line("ann", db => correct(edit db, "closed", "w3")) == ""
  (minutes, expected) = each((9, changes_more), (10, ""))
  expect expected == broken_in_line("ann", minutes: minutes, db => {
    correct(edit db, "closed", "w3")
    miss(edit db, "open", minutes)
  })
}

test "a load is only corrected to a held dryer if the hold gets the other, and keeps its end" {
  moved = hold_from(washed, "d2")
  hold: Hold? =
    each(some(moved), none, hold_from(washed + 1m, "d2"), Hold { ..moved, ends: washed + 9m })
  broken = broken_in_line("ann", db => {
    correct(edit db, "dried", "d1")
    db.holds.remove("closed")
    if hold is some(kept) { db.holds.put("closed", kept) }
  })

  expect broken == if hold == moved { "" } else { takes_a_held_dryer }
}

test "a hold moves only to the dryer that a correction empties, and only if that works" {
  var before = sample_line()
  before.machines.insert("d3", Machine { name: "Dryer", kind: :dryer, usual_minutes: 45 })
  before.holds.put("open", hold_from(washed, "d3"))
  expect (rule_broken_by("ann", before, 31m, db => {
    db.holds.put("closed", hold_from(washed, "d3"))
    db.holds.put("open", hold_from(washed, "d1"))
  }) else "").starts_with("a hold lasts")

  expect rule_broken_by("ann", before, 31m, db => {
    correct(edit db, "dried", "d1")
    db.holds.put("closed", hold_from(washed, "d3"))
    db.holds.put("open", hold_from(washed, "d2"))
  }) == takes_a_held_dryer

  _ = before.machines.update("d2", it => { it.fault = Fault { note: "", since: washed } })
  expect rule_broken_by("ann", before, 31m, db => {
    correct(edit db, "dried", "d1")
    db.holds.put("closed", hold_from(washed, "d2"))
  }) is not none
}

// No hold has begun yet, as when a timer is late.
test "a load only takes a dryer ahead of the line by a correction that leaves its own held" {
  var before = sample_line()
  before.holds.remove("closed")
  (id, left_id, is_left_held) =
    each(("dried", "d2", true), ("dried", "d2", false), ("wool", "w4", true))
  broken = rule_broken_by("ann", before, 30m, db => {
    if id == "dried" { correct(edit db, id, "d1") } else { run_in(edit db, id, "d1") }
    if is_left_held { db.holds.put("closed", hold_from(washed, left_id)) }
  })

  is_trade = id == "dried" and is_left_held
  expect if is_trade { broken is none } else { (broken else "").starts_with("no load takes") }
}

test "a change that corrects a load can't also end a hold, even in a way that's otherwise fair" {
  broken = broken_in_line("ann", db => {
    correct(edit db, "wool", "w3")
    miss(edit db, "open")
  })

  expect broken == "a correction never costs anyone a hold, or changes when one ends"
}
