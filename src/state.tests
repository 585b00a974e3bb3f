// These tests break each rule on purpose. The mutations never do, so nothing else would notice if
// one were weakened.

fn wash(owner_id: Str, machine_id: Str, may_move: Bool = false) -> Load {
  Load {
    owner_id,
    terms: Terms { may_move, dry_minutes: 45, note: "" },
    cycle: Cycle(:washer, Moment.epoch(), 30),
    place: :machine(machine_id),
  }
}

// Ann has a load in three washers. She lets others move "open", and "wool", which is to be hung.
fn sample_state() -> State {
  var sample = State {}
  for id in ["w1", "w2", "w3", "w4"] {
    sample.machines.insert(id, Machine { name: "Washer", kind: :washer, usual_minutes: 30 })
  }

  dryer = Machine { name: "Dryer", kind: :dryer, usual_minutes: 45 }
  sample.machines.insert("d1", dryer)
  sample.machines.insert("broken", Machine {
    ..dryer,
    fault: Fault { note: "", since: Moment.epoch() },
  })

  sample.loads.insert("closed", wash("ann", "w1"))
  sample.loads.insert("open", wash("ann", "w2", may_move: true))
  var wool = wash("ann", "w4", may_move: true)
  wool.terms.dry_minutes = none
  sample.loads.insert("wool", wool)
  sample
}

table role_of(user_id: Str) -> Role {
  "sam" => :superintendent
  "mal" => :waiting
  else  => :resident
}

// Returns whether the rules let `user_id` make this edit, when the washes have had `elapsed` to
// run.
fn is_allowed(user_id: Str, elapsed: Duration = 30m, make_edit: fn(edit State)) -> Bool {
  before = sample_state()
  var after = copy before
  var tx = saved_state.fake_tx(user_id, Moment.epoch() + elapsed, role_of(user_id).rank())
  make_edit(edit after)
  saved_state.run_rules(before, after, edit tx)
  tx.broken_rule is none
}

test "only the superintendent can set someone else's details" {
  expect is_allowed(each("ann", "sam"), db => db.names.put("ann", "Ann"))
  expect not is_allowed("bo", db => db.names.put("ann", "Ann"))
  expect not is_allowed("bo", db => db.wants_mail.put("ann", false))
  expect not is_allowed("bo", db => db.apartments.put("ann", Private("ann", "4B")))
}

test "only the superintendent can change the machines" {
  expect is_allowed("sam", db => db.machines.remove("w3"))
  expect not is_allowed("ann", db => db.machines.remove("w3"))
}

test "a machine holds one load" {
  expect is_allowed("bo", db => db.loads.put("new", wash("bo", "w3")))
  expect not is_allowed("bo", db => db.loads.put("new", wash("bo", "w1")))
  expect not is_allowed("ann", db => db.loads.put("closed", wash("ann", "w2")))
}

test "a load goes only into a machine that's there and works, which then stays" {
  machine_id = each("broken", "nowhere")
  expect not is_allowed("bo", db => db.loads.put("new", wash("bo", machine_id)))
  expect not is_allowed("sam", db => db.machines.remove("w1"))
}

test "a load belongs to the resident who checked it in" {
  expect not is_allowed(each("bo", "sam"), db => db.loads.put("new", wash("ann", "w3")))
  expect not is_allowed("mal", db => db.loads.put("new", wash("mal", "w3")))
  expect not is_allowed("sam", db => db.loads.put("closed", wash("sam", "w1")))
}

fn move_to(edit db: State, id: Str, place: Place) {
  _ = db.loads.update(id, load => { load.place = place })
}

const on_table = Place.aside(Aside { spot: "On the table", mover_id: "bo", since: Moment.epoch() })

test "only its owner or the superintendent can move a load, unless the owner gave permission" {
  place = each(on_table, Place.machine("d1"))
  expect is_allowed(each("ann", "sam"), db => move_to(edit db, "closed", place))
  expect not is_allowed("bo", db => move_to(edit db, "closed", place))
  expect is_allowed("bo", db => move_to(edit db, "open", place))
  expect not is_allowed("mal", db => move_to(edit db, "open", place))
}

test "permission doesn't cover stopping a load, removing it, or drying one that's to be hung" {
  expect not is_allowed("bo", elapsed: 29m, db => move_to(edit db, "open", on_table))
  expect not is_allowed("bo", db => db.loads.remove("open"))
  expect is_allowed("bo", db => move_to(edit db, "wool", on_table))
  expect not is_allowed("bo", db => move_to(edit db, "wool", :machine("d1")))
}

test "only its owner can give or take back permission" {
  opened = wash("ann", "w1", may_move: true)
  expect is_allowed("ann", db => db.loads.put("closed", opened))
  expect not is_allowed(each("bo", "sam"), db => db.loads.put("closed", opened))
  expect not is_allowed("bo", db => db.loads.put("open", wash("ann", "w2")))
}
