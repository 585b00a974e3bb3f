// Tells an owner when their load's time is up, from when a dryer can be held for it.
import server/backend { Tx }
import server/jobs
import ./holds
import ./notices
import ./state { database, State }

pub fn ring_when_due() {
  jobs.when_due(database, db => db.timers.times(it => it.rings), ring)
}

fn ring(edit db: State, edit tx: Tx, load_id: Str) {
  db.timers.remove(load_id)
  tell_owner(edit db, edit tx, load_id)
  holds.settle(edit db, edit tx)
}

fn tell_owner(edit db: State, edit tx: Tx, load_id: Str) {
  load = db.loads.get(load_id) else return
  if load.place is :aside(_) or db.was_stopped(load) { return }
  notices.tell(
    edit db,
    edit tx,
    load.owner_id,
    "Your load in {db.name_of_place(load.place)} has finished.",
  )
}
