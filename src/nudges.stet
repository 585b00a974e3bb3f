// A neighbor who needs a machine can ask for its finished load to be collected. The owner isn't
// told who asked, which makes it easier to ask.
import calls
import server/backend { Tx, User }
import ./access
import ./notices
import ./state { State }

export mutation send(user: User, edit db: State, edit tx: Tx, load_id: Text) {
  load = access.load_to_nudge(db, access.viewer(user), tx.now, load_id)
  db.nudges.put(load_id, tx.now)
  news: Text =
    "A neighbor is waiting for {db.name_of_place(load.place)}. Could you collect your load?"
  notices.tell(edit db, edit tx, load.owner_id, news)
}
