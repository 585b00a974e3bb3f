// Residents find out first when a machine breaks. A report warns their neighbors and tells the
// superintendent, who alone decides whether it's out of order.
import calls { Seen }
import server/backend { Staff, Tx, User }
import ../share/laundry { Problem }
import ./access
import ./account
import ./notices
import ./state { State }

// Returns whether the superintendent was told. A second report from the same person replaces their
// first, and sends no more mail.
export mutation add(
  user: User,
  edit db: State,
  edit tx: Tx,
  machine_id: Text,
  problem: Problem,
) -> Bool {
  machine = access.machine(db, access.viewer(user), machine_id)
  if machine.fault is not none {
    fail calls.invalid("{machine.name} is already marked out of order.")
  }

  is_first = not db.reports.has((machine_id, user.id))
  if is_first {
    news: Text = "{account.name_of(db, user.id)} reported a problem with {machine.name}: {problem}"
    notices.tell_superintendents(edit db, edit tx, news)
  }

  db.reports.put((machine_id, user.id), problem)
  is_first
}

export mutation dismiss(_: Staff, edit db: State, machine_id: Text, seen: Seen<List<Text>>) {
  seen.check_unchanged(
    db.problems_with(machine_id),
    message: "The reports have changed. Have another look.",
  )
  clear(edit db, machine_id)
}

pub fn clear(edit db: State, machine_id: Str) { _ = db.reports.remove_range(:under(machine_id)) }
