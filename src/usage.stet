// When washes get started, so that residents can choose a quiet time. It counts no one by name.
import server/backend { Now, User }
import ./access
import ./roles { Role }
import ./state { State }

const kept_for = 24h * 28

// Every time zone is a whole number of these from UTC, so the page can sort them into local hours.
const period = 15m

pub data Tally { from: Moment, washes: Int }

export query recent(user: User, now: Now, db: State) -> List<Tally> {
  claim succeeds == (user.role >= Role.resident.rank())

  _ = access.viewer(user)
  db.washes.all().from(now - kept_for).map(row => Tally { from: row.key(), washes: row.value() })
}

pub fn count_wash(edit db: State, now: Moment) {
  from = now.round_down(period)
  db.washes.put(from, (db.washes.get(from) else 0) + 1)
  for key in db.washes.all().before(now - kept_for).keys() { db.washes.remove(key) }
}
