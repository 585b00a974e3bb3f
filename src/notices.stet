// Telling people what has happened to their laundry, on the page and by mail.
import server/backend { Tx, User }
import server/jobs { Queue }
import server/private_rows { Private }
import ./access
import ./notice_mail { Letter, Letters }
import ./roles { Role }
import ./state { Notice, State }

const kept_for_each_person = 30

pub data ShownNotice { key id: Text, at: Moment, text: Text }

export query mine(user: User, db: State) -> List<ShownNotice> {
  claim succeeds == (user.role >= Role.resident.rank())
  claim if succeeds {
    every shown in result { db.notices.row((user.id, shown.id))?.owner == user.id }
  }

  access.notices(db, access.viewer(user))
    .map(((id, it)) => ShownNotice { id, at: it.at, text: it.text })
}

pub fn tell(edit db: State, edit tx: Tx, person_id: Str, text: Str) {
  db.notices.insert((person_id, tx.new_id()), Private(person_id, Notice { at: tx.now, text }))
  keys = db.notices.all().under(person_id).keys()
  if keys.size > kept_for_each_person { db.notices.remove(keys[0]) }

  member = tx.members.get(person_id) else return
  if not access.gets_mail(db, member) { return }
  Letters {}.add(edit tx, person_id, Letter { to: member.name, text, written: tx.now })
}

pub fn tell_superintendents(edit db: State, edit tx: Tx, text: Str) {
  for member in tx.members.list().items {
    if member.role >= Role.superintendent.rank() { tell(edit db, edit tx, member.id, text) }
  }
}
