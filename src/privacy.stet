// Proves that no query tells a neighbor anything about your apartment or your notices. Nothing
// calls this code. access.tests looks for leaks through the mutations, and through a copy of a
// secret.
import server/backend { Now, User }
import server/private_rows { Private }
import ./account { Me, Profile }
import ./board { Board }
import ./notices { ShownNotice }
import ./roles { Role }
import ./state { Notice, State }
import ./usage { Tally }

// Each query that someone other than the superintendent can make. Add a case for each new one.
pub type Query = board | me | profile | notices | usage

type Reply =
  | board(Board)
  | me(Me)
  | profile(Profile)
  | notices(List<ShownNotice>)
  | usage(List<Tally>)

// A refusal could give a secret away too.
type Outcome<E> = replied(Reply) | refused(E)

fn outcome_of<E>(call: fn() -> Reply fails E) -> Outcome<E> {
  :replied(call() catch refusal { return :refused(refusal) })
}

fn reply_to(asked: Query, user: User, now: Now, db: State) -> Reply {
  match asked {
    :board => Reply.board(board.current(user, now, db))
    :me => :me(account.me(user, db))
    :profile => :profile(account.profile(user, db))
    :notices => :notices(notices.mine(user, db))
    :usage => :usage(usage.recent(user, now, db))
  }
}

pub fn apartment_changes_no_reply(
  edit db: State,
  asked: Query,
  user: User,
  now: Now,
  owner_id: Text,
  apartment: Text,
) -> ProofOnly<Bool> fails nothing {
  claim result

  if user.id == owner_id or user.role >= Role.superintendent.rank() { return proof_only(true) }
  before = outcome_of(() => reply_to(asked, user, now, db))
  db.apartments.put(owner_id, Private(owner_id, apartment))
  after = outcome_of(() => reply_to(asked, user, now, db))
  proof_only(identical(before, after))
}

pub fn notice_changes_no_reply(
  edit db: State,
  asked: Query,
  user: User,
  now: Now,
  owner_id: Text,
  id: Text,
  notice: Notice,
) -> ProofOnly<Bool> fails nothing {
  claim result

  // A proof can't compare two walks of a table that has changed, so `notices.mine` has its own
  // claim.
  if user.id == owner_id or asked is :notices { return proof_only(true) }
  before = outcome_of(() => reply_to(asked, user, now, db))
  db.notices.put((owner_id, id), Private(owner_id, notice))
  after = outcome_of(() => reply_to(asked, user, now, db))
  proof_only(identical(before, after))
}
