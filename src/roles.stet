// Each account has one role, which is saved as its rank (`user.role`). Whoever joins by themselves
// is waiting until a superintendent lets them in. An export that takes `Staff` in place of `User`
// is for superintendents alone.

pub type Role = waiting | resident | superintendent

// The gap is for roles that are added later, since a saved rank can't change its meaning.
pub table Role.rank(self) -> Int {
  :waiting        => 0
  :resident       => 1
  :superintendent => 5
}

// Every claim about who may do what goes by these ranks, and a new account has rank 0.
claim 0 == Role.waiting.rank() and 0 < Role.resident.rank() < Role.superintendent.rank()

pub fn with_rank(rank: Int) -> Role {
  Role.all.filter(role => role.rank() <= rank).max_by(role => role.rank()) else :waiting
}
