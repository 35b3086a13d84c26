// Each account has one role, which is saved as its rank (`user.role`). An export that takes `Staff`
// in place of `User` refuses anyone whose rank is below an analyst's.
import calls

pub type Role = manager | analyst | admin

// The gap is for roles that are added later, since a saved rank can't change its meaning.
pub table Role.rank(self) -> Int {
  :manager => 0
  :analyst => 1
  :admin   => 5
}

// Every claim about who may do what goes by these ranks. An invited account begins at 0.
claim 0 == Role.manager.rank() < Role.analyst.rank() < Role.admin.rank()

pub fn with_rank(rank: Int) -> Role {
  Role.all.filter(role => role.rank() <= rank).max_by(role => role.rank()) else :manager
}

// An admin is an analyst too.
pub fn is_analyst(rank: Int) -> Bool { rank >= Role.analyst.rank() }

pub fn check_admin(rank: Int) {
  if rank < Role.admin.rank() { fail calls.forbidden("Only an admin can give out roles.") }
}
