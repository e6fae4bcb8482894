// Each account has one role, which is saved as its rank (`user.role`). An export that takes `Staff`
// in place of `User` refuses anyone whose rank is below a foreman's.
import calls

pub type Role = machinist | foreman | admin

// The gap leaves room for other roles, since a saved rank can't change its meaning.
pub table Role.rank(self) -> Int {
  :machinist => 0
  :foreman   => 1
  :admin     => 5
}

// The store's rules compare ranks, so they only keep machinists out while this holds.
claim Role.machinist.rank() < Role.foreman.rank() < Role.admin.rank()

pub fn with_rank(rank: Int) -> Role {
  Role.all.filter(role => role.rank() <= rank).max_by(role => role.rank()) else :machinist
}

pub fn check_at_least(rank: Int, least: Role) {
  if rank < least.rank() { fail calls.forbidden("You aren't allowed to do that.") }
}
