// Each account has one role, which is saved as its rank (`user.role`). An export that takes `Staff`
// in place of `User` is only for leaders.

pub type Role = herder | leader

// The gap is for roles that are added later, since a saved rank can't change its meaning.
pub table Role.rank(self) -> Int {
  :herder => 0
  :leader => 5
}

pub fn is_leader(rank: Int) -> Bool {
  // The saved data's rules and the code both call this, so only this would notice a mistake in it.
  claim every role: Role {
    if rank == role.rank() { result == (role is :leader) }
  }

  rank >= Role.leader.rank()
}

pub fn with_rank(rank: Int) -> Role {
  if is_leader(rank) { :leader } else { :herder }
}
