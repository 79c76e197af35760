// Each account has one role, which is saved as its rank (`user.role`). An export that takes `Staff`
// in place of `User` refuses anyone below a manager. access.stet says what each role may do.

pub type Role = inspector | manager | admin

// The gap is for roles that are added later, since a saved rank can't change its meaning.
pub table Role.rank(self) -> Int {
  :inspector => 0
  :manager   => 1
  :admin     => 5
}

pub fn with_rank(rank: Int) -> Role {
  if rank >= Role.admin.rank() {
    :admin
  } else if rank >= Role.manager.rank() {
    :manager
  } else {
    :inspector
  }
}
