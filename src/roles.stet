// Each account has one role, which is saved as its rank (`user.role`). A higher rank doesn't
// include a lower one's powers: an admin isn't an expert. access.stet says what each may do.

pub type Role = member | expert | admin

// The gap is for roles that are added later, since a saved rank can't change its meaning.
pub table Role.rank(self) -> Int {
  :member => 0
  :expert => 1
  :admin  => 5
}

pub fn with_rank(rank: Int) -> Role {
  Role.all.filter(role => role.rank() <= rank).max_by(role => role.rank()) else :member
}

pub fn is_expert(rank: Int) -> Bool { rank == Role.expert.rank() }
