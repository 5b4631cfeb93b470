// Each account has one role, which is saved as its rank (`user.role`). An export that takes `Staff`
// in place of `User` is only for facility managers.

// The gap between the ranks is for later roles, since a saved rank can't change its meaning.
pub table Role     | rank: Int | title: Str {
  lab_manager      | 0         | "Lab manager"
  facility_manager | 5         | "Facility manager"
}

pub fn with_rank(rank: Int) -> Role {
  if rank >= Role.facility_manager.rank { :facility_manager } else { :lab_manager }
}
