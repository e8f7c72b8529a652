// Each account has one role, which is saved as its rank (`user.role`). An export that takes `Staff`
// in place of `User` refuses everyone but a lab head.

// The gap is for roles that are added later, since a saved rank can't change its meaning.
pub table Role | rank: Int | label: Str {
  analyst      | 0         | "Analyst"
  head         | 5         | "Lab head"
}

pub fn with_rank(rank: Int) -> Role {
  if rank >= Role.head.rank { :head } else { :analyst }
}
