// Each account has one role, which is saved as its rank. A higher role doesn't include the lower
// ones, so src/access.stet says what each may do.

// The gap in the ranks is for later roles, since a saved rank can't change its meaning.
pub table Role | rank: Int | title: Str {
  observer     | 0         | "Observer"
  operator     | 1         | "Night operator"
  engineer     | 2         | "Engineer"
  admin        | 5         | "Admin"
}

pub table with_rank(rank: Int) -> Role {
  1    => :operator
  2    => :engineer
  5    => :admin
  else => :observer
}

claim every role: Role { with_rank(role.rank) == role }
