// Each account has one role, which is saved as its rank (`user.role`). A higher rank doesn't
// include a lower one, so access.stet says what each role may do.

pub type Role = reader | editor | rights | admin

// The gap is for roles that are added later, since a saved rank can't change its meaning.
pub table Role.rank(self) -> Int {
  :reader => 0
  :editor => 1
  :rights => 2
  :admin  => 5
}

pub table with_rank(rank: Int) -> Role {
  1    => :editor
  2    => :rights
  5    => :admin
  else => :reader
}

claim every role: Role { with_rank(role.rank()) == role }
