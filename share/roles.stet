// Each account has one role, which is saved as its rank (`user.role`). A higher role doesn't
// include a lower one's work. src/access.stet says what each may do.
pub table Role | label: Str        | duty: Str {
  viewer       | "Viewer"          | "Follows the plan, and changes nothing."
  developer    | "Developer"       | "Lists releases and proposes minimums."
  analyst      | "Analyst"         | "Enters customer counts."
  manager      | "Service manager" | "Sets the limit and approves minimums."
  admin        | "Admin"           | "Invites people and gives out roles."
}

// The gaps are for roles that are added later, since a saved rank can't change its meaning.
pub table Role.rank(self) -> Int {
  :viewer    => 0
  :developer => 10
  :analyst   => 20
  :manager   => 30
  :admin     => 50
}

// A rank that this build doesn't know may only look.
pub table with_rank(rank: Int) -> Role {
  10   => :developer
  20   => :analyst
  30   => :manager
  50   => :admin
  else => :viewer
}

claim every role: Role { with_rank(role.rank()) == role }
