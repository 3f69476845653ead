// Each account has one role, which is saved as its rank (`user.role`). An export that takes `Staff`
// in place of `User` refuses anyone but a chief forester.

pub table Role | label: Str {
  owner        | "Owner"
  crew         | "Survey crew"
  chief        | "Chief forester"
}

// The gap is for roles that are added later, since a saved rank can't change its meaning.
pub table Role.rank(self) -> Int {
  :owner => 0
  :crew  => 1
  :chief => 5
}

// The claims about who may do what go by these ranks.
claim Role.owner.rank() < Role.crew.rank() < Role.chief.rank()

pub fn with_rank(rank: Int) -> Role {
  Role.all.filter(role => role.rank() <= rank).max_by(role => role.rank()) else :owner
}
