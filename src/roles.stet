// Each account has one role, which is saved as its rank (`user.role`). An export that takes `Staff`
// in place of `User` is for archivists, and refuses everyone else.

pub type Role = player | archivist

// The gap is for roles that are added later, since a saved rank can't change its meaning.
pub table Role.rank(self) -> Int {
  :player    => 0
  :archivist => 5
}

pub fn is_archivist(rank: Int) -> Bool { rank >= Role.archivist.rank() }

pub fn with_rank(rank: Int) -> Role {
  if is_archivist(rank) { :archivist } else { :player }
}
