// Each account has one role, which is saved as its rank (`user.role`). An export that takes `Staff`
// in place of `User` is for archivists, and refuses everyone else.
import server/members { Members }

pub type Role = player | archivist

// The gap is for roles that are added later, since a saved rank can't change its meaning.
pub table Role.rank(self) -> Int {
  :player    => 0
  :archivist => 5
}

pub fn is_archivist(rank: Int) -> Bool { rank >= Role.archivist.rank() }

// `tx.role` is from when the request arrived, and they may have been promoted since.
pub fn is_archivist_now(accounts: Members, id: Str) -> Bool {
  accounts.get(id) is some(member) and is_archivist(member.role)
}

pub fn with_rank(rank: Int) -> Role {
  if is_archivist(rank) { :archivist } else { :player }
}
