// Who may see and do what. Queries and mutations ask these functions, and don't test the caller
// themselves. An export that takes `Staff` is for archivists alone, and needs no other test.
import calls
import server/backend { User }
import ./records { Claim, Credit, Name }
import ./roles
import ./state { State }

// Whose word a credit rests on is the archivist's business.
pub fn visible_vouchers(user: User, credit: Credit) -> List<Name> {
  if roles.is_archivist(user.role) { copy credit.on_word_of } else { [] }
}

// ## Claims

// An archivist would be able to read the statements about their own claim.
pub fn check_may_claim(user: User) {
  if roles.is_archivist(user.role) { fail calls.forbidden("An archivist can't make a claim.") }
}

pub fn own_claims(db: State, user: User) -> List<(Text, Claim)> {
  db.claims.all_with_key(it => it.claimant, user.id).to_list()
}

pub fn own_claim(db: State, user: User, id: Str) -> Claim {
  if db.claims.get(id) is some(filed) and filed.claimant_id == user.id { return filed }
  fail calls.not_found()
}
