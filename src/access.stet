// Who may see and do what. Queries and mutations ask these functions, and don't test the caller
// themselves. An export that takes `Staff` is for archivists alone, and needs no other test.
import server/backend { User }
import ./records { Credit }
import ./roles

// Whose word a credit rests on is the archivist's business.
pub fn visible_vouchers(user: User, credit: Credit) -> List<Text> {
  if roles.is_archivist(user.role) { credit.on_word_of.map(name => Text(name)) } else { [] }
}
