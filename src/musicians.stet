// The names that the archive's credits mention. Most belong to people who will never have an
// account.
import text_search
import server/backend { Staff }
import ./records { name_key }
import ./state { State }

const max_suggestions = 8

// Completes a name as it's typed, so that one musician isn't entered under two spellings.
export query suggest(_: Staff, db: State, typed: Text) -> List<Text> {
  var found = Map<Text, Text>()
  for row in db.credits.all() {
    for name in row.value().names() {
      if text_search.contains(name, typed) { found[name_key(name)] = name }
    }

    if found.size >= max_suggestions { break }
  }

  found.values().sorted()
}
