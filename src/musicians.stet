// The names that the archive's credits mention, and the accounts that they belong to. Anyone can
// join under any name, so a name is only ever matched to an account by an archivist.
import calls { Seen }
import fields
import text_search
import server/backend { Staff, Tx }
import ./access
import ./naming { looks_like, name_key, Spelling }
import ./notices
import ./state { State }

// `account_id` is none until the name is matched.
pub data Match { name: Text, account_id: Text? }

// `lookalikes` has the accounts whose names are like this one, while it has no match.
pub data Musician {
  key key: Text,
  name: Text,
  credit_count: Int,
  account_id: Text?,
  account_name: Text,
  lookalikes: List<Text>,
}

pub Musician is fields.Fields

export query list(staff: Staff, db: State) -> List<Musician> {
  accounts = db.names.all().map(row => (row.key(), Spelling(row.value())))
  archive_names(db, staff).map((key, name) => {
    (account_id, spelling) = (db.matches.get(key), Spelling(name))
    similar = accounts.filter(((_, theirs)) => account_id is none and looks_like(spelling, theirs))
    Musician {
      key,
      name,
      credit_count: db.credits.count_by(it => it.name, key),
      account_id,
      account_name: db.name_of(account_id else ""),
      lookalikes: similar.map(((id, _)) => copy id),
    }
  })
}

// Each name by its key. A match that has outlived its credits is listed too, so that it can be
// undone before the name is entered again for someone else.
fn archive_names(db: State, staff: Staff) -> Map<Text, Text> {
  var found = Map.of(db.matches.all().keys(), key => (copy key, copy key))
  for row in db.claims.all_by(it => it.accepted) {
    for name in access.claim_vouchers(staff, row.value()) { found[name_key(name)] = name }
  }

  for row in db.credits.all() {
    credit = row.value()
    found[name_key(credit.name)] = credit.name
    for name in access.vouchers(staff, credit) { found[name_key(name)] = name }
  }

  found
}

const max_suggestions = 8

// Completes a name as it's typed, so that one musician isn't entered under two spellings.
export query suggest(staff: Staff, db: State, typed: Text) -> List<Text> {
  found =
    archive_names(db, staff).values().filter(name => text_search.contains(name, typed)).sorted()
  copy found[..min(found.size, max_suggestions)]
}

// With no `account_id`, this undoes the match.
export mutation set_match(
  staff: Staff,
  edit db: State,
  edit tx: Tx,
  seen: Seen<Match>,
  account_id: Text?,
) {
  key = name_key(seen.value.name)
  if not archive_names(db, staff).has(key) {
    fail calls.not_found("No credit has that name any more.")
  }

  seen.check_unchanged(Match { ..seen.value, account_id: db.matches.get(key) })
  id = account_id else return db.matches.remove(key)
  if not db.names.has(id) { fail calls.invalid("That account no longer exists.") }
  db.matches.put(key, id)
  notices.announce_questions(edit tx, id)
}
