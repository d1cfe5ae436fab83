// Proves that nothing a player is sent depends on anyone else's statement. Nothing calls this code.
//
// Each function calls the real export on two archives, which differ only in their statements and
// in whom their reminders went to, and have the same statements by the caller. So it covers whether
// a statement exists as well as what it says, whatever has become of its claim. A new export for
// players needs a place here.
import calls { Edit }
import extra/data_table { Query }
import server/backend { Now, Tx, User }
import ../share/parts { Part }
import ./access
import ./account
import ./claims
import ./credits
import ./records { Note, SongIds }
import ./reminders
import ./roles
import ./sessions
import ./state { State }
import ./statements { Answer }

spec fn are_twins(one: State, other: State) -> Bool {
  identical(other, State { ..one, statements: other.statements, recipients: other.recipients })
}

// A statement is saved under its witness's id, and is also owned by them.
spec fn have_same_by(one: State, other: State, player_id: Str) -> Bool {
  every key: (Text, Text) {
    (first, second) = (one.statements.row(key), other.statements.row(key))
    if key.1 == player_id or first?.owner == player_id or second?.owner == player_id {
      identical(first, second)
    }
  }
}

// A refusal is compared too.
type Outcome<T, E> = replied(T) | refused(E)

fn outcome<T, E>(call: fn() -> T fails E) -> Outcome<T, E> {
  :replied(call() catch refusal { return :refused(refusal) })
}

fn agree<T, E>(one: State, other: State, query: fn(State) -> T fails E) -> ProofOnly<Bool> {
  (first, second) = (outcome(() => query(one)), outcome(() => query(other)))
  proof_only(identical(first, second))
}

// ## Queries

// These don't depend on the caller's own statements either.
pub fn browsing_tells_nothing(
  one: State,
  other: State,
  user: User,
  now: Now,
  session_id: Text,
  query: Query,
) -> ProofOnly<Bool> fails nothing {
  proved require are_twins(one, other)
  claim result

  me = agree(one, other, db => account.me(user, db))
  own_claims = agree(one, other, db => claims.mine(user, db, now))
  own_credits = agree(one, other, db => credits.mine(user, db))
  credited = agree(one, other, db => credits.on_session(user, db, session_id))
  search = agree(one, other, db => sessions.list(user, db, query))
  sheet = agree(one, other, db => sessions.sheet(user, db, session_id))
  proof_only(me and own_claims and own_credits and credited and search and sheet)
}

pub fn questions_tell_nothing(one: State, other: State, user: User) -> ProofOnly<Bool>
    fails nothing {
  proved require are_twins(one, other)
  proved require have_same_by(one, other, user.id)
  claim result

  (answered, also_answered) = (access.answered_by(one, user), access.answered_by(other, user))
  proof same_members_sorted(answered, also_answered, (a, b) => a < b)
  (asked, also_asked) = (access.claims_asked_of(one, user), access.claims_asked_of(other, user))
  prove identical(asked, also_asked)
  prove every id: Text {
    identical(access.own_statement(one, user, id), access.own_statement(other, user, id))
  }

  agree(one, other, db => statements.questions(user, db))
}

// ## Mutations
// The two archives are still twins afterward, so a later call can't tell them apart either.

pub fn answering_tells_nothing(
  edit one: State,
  edit other: State,
  user: User,
  now: Now,
  claim_id: Text,
  change: Edit<Answer?>,
) -> ProofOnly<Bool> fails nothing {
  proved require are_twins(one, other)
  proved require have_same_by(one, other, user.id)
  claim result

  first = outcome(() => statements.answer(user, edit one, now, claim_id, change))
  second = outcome(() => statements.answer(user, edit other, now, claim_id, change))
  proof_only(
    identical(first, second) and are_twins(one, other) and have_same_by(one, other, user.id)
  )
}

pub fn withdrawing_tells_nothing(
  edit one: State,
  edit other: State,
  user: User,
  id: Text,
) -> ProofOnly<Bool> fails nothing {
  proved require are_twins(one, other)
  claim result

  first = outcome(() => claims.withdraw(user, edit one, id))
  second = outcome(() => claims.withdraw(user, edit other, id))
  proof_only(identical(first, second) and are_twins(one, other))
}

// This covers an archivist's reminder too, since the claimant sees it. Only her reply may differ.
pub fn reminding_tells_nothing(
  edit one: State,
  edit other: State,
  user: User,
  edit tx: Tx,
  edit other_tx: Tx,
  now: Now,
  claim_id: Text,
) -> ProofOnly<Bool> fails nothing {
  proved require are_twins(one, other)
  claim result

  first = outcome(() => reminders.send(user, edit one, edit tx, now, claim_id))
  second = outcome(() => reminders.send(user, edit other, edit other_tx, now, claim_id))
  prove (first is :refused(_)) == (second is :refused(_))
  prove if first is :refused(_) { are_twins(one, other) }
  prove identical(one.reminders.row(claim_id), other.reminders.row(claim_id))
  proof_only(are_twins(one, other) and (roles.is_archivist(user.role) or identical(first, second)))
}

// A new claim's id is random, so the two calls may draw different ones.
pub fn claiming_tells_nothing(
  edit one: State,
  edit other: State,
  user: User,
  edit tx: Tx,
  edit other_tx: Tx,
  now: Now,
  session_id: Text,
  part: Part,
  story: Note,
  songs: SongIds,
) -> ProofOnly<Bool> fails nothing {
  proved require are_twins(one, other)
  proved require tx.user_id == other_tx.user_id and tx.role == other_tx.role
  proved require identical(tx.members, other_tx.members)
  claim result

  first = outcome(() => claims.make(user, edit one, edit tx, now, session_id, part, story, songs))
  second =
    outcome(() => claims.make(user, edit other, edit other_tx, now, session_id, part, story, songs))
  prove (first is :refused(_)) == (second is :refused(_))
  prove if first is :refused(_) { identical(first, second) and are_twins(one, other) }
  prove if identical(first, second) { identical(one.claims, other.claims) }
  if (first, second) is (:replied(id), :replied(other_id)) and id != other_id {
    return proof_only(true)
  }

  proof_only(identical(first, second) and are_twins(one, other))
}
