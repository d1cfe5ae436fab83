// Who may see and do what. Queries and mutations ask these functions, and don't test the caller
// themselves. An export that takes `Staff` is for archivists alone, and needs no other test.
import calls { CallError }
import server/backend { Staff, Tx, User }
import server/private_rows { Private }
import ./brief
import ./evidence
import ./evidence { Evidence }
import ./records { Claim, Credit, Name, Statement }
import ./roles
import ./roles { Role }
import ./room
import ./state { State }

// Whose word a credit rests on is the archivist's business.
pub fn visible_vouchers(user: User, credit: Credit) -> List<Name> {
  claim result.is_empty() or user.role >= Role.archivist.rank()

  if roles.is_archivist(user.role) { credit.vouchers() } else { [] }
}

pub fn vouchers(_: Staff, credit: Credit) -> [Name] {
  from credit

  credit.vouchers()
}

pub fn claim_vouchers(_: Staff, filed: Claim) -> List<Name> { filed.vouchers() }

// ## Claims

// An archivist would be able to read the statements about their own claim.
pub fn check_may_claim(tx: Tx) {
  if roles.is_archivist(tx.role) or roles.is_archivist_now(tx.members, tx.user_id) {
    fail calls.forbidden("An archivist can't make a claim.")
  }
}

pub fn check_may_have_role(db: State, account_id: Str, role: Role) {
  if role is :archivist and db.has_claimed(account_id) {
    fail calls.invalid(
      "They've made a claim, so they can't be an archivist. They could read what its witnesses said in confidence."
    )
  }
}

pub fn own_claims(db: State, user: User) -> List<(Text, Claim)> { db.claims_by(user.id) }

pub fn own_claim(db: State, user: User, id: Str) -> Claim {
  if db.claims.get(id) is some(filed) and filed.claimant_id == user.id { return filed }
  fail calls.not_found()
}

// An earlier release let a player be made an archivist after they'd made a claim.
pub fn may_decide(archivist_id: Str, filed: Claim) -> Bool { filed.claimant_id != archivist_id }

pub fn claim_to_decide(db: State, tx: Tx, id: Str) -> Claim {
  filed = db.claims.get(id) else fail calls.not_found()
  if not may_decide(tx.user_id, filed) {
    fail calls.forbidden("Another archivist has to decide your own claim.")
  }

  filed
}

pub fn claim_to_remind_of(db: State, user: User, id: Str) -> Claim {
  if not roles.is_archivist(user.role) { return own_claim(db, user, id) }
  db.claims.get(id) else fail calls.not_found()
}

// ## Witnesses

fn answerable_claims(db: State, account_id: Str) -> Map<Text, Claim> {
  claim every id, filed in result {
    identical(db.claims.row(id), some(filed)) and brief.may_answer(db, filed, account_id)
  }

  claim every id: Text {
    if db.claims.row(id) is some(filed) and brief.may_answer(db, filed, account_id) {
      result.has(id)
    }
  }

  var found = Map<Text, Claim>()
  sessions = room.sessions_of(db, account_id)

  for session_id in sessions {
    invariant every id: Text {
      if db.claims.row(id) is some(filed)
          and brief.may_answer(db, filed, account_id)
          and not _rest.has(filed.session_id) {
        found.has(id)
      }
    }

    spec earlier = found
    claims = db.claims_on(session_id)
    for at, (id, filed) in claims {
      invariant every key, _ in earlier { found.has(key) }
      invariant every (key, it) in claims[..at] {
        if brief.may_answer(db, it, account_id) { found.has(key) }
      }

      if answer_refusal(db, account_id, filed) is none { found[id] = filed }
    }
  }

  found
}

// This is only for mail to that player, since it shows how many claims they've answered.
pub fn unanswered_count(db: State, account_id: Str) -> Int {
  answerable_claims(db, account_id).count((id, _) => not db.statements.has((id, account_id)))
}

// This is only for mail to that player too.
pub fn is_waiting_on(db: State, claim_id: Str, account_id: Str) -> Bool {
  claim result == brief.is_waiting_on(db, claim_id, account_id)

  db.claims.get(claim_id) is some(filed)
    and answer_refusal(db, account_id, filed) is none
    and not db.statements.has((claim_id, account_id))
}

// The claims that this player can answer, and those that they have answered, oldest first.
pub fn claims_asked_of(db: State, user: User) -> List<(Text, Claim)> {
  claim every (id, filed) in result { identical(db.claims.row(id), some(filed)) }
  claim every id: Text {
    (any row in result { row.0 == id }) == brief.is_shown_to(db, id, user.id)
  }

  answerable_or_answered(db, user.id, answered_by(db, user))
}

// This is apart from the walk over statements, so that secrecy.stet can compare two runs of it.
fn answerable_or_answered(
  db: State,
  account_id: Str,
  answered: [(Text, Text)],
) -> List<(Text, Claim)> {
  claim every (id, filed) in result {
    identical(db.claims.row(id), some(filed))
      and (brief.may_answer(db, filed, account_id) or any key in answered { key.0 == id })
  }

  claim every id: Text {
    if db.claims.row(id) is some(filed) and brief.may_answer(db, filed, account_id) {
      any row in result { row.0 == id }
    }
  }

  claim every key in answered {
    any row in result { row.0 == key.0 }
  }

  var found = answerable_claims(db, account_id)
  spec answerable = found
  for at, (id, _) in answered {
    invariant every key, filed in found {
      identical(db.claims.row(key), some(filed))
        and (answerable.has(key) or any it in answered { it.0 == key })
    }

    invariant every key, _ in answerable { found.has(key) }
    invariant every key in answered[..at] { found.has(key.0) }

    found[id] = db.claims.get(id) else panic("a claim is never removed")
  }

  oldest_first(found)
}

fn oldest_first(claims: Map<Text, Claim>) -> List<(Text, Claim)> {
  claim every (id, filed) in result { identical(claims.get(id), some(filed)) }
  claim every id: Text {
    if claims.has(id) {
      any row in result { row.0 == id }
    }
  }

  claims.map((id, filed) => (copy id, copy filed)).sorted_by(((id, _)) => id[..])
}

// The keys of this player's own statements.
pub fn answered_by(db: State, user: User) -> List<(Text, Text)> {
  claim every key: (Text, Text) {
    result.has(key) == (db.statements.row(key)?.owner == user.id)
  }

  claim result.strictly_sorted((a, b) => a < b)

  db.statements.all_with_key(it => it.witness, user.id).keys()
}

// Returns why this player may not answer this claim, or none if they may.
pub fn answer_refusal(db: State, account_id: Str, filed: Claim) -> CallError? {
  // The rules would all hold if every answer were refused, so this says when one is let through.
  claim (result is none) == brief.may_answer(db, filed, account_id)

  if filed.claimant_id == account_id { return calls.forbidden("You can't answer your own claim.") }
  if not room.is_credited(db, filed.session_id, account_id) { return not_asked() }
  match filed.status {
    :open => none
    :withdrawn => calls.invalid("This claim has been withdrawn, so it needs no answer.")
    :accepted | :declined => calls.invalid("The archivist has already decided this claim.")
  }
}

pub fn claim_to_answer(db: State, user: User, claim_id: Str) -> Claim {
  filed = db.claims.get(claim_id) else fail not_asked()
  if answer_refusal(db, user.id, filed) is some(refusal) { fail refusal }
  filed
}

// A stranger gets the same reply whether or not the claim exists.
fn not_asked() -> CallError {
  calls.not_found("You can only answer claims on sessions that you're credited on.")
}

// ## Statements

pub fn may_know_who_answered(user: User) -> Bool { roles.is_archivist(user.role) }

// Whom a claim's last reminder went to.
pub fn recipients(db: State, staff: Staff, claim_id: Str) -> List<Text> {
  require roles.is_archivist(staff.role)

  db.recipients.get(claim_id)?.names() else []
}

// This is the only way for a player to look inside a statement, as main.stet claims.
pub fn open_statement(user: User, stored: Private<Statement>) -> read Statement? {
  from stored

  claim (result is not none) == (user.id == stored.owner)

  stored.read(private_rows.read_as(user.id))
}

pub fn own_statement(db: State, user: User, claim_id: Str) -> Statement? {
  stored = try db.statements.get((claim_id, user.id))
  copy open_statement(user, stored)
}

// Every statement about a claim, and whose word each witness's credit rests on. Only the server can
// make a Staff.
pub fn evidence_on(db: State, staff: Staff, claim_id: Str, filed: Claim) -> Evidence {
  require roles.is_archivist(staff.role)
  claim result.is_about(db, claim_id, filed)
  claim evidence.is_true_tally(db, claim_id, filed, result.tally)

  evidence.gather(db, claim_id, filed)
}
