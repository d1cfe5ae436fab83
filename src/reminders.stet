// A claimant or an archivist asks a claim's witnesses again.
import calls
import server/backend { Now, Tx, User }
import ./access
import ./notices
import ./records { Recipients, Reminder }
import ./room
import ./state { State }

export mutation send(user: User, edit db: State, edit tx: Tx, now: Now, claim_id: Text) {
  filed = access.claim_to_remind_of(db, user, claim_id)
  if filed.status is not :open { fail calls.invalid("This claim is no longer open.") }
  if now < db.next_reminder_at(claim_id, filed) {
    since = if db.reminders.has(claim_id) { "the last one" } else { "the claim was made" }
    fail calls.invalid("A reminder can't be sent until seven days after {since}.")
  }

  asked = room.witnesses(db, filed.session_id, filed.claimant_id)
  if asked.is_empty() {
    fail calls.invalid("There's nobody to remind, since nobody else credited here has an account.")
  }

  var silent = copy asked
  silent.retain((witness_id, _) => not db.statements.has((claim_id, witness_id)))

  // A claimant's reminder is taken even if it reaches nobody, or he'd learn that all have answered.
  if silent.is_empty() and access.may_know_who_answered(user) {
    fail calls.invalid("There's nobody to remind, since every witness has answered.")
  }

  db.reminders.put(claim_id, Reminder { at: now, asked: asked.values() })
  db.recipients.put(claim_id, Recipients(silent.values()))
  for witness_id, _ in silent { notices.remind_of(edit tx, witness_id, claim_id) }
}
