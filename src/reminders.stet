// A claimant or an archivist asks a claim's witnesses again.
import calls
import server/backend { Now, Staff, Tx, User }
import ./access
import ./brief
import ./notices
import ./records { Claim, Recipients, Reminder }
import ./room
import ./state { State }

const waiting_time = 24h * 7

// `next_at` is none once the wait is over.
pub data Reminders { last: Sent?, next_at: Moment? }
pub data Sent { at: Moment, names: List<Text> }

// This names all who were being asked, so that it doesn't show who had answered.
pub fn for_claimant(db: State, now: Moment, claim_id: Str, filed: Claim) -> Reminders {
  Reminders {
    last: db.reminders.get(claim_id).map(it => Sent { at: it.at, names: it.asked }),
    next_at: end_of_wait(db, now, claim_id, filed),
  }
}

// This names just those that it went to.
pub fn for_archivist(
  db: State,
  staff: Staff,
  now: Moment,
  claim_id: Str,
  filed: Claim,
) -> Reminders {
  names = access.recipients(db, staff, claim_id)
  Reminders {
    last: db.reminders.get(claim_id).map(it => Sent { at: it.at, names }),
    next_at: end_of_wait(db, now, claim_id, filed),
  }
}

fn end_of_wait(db: State, now: Moment, claim_id: Str, filed: Claim) -> Moment? {
  next_at = (db.reminders.get(claim_id)?.at else filed.made_at) + waiting_time
  if now < next_at { next_at } else { none }
}

// A claimant is only ever told that his reminder was taken.
pub type Receipt = taken | reached_nobody

export mutation send(user: User, edit db: State, edit tx: Tx, now: Now, claim_id: Text) -> Receipt {
  claim before notices.queue_reminder(_, to, about) {
    about == claim_id and brief.is_waiting_on(old db, claim_id, to)
  }

  // An announcement's mail would go even if the witness answered while it waited.
  claim never uses notices.announce_questions

  filed = access.claim_to_remind_of(db, user, claim_id)
  if filed.status is not :open { fail calls.invalid("This claim is no longer open.") }
  if end_of_wait(db, now, claim_id, filed) is not none {
    since = if db.reminders.has(claim_id) { "the last one" } else { "the claim was made" }
    fail calls.invalid("A reminder can't be sent until seven days after {since}.")
  }

  asked = room.witnesses(db, filed.session_id, filed.claimant_id)
  if asked.is_empty() {
    fail calls.invalid("There's nobody to remind, since nobody else credited here has an account.")
  }

  var silent = copy asked
  silent.retain((witness_id, _) => not db.statements.has((claim_id, witness_id)))

  // It counts even if it reaches nobody, or the claimant's card would show that all have answered.
  db.reminders.put(claim_id, Reminder { at: now, asked: asked.values() })
  db.recipients.put(claim_id, Recipients(silent.values()))
  for witness_id, _ in silent { notices.queue_reminder(edit tx, witness_id, claim_id) }
  if silent.is_empty() and access.may_know_who_answered(user) { :reached_nobody } else { :taken }
}
