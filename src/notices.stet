// The mail that brings people back to the archive, since few will look in unless they're told.
// No mail has anything that another player wrote.
import error
import json { Json }
import smtp
import server/backend { Tx }
import server/jobs
import server/mail
import ./access
import ./brief
import ./mail_settings
import ./records { Claim }
import ./room
import ./state { database, State }

// A witness's mail waits this long, and covers all that comes in meanwhile. That also keeps a
// claimant from flooding them.
const gathering_time = 1h

// A reason to mail a witness. Only a reminder has a claim, and it lapses if that stops waiting on
// them.
data Reason { account_id: Text, claim_id: Text? = none }
Reason is Json { is_saved = true }

data WitnessMail {}

WitnessMail is jobs.Queue {
  // Waiting jobs are saved under this name, and another would leave them behind.
  name = "reminders"
  Value = Reason

  // An earlier release's jobs hold just the account id.
  fn read(saved: jobs.SavedJson) -> Reason {
    if saved.text().starts_with("\{") {
      saved.read<Reason>()
    } else {
      Reason { account_id: saved.text() }
    }
  }
}

// Each job holds a claim's id.
data Outcomes {}
Outcomes is jobs.Queue { name = "outcomes" }

// ## Queuing mail

// Call this in a change that may give a player a new claim to answer.
pub fn announce_questions(edit tx: Tx, account_id: Str) {
  add_reason(edit tx, Reason { account_id })
}

// Call this in a change that opens a claim.
pub fn announce_claim(db: State, edit tx: Tx, session_id: Str, claimant_id: Str) {
  for witness_id, _ in room.witnesses(db, session_id, claimant_id) {
    announce_questions(edit tx, witness_id)
  }
}

pub fn announce_decision(edit tx: Tx, claimant_id: Str, claim_id: Str) {
  Outcomes {}.add(edit tx, claimant_id, claim_id)
}

// Call this when somebody sends a claim's reminder, for each witness whom it goes to.
pub fn queue_reminder(edit tx: Tx, account_id: Str, claim_id: Str) {
  add_reason(edit tx, Reason { account_id, claim_id: Text(claim_id) })
}

fn add_reason(edit tx: Tx, reason: Reason) {
  // A waiting job that can't lapse will cover this one. One that this build can't read won't.
  waiting = WitnessMail {}.first_for(tx, reason.account_id) catch _ { none }
  if waiting is some(job) and job.value.claim_id is none { return }
  WitnessMail {}.add(edit tx, reason.account_id, reason)
}

// ## Sending it

// A witness's jobs take turns, so that the first to mail them can remove the rest.
pub fn send_witness_mail() {
  options = jobs.Options { max_concurrent_per_owner: 1 }
  WitnessMail {}.run(database, :one_peer, settle_when_due, drop_covered, options: options)
}

pub fn send_outcomes() { Outcomes {}.run_calls(database, :one_peer, send_outcome) }

// Which of a witness's waiting reasons a job has dealt with. One that has lapsed only settles
// itself. Any other settles them all, even if there was nothing to tell them or they can't be
// mailed.
type Settled = this_reason | every_reason

fn settle_when_due(job: jobs.Job<Reason>) -> Settled {
  time_left = job.added_at + gathering_time - Clock.now()
  if time_left > 0s { fail jobs.again_in(time_left) }

  settle(database.state(), job.value)
}

// Mails the witness, if the reason still holds and they have claims to answer.
fn settle(db: State, reason: Reason) -> Settled {
  claim before send(to, _, _, _) {
    to == reason.account_id and (if reason.claim_id is some(id) { brief.is_waiting_on(db, id, to) })
  }

  if reason.claim_id is some(id) and not access.is_waiting_on(db, id, reason.account_id) {
    return :this_reason
  }

  count = access.unanswered_count(db, reason.account_id)
  if count > 0 {
    send(
      reason.account_id,
      "Who else was in the room?",
      "You have {count.with_noun("claim", "claims")} to answer, from sessions that you played on. Only you and the archivist can read what you say.",
      "{mail_settings.site_url()}/",
    )
  }

  :every_reason
}

fn drop_covered(edit _db: State, edit tx: Tx, reason: Reason, settled: Settled) {
  if settled is :every_reason { WitnessMail {}.remove_for(edit tx, reason.account_id) }
}

fn send_outcome(job: jobs.Job<Text>) {
  db = database.state()
  filed = db.claims.get(job.value) else panic("a claim is never removed")
  if filed.decision is none { return }  // It has been reopened since.
  title = db.sessions.get(filed.session_id)?.details.title else panic("a session with claims stays")
  send(
    filed.claimant_id,
    "Your claim has been decided",
    "The archivist has {filed.status.name} your claim to {filed.part.in_sentence()} on “{title}”.{grant_lines(db, filed)}",
    "{mail_settings.site_url()}/claims",
  )
}

fn grant_lines(db: State, filed: Claim) -> Text {
  granted = filed.granted()
  left_out = filed.songs.filter(song => not granted.has(song))
  var lines = ""
  for (heading, ids) in [("Granted", granted), ("Not granted", left_out)] {
    if not ids.is_empty() {
      titles = db.tracks(filed.session_id, ids).map(it => "{it.number} “{it.title}”")
      lines.add("\n\n{heading}: {titles.join(", ")}")
    }
  }

  lines
}

fn send(account_id: Str, subject: Str, text: Str, link: Href) {
  member = database.members().get(account_id) else return
  if member.disabled or member.invited { return }
  address =
    smtp.Address.parse_international(member.name) else fail jobs.give_up(error.other("bad address"))
  mailer = mail_settings.mailer()
  message = smtp.Mail {
    sender: smtp.Mailbox { name: "I Played on That Session", address: mailer.sender },
    to: [smtp.Mailbox { name: "", address }],
    subject,
    text: "{text}\n\n{link}\n",
  }

  jobs.require_sent(mail.try_send_smtp(mailer.relay, "", message))
}
