// The mail that brings people back to the archive, since few will look in unless they're told.
// No mail has anything that another player wrote.
import error
import smtp
import server/backend { Tx }
import server/jobs
import server/mail
import ./access
import ./mail_settings
import ./records { Claim }
import ./room
import ./state { database, State }

// A reminder waits this long, and covers all that comes in meanwhile. That also keeps a claimant
// from flooding a witness with mail.
const gathering_time = 1h

// Each job holds a witness's account id.
data Reminders {}
Reminders is jobs.Queue { name = "reminders" }

// Each job holds a claim's id.
data Outcomes {}
Outcomes is jobs.Queue { name = "outcomes" }

// Call this in a change that may give a player a new claim to answer.
pub fn remind(edit tx: Tx, account_id: Str) {
  if Reminders {}.count_for(tx, account_id) == 0 {
    Reminders {}.add(edit tx, account_id, account_id)
  }
}

// Call this in a change that opens a claim.
pub fn remind_witnesses(db: State, edit tx: Tx, session_id: Str, claimant_id: Str) {
  for witness_id, _ in room.witnesses(db, session_id, claimant_id) { remind(edit tx, witness_id) }
}

pub fn announce_decision(edit tx: Tx, claimant_id: Str, claim_id: Str) {
  Outcomes {}.add(edit tx, claimant_id, claim_id)
}

pub fn send_reminders() { Reminders {}.run_calls(database, :one_peer, send_reminder) }
pub fn send_outcomes() { Outcomes {}.run_calls(database, :one_peer, send_outcome) }

fn send_reminder(job: jobs.Job<Text>) {
  time_left = job.added_at + gathering_time - Clock.now()
  if time_left > 0s { fail jobs.again_in(time_left) }

  count = access.unanswered_count(database.state(), job.value)
  if count == 0 { return }
  send(
    job.value,
    "Who else was in the room?",
    "You have {count.with_noun("claim", "claims")} to answer, from sessions that you played on. Only you and the archivist can read what you say.",
    "{mail_settings.site_url()}/",
  )
}

fn send_outcome(job: jobs.Job<Text>) {
  db = database.state()
  filed = db.claims.get(job.value) else panic("a claim is never removed")
  if filed.decision is none { return }  // It has been reopened since.
  title = db.sessions.get(filed.session_id)?.details.title else panic("a session with claims stays")
  send(
    filed.claimant_id,
    "Your claim has been decided",
    "The archivist has {filed.status.name} your claim to {filed.part.in_sentence()} on “{title}”.{grant_lines(db, filed)}",
    "{mail_settings.site_url()}/claims",
  )
}

fn grant_lines(db: State, filed: Claim) -> Text {
  granted = filed.granted()
  left_out = filed.songs.filter(song => not granted.has(song))
  var lines = ""
  for (heading, ids) in [("Granted", granted), ("Not granted", left_out)] {
    if not ids.is_empty() {
      titles = db.tracks(filed.session_id, ids).map(it => "{it.number} “{it.title}”")
      lines.add("\n\n{heading}: {titles.join(", ")}")
    }
  }

  lines
}

fn send(account_id: Str, subject: Str, text: Str, link: Href) {
  member = database.members().get(account_id) else return
  if member.disabled or member.invited { return }
  address =
    smtp.Address.parse_international(member.name) else fail jobs.give_up(error.other("bad address"))
  mailer = mail_settings.mailer()
  message = smtp.Mail {
    sender: smtp.Mailbox { name: "I Played on That Session", address: mailer.sender },
    to: [smtp.Mailbox { name: "", address }],
    subject,
    text: "{text}\n\n{link}\n",
  }

  jobs.require_sent(mail.try_send_smtp(mailer.relay, "", message))
}
