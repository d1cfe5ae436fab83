// These tests break each rule in `State.rules` on purpose. The mutations never do, so nothing else
// would notice if a rule were weakened or removed.
import ../share/parts { Instrument, InstrumentName }
import ./records { Decision, Note, SessionDate, SessionDetails, Status }

fn session_titled(title: Str, songs: [Str] = ["one", "two", "three"]) -> Session {
  Session {
    details: SessionDetails { title, date: SessionDate { year: 1968 } },
    entered_by: "marcia",
    songs: songs.map(id => Song { id, title: "Version" }),
  }
}

fn statement_by(witness_id: Str, songs: SongIds = []) -> Private<Statement> {
  Private(witness_id, Statement { verdict: :confirm, words: "", at: Moment.epoch(), songs })
}

fn claim_by(claimant_id: Str, status: Status = :open, instrument: Instrument = :bass) -> Claim {
  decision: Decision? = if status is :accepted | :declined {
    Decision("marcia", Moment.epoch(), "", other_evidence: "A photograph.")
  } else {
    none
  }

  Claim {
    session_id: "bus",
    claimant_id,
    part: Part(instrument),
    story: "",
    made_at: Moment.epoch(),
    status,
    decision,
  }
}

// Ann and Bo are credited. Ann has three open claims, one withdrawn and two declined. Marcia made
// one before she became the archivist.
fn sample_state() -> State {
  var sample = State {}
  sample.names.insert("bo", "Bo")
  sample.former_names.insert("bo", ["Beau"])
  sample.sessions.insert("bus", session_titled("Last Bus"))
  sample.sessions.insert("rain", session_titled("Rain on Orange Street"))
  sample.claims.insert("bass", claim_by("ann"))
  sample.claims.insert("closed", claim_by("ann", :withdrawn, :organ))
  sample.claims.insert("decided", claim_by("ann", :declined, :flute))
  sample.claims.insert("again", claim_by("ann", :declined))
  sample.claims.insert("named", Claim {
    ..claim_by("ann"),
    part: Part { instrument: :other, name: "Steel pan" },
  })

  sample.claims.insert("horn", Claim { ..claim_by("ann", :open, :trombone), songs: ["two"] })
  sample.claims.insert("hers", claim_by("marcia"))
  for name in ["ann", "bo"] {
    sample.credits.insert(("bus", name), Credit(name, Part(:trumpet), :sleeve, songs: ["one"]))
    sample.matches.insert(name, name)
  }

  sample.statements.insert(("closed", "bo"), statement_by("bo"))
  sample
}

// A change by this person, this long after the claims were made. Only Marcia is an archivist.
fn change_by(user_id: Str, time: Duration = 0s) -> saved_state.Tx {
  role = if user_id == "marcia" { Role.archivist } else { Role.player }
  saved_state.fake_tx(user_id, Moment.epoch() + time, role.rank())
}

fn keeps_rules(before: State, take change: saved_state.Tx, make_edit: fn(edit State)) -> Bool {
  var after = copy before, tx = change
  make_edit(edit after)
  saved_state.run_rules(before, after, edit tx)
  tx.broken_rule is none
}

// Returns whether the rules let this person make this edit to the sample.
fn is_allowed(user_id: Str, make_edit: fn(edit State)) -> Bool {
  keeps_rules(sample_state(), change_by(user_id), make_edit)
}

test "only an archivist can set someone else's name" {
  expect is_allowed(each("ann", "marcia"), db => db.names.put("ann", "Ann"))
  expect not is_allowed("bo", db => db.names.put("ann", "Ann"))
}

test "only an archivist changes or removes a name, even the player's own" {
  who = each("ann", "bo", "marcia")
  expect is_allowed(who, db => rename_bo(edit db, ["Beau", "Bo"])) == (who == "marcia")
  expect is_allowed(who, db => db.names.remove("bo")) == (who == "marcia")
  expect is_allowed(who, db => db.former_names.put("ann", ["Annie"])) == (who == "marcia")
}

fn rename_bo(edit db: State, former_names: List<Name>) {
  db.names.put("bo", "Someone Famous")
  db.former_names.put("bo", former_names)
}

test "an account still goes by each name that it has had" {
  expect not is_allowed("marcia", db => rename_bo(edit db, ["Beau"]))
  expect not is_allowed("marcia", db => rename_bo(edit db, ["Bo"]))
  expect not is_allowed("marcia", db => db.former_names.remove("bo"))
}

test "only an archivist changes sessions, credits and matches" {
  (who, id) = (each("ann", "marcia"), each("bus", "new"))
  expect is_allowed(who, db => db.sessions.put(id, session_titled("Rain"))) == (who == "marcia")
  expect is_allowed(who, db => db.sessions.remove("rain")) == (who == "marcia")

  credit = Credit("Ann", Part(:bass), :sleeve)
  expect is_allowed(who, db => db.credits.put(("bus", "new"), credit)) == (who == "marcia")
  expect is_allowed(who, db => db.matches.put("bo", "ann")) == (who == "marcia")
}

test "nobody who has made a claim becomes an archivist, whichever is saved first" {
  (has_claimed, is_claiming, role) = (each(true, false), each(true, false), each(Role.all))
  var setup = change_by("marcia")
  id = members.add_account(edit setup, "cy@example.com", members.no_password(), database).id
  members.set_role(edit setup, id, role.rank(), members.allowed_by_app(), database)
  var tx = change_by(id)
  tx.members = setup.members
  var before = sample_state()
  if has_claimed { before.claims.put("earlier", claim_by(id, :withdrawn)) }
  expect keeps_rules(before, tx, db => if is_claiming { db.claims.put("new", claim_by(id)) })
    == (role is :player or not (has_claimed or is_claiming))
}

test "a claim begins open, in its maker's own name" {
  expect is_allowed("bo", db => db.claims.put("new", claim_by("bo")))
  expect not is_allowed(each("ann", "marcia"), db => db.claims.put("new", claim_by("bo")))
  expect not is_allowed("bo", db => db.claims.put("new", claim_by("bo", :accepted)))
  expect not is_allowed("marcia", db => db.claims.put("new", claim_by("marcia")))
}

test "a player has one open or accepted claim to a part, where its songs aren't known" {
  part = each(Instrument.bass, Instrument.organ, Instrument.flute)
  expect is_allowed("ann", db => db.claims.put("new", claim_by("ann", :open, part)))
    == (part != :bass)
  name = each("STEEL PAN", "Steel guitar")
  named = Part { instrument: :other, name: InstrumentName.of(name) else never }
  expect is_allowed("ann", db => db.claims.put("new", Claim { ..claim_by("ann"), part: named }))
    == (name == "Steel guitar")
  expect not is_allowed("marcia", db => {
    db.claims.put("bass", claim_by("ann", :accepted))
    db.claims.put("again", claim_by("ann"))
  })
}

test "a claim isn't made over an open claim of its claimant's that overlaps it" {
  (songs, is_apart): (SongIds, Bool) =
    each(([], false), (["one", "two"], false), (["one", "three"], true))
  filed = Claim { ..claim_by("ann", :open, :trombone), songs }
  expect is_allowed("ann", db => db.claims.put("new", filed)) == is_apart
  expect not is_allowed("ann", db => db.claims.put("new", Claim { ..claim_by("ann"), songs }))
}

test "a new claim or credit to another instrument names it" {
  (name, is_named) = each(("Cello", true), ("", false), ("...", false), ("bass", false))
  part = Part { instrument: :other, name: InstrumentName.of(name) else never }
  expect is_allowed("bo", db => db.claims.put("new", Claim { ..claim_by("bo"), part })) == is_named
  key = each("ann", "new")
  expect is_allowed("marcia", db => db.credits.put(("bus", key), Credit("Ann", part, :sleeve)))
    == is_named
}

fn add_withdrawn_claims(edit db: State, count: Int, on_each_session: Int) {
  for number in 0..count {
    session_id: Text = "session {number / on_each_session}"
    db.sessions.put(session_id, session_titled("Rain"))
    db.claims.put("claim {number}", Claim { ..claim_by("bo", :withdrawn), session_id })
  }
}

test "a player makes 50 claims on a session, and has 1,000 that weren't decided" {
  (count, on_each_session, has_room) =
    each((49, 50, true), (50, 50, false), (999, 10, true), (1_000, 10, false))
  var before = State {}
  add_withdrawn_claims(edit before, count, on_each_session)
  filed = Claim { ..claim_by("bo"), session_id: "session 0" }
  expect keeps_rules(before, change_by("bo"), db => db.claims.put("new", filed)) == has_room
}

test "a claim is never reworded or removed" {
  who = each("ann", "marcia")
  reworded = Claim { ..claim_by("ann", :withdrawn), part: Part(:drums) }
  expect not is_allowed(who, db => db.claims.put("bass", reworded))
  expect not is_allowed(who, db => db.claims.put("bass", Claim {
    ..claim_by("ann", :withdrawn),
    songs: ["one"],
  }))

  expect not is_allowed(who, db => db.claims.remove("bass"))
}

test "only its claimant withdraws a claim" {
  who = each("ann", "bo", "marcia")
  expect is_allowed(who, db => db.claims.put("bass", claim_by("ann", :withdrawn))) == (who == "ann")
}

test "only an archivist decides or reopens a claim, and never their own" {
  (who, status) = (each("ann", "bo", "marcia"), each(Status.accepted, Status.declined))
  expect is_allowed(who, db => db.claims.put("bass", claim_by("ann", status))) == (who == "marcia")
  expect is_allowed(who, db => db.claims.put("decided", claim_by("ann", :open, :flute)))
    == (who == "marcia")
  expect not is_allowed(who, db => db.claims.put("closed", claim_by("ann", :open, :organ)))
  expect not is_allowed("marcia", db => db.claims.put("hers", claim_by("marcia", status)))
}

// Bo, Cy and Di may each have confirmed Ann's claim, but Di's credit is on Ann's word.
test "a claim is only accepted if it's ready or has other evidence" {
  (witnesses, is_ready) = each(("", false), ("bo", false), ("bo di", false), ("bo cy", true))
  other_evidence: Note = each("", " ", "A photograph.")
  var before = sample_state()
  before.credits.insert(("bus", "cy"), Credit("cy", Part(:piano), :sleeve))
  before.credits.insert(("bus", "di"), Credit("di", Part(:organ), :word, on_word_of: ["ann"]))
  for name in ["cy", "di"] { before.matches.insert(name, name) }
  for name in witnesses.words() { before.statements.insert(("bass", name), statement_by(name)) }

  decision = Decision("marcia", Moment.epoch(), "", other_evidence: other_evidence)
  accepted = Claim { ..claim_by("ann"), status: :accepted, decision }
  expect keeps_rules(before, change_by("marcia"), db => db.claims.put("bass", accepted))
    == (is_ready or other_evidence == "A photograph.")
}

// Bo and Cy have confirmed Ann's claim to songs one and two, but Cy only for the first.
test "a song is only granted if it was claimed, and is supported or has other evidence" {
  (granted, is_claimed, is_supported, is_whole): (SongIds, Bool, Bool, Bool) = each(
    ([], false, true, false),
    (["one"], true, true, false),
    (["two"], true, false, false),
    (["one", "two"], true, false, true),
    (["one", "three"], false, false, false),
  )

  (other_evidence, message): (Note, Note) = (each("", "A photograph."), each(" ", "Sorry."))
  filed = Claim { ..claim_by("ann"), songs: ["one", "two"] }
  var before = sample_state()
  before.claims.put("bass", filed)
  before.credits.insert(("bus", "cy"), Credit("cy", Part(:piano), :sleeve))
  before.matches.insert("cy", "cy")
  before.statements.insert(("bass", "bo"), statement_by("bo", songs: ["one", "two"]))
  before.statements.insert(("bass", "cy"), statement_by("cy", songs: ["one"]))

  decision =
    Decision("marcia", Moment.epoch(), message, other_evidence: other_evidence, granted: granted)
  accepted = Claim { ..filed, status: :accepted, decision }
  expect keeps_rules(before, change_by("marcia"), db => db.claims.put("bass", accepted))
    == (is_claimed and (is_supported or other_evidence != "") and (is_whole or message == "Sorry."))
}

test "a declined claim, or one whose songs aren't known, grants no song" {
  decision =
    Decision("marcia", Moment.epoch(), "So.", other_evidence: "A photograph.", granted: ["two"])
  expect not is_allowed("marcia", db => db.claims.put("bass", Claim {
    ..claim_by("ann"),
    status: :accepted,
    decision,
  }))

  horn = Claim { ..claim_by("ann", :open, :trombone), songs: ["two"] }
  status = each(Status.accepted, Status.declined)
  expect is_allowed("marcia", db => db.claims.put("horn", Claim { ..horn, status, decision }))
    == (status is :accepted)
}

test "only its witness writes a statement, and it's never removed" {
  expect is_allowed("bo", db => db.statements.put(("bass", "bo"), statement_by("bo")))
  expect not is_allowed("bo", db => db.statements.put(("bass", "bo"), statement_by("ann")))
  expect not is_allowed(
    each("ann", "marcia"),
    db => db.statements.put(("bass", "bo"), statement_by("bo")),
  )
  expect not is_allowed(each("bo", "marcia"), db => db.statements.remove(("closed", "bo")))
}

test "nobody answers their own claim" {
  expect not is_allowed("ann", db => db.statements.put(("bass", "ann"), statement_by("ann")))
}

test "only a player on the session answers a claim, while it's open" {
  expect not is_allowed("cy", db => db.statements.put(("bass", "cy"), statement_by("cy")))

  changed = Private("bo", Statement { verdict: :pass, words: "", at: Moment.epoch() })
  expect not is_allowed("bo", db => db.statements.put(("closed", "bo"), changed))
}

test "a claim's session exists" {
  expect not is_allowed("marcia", db => db.sessions.remove("bus"))
  expect not is_allowed("bo", db => db.claims.put("new", Claim {
    ..claim_by("bo"),
    session_id: "gone",
  }))
}

test "a song that a claim or a known credit names is on its session's list" {
  song = each("two", "four")
  filed = Claim { ..claim_by("bo"), songs: ["one", song] }
  expect is_allowed("bo", db => db.claims.put("new", filed)) == (song == "two")
  expect not is_allowed("marcia", db => db.sessions.put("bus", session_titled("Bus", songs: [
    "one", "three",
  ])))
  credit = Credit("Cy", Part(:bass), :sleeve, songs: ["one", song])
  expect is_allowed("marcia", db => db.credits.put(("bus", "new"), credit)) == (song == "two")
  expect is_allowed("marcia", db => db.sessions.put("bus", session_titled("Bus", songs: [
    "two", "one",
  ])))
  expect not is_allowed("marcia", db => db.sessions.put("bus", session_titled("Bus", songs: [
    "two", "three",
  ])))
}

const week = 168h

// Like `is_allowed`, this long after the claims were made. A week after they were, there was a
// reminder about Ann's claim to the trombone.
fn is_allowed_after(time: Duration, user_id: Str, make_edit: fn(edit State)) -> Bool {
  var before = sample_state()
  put_reminder(edit before, "horn", week)
  keeps_rules(before, change_by(user_id, time: time), make_edit)
}

fn put_reminder(edit db: State, claim_id: Str, time: Duration) {
  db.reminders.put(claim_id, Reminder { at: Moment.epoch() + time, asked: ["bo"] })
  db.recipients.put(claim_id, Recipients(["bo"]))
}

test "only its claimant or an archivist sends a claim's reminder, while it's open" {
  (who, id) = (each("ann", "bo", "marcia"), each("bass", "closed", "decided", "gone"))
  expect is_allowed_after(week, who, db => put_reminder(edit db, id, week))
    == (who != "bo" and id == "bass")
}

test "a reminder comes at least seven days after its claim, or the last reminder" {
  (who, (id, due)) = (each("ann", "marcia"), each(("bass", week), ("horn", week * 2)))
  time = due + each(1ms - week, -1ms, 0s, week * 5_000)
  expect is_allowed_after(time, who, db => put_reminder(edit db, id, time)) == (time >= due)
}

test "a reminder isn't backdated, removed or given other recipients" {
  expect not is_allowed_after(week * 3, "marcia", db => put_reminder(edit db, "horn", week * 2))
  expect not is_allowed_after(week * 3, "marcia", db => db.reminders.remove("horn"))
  expect not is_allowed_after(week * 3, "marcia", db => db.recipients.remove("horn"))
  expect not is_allowed_after(week * 3, "marcia", db => db.recipients.put("horn", Recipients([])))
}
