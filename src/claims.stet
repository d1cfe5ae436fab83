// A player's own claims. Nothing here reads a statement, so no answer or refusal can tell a
// claimant what a witness has said.
import calls
import server/backend { Now, Tx, User }
import ../share/parts { Part }
import ../share/tracks { Track }
import ./access
import ./brief
import ./instruments
import ./notices
import ./overlap
import ./records { Claim, Note, SongIds, Status }
import ./reminders { Reminders }
import ./room
import ./rules
import ./sessions { Heading }
import ./songs { check_listed }
import ./state { State }

// `asked` names the witnesses, whether or not they've answered.
pub data OwnClaim {
  key id: Text,
  session: Heading,
  part: Part,
  songs: List<Track>,
  granted: List<Track>,
  story: Text,
  made_at: Moment,
  status: Status,
  asked: List<Text>,
  reminders: Reminders,
  message: Text,  // from the archivist, with her decision
}

// Gives the newest first.
export query mine(user: User, db: State, now: Now) -> List<OwnClaim> {
  access.own_claims(db, user).reversed().map(((id, filed)) => OwnClaim {
    id,
    session: Heading(db, filed.session_id),
    part: filed.part,
    songs: db.tracks(filed.session_id, filed.songs),
    granted: db.tracks(filed.session_id, filed.granted()),
    story: filed.story,
    made_at: filed.made_at,
    status: filed.status,
    asked: room.witnesses(db, filed.session_id, user.id).values(),
    reminders: reminders.for_claimant(db, now, id, filed),
    message: filed.decision?.message else "",
  })
}

export mutation make(
  user: User,
  edit db: State,
  edit tx: Tx,
  now: Now,
  session_id: Text,
  part: Part,
  story: Note,
  songs: SongIds = [],
) -> Text {
  claim if succeeds {
    db.claims.row(result) is some(it)
      and it.songs == songs
      and not brief.is_barred_by_known_credit(old db, it)
  }

  access.check_may_claim(tx)
  _ = db.session(session_id)
  claimed = instruments.trimmed(part)
  instruments.check(claimed)
  check_listed(db, session_id, songs)
  filed = Claim { session_id, claimant_id: user.id, part: claimed, songs, story, made_at: now }
  check_not_barred(db, filed)
  check_limits(db, session_id, user.id)
  id = tx.new_id()
  db.claims.insert(id, filed)
  notices.announce_claim(db, edit tx, session_id, user.id)
  id
}

fn check_not_barred(db: State, filed: Claim) {
  barring = overlap.claims_barring(db, filed)
  if overlap.is_barred_by_known_credit(db, filed)
      or barring.any(((_, it)) => it.status is :accepted) {
    place = if filed.songs.is_empty() { "this session" } else { "one of those songs" }
    fail calls.invalid("You're already credited with that on {place}.", field: "part")
  }

  if not barring.is_empty() {
    detail = if filed.songs.is_empty() { "" } else { ", which overlaps those songs" }
    fail calls.invalid("You already have an open claim to that part{detail}.", field: "part")
  }
}

fn check_limits(db: State, session_id: Str, claimant_id: Str) {
  made_here = db.claims.count_by(it => it.session_and_claimant, (session_id, claimant_id))
  if made_here >= rules.max_claims_on_session {
    fail calls.invalid("You've made too many claims on this session. Speak to the archivist.")
  }

  if db.claims.count_by(it => it.undecided, claimant_id) >= rules.max_undecided_claims {
    fail calls.invalid(
      "You have too many claims that haven't been decided. Speak to the archivist."
    )
  }
}

export mutation withdraw(user: User, edit db: State, id: Text) {
  var filed = access.own_claim(db, user, id)
  if filed.status is :withdrawn { return }
  if filed.status is not :open {
    fail calls.invalid("The archivist has already decided this claim.")
  }

  filed.status = :withdrawn
  db.claims.put(id, filed)
}
