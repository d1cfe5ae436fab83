// An archivist accepts a claim, declines it, or takes a decision back.
import calls { Seen }
import server/backend { Now, Staff, Tx }
import ../share/parts { Part }
import ./access
import ./brief
import ./notices
import ./overlap
import ./records { Claim, Decision, Name, Note, SongIds, Status }
import ./room
import ./songs { check_claimed }
import ./state { State }
import ./support
import ./support { Standing, Tally }

// All that a decision about one part depends on. The page sends back what it showed, so nobody
// decides a claim without having seen its latest statement, or what has become of its rivals.
pub data Grounds { holders: List<Held>, claims: List<Weighed> }
pub data Held { name: Text, songs: SongIds }
pub data Weighed { claim_id: Text, status: Status, heard: List<Heard> }
pub data Heard { witness_id: Text, revision: Int, standing: Standing }

pub fn Grounds.new(db: State, staff: Staff, session_id: Str, part: Part) -> Grounds {
  Grounds {
    holders: room.credited_with(db, session_id, part)
      .map(it => Held { name: it.name, songs: it.songs }),
    claims: db.claims_to(session_id, part).map(((id, filed)) => weighed(db, staff, id, filed)),
  }
}

fn weighed(db: State, staff: Staff, claim_id: Str, filed: Claim) -> Weighed {
  claim never uses State.claims_on

  found = access.evidence_on(db, staff, claim_id, filed)
  heard = found.statements.map((witness_id, said) => Heard {
    witness_id,
    revision: said.revision,
    standing: support.standing(found.seats, filed.claimant_id, witness_id),
  })

  Weighed { claim_id, status: filed.status, heard }
}

export mutation accept(
  staff: Staff,
  edit db: State,
  edit tx: Tx,
  now: Now,
  id: Text,
  seen: Seen<Grounds>,
  message: Note = "",
  other_evidence: Note = "",
  on_word_of: List<Name> = [],
  songs: SongIds = [],
) {
  claim if succeeds and other_evidence.is_blank() {
    (old db).claims.row(id) is some(it)
      and brief.is_ready(old db, id, it)
      and (every song in songs { brief.is_supported(old db, id, it, song) })
  }

  // A name that was left out would let its owner's word count for their own claim.
  claim if succeeds {
    db.claims.row(id) is some(it) and it.vouchers() == on_word_of and it.granted() == songs
  }

  filed = access.claim_to_decide(db, tx, id)
  check_open(filed)
  check_seen(db, staff, seen, filed)
  check_claimed(filed, songs)
  if other_evidence.is_blank() and not on_word_of.is_empty() {
    fail calls.invalid("Say what evidence you have on their word.", field: "other_evidence")
  }

  if other_evidence.is_blank() {
    check_supported(access.evidence_on(db, staff, id, filed).tally, songs)
  }

  if message.is_blank() and not filed.songs.all(song => songs.has(song)) {
    fail calls.invalid("Tell the claimant why you're leaving a song out.", field: "message")
  }

  decision = Decision(
    tx.user_id,
    now,
    message,
    other_evidence: other_evidence,
    on_word_of: on_word_of,
    granted: songs,
  )
  db.claims.put(id, Claim { ..filed, status: :accepted, decision })
  notices.announce_decision(edit tx, filed.claimant_id, id)
  notices.announce_questions(edit tx, filed.claimant_id)  // They're a witness on this session now.
}

export mutation decline(
  staff: Staff,
  edit db: State,
  edit tx: Tx,
  now: Now,
  id: Text,
  seen: Seen<Grounds>,
  message: Note,
) {
  filed = access.claim_to_decide(db, tx, id)
  check_open(filed)
  check_seen(db, staff, seen, filed)
  if message.is_blank() {
    fail calls.invalid("Tell the claimant why.", field: "message")
  }

  decision = Decision(tx.user_id, now, message)
  db.claims.put(id, Claim { ..filed, status: :declined, decision })
  notices.announce_decision(edit tx, filed.claimant_id, id)
}

// The statements stand, and their witnesses can change them again.
export mutation reopen(staff: Staff, edit db: State, edit tx: Tx, id: Text, seen: Seen<Grounds>) {
  claim if succeeds and (old db).claims.row(id) is some(it) and it.status is :declined {
    not brief.is_barred_by_known_credit(old db, it)
  }

  filed = access.claim_to_decide(db, tx, id)
  if filed.status is :open | :withdrawn { fail calls.invalid("There's no decision to take back.") }
  check_seen(db, staff, seen, filed)
  barring = overlap.claims_barring(db, filed).filter(((other_id, _)) => other_id != id)
  if barring.any(((_, it)) => it.status is :accepted)
      or (filed.status is :declined and overlap.is_barred_by_known_credit(db, filed)) {
    fail calls.invalid("They're already credited with this part.")
  }

  if not barring.is_empty() {
    fail calls.invalid("They've claimed this part again since, so decide that claim instead.")
  }

  db.claims.put(id, Claim { ..filed, status: :open, decision: none })
  notices.announce_claim(db, edit tx, filed.session_id, filed.claimant_id)
}

fn check_supported(tally: Tally, songs: [Text]) {
  if not tally.is_ready {
    fail calls.invalid(
      "This claim isn't ready, so say what other evidence you have.",
      field: "other_evidence",
    )
  }

  if not songs.all(song => tally.supported.has(song)) {
    fail calls.invalid(
      "One of those songs isn't supported, so say what other evidence you have.",
      field: "other_evidence",
    )
  }
}

fn check_open(filed: Claim) {
  if filed.status is :withdrawn { fail calls.invalid("The claimant has withdrawn this claim.") }
  if filed.status is not :open { fail calls.invalid("This claim has already been decided.") }
}

fn check_seen(db: State, staff: Staff, seen: Seen<Grounds>, filed: Claim) {
  seen.check_unchanged(
    Grounds(db, staff, filed.session_id, filed.part),
    message: "The evidence has changed since you read it. Look again before you decide.",
  )
}
