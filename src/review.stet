// All the claims to one part on one session, with what each witness said, for an archivist to
// weigh.
import server/backend { Now, Staff }
import ../share/parts { Part }
import ../share/tracks { Track }
import ./access
import ./brief
import ./decisions { Grounds }
import ./evidence { Evidence, is_true_tally }
import ./naming { are_namesakes }
import ./overlap { overlaps_claim }
import ./records { Claim, Decision, Name, SongIds, Statement, Status, Verdict }
import ./reminders { Reminders }
import ./rivals
import ./room
import ./room { Holder, Played }
import ./sessions { Heading }
import ./state { State }
import ./support
import ./support { Standing, Tally }

pub data Review { session: Heading, cases: List<Case>, grounds: Grounds }

pub data Case {
  key id: Text,
  claimant_id: Text,
  claimant: Text,
  songs: List<Track>,
  granted: List<Track>,
  story: Text,
  made_at: Moment,
  status: Status,
  holders: List<Holder>,
  tally: Tally,
  testimony: List<Testimony>,
  silent: List<Text>,  // the witnesses who haven't answered
  reminders: Reminders,
  ruling: Ruling?,
  may_decide: Bool,
}

pub data Ruling {
  archivist: Text,
  at: Moment,
  message: Text,
  other_evidence: Text,
  on_word_of: List<Name>,
}

// What a witness stands to lose if the claim is accepted.
pub type Stake = holds_part | claims_part

// Someone whose word a witness's credit rests on. One with no account could be the claimant, under
// a name that hasn't been matched yet.
pub data Voucher { name: Text, has_account: Bool, has_claimants_name: Bool }

pub data Testimony {
  key witness_id: Text,
  witness: Text,
  has_claimants_name: Bool,
  parts: List<Played>,
  verdict: Verdict,
  songs: SongIds,
  words: Text,
  at: Moment,
  revision: Int,
  standing: Standing,
  vouchers: List<Voucher>,
  near_names: List<Name>,  // unmatched vouchers that are taken to be the claimant
  go_betweens: List<Text>,
  stake: Stake?,
}

// Closed claims are included, so that withdrawing a claim and making it again hides no dispute.
export query of_part(staff: Staff, db: State, now: Now, session_id: Text, part: Part) -> Review {
  claim if succeeds {
    every case in result.cases {
      db.claims.row(case.id) is some(filed)
        and filed.session_id == session_id
        and brief.is_same_part(filed.part, part)
        and is_true_to(db, case, filed)
    }
  }

  // Every claim to the part is there, so rivals are always side by side.
  claim if succeeds {
    every id: Text {
      if db.claims.row(id) is some(filed)
          and filed.session_id == session_id
          and brief.is_same_part(filed.part, part) {
        any case in result.cases { case.id == id }
      }
    }
  }

  Review {
    session: Heading(db, session_id),
    cases: db.claims_to(session_id, part).map(((id, filed)) => case_for(db, staff, now, id, filed)),
    grounds: Grounds(db, staff, session_id, part),
  }
}

// The mark is right, no statement is left out, and each is shown as its witness gave it.
spec fn is_true_to(db: State, case: Case, filed: Claim) -> Bool {
  opaque
  case.status == filed.status
    and is_true_tally(db, case.id, filed, case.tally)
    and (every shown in case.testimony { is_faithful(db, case.id, filed, shown) })
    and (every id: Text {
      if brief.statement(db, case.id, id) is not none {
        any shown in case.testimony { shown.witness_id == id }
      }
    })
}

spec fn is_faithful(db: State, claim_id: Str, filed: Claim, shown: Testimony) -> Bool {
  opaque
  brief.statement(db, claim_id, shown.witness_id) is some(said)
    and shown.verdict == said.verdict
    and shown.songs == said.songs
    and shown.words == said.words
    and (shown.standing is :independent) == brief.is_independent(db, filed, shown.witness_id)
}

fn case_for(db: State, staff: Staff, now: Moment, id: Str, filed: Claim) -> Case {
  claim result.id == id and is_true_to(db, result, filed)
  claim never uses State.claims_on

  found = access.evidence_on(db, staff, id, filed)
  var silent = room.witnesses(db, filed.session_id, filed.claimant_id)
  silent.retain((witness_id, _) => not found.statements.has(witness_id))
  heard = found.statements.map((witness_id, said) => testimony(db, filed, found, witness_id, said))
  prove every shown in heard {
    found.statements.get(shown.witness_id) is some(said)
      and shown.verdict == said.verdict
      and shown.songs == said.songs
      and shown.words == said.words
  }

  prove every shown in heard {
    (shown.standing is :independent) == brief.is_independent(db, filed, shown.witness_id)
  }

  prove every witness_id, _ in found.statements {
    any shown in heard { shown.witness_id == witness_id }
  }

  Case {
    id,
    claimant_id: filed.claimant_id,
    claimant: db.name_of(filed.claimant_id),
    songs: db.tracks(filed.session_id, filed.songs),
    granted: db.tracks(filed.session_id, filed.granted()),
    story: filed.story,
    made_at: filed.made_at,
    status: filed.status,
    holders: room.holders(db, filed),
    tally: found.tally,
    testimony: heard.sorted_by(it => (Int(it.verdict), Int(it.standing), it.witness[..])),
    silent: silent.values(),
    reminders: reminders.for_archivist(db, staff, now, id, filed),
    ruling: ruling(db, staff, filed),
    may_decide: access.may_decide(staff.id, filed),
  }
}

fn ruling(db: State, staff: Staff, filed: Claim) -> Ruling? {
  Decision { archivist_id, at, message, other_evidence, .. } = try filed.decision
  on_word_of = access.claim_vouchers(staff, filed)
  Ruling { archivist: db.name_of(archivist_id), at, message, other_evidence, on_word_of }
}

fn testimony(
  db: State,
  filed: Claim,
  found: Evidence,
  witness_id: Str,
  said: Statement,
) -> Testimony {
  claim result.witness_id == witness_id
    and result.verdict == said.verdict
    and result.songs == said.songs
    and result.words == said.words
  claim (result.standing is :independent)
    == support.is_independent(found.seats, filed.claimant_id, witness_id)

  parts = room.parts_of(db, filed.session_id, witness_id)
  Testimony {
    witness_id,
    witness: found.name_of(db, :account(witness_id)),
    has_claimants_name: are_namesakes(db, witness_id, filed.claimant_id),
    parts,
    verdict: said.verdict,
    songs: said.songs,
    words: said.words,
    at: said.at,
    revision: said.revision,
    standing: support.standing(found.seats, filed.claimant_id, witness_id),
    vouchers: support.relied_on(found.seats, :account(witness_id)).map(it => Voucher {
      name: found.name_of(db, it),
      has_account: it is :account(_),
      has_claimants_name: it is :account(id) and are_namesakes(db, id, filed.claimant_id),
    }),
    near_names: found.near_names(db, witness_id),
    go_betweens: support.go_betweens(found.seats, filed.claimant_id, witness_id)
      .map(it => found.name_of(db, it)),
    stake: stake(db, witness_id, parts, filed),
  }
}

fn stake(db: State, witness_id: Str, parts: [Played], filed: Claim) -> Stake? {
  if parts.any(it => overlaps_claim(it.part, it.songs.map(track => copy track.id), filed)) {
    return :holds_part
  }

  if rivals.is_contesting(db, witness_id, filed) { :claims_part } else { none }
}
