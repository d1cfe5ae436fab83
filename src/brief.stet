// What the brief's words mean, said of the saved rows. The claims on the code are written in these
// terms. None of this runs, and it shares only the ways of comparing names with the code that it
// judges.
import server/private_rows
import ../share/parts { Part }
import ../share/tracks { Track }
import ./naming { are_spelled_alike, name_key, share_two_words }
import ./records { Claim, Credit, Statement }
import ./state { State }

// ## Songs

pub spec fn is_listed(db: State, session_id: Str, song_id: Str) -> Bool {
  db.sessions.row(session_id) is some(session)
    and (any song in session.songs { song.id == song_id })
}

// Whether that song has this number and title today.
pub spec fn is_track_of(db: State, session_id: Str, track: Track) -> Bool {
  db.sessions.row(session_id) is some(session)
    and session.songs.get(track.number - 1) is some(song)
    and song.id == track.id
    and song.title == track.title
}

pub spec fn is_named(db: State, session_id: Str, song_id: Str) -> Bool {
  (any key: (Text, Text) {
    key.0 == session_id and db.credits.row(key) is some(credit) and credit.songs.has(song_id)
  })
    or (any id: Text {
      db.claims.row(id) is some(filed)
        and filed.session_id == session_id
        and filed.songs.has(song_id)
    })
}

// At least one of a claim's songs and no other, or none if they aren't known.
pub spec fn is_choice_of(chosen: [Text], claimed: [Text]) -> Bool {
  (every song in chosen { claimed.has(song) }) and (chosen.size > 0 or claimed.size == 0)
}

// Of two claims or credits to one part.
pub spec fn overlaps(one: [Text], other: [Text]) -> Bool {
  one.size == 0 or other.size == 0 or (any song in one { other.has(song) })
}

pub spec fn credit_bars(credited: [Text], claimed: [Text]) -> Bool {
  overlaps(credited, claimed) and not (credited.size == 0 and claimed.size > 0)
}

// Whether `other` keeps `filed` from being made or reopened.
pub spec fn bars(other: Claim, filed: Claim) -> Bool {
  other.session_id == filed.session_id
    and other.claimant_id == filed.claimant_id
    and is_same_part(other.part, filed.part)
    and ((other.status is :open and overlaps(other.songs, filed.songs))
      or (other.status is :accepted and credit_bars(other.granted(), filed.songs)))
}

pub spec fn is_barred_by_known_credit(db: State, filed: Claim) -> Bool {
  any key: (Text, Text) {
    key.0 == filed.session_id
      and db.credits.row(key) is some(credit)
      and is_matched(db, credit.name, filed.claimant_id)
      and is_same_part(credit.part, filed.part)
      and credit_bars(credit.songs, filed.songs)
  }
}

// ## Credits

// Whether an archivist has matched this name to this account.
pub spec fn is_matched(db: State, name: Str, account_id: Str) -> Bool {
  db.matches.row(name_key(name)) is some(matched) and matched == account_id
}

pub spec fn gives_credit(filed: Claim, session_id: Str, account_id: Str) -> Bool {
  filed.status is :accepted and filed.session_id == session_id and filed.claimant_id == account_id
}

// Whether that claim was accepted for this part, on each of these songs.
pub spec fn is_granted(db: State, claim_id: Str, part: Part, songs: [Text]) -> Bool {
  db.claims.row(claim_id) is some(filed)
    and filed.status is :accepted
    and filed.part == part
    and is_choice_of(songs, filed.granted())
}

pub spec fn has_known_credit(db: State, session_id: Str, account_id: Str) -> Bool {
  opaque
  any key: (Text, Text) {
    key.0 == session_id
      and db.credits.row(key) is some(credit)
      and is_matched(db, credit.name, account_id)
  }
}

pub spec fn has_accepted_claim(db: State, session_id: Str, account_id: Str) -> Bool {
  any id: Text {
    db.claims.row(id) is some(filed) and gives_credit(filed, session_id, account_id)
  }
}

pub spec fn is_credited(db: State, session_id: Str, account_id: Str) -> Bool {
  opaque
  has_known_credit(db, session_id, account_id) or has_accepted_claim(db, session_id, account_id)
}

// ## Statements

pub spec fn may_answer(db: State, filed: Claim, account_id: Str) -> Bool {
  filed.status is :open
    and filed.claimant_id != account_id
    and is_credited(db, filed.session_id, account_id)
}

// A pass is an answer.
pub spec fn is_waiting_on(db: State, claim_id: Str, account_id: Str) -> Bool {
  db.claims.row(claim_id) is some(filed)
    and may_answer(db, filed, account_id)
    and db.statements.row((claim_id, account_id)) is none
}

// A player is shown the claims that they may answer, and those that they have answered.
pub spec fn is_shown_to(db: State, claim_id: Str, account_id: Str) -> Bool {
  opaque
  db.claims.row(claim_id) is some(filed)
    and (may_answer(db, filed, account_id)
      or (any key: (Text, Text) {
        key.0 == claim_id and db.statements.row(key)?.owner == account_id
      }))
}

pub spec fn statement(db: State, claim_id: Str, witness_id: Str) -> Statement? {
  stored = try db.statements.row((claim_id, witness_id))
  stored.read(private_rows.read_as(stored.owner))
}

pub spec fn has_confirmed(db: State, claim_id: Str, witness_id: Str) -> Bool {
  statement(db, claim_id, witness_id) is some(said) and said.verdict is :confirm
}

// ## Independence

// Whether this could be a name that their account has had, or one that's matched to it.
pub spec fn goes_by(db: State, account_id: Str, name: Str) -> Bool {
  opaque
  are_spelled_alike(name, db.names.row(account_id) else "")
    or (db.former_names.row(account_id) is some(formers)
      and (any former in formers { are_spelled_alike(name, former) }))
    or (any key: Text {
      db.matches.row(key) is some(matched)
        and matched == account_id
        and are_spelled_alike(name, key)
    })
}

// Whether this has two different words in common with one of those names.
pub spec fn resembles(db: State, account_id: Str, name: Str) -> Bool {
  opaque
  share_two_words(name, db.names.row(account_id) else "")
    or (db.former_names.row(account_id) is some(formers)
      and (any former in formers { share_two_words(name, former) }))
    or (any key: Text {
      db.matches.row(key) is some(matched) and matched == account_id and share_two_words(name, key)
    })
}

// A name that isn't matched to anyone is the claimant's if they go by it, or by one that's like it.
pub spec fn is_claimants_name(db: State, name: Str, claimant_id: Str) -> Bool {
  match db.matches.row(name_key(name)) {
    some(matched) => matched == claimant_id
    none => goes_by(db, claimant_id, name) or resembles(db, claimant_id, name)
  }
}

pub spec fn owes_known_credit(
  db: State,
  session_id: Str,
  witness_id: Str,
  claimant_id: Str,
) -> Bool {
  any key: (Text, Text) {
    key.0 == session_id
      and db.credits.row(key) is some(credit)
      and is_matched(db, credit.name, witness_id)
      and (any name in credit.vouchers() { is_claimants_name(db, name, claimant_id) })
  }
}

pub spec fn owes_accepted_claim(
  db: State,
  session_id: Str,
  witness_id: Str,
  claimant_id: Str,
) -> Bool {
  any id: Text {
    db.claims.row(id) is some(filed)
      and gives_credit(filed, session_id, witness_id)
      and (has_confirmed(db, id, claimant_id)
        or (any name in filed.vouchers() { is_claimants_name(db, name, claimant_id) }))
  }
}

pub spec fn is_independent(db: State, filed: Claim, witness_id: Str) -> Bool {
  opaque
  witness_id != filed.claimant_id
    and is_credited(db, filed.session_id, witness_id)
    and not owes_known_credit(db, filed.session_id, witness_id, filed.claimant_id)
    and not owes_accepted_claim(db, filed.session_id, witness_id, filed.claimant_id)
}

pub spec fn confirms_independently(
  db: State,
  claim_id: Str,
  filed: Claim,
  witness_id: Str,
) -> Bool {
  has_confirmed(db, claim_id, witness_id) and is_independent(db, filed, witness_id)
}

pub spec fn is_confirmed_twice(db: State, claim_id: Str, filed: Claim) -> Bool {
  opaque
  any one: Text {
    any other: Text {
      one != other
        and confirms_independently(db, claim_id, filed, one)
        and confirms_independently(db, claim_id, filed, other)
    }
  }
}

pub spec fn has_ticked(db: State, claim_id: Str, witness_id: Str, song_id: Str) -> Bool {
  statement(db, claim_id, witness_id) is some(said) and said.songs.has(song_id)
}

pub spec fn is_supported(db: State, claim_id: Str, filed: Claim, song_id: Str) -> Bool {
  opaque
  filed.songs.has(song_id)
    and (any one: Text {
      any other: Text {
        one != other
          and confirms_independently(db, claim_id, filed, one)
          and confirms_independently(db, claim_id, filed, other)
          and has_ticked(db, claim_id, one, song_id)
          and has_ticked(db, claim_id, other, song_id)
      }
    })
}

pub spec fn is_ready(db: State, claim_id: Str, filed: Claim) -> Bool {
  opaque
  if filed.songs.size == 0 {
    is_confirmed_twice(db, claim_id, filed)
  } else {
    any song in filed.songs { is_supported(db, claim_id, filed, song) }
  }
}

// The harm to rule out, as support.stet does for seats: a claimant has one friend in the room, and
// has spoken for everyone else there, to the archivist or by confirming their claims.
pub proof fn one_friend_is_never_enough(db: State, claim_id: Str, filed: Claim, friend_id: Str) {
  require every key: (Text, Text) {
    if key.0 == filed.session_id and db.credits.row(key) is some(credit) {
      is_matched(db, credit.name, filed.claimant_id)
        or is_matched(db, credit.name, friend_id)
        or (any name in credit.vouchers() { is_matched(db, name, filed.claimant_id) })
    }
  }

  require every id: Text {
    if db.claims.row(id) is some(other)
        and other.session_id == filed.session_id
        and other.status is :accepted {
      other.claimant_id == filed.claimant_id
        or other.claimant_id == friend_id
        or has_confirmed(db, id, filed.claimant_id)
        or (any name in other.vouchers() { is_matched(db, name, filed.claimant_id) })
    }
  }

  claim not is_ready(db, claim_id, filed)
  claim every song: Text { not is_supported(db, claim_id, filed, song) }
}

// ## Rivals

pub spec fn is_same_part(one: Part, other: Part) -> Bool {
  one.instrument == other.instrument and name_key(one.name) == name_key(other.name)
}

pub spec fn is_open_to_same_part(other: Claim, filed: Claim) -> Bool {
  other.status is :open
    and other.session_id == filed.session_id
    and is_same_part(other.part, filed.part)
}

pub spec fn has_rival(db: State, filed: Claim) -> Bool {
  filed.status is :open
    and (any id: Text {
      db.claims.row(id) is some(other)
        and is_open_to_same_part(other, filed)
        and other.claimant_id != filed.claimant_id
        and overlaps(other.songs, filed.songs)
    })
}

pub spec fn overlaps_others_credit(db: State, filed: Claim) -> Bool {
  by_known_credit = any key: (Text, Text) {
    key.0 == filed.session_id
      and db.credits.row(key) is some(credit)
      and not is_matched(db, credit.name, filed.claimant_id)
      and is_same_part(credit.part, filed.part)
      and overlaps(credit.songs, filed.songs)
  }

  by_accepted_claim = any id: Text {
    db.claims.row(id) is some(other)
      and other.status is :accepted
      and other.session_id == filed.session_id
      and other.claimant_id != filed.claimant_id
      and is_same_part(other.part, filed.part)
      and overlaps(other.granted(), filed.songs)
  }

  filed.status is :open and (by_known_credit or by_accepted_claim)
}
