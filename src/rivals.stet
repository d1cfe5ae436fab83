// What an open claim is up against: other people's claims and credits that overlap it.
import ./brief
import ./overlap { overlaps, overlaps_claim }
import ./records { Claim, SongIds }
import ./state { Contest, contest_key, State }

// The open claims to some parts. A crowd can have thousands on one, so they're only fetched once.
pub type Contests { open: Map<Contest, List<(Text, Claim)>> }

pub spec fn Contests.is_from(self, db: State) -> Bool {
  every contest, found in @open { db.are_open_in(contest, found) }
}

// It can then be asked about any of these claims.
pub fn Contests.new(db: State, claims: [(Text, Claim)]) -> Contests {
  claim result.is_from(db)

  var open = Map<Contest, List<(Text, Claim)>>()
  for (_, filed) in claims {
    key = contest_key(filed)
    if filed.status is :open and not open.has(key) { open[key] = db.open_claims_in(key) }
  }

  Contests { open }
}

pub fn Contests.has_rival(self, db: State, filed: Claim) -> Bool {
  proved require @is_from(db)
  claim result == brief.has_rival(db, filed)

  if filed.status is not :open { return false }
  open = @open.get(contest_key(filed)) else panic("each open claim's part was fetched")
  prove every (id, other) in open {
    identical(db.claims.row(id), some(other)) and brief.is_open_to_same_part(other, filed)
  }

  open.any(
    ((_, other)) => overlaps(other.songs, filed.songs) and other.claimant_id != filed.claimant_id
  )
}

// If one of two rivals doesn't know their songs, they contest all that the other names.
pub fn Contests.contested_songs(self, db: State, filed: Claim) -> SongIds {
  if filed.status is not :open { return [] }
  open = @open.get(contest_key(filed)) else panic("each open claim's part was fetched")
  is_unknown = filed.songs.is_empty()
  candidates = if is_unknown { db.song_ids(filed.session_id) } else { copy filed.songs }
  candidates.filter(song => open.any(((_, other)) => {
    (other.songs.has(song) or (other.songs.is_empty() and not is_unknown))
      and other.claimant_id != filed.claimant_id
  }))
}

// Whether this player has an open claim that overlaps that one.
pub fn is_contesting(db: State, player_id: Str, filed: Claim) -> Bool {
  claim result == (any id: Text {
    db.claims.row(id) is some(it)
      and it.claimant_id == player_id
      and brief.is_open_to_same_part(it, filed)
      and brief.overlaps(it.songs, filed.songs)
  })

  db.claims_on_by(filed.session_id, player_id)
    .any(((_, it)) => it.status is :open and overlaps_claim(it.part, it.songs, filed))
}

pub fn overlaps_others_credit(db: State, filed: Claim) -> Bool {
  claim result == brief.overlaps_others_credit(db, filed)

  if filed.status is not :open { return false }
  by_known_credit = db.credits_on(filed.session_id).any(((_, credit)) => {
    overlaps_claim(credit.part, credit.songs, filed)
      and db.account_for(credit.name) != filed.claimant_id
  })

  by_known_credit or db.accepted_claims_on(filed.session_id).any(((_, other)) => {
    other.claimant_id != filed.claimant_id and overlaps_claim(other.part, other.granted(), filed)
  })
}
