// When two claims or credits are in each other's way, and which of a player's own keep them from
// claiming. rivals.stet has other people's. An empty list means that the songs aren't known.
import ../share/parts { Part }
import ./brief
import ./instruments
import ./records { Claim }
import ./state { State }

// Whether a claim or a credit on that claim's session is to the same part, on overlapping songs.
pub fn overlaps_claim(part: Part, songs: [Text], filed: Claim) -> Bool {
  claim result == (brief.is_same_part(part, filed.part) and brief.overlaps(songs, filed.songs))

  instruments.are_same(part, filed.part) and overlaps(songs, filed.songs)
}

// For two whose parts are known to be the same.
pub fn overlaps(songs: [Text], others: [Text]) -> Bool {
  claim result == brief.overlaps(songs, others)

  songs.is_empty() or others.is_empty() or share_song(songs, others)
}

fn share_song(songs: [Text], others: [Text]) -> Bool { songs.any(song => others.has(song)) }

expect overlaps(["a", "b"], ["c", "b"]) and not overlaps(["a"], ["b", "c"])
expect overlaps([], ["a"]) and overlaps(["a"], []) and overlaps([], [])

// ## What bars a claim

// Its claimant's claims that keep this one from being made or reopened. It may be among them.
pub fn claims_barring(db: State, filed: Claim) -> List<(Text, Claim)> {
  claim every (id, other) in result {
    identical(db.claims.row(id), some(other)) and brief.bars(other, filed)
  }

  claim every id: Text {
    if db.claims.row(id) is some(other) and brief.bars(other, filed) {
      any row in result { row.0 == id }
    }
  }

  db.claims_on_by(filed.session_id, filed.claimant_id).filter(((_, other)) => match other.status {
    :open => overlaps_claim(other.part, other.songs, filed)
    :accepted => credit_bars_claim(other.part, other.granted(), filed)
    :withdrawn | :declined => false
  })
}

pub fn is_barred_by_known_credit(db: State, filed: Claim) -> Bool {
  claim result == brief.is_barred_by_known_credit(db, filed)

  db.credits_on(filed.session_id).any(((_, credit)) => {
    db.account_for(credit.name) == filed.claimant_id
      and credit_bars_claim(credit.part, credit.songs, filed)
  })
}

fn credit_bars_claim(part: Part, songs: [Text], filed: Claim) -> Bool {
  instruments.are_same(part, filed.part) and credit_bars(songs, filed.songs)
}

// A credit whose songs aren't known doesn't bar a claim that names some, since that's how its
// player can fill them in.
fn credit_bars(credited: [Text], claimed: [Text]) -> Bool {
  claim result == brief.credit_bars(credited, claimed)

  claimed.is_empty() or share_song(credited, claimed)
}

expect credit_bars(["a"], []) and credit_bars([], []) and not credit_bars([], ["a"])
