// Which open claims are rivals, and over which songs. `open` has the open claims to the same part.
import ./overlap { overlaps }
import ./records { Claim, SongIds }
import ./state { State }

pub fn has_rival(filed: Claim, open: [(Text, Claim)]) -> Bool {
  filed.status is :open
    and open.any(
      ((_, other)) => overlaps(other.songs, filed.songs) and other.claimant_id != filed.claimant_id
    )
}

// If one of two rivals doesn't know their songs, they contest all that the other names.
pub fn contested_songs(db: State, filed: Claim, open: [(Text, Claim)]) -> SongIds {
  if filed.status is not :open { return [] }
  is_unknown = filed.songs.is_empty()
  candidates = if is_unknown { db.song_ids(filed.session_id) } else { copy filed.songs }
  candidates.filter(song => open.any(((_, other)) => {
    (other.songs.has(song) or (other.songs.is_empty() and not is_unknown))
      and other.claimant_id != filed.claimant_id
  }))
}
