// When two claims or credits to one part are in each other's way. An empty list means that the
// songs aren't known.
import ./brief

pub fn overlaps(songs: [Text], others: [Text]) -> Bool {
  claim result == brief.overlaps(songs, others)

  songs.is_empty() or others.is_empty() or share_song(songs, others)
}

// A credit whose songs aren't known doesn't bar a claim that names some, since that's how its
// player can fill them in.
pub fn credit_bars(credited: [Text], claimed: [Text]) -> Bool {
  claim result == brief.credit_bars(credited, claimed)

  claimed.is_empty() or share_song(credited, claimed)
}

fn share_song(songs: [Text], others: [Text]) -> Bool { songs.any(song => others.has(song)) }

expect overlaps(["a", "b"], ["c", "b"]) and not overlaps(["a"], ["b", "c"])
expect overlaps([], ["a"]) and overlaps(["a"], []) and overlaps([], [])
expect credit_bars(["a"], []) and credit_bars([], []) and not credit_bars([], ["a"])
