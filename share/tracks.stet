// How songs are shown.

// A song as its session lists it today. Only `id` lasts, so that's all that is saved or sent back.
pub data Track { key id: Text, number: Int, title: Text }

// Titles may repeat, so none is shown without its number. A no-break space keeps that with the
// title's first word.
pub fn Track.label(self) -> Text { "{@number}\u{a0}“{@title.trim()}”" }

// As a line of its session's list.
pub fn Track.heading(self) -> Text { "{@number}.\u{a0}{@title.trim()}" }

pub fn labels(tracks: [Track]) -> Text { tracks.map(track => track.label()).join(", ") }

// The songs of a claim or a credit.
pub fn songs_text(tracks: [Track]) -> Text {
  if tracks.is_empty() { "Songs not known" } else { labels(tracks) }
}

// As in "drums (songs not known)".
pub fn with_songs(subject: Str, tracks: [Track]) -> Text {
  "{subject} ({if tracks.is_empty() { "songs not known" } else { labels(tracks) }})"
}

test "a line can't break between a song's number and its first word" {
  track = Track { id: "", number: 2, title: each("Hold Your Corner", " Hold Your Corner") }
  expect track.label().cut(' ').0 == "2\u{a0}“Hold"
  expect track.heading().cut(' ').0 == "2.\u{a0}Hold"
}
