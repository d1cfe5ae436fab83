// The archivist's changes to a session's songs. Everything else knows a song only by its id, so no
// change here has to touch another table.
import calls { Edit, Seen }
import server/backend { Staff, Tx }
import ./brief
import ./records { Claim, Song, Title }
import ./state { State }

export mutation add(_: Staff, edit db: State, edit tx: Tx, session_id: Text, title: Title) {
  claim identical(db, State { ..old db, sessions: db.sessions })
  claim if succeeds {
    every song in songs_of(old db, session_id) { songs_of(db, session_id).has(song) }
  }

  var session = db.session(session_id)
  session.songs.push(Song { id: tx.new_id(), title })
  db.sessions.put(session_id, session)
}

// This edits any text, since an earlier release may have saved one that's too long for a Title.
export mutation retitle(
  _: Staff,
  edit db: State,
  session_id: Text,
  id: Text,
  change: Edit<Text>,
) -> Text {
  claim identical(db, State { ..old db, sessions: db.sessions })
  claim if succeeds {
    every song in songs_of(old db, session_id) {
      songs_of(db, session_id).has(song)
        or (song.id == id and songs_of(db, session_id).has(Song { id, title: result }))
    }
  }

  var session = db.session(session_id)
  at = place_of(session.songs, id)
  title = change.over(session.songs[at].title)
  if title != session.songs[at].title and Title.of(title) is none {
    fail calls.invalid("Enter a title of up to 120 characters.")
  }

  session.songs[at].title = title
  db.sessions.put(session_id, session)
  title
}

// With no `before`, the song goes to the end.
export mutation move(_: Staff, edit db: State, session_id: Text, id: Text, before: Text?) {
  claim identical(db, State { ..old db, sessions: db.sessions })
  claim if succeeds {
    is_permutation(songs_of(db, session_id), songs_of(old db, session_id))
  }

  var session = db.session(session_id)
  song = session.songs.remove(place_of(session.songs, id))
  to = if before is some(next) { place_of(session.songs, next) } else { session.songs.size }
  session.songs.insert(to, song)
  db.sessions.put(session_id, session)
}

export mutation remove(_: Staff, edit db: State, session_id: Text, seen: Seen<Song>) {
  claim identical(db, State { ..old db, sessions: db.sessions })
  claim if succeeds {
    every song in songs_of(old db, session_id) {
      song.id == seen.value.id or songs_of(db, session_id).has(song)
    }
  }

  var session = db.session(session_id)
  song = session.songs.remove(place_of(session.songs, seen.value.id))
  seen.check_unchanged(song)
  if db.is_song_named(session_id, song.id) {
    fail calls.invalid("A claim or a known credit names this song, so it has to stay.")
  }

  db.sessions.put(session_id, session)
}

// Refuses songs that a new claim or a known credit can't name.
pub fn check_listed(db: State, session_id: Str, chosen: [Text]) {
  if not db.lists_songs(session_id, chosen) {
    fail calls.invalid("One of those songs isn't on this session.", field: "songs")
  }

  check_distinct(chosen)
}

// Refuses songs that a witness can't confirm, or an archivist can't grant, on this claim.
pub fn check_claimed(filed: Claim, chosen: [Text]) {
  claim if succeeds {
    brief.is_choice_of(chosen, filed.songs) and chosen.is_empty() == filed.songs.is_empty()
  }

  if not chosen.all(song => filed.songs.has(song)) {
    fail calls.invalid("One of those songs wasn't claimed.", field: "songs")
  }

  if chosen.is_empty() and not filed.songs.is_empty() {
    fail calls.invalid("Tick at least one song.", field: "songs")
  }

  check_distinct(chosen)
}

fn check_distinct(chosen: [Text]) {
  if Set.of(chosen).size < chosen.size {
    fail calls.invalid("Choose each song once.", field: "songs")
  }
}

fn place_of(songs: [Song], id: Str) -> Int {
  songs.find_where(song => song.id == id) else fail calls.not_found("That song has been removed.")
}

spec fn songs_of(db: State, session_id: Str) -> [Song] {
  db.sessions.row(session_id)?.songs else []
}
