// The catalog of recording sessions, which everyone who is signed in may read.
import calls { Edit, Seen }
import fields
import text_search
import time
import extra/data_table { Query, ServerPage }
import server/backend { Now, Staff, Tx, User }
import ../share/tracks { Track }
import ./records { Note, Session, SessionDate, SessionDetails, Song, Title }
import ./room
import ./state { State }

// What's shown of a session wherever it's mentioned.
pub data Heading { id: Text, title: Text, artist: Text, date: SessionDate }

pub Heading is fields.Fields

pub fn Heading.new(db: State, id: Str) -> Heading {
  SessionDetails { title, artist, date, .. } = db.session(id).details
  Heading { id, title, artist, date }
}

pub data Sheet { key id: Text, details: SessionDetails, songs: List<Track> }

fn sheet_of(db: State, id: Str) -> Sheet {
  Sheet { id, details: db.session(id).details, songs: db.tracks(id, db.song_ids(id)) }
}

export query sheet(_: User, db: State, id: Text) -> Sheet { sheet_of(db, id) }

// ## Searching

pub data Listed {
  key id: Text,
  title: Text,
  artist: Text,
  producer: Text,
  date: SessionDate,
  credit_count: Int,
}

pub Listed is fields.Fields

export query list(_: User, db: State, query: Query) -> ServerPage<Listed> {
  words = query.search_words()
  var found = List<Listed>()
  for row in db.sessions.all() {
    (id, session) = (row.key(), row.value())
    credited = room.credited(db, id).map(player => copy player.name)
    text = searchable_text(session, credited)
    if not words.all(word => text_search.contains(text, word)) { continue }
    SessionDetails { title, artist, producer, date, .. } = session.details
    found.push(Listed { id, title, artist, producer, date, credit_count: credited.size })
  }

  order = query.order("date")
  match order.field {
    "title" => found.sort_by(it => text_search.fold(it.title))
    "producer" => found.sort_by(it => text_search.fold(it.producer))
    "credit_count" => found.sort_by(it => it.credit_count)
    else => found.sort_by(it => it.date.sort_key())
  }

  if order.is_descending { found.reverse() }
  query.page_of(found)
}

// Whatever a musician might remember a session by.
fn searchable_text(session: Session, credited: [Text]) -> Text {
  SessionDetails { title, artist, date, producer, reference, .. } = session.details
  songs = session.songs.map(song => copy song.title).join(" ")
  "{title} {artist} {date.year} {producer} {reference} {songs} {credited.join(" ")}"
}

// ## The archivist's changes

// `songs` has one title on each line.
export mutation add(
  _: Staff,
  edit db: State,
  edit tx: Tx,
  now: Now,
  details: SessionDetails,
  songs: Note = "",
) -> Text {
  check_date(details.date, time.date(now))
  var listed = List<Song>()
  for line in songs.lines() {
    if line.is_blank() { continue }
    title =
      Title.of(line) else fail calls.invalid("Keep each title to 120 characters.", field: "songs")
    listed.push(Song { id: tx.new_id(), title })
  }

  id = tx.new_id()
  db.sessions.insert(id, Session { details, entered_by: tx.user_id, songs: listed })
  id
}

export mutation update(
  _: Staff,
  edit db: State,
  now: Now,
  id: Text,
  change: Edit<SessionDetails>,
) -> SessionDetails {
  var session = db.session(id)
  session.details = change.over(session.details)
  check_date(session.details.date, time.date(now))
  db.sessions.put(id, session)
  session.details
}

export mutation remove(_: Staff, edit db: State, seen: Seen<Sheet>) {
  id = seen.value.id
  seen.check_unchanged(sheet_of(db, id))
  if db.claims.count_by(it => it.session, id) > 0 {
    fail calls.invalid(
      "Someone has made a claim on this session, so it has to stay in the archive."
    )
  }

  for key in db.credits.all().under(id).keys() { db.credits.remove(key) }
  prove every key: (Text, Text) { key.0 != id or db.credits.row(key) is none }
  prove every claim_id: Text { db.claims.row(claim_id)?.session_id != id }
  db.sessions.remove(id)
}

fn check_date(date: SessionDate, today: time.Date) {
  first_day =
    date.first_day() else fail calls.invalid("There's no such date. Check the month and the day.")

  if first_day > today { fail calls.invalid("That date hasn't come yet.") }
}
