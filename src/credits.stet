// Who is credited on a session, and the archivist's changes to the credits that were already known.
import calls { Edit, Seen }
import server/backend { Staff, Tx, User }
import ../share/parts { Part }
import ../share/sources { Source }
import ../share/tracks { Track }
import ./access
import ./instruments
import ./naming { name_key }
import ./notices
import ./records { Credit, Name, SongIds }
import ./room
import ./room { Played }
import ./sessions { Heading }
import ./songs { check_listed }
import ./state { State }

pub data Entry {
  name: Name,
  part: Part,
  source: Source,
  on_word_of: List<Name> = [],
  songs: SongIds = [],
}

pub data KnownCredit { key id: Text, entry: Entry }

// Whether a credit's player can be asked about claims.
pub type Presence = no_account | has_account | you

// `known` is none for a credit that comes from an accepted claim.
pub data Listed {
  key id: Text,
  name: Text,
  part: Part,
  songs: List<Track>,
  presence: Presence,
  known: KnownCredit?,
}

export query on_session(user: User, db: State, session_id: Text) -> List<Listed> {
  // A claim only puts anyone under a song that it was granted.
  claim if succeeds {
    every listed in result {
      if listed.known is none {
        db.claims.row(listed.id) is some(filed)
          and filed.status is :accepted
          and filed.part == listed.part
          and (every track in listed.songs { filed.granted().has(track.id) })
      }
    }
  }

  room.credited(db, session_id).sorted_by(it => instruments.key(it.part)).map(it => Listed {
    id: it.id,
    name: it.name,
    part: it.part,
    songs: db.tracks(session_id, it.songs),
    presence: presence(user, it.account_id),
    known: it.known.map(credit => shown(user, it.id, credit)),
  })
}

fn presence(user: User, account_id: Text?) -> Presence {
  id = account_id else return :no_account
  if id == user.id { :you } else { :has_account }
}

fn shown(user: User, id: Str, credit: Credit) -> KnownCredit {
  Credit { name, part, source, songs, .. } = credit
  KnownCredit {
    id,
    entry: Entry { name, part, source, on_word_of: access.visible_vouchers(user, credit), songs },
  }
}

pub data OwnCredit { session: Heading, parts: List<Played> }

// The sessions that the player is credited on, oldest first.
export query mine(user: User, db: State) -> List<OwnCredit> {
  var found = List<OwnCredit>()
  for id in room.sessions_of(db, user.id) {
    found.push(OwnCredit { session: Heading(db, id), parts: room.parts_of(db, id, user.id) })
  }

  found.sorted_by(credit => credit.session.date.sort_key())
}

// ## The archivist's changes

export mutation add(_: Staff, edit db: State, edit tx: Tx, session_id: Text, entry: Entry) {
  _ = db.session(session_id)
  part = instruments.trimmed(entry.part)
  instruments.check(part)
  db.credits.insert((session_id, tx.new_id()), checked(db, session_id, Entry { ..entry, part }))
  if db.account_for(entry.name) is some(account_id) {
    notices.announce_questions(edit tx, account_id)
  }
}

export mutation correct(
  staff: Staff,
  edit db: State,
  edit tx: Tx,
  session_id: Text,
  id: Text,
  change: Edit<Entry>,
) -> Entry {
  earlier = current(User.of_staff(staff), db, session_id, id).entry
  var entry = change.over(earlier)
  entry.part = instruments.trimmed(entry.part)

  // An old credit's instrument may stay unnamed, since nobody may know what it was.
  if entry.part != earlier.part { instruments.check(entry.part) }
  db.credits.remove((session_id, id))  // so that it isn't taken for a repeat of itself
  db.credits.insert((session_id, id), checked(db, session_id, entry))

  // A mail after any other correction would hint that whose word the credit rests on had changed.
  if db.account_for(entry.name) is some(account_id) and db.account_for(earlier.name) != account_id {
    notices.announce_questions(edit tx, account_id)
  }

  entry
}

export mutation remove(staff: Staff, edit db: State, session_id: Text, seen: Seen<KnownCredit>) {
  id = seen.value.id
  seen.check_unchanged(current(User.of_staff(staff), db, session_id, id))
  db.credits.remove((session_id, id))
}

fn current(user: User, db: State, session_id: Str, id: Str) -> KnownCredit {
  saved =
    db.credits.get((session_id, id)) else fail calls.not_found("That credit has been removed.")
  shown(user, id, saved)
}

fn checked(db: State, session_id: Str, entry: Entry) -> Credit {
  Entry { name, part, source, on_word_of, songs } = entry
  check_listed(db, session_id, songs)
  if source is :word and on_word_of.is_empty() {
    fail calls.invalid("Say whose word this credit rests on.", field: "on_word_of")
  }

  is_repeat = db.credits_on(session_id)
    .any(((_, it)) => instruments.are_same(it.part, part) and name_key(it.name) == name_key(name))
  if is_repeat {
    fail calls.invalid("They're already credited with that part.", field: "name")
  }

  Credit(name, part, source, on_word_of: on_word_of, songs: songs)
}
