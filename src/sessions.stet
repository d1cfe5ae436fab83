// The catalog of recording sessions, which everyone who is signed in may read.
import calls
import time
import server/backend { Now, Staff, Tx, User }
import ./records { Session, SessionDate, SessionDetails }
import ./state { State }

pub data Listed { key id: Text, title: Text, artist: Text, date: SessionDate }

export query list(_: User, db: State) -> List<Listed> {
  db.sessions.all().map(row => {
    session = row.value().details
    Listed { id: row.key(), title: session.title, artist: session.artist, date: session.date }
  })
}

export mutation add(
  _: Staff,
  edit db: State,
  edit tx: Tx,
  now: Now,
  details: SessionDetails,
) -> Text {
  check_date(details.date, time.date(now))
  id = tx.new_id()
  db.sessions.insert(id, Session { details, entered_by: tx.user_id })
  id
}

fn check_date(date: SessionDate, today: time.Date) {
  first_day =
    date.first_day() else fail calls.invalid("There's no such date. Check the month and the day.")

  if first_day > today { fail calls.invalid("That date hasn't come yet.") }
}
