// These tests break each rule in `State.rules` on purpose. The mutations never do, so nothing else
// would notice if a rule were weakened or removed.
import ./records { SessionDate, SessionDetails }

fn session_titled(title: Str) -> Session {
  Session {
    details: SessionDetails { title, date: SessionDate { year: 1968 } },
    entered_by: "marcia",
  }
}

fn sample_state() -> State {
  var sample = State {}
  sample.sessions.insert("bus", session_titled("Last Bus"))
  sample
}

// Returns whether the rules let this person make this edit. Only Marcia is an archivist.
fn is_allowed(user_id: Str, make_edit: fn(edit State)) -> Bool {
  role = if user_id == "marcia" { Role.archivist } else { Role.player }
  before = sample_state()
  var after = copy before, tx = saved_state.fake_tx(user_id, Moment.epoch(), role.rank())
  make_edit(edit after)
  saved_state.run_rules(before, after, edit tx)
  tx.broken_rule is none
}

test "only an archivist can set someone else's name" {
  expect is_allowed(each("ann", "marcia"), db => db.names.put("ann", "Ann"))
  expect not is_allowed("bo", db => db.names.put("ann", "Ann"))
}

test "only an archivist changes sessions, credits and matches" {
  (who, id) = (each("ann", "marcia"), each("bus", "new"))
  expect is_allowed(who, db => db.sessions.put(id, session_titled("Rain"))) == (who == "marcia")
  expect is_allowed(who, db => db.sessions.remove("bus")) == (who == "marcia")

  credit = Credit { name: "Ann", part: :bass, source: :sleeve }
  expect is_allowed(who, db => db.credits.put(("bus", "new"), credit)) == (who == "marcia")
  expect is_allowed(who, db => db.matches.put("ann", "ann")) == (who == "marcia")
}
