import calls { Edit, ExportCall }
import extra/data_table { Query }
import server/access_test { Customer }
import server/scenarios { anonymous, wait }
import server/two_worlds
import ../share/parts { Part }
import ./account { joined, signed_in }
import ./claims
import ./credits { Entry }
import ./decisions
import ./main { play }
import ./people { invited }
import ./records { Name }
import ./reminders
import ./sessions
import ./songs
import ./studio { answering, confirm, open_studio, three_songs }

// This fails if a player can see or change what's another's, or use what's only for archivists. It
// finds each export by itself.
test "each route keeps users apart" with scenarios {
  set_time_limit(5m)
  access_test.run(play, set_up_users, [
    :shared("/_calls/account/join"),
    :shared("/_calls/reset/*"),
    :shared_input("POST /_calls/claims/make", "session_id"),
    :shared("/_calls/credits/on_session"),
    :shared("/_calls/sessions/list"),
    :shared("/_calls/sessions/sheet"),
  ])
}

// The test above lets a `:shared` route send anything. This one plays a scene twice, changing only
// a secret, and fails if any route then sends an outsider something different.
test "only archivists can tell what a player's email address is" with scenarios {
  set_time_limit(5m)
  two_worlds.run(play, worlds => {
    (archivist, (bo, _)) = (signed_in("archivist"), invited("bo"))
    _ = worlds.secretly_either(
      owner: archivist,
      outsiders: [bo, anonymous()],
      () => archivist.post_call(Server.people.invite("Ann", "ann@example.com", :player)),
      () => archivist.post_call(Server.people.invite("Ann", "amy@example.com", :player)),
    )
  })
}

// The claimant and the witness are told that the claim was accepted, and nothing of the reasons.
test "only archivists can tell what other evidence a claim was accepted on" with scenarios {
  set_time_limit(5m)
  two_worlds.run(play, worlds => {
    (studio, delroy) = (open_studio(), joined("delroy"))
    (winston, id) = (studio.player("winston", :drums), studio.claim_by(delroy, :bass))
    confirm(winston, id)
    (archivist, seen) = (copy studio.archivist, studio.grounds(id))
    _ = worlds.secretly_either(
      owner: archivist,
      outsiders: [delroy, winston],
      () => archivist.post_call(Server.decisions.accept(id, seen, "", "Winston swore to it.")),
      () => archivist.post_call(Server.decisions.accept(id, seen, "", "There's a photograph.")),
    )
  })
}

// Gladys's confirmation counts for Delroy in one world and not in the other.
test "only archivists can tell whose word a claim was accepted on" with scenarios {
  set_time_limit(5m)
  two_worlds.run(play, worlds => {
    (studio, gladys, delroy) = (open_studio(), joined("gladys"), joined("delroy"))
    (winston, hers) = (studio.player("winston", :drums), studio.claim_by(gladys, :piano))
    (archivist, seen) = (copy studio.archivist, studio.grounds(hers))
    _ = worlds.secretly_either(
      owner: archivist,
      outsiders: [copy gladys, copy delroy, copy winston],
      () => archivist.post_call(Server.decisions.accept(hers, seen, "", "He rang.", ["delroy"])),
      () => archivist.post_call(Server.decisions.accept(hers, seen, "", "He rang.", [])),
    )

    for id in [studio.claim_by(delroy, :bass), studio.claim_by(joined("errol"), :organ)] {
      confirm(winston, id)
      confirm(gladys, id)
    }

    _ = gladys.send(Server.sessions.list(Query { search: "delroy" }))
  })
}

// The catalog is `:shared`, so the first test would let it count or list a session's claims.
test "a player from another session can't tell that a claim was made, or how it ended"
    with scenarios {
  set_time_limit(5m)
  two_worlds.run(play, worlds => {
    (studio, delroy) = (open_studio(), joined("delroy"))
    (winston, gladys) =
      (studio.player("winston", :drums), open_studio("Rain").player("gladys", :piano))
    _ = worlds.secretly(owner: delroy, outsiders: [gladys, anonymous()], () => {
      delroy.send(Server.claims.withdraw(studio.claim_by(delroy, :organ)))
      studio.decline(studio.claim_by(delroy, :banjo))
      confirm(winston, studio.claim_by(delroy, :flute))
      delroy.post_call(Server.claims.make(studio.session_id, Part(:bass), "I was there."))
    })
  })
}

// Cedric's confirmation counts in one world and not in the other, and neither he nor the claimant
// may learn which.
test "only archivists can tell whose word a credit rests on, or whether a confirmation counts"
    with scenarios {
  set_time_limit(5m)
  two_worlds.run(play, worlds => {
    (studio, delroy, cedric) = (open_studio(), joined("delroy"), joined("cedric"))
    archivist = copy studio.archivist
    _ = worlds.secretly_either(
      owner: archivist,
      outsiders: [copy delroy, copy cedric],
      () => archivist.post_call(crediting_cedric(studio.session_id, ["delroy"])),
      () => archivist.post_call(crediting_cedric(studio.session_id, ["Old Joe", "Hortense"])),
    )

    studio.match_name("cedric", "cedric")
    confirm(cedric, studio.claim_by(delroy, :bass))
    for search in ["delroy", "joe"] { _ = delroy.send(Server.sessions.list(Query { search })) }
  })
}

fn crediting_cedric(session_id: Str, on_word_of: List<Name>) -> ExportCall<()> {
  Server.credits.add(session_id, Entry {
    name: "cedric",
    part: Part(:trumpet),
    source: :word,
    on_word_of,
  })
}

// Everything is for archivists, unless it's listed after `except`. So a new export that forgets to
// take `Staff` fails the test. Before you list one that reads the archive, add it to secrecy.stet.
const not_for_players = """
  /_calls/* except /_calls/session /_calls/sign_out /_calls/reset/send_link /_calls/reset/set_password
  /_calls/account/join /_calls/account/sign_in /_calls/account/change_password /_calls/account/me
  /_calls/claims/mine /_calls/claims/make /_calls/claims/withdraw /_calls/reminders/send
  /_calls/statements/questions /_calls/statements/answer
  /_calls/credits/mine /_calls/credits/on_session /_calls/sessions/list /_calls/sessions/sheet
  """

const only_for_archivists: List<Text> = [
  "/_calls/credits/add", "/_calls/credits/correct", "/_calls/credits/remove",
  "/_calls/decisions/*", "/_calls/desk/*", "/_calls/musicians/*", "/_calls/people/*",
  "/_calls/review/*", "/_calls/sessions/add", "/_calls/sessions/remove", "/_calls/sessions/update",
  "/_calls/songs/*",
]

// This is called for each of two claimants, on one server. Each has a session and a witness.
fn set_up_users(name: Str) -> Customer {
  (studio, player, signed_out) =
    (open_studio(songs: three_songs), joined(name), joined("old-{name}"))
  expect signed_out.post("/_calls/sign_out", "").status() == 204
  (leaver, leaver_id) = invited("left-{name}", :archivist)
  studio.archivist.send(Server.people.set_role(invited("clerk-{name}").1, :archivist))
  witness = studio.player("drummer-{name}", :drums, on_word_of: ["Old Joe"])
  id = player.send(Server.claims.make(studio.session_id, Part(:bass), "{name} was there"))
  _ = witness.send(answering(id, :confirm, "I saw {name}"))
  studio.accept(studio.claim_by(player, :organ), other_evidence: "They rang.", on_word_of: [
    "Old Joe", "Hortense",
  ])
  _ = studio.claim_by(witness, :percussion)
  studio.confirm_songs(witness, studio.claim_by(player, :banjo, songs: [1, 2]), [1])
  song_ids = studio.song_ids([1, 2])
  studio.archivist.send(Server.songs.move(studio.session_id, song_ids[1], song_ids[0]))
  _ = studio.archivist.send(
    Server.songs.retitle(studio.session_id, song_ids[0], Edit<Text>.of("Last Bus", "Last Bus"))
  )
  known = player.send(Server.credits.on_session(studio.session_id))[0].known else never
  entry = Entry { ..known.entry, on_word_of: ["Old Joe"] }
  _ = studio.archivist.send(
    Server.credits.correct(studio.session_id, known.id, Edit.of(entry, entry))
  )
  cello = Entry {
    name: "cellist-{name}",
    part: Part { instrument: :other, name: "Cello" },
    source: :sleeve,
  }

  studio.archivist.send(Server.credits.add(studio.session_id, cello))
  wait(169h)
  _ = player.send(Server.reminders.send(id))
  Customer {
    people: [copy player, witness],
    staff: [copy studio.archivist],
    staff_only: only_for_archivists,
    refused: [(signed_out, "/_calls/account/me"), (player, not_for_players)],
    leavers: [(leaver, studio.archivist.new_call(Server.people.set_disabled(leaver_id, true)))],
  }
}
