import server/access_test { Customer }
import server/scenarios { anonymous }
import server/two_worlds
import ./account { joined, signed_in }
import ./main { play }
import ./people { invited }
import ./studio { answering, open_studio }
import ./claims

// This fails if a player can see or change what's another's, or use what's only for archivists. It
// finds each export by itself.
test "each route keeps users apart" with scenarios {
  set_time_limit(5m)
  access_test.run(play, set_up_users, [
    :shared("/_calls/account/join"),
    :shared("/_calls/reset/*"),
    :shared_input("POST /_calls/claims/make", "session_id"),
    :shared("/_calls/credits/on_session"),
    :shared("/_calls/sessions/list"),
    :shared("/_calls/sessions/sheet"),
  ])
}

// The test above lets a `:shared` route send anything. This one plays a scene twice, changing only
// a secret, and fails if any route then sends an outsider something different.
test "only archivists can tell what a player's email address is" with scenarios {
  set_time_limit(5m)
  two_worlds.run(play, worlds => {
    (archivist, (bo, _)) = (signed_in("archivist"), invited("bo"))
    _ = worlds.secretly_either(
      owner: archivist,
      outsiders: [bo, anonymous()],
      () => archivist.post_call(Server.people.invite("Ann", "ann@example.com", :player)),
      () => archivist.post_call(Server.people.invite("Ann", "amy@example.com", :player)),
    )
  })
}

// This is called for each of two users, on one server. If the test can't make an export work, it
// prints a line to add here, and a release waits for that.
fn set_up_users(name: Str) -> Customer {
  studio = open_studio()
  (player, signed_out, archivist) = (joined(name), joined("old-{name}"), copy studio.archivist)
  expect signed_out.post("/_calls/sign_out", "").status() == 204
  (leaver, leaver_id) = invited("left-{name}", :archivist)
  _ = player.send(Server.claims.make(studio.session_id, :bass, "{name} was there"))
  witness = studio.player("drummer-{name}", :drums, on_word_of: ["Old Joe"])
  _ = witness.send(answering(studio.claim_by(player, :organ), :confirm, "I saw {name}"))
  Customer {
    people: [player, witness],
    staff: [copy archivist],
    staff_only: [
      "/_calls/credits/add", "/_calls/credits/correct", "/_calls/credits/remove",
      "/_calls/decisions/*", "/_calls/desk/*", "/_calls/musicians/*", "/_calls/people/*",
      "/_calls/review/*",
      "/_calls/sessions/add",
      "/_calls/sessions/update",
      "/_calls/sessions/remove",
    ],
    refused: [(signed_out, "/_calls/account/me")],
    leavers: [(leaver, archivist.new_call(Server.people.set_disabled(leaver_id, true)))],
  }
}
