import calls { Seen }
import test_tabs { css }
import server/scenarios { anonymous, becomes_true, wait }
import server/two_worlds
import ../share/parts { Instrument }
import ./account { joined }
import ./claims
import ./credits
import ./main { play }
import ./reminders
import ./studio { answering, confirm, open_studio, three_songs }

with scenarios

test "a witness is shown a claim, disputes it, and changes their mind" with test_tabs {
  play(() => {
    studio = open_studio()
    studio.credit("Old Joe", :bass)
    tab = studio.player("winston", :drums).open_tab("/")
    expect tab.is_visible("Nobody is waiting on you.")
    _ = studio.claim_by(joined("delroy"), :bass)
    expect becomes_true(15s, () => tab.is_visible("delroy claims bass"))
    expect tab.texts(css(".context")) == [
      "You're credited here on drums (songs not known). Already credited with this part: Old Joe (songs not known).",
    ]

    tab.click("Dispute")
    tab.click("Send my answer")
    expect tab.is_visible("Tell the archivist what you remember differently.")
    tab.type("What do you remember differently?", "That was Joe.")
    tab.click("Send my answer")
    expect tab.texts(css("[role=tab]")) == ["To answer (0)", "Answered (1)"]

    tab.click("Answered (1)")
    expect tab.is_visible("You disputed this") and tab.is_visible("That was Joe.")
    tab.click("Change my answer")
    tab.click("Pass")
    tab.click("Send my answer")
    expect tab.texts(css(".own-answer .status")) == ["You passed on this"]
  })
}

test "a witness who loses their credit still sees their answer, which no longer counts"
    with test_tabs {
  play(() => {
    studio = open_studio()
    winston = studio.player("winston", :drums)
    confirm(winston, studio.claim_by(joined("delroy"), :bass))
    known = studio.archivist.send(Server.credits.on_session(studio.session_id))[0].known else never
    studio.archivist.send(Server.credits.remove(studio.session_id, Seen.of(known)))

    tab = winston.open_tab("/")
    tab.click("Answered (1)")
    expect tab.is_visible("You confirmed this") and not tab.is_visible("Change my answer")
    expect tab.texts(css(".context")) == ["You're no longer credited on this session."]

    desk = studio.archivist.open_tab(studio.review_address(:bass))
    expect desk.texts(css(".weight")) == ["Confirms, but isn't counted"]
    expect desk.texts(css(".caution")) == ["They're no longer credited on this session."]
  })
}

test "a busy witness gets the oldest ten claims first, and can ask for more" with test_tabs {
  play(() => {
    (studio, delroy) = (open_studio(), joined("delroy"))
    for part in Instrument.all[..11] { _ = studio.claim_by(delroy, part) }
    tab = studio.player("winston", :flute).open_tab("/")
    expect tab.is_visible("To answer (11)") and tab.count(css(".question")) == 10
    expect tab.texts(css(".question h3"))[0] == "delroy claims drums"
    tab.click("Show more claims")
    expect tab.count(css(".question")) == 11 and not tab.is_visible("Show more claims")
  })
}

test "nobody answers their own claim, under any of their names" {
  play(() => {
    studio = open_studio()
    delroy = studio.player("delroy", :piano)
    studio.credit("Fingers", :melodica)
    studio.match_name("Fingers", "delroy")
    id = studio.claim_by(delroy, :organ)
    expect delroy.send(Server.statements.questions()).is_empty()
    for verdict in Verdict.all {
      expect delroy.send(answering(id, verdict, "It's true.")) fails e
        and e.message == "You can't answer your own claim."
    }
  })
}

test "only players who are credited on that session are asked, or may answer" {
  play(() => {
    (studio, elsewhere) = (open_studio(), open_studio("Rain"))
    studio.credit("mal", :drums)  // Mal has joined under this name, but hasn't been matched.
    id = studio.claim_by(joined("delroy"), :bass)
    for outsider in [joined("mal"), elsewhere.player("gladys", :piano), copy studio.archivist] {
      expect outsider.send(Server.statements.questions()).is_empty()
      expect confirm(outsider, id) fails e and e.kind is :not_found
    }
  })
}

test "an answer that arrives after the claim was withdrawn is refused, with the reason"
    with test_tabs {
  play(() => {
    (studio, delroy) = (open_studio(), joined("delroy"))
    id = studio.claim_by(delroy, :bass)
    tab = studio.player("winston", :drums).open_tab("/")
    tab.click("Confirm")
    tab.set_network(:late_request(2s))
    tab.click("Send my answer")
    delroy.send(Server.claims.withdraw(id))
    expect becomes_true(15s, () => tab.has_text(css("body"), "This claim has been withdrawn"))
  })
}

test "an answer from a second device doesn't silently replace the first" {
  play(() => {
    studio = open_studio()
    (winston, id) = (studio.player("winston", :drums), studio.claim_by(joined("delroy"), :bass))
    confirm(winston, id)
    expect winston.send(answering(id, :pass)) fails e and e.code == "changed_elsewhere"
  })
}

// The scene is played with Winston's statement and without it, and each outsider then tries every
// export. Gladys's confirmation is there so that his would make the claim ready.
test "no other player can tell that a statement exists, not even the claimant" {
  set_time_limit(5m)
  verdict = each(Verdict.confirm, Verdict.dispute)
  two_worlds.run(play, worlds => {
    (studio, delroy) = (open_studio(), joined("delroy"))
    (winston, gladys) = (studio.player("winston", :drums), studio.player("gladys", :piano))
    id = studio.claim_by(delroy, :bass)
    confirm(gladys, id)
    _ = worlds.secretly(
      owner: winston,
      outsiders: [copy delroy, copy gladys, joined("mal"), anonymous()],
      () => winston.post_call(answering(id, verdict, "He came late.")),
    )

    _ = studio.claim_by(delroy, :organ)
  })
}

// A closed claim is shown differently, and an accepted one becomes a credit that rests on those who
// confirmed it. Gladys answers four claims, so that she's still shown them. On the other four,
// Winston's is the only statement, so that hers can't hide a sign that someone has answered.
test "nor once its claim has been withdrawn, declined, accepted or reopened" {
  set_time_limit(5m)
  two_worlds.run(play, worlds => {
    (studio, delroy) = (open_studio(), joined("delroy"))
    (winston, gladys) = (studio.player("winston", :drums), studio.player("gladys", :piano))
    ids = Instrument.all[..8].map(part => studio.claim_by(delroy, part))
    for id in ids[..4] { confirm(gladys, id) }
    _ = worlds.secretly(owner: winston, outsiders: [copy delroy, copy gladys], () => {
      for id in ids[1..] { confirm(winston, id) }
      winston.post_call(answering(ids[0], :dispute, "He came late."))
    })

    for at in [0, 4] {
      delroy.send(Server.claims.withdraw(ids[at]))
      studio.decline(ids[at + 1])
      studio.accept(ids[at + 2], other_evidence: "A photograph.")
      studio.decline(ids[at + 3])
      studio.reopen(ids[at + 3])
    }
  })
}

// Song 1 is supported in one world, and no song is in the other.
test "no other player can tell which songs a witness confirmed" {
  set_time_limit(5m)
  two_worlds.run(play, worlds => {
    (studio, delroy) = (open_studio(songs: three_songs), joined("delroy"))
    (winston, gladys) =
      (studio.player("winston", :drums), studio.player("gladys", :piano, songs: [1]))
    id = studio.claim_by(delroy, :bass, songs: [1, 2])
    studio.confirm_songs(winston, id, [1])
    (first, second) = (studio.song_ids([1]), studio.song_ids([2]))
    _ = worlds.secretly_either(
      owner: gladys,
      outsiders: [copy delroy, copy winston],
      () => gladys.post_call(answering(id, :confirm, songs: first)),
      () => gladys.post_call(answering(id, :confirm, songs: second)),
    )

    _ = studio.claim_by(delroy, :bass, songs: [3])
  })
}

// Winston is the last to answer the first two claims, and the first to answer the other two.
test "nor can they tell from a reminder who has answered" {
  set_time_limit(5m)
  two_worlds.run(play, worlds => {
    (studio, delroy) = (open_studio(), joined("delroy"))
    (winston, gladys) = (studio.player("winston", :drums), studio.player("gladys", :piano))
    ids = Instrument.all[..4].map(part => studio.claim_by(delroy, part))
    for id in ids[..2] { confirm(gladys, id) }
    wait(169h)
    _ = worlds.secretly(owner: winston, outsiders: [copy delroy, copy gladys], () => {
      for id in ids[1..] { confirm(winston, id) }
      winston.post_call(answering(ids[0], :pass))
    })

    for at, id in ids {
      sender = if at % 2 == 0 { copy delroy } else { copy studio.archivist }
      _ = sender.send(Server.reminders.send(id))
    }
  })
}
