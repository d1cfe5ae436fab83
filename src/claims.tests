import calls { Seen }
import tasks
import test_tabs { BrowserTab, css }
import server/scenarios { checkpoint, kill, start, wait }
import ../share/parts { Instrument }
import ./account { joined }
import ./main { play }
import ./notices { last_mail }
import ./sessions
import ./studio { open_studio, three_songs }

with scenarios

test "a musician claims a part, sees who is asked, and withdraws" with test_tabs {
  play(() => {
    studio = open_studio()
    (_, delroy) = (studio.player("winston", :drums), studio.player("delroy", :piano))
    studio.credit("winston", :percussion)
    studio.credit("No Account", :trumpet)
    tab = delroy.open_tab(studio.address())
    tab.click("I played on this session")
    tab.type("What did you play?", "Piano")
    tab.type("What do you remember of the day?", "It rained.")
    tab.click("Send my claim")
    expect tab.is_visible("You're already credited with that on this session.")
    tab.type("What did you play?", "Organ")
    tab.click("Send my claim")
    expect tab.texts(css(".own-claim blockquote")) == ["It rained."]
    expect tab.is_visible("We're asking winston. Their answers go only to the archivist.")

    tab.click("My claims")
    expect tab.texts(css(".own-claim h3")) == ["Organ"]
    tab.click("Withdraw Organ on Last Bus")
    tab.click("Withdraw claim")
    expect tab.texts(css(".own-claim .badge")) == ["Withdrawn"]
  })
}

test "a claim is made once, even if the reply is lost and the server restarts" with test_tabs {
  play(() => {
    (studio, delroy) = (open_studio(), joined("delroy"))
    tab = delroy.open_tab(studio.address())
    tab.click("I played on this session")
    tab.type("What did you play?", "Bass")
    tab.set_network(:lost_reply(1))
    tab.click("Send my claim")
    kill()
    start([])
    wait(45s)
    expect tab.texts(css(".own-claim h3")) == ["Bass"] and not tab.is_visible("Send my claim")
  })
}

test "of three claims to one part that a player sends at once, one is kept" {
  play(() => {
    (studio, delroy) = (open_studio(), joined("delroy"))
    claiming = Server.claims.make(studio.session_id, Part(:bass), "")
    replies = tasks.map_index(3, _ => delroy.post_call(claiming))
    expect replies.count(reply => reply.status() == 200) == 1
    expect delroy.send(Server.claims.mine()).size == 1
  })
}

test "a player can claim every part twice over, and is then told to speak to the archivist" {
  play(() => {
    (studio, delroy) = (open_studio(), joined("delroy"))
    for instrument in Instrument.all[..] + Instrument.all {
      name = if instrument is :other { "Cello" } else { "" }
      delroy.send(Server.claims.withdraw(studio.claim_by(delroy, instrument, called: name)))
    }

    expect studio.claim_by(delroy, :bass) fails e and e.message.ends_with("Speak to the archivist.")
    expect studio.claim_by(joined("errol"), :bass) succeeds
    expect open_studio("Rain").claim_by(delroy, :bass) succeeds
  })
}

test "only its claimant can withdraw a claim, and an archivist can't make one" {
  play(() => {
    (studio, delroy, mal) = (open_studio(), joined("delroy"), joined("mal"))
    withdrawing = Server.claims.withdraw(studio.claim_by(delroy, :bass))
    expect mal.send(withdrawing) fails e and e.kind is :not_found
    expect studio.archivist.send(withdrawing) fails e and e.kind is :not_found
    expect studio.claim_by(studio.archivist, :bass) fails e and e.kind is :forbidden
    expect mal.send(Server.claims.mine()).is_empty()
  })
}

test "a session that has had a claim can't be deleted" {
  play(() => {
    (studio, delroy) = (open_studio(), joined("delroy"))
    sheet = studio.archivist.send(Server.sessions.sheet(studio.session_id))
    delroy.send(Server.claims.withdraw(studio.claim_by(delroy, :bass)))
    expect studio.archivist.send(Server.sessions.remove(Seen.of(sheet))) fails e
      and e.message.contains("has to stay in the archive")
  })
}

test "a session's sheet shows each person only that session's claims" with test_tabs {
  play(() => {
    (bus, rain, delroy) = (open_studio(), open_studio("Rain"), joined("delroy"))
    winston = bus.player("winston", :drums)
    rain.credit("winston", :drums)
    _ = (bus.claim_by(delroy, :bass), rain.claim_by(delroy, :organ))

    expect delroy.open_tab("/claims").texts(css(".own-claim h3")) == ["Organ", "Bass"]
    expect delroy.open_tab(bus.address()).texts(css(".own-claim h3")) == ["Bass"]
    expect winston.open_tab(bus.address()).texts(css(".question h3")) == ["delroy claims bass"]
    expect bus.archivist.open_tab(bus.address()).texts(css(".claims .part")) == ["Bass"]
  })
}

fn claim_another(tab: BrowserTab, name: Str) {
  if not tab.is_visible("Send my claim") { tab.click("I played on this session") }
  tab.type("What did you play?", "Another instrument")
  tab.type("Which instrument?", name)
  tab.click("Send my claim")
}

test "claims to other instruments are rivals only if they name the same one" with test_tabs {
  play(() => {
    studio = open_studio()
    winston = studio.player("winston", :drums)
    [delroy, errol, gladys] =
      ["delroy", "errol", "gladys"].map(name => joined(name).open_tab(studio.address())) else never
    claim_another(delroy, "Vibraphone")
    claim_another(errol, "Steel pan")
    desk = studio.archivist.open_tab("/desk?tray=rivals")
    expect desk.is_visible("Rivals (0)")

    claim_another(delroy, "Cello")
    claim_another(delroy, "VIBRAPHONE")
    expect delroy.is_visible("You already have an open claim to that part.")
    expect delroy.texts(css(".own-claim h3")) == ["Cello", "Vibraphone"]
    claim_another(gladys, " vibraphone ")
    expect winston.open_tab("/").texts(css(".question h3")) == [
      "delroy claims Vibraphone",
      "errol claims Steel pan",
      "delroy claims Cello",
      "gladys claims vibraphone",
    ]

    desk.reload()
    expect desk.count(css(".contest")) == 1
    expect desk.texts(css(".contest .eyebrow")) == ["Vibraphone", "vibraphone"]
    desk.click("Compare the statements")
    expect desk.texts(css("h1")) == ["Vibraphone on Last Bus"]
    expect desk.texts(css(".current h2")) == ["delroy", "gladys"]

    desk.visit(studio.address())
    expect desk.texts(css(".claims .part")) == ["Cello", "Steel pan", "Vibraphone", "vibraphone"]
    since = checkpoint()
    desk.click("errol")
    desk.click("Accept errol's claim")
    desk.type("What other evidence do you have?", "A photograph.")
    desk.click("Add the credit")
    wait(1m)
    errol.reload()
    expect errol.texts(css(".credits .part")) == ["Drums", "Steel pan"]
    expect last_mail(since, "errol").contains("accepted your claim to Steel pan on")
  })
}

test "another instrument needs a name of up to 40 characters that isn't in the list"
    with test_tabs {
  play(() => {
    (studio, delroy) = (open_studio(), joined("delroy"))
    tab = delroy.open_tab(studio.address())
    for (name, why) in [
      (Text(""), "Say which instrument it was."),
      ("...", "Say which instrument it was."),
      ("bass", "That's in the list of instruments, so choose it there."),
      ("é".repeat(41), "Keep this to 40 characters."),
    ] {
      claim_another(tab, name)
      expect tab.texts(css(".field-error")) == [why]
    }

    // A name that was typed doesn't stay with an instrument from the list.
    tab.type("What did you play?", "Bass")
    tab.click("Send my claim")
    claim_another(tab, "é".repeat(40))
    expect tab.texts(css(".own-claim h3")) == ["é".repeat(40), "Bass"]
    expect studio.claim_by(delroy, :organ, called: "Hammond") fails e and e.kind is :invalid
  })
}

test "a review's address can carry any instrument's name" with test_tabs {
  play(() => {
    studio = open_studio()
    _ = studio.claim_by(joined("delroy"), :other, called: "Pan & 1/2 #3? 100%+é")
    tab = studio.archivist.open_tab(studio.address())
    tab.click("delroy")
    tab.reload()
    expect tab.texts(css("h1")) == ["Pan & 1/2 #3? 100%+é on Last Bus"]
    expect tab.texts(css(".current h2")) == ["delroy"]
  })
}

test "a claim names its songs or says that they aren't known, and is shown with them"
    with test_tabs {
  play(() => {
    studio = open_studio(songs: three_songs)
    (winston, tab) =
      (studio.player("winston", :drums, songs: [2]), joined("delroy").open_tab(studio.address()))
    tab.click("I played on this session")
    tab.type("What did you play?", "Bass")
    tab.click("Send my claim")
    expect tab.texts(css(".form-error")) == ["Tick the songs, or “Songs not known”."]
    for box in ["3\u{a0}“Papine Version”", "1\u{a0}“Last Bus”", "Send my claim"] { tab.click(box) }
    tab.click("I played on this session")
    tab.type("What did you play?", "Organ")
    for box in ["1\u{a0}“Last Bus”", "Songs not known", "Send my claim"] { tab.click(box) }

    shown: List<Text> = ["1 “Last Bus”, 3 “Papine Version”", "Songs not known"]
    expect tab.texts(css(".own-claim .songs")) == shown.reversed()
    expect winston.open_tab("/").texts(css(".question .songs")) == shown
    desk = studio.archivist.open_tab("/desk?tray=gathering")
    expect desk.texts(css("td .songs")) == shown
    desk.visit(studio.address())
    expect desk.texts(css(".claims .songs")) == shown
    desk.visit(studio.review_address(:bass))
    expect desk.texts(css(".case > .songs")) == shown[..1]
    expect tab.is_visible("Withdraw Bass on 1\u{a0}“Last Bus”, 3\u{a0}“Papine Version”")
  })
}

test "where no songs are listed, the only choice is that they aren't known" with test_tabs {
  play(() => {
    tab = joined("delroy").open_tab(open_studio().address())
    tab.click("I played on this session")
    expect tab.texts(css(".song-boxes label")) == ["Songs not known"]
    expect tab.is_checked("Songs not known") and tab.is_disabled("Songs not known")
  })
}

test "a claim can't name another session's song, or one song twice" {
  play(() => {
    (studio, elsewhere) = (open_studio(songs: three_songs), open_studio(songs: three_songs))
    (delroy, songs) = (joined("delroy"), studio.song_ids([1]) + elsewhere.song_ids([2]))
    expect delroy.send(Server.claims.make(studio.session_id, Part(:bass), "", songs)) fails e
      and e.message == "One of those songs isn't on this session."
    expect studio.claim_by(delroy, :bass, songs: [1, 1]) fails e
      and e.message == "Choose each song once."
  })
}

test "a claim is refused if it overlaps its player's open claim or credit, with one exception" {
  play(() => {
    studio = open_studio(songs: three_songs)
    winston = studio.player("winston", :drums)
    studio.credit("winston", :piano, songs: [1])
    _ = (studio.claim_by(winston, :bass, songs: [1, 2]), studio.claim_by(winston, :organ))
    attempts: List<(Instrument, List<Int>, Text)> = [
      (:drums, [], "You're already credited with that on this session."),
      (:piano, [], "You're already credited with that on this session."),
      (:piano, [1, 2], "You're already credited with that on one of those songs."),
      (:bass, [], "You already have an open claim to that part."),
      (:bass, [3, 2], "You already have an open claim to that part, which overlaps those songs."),
      (:organ, [3], "You already have an open claim to that part, which overlaps those songs."),
    ]

    for (part, songs, why) in attempts {
      expect studio.claim_by(winston, part, songs: songs) fails e and e.message == why
    }

    for part in [Instrument.drums, :piano, :bass] {
      expect studio.claim_by(winston, part, songs: [3]) succeeds
    }
  })
}
