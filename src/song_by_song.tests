// Scenes that follow claims from song to song. Each begins with one session of three songs, on
// which Winston is credited with drums, songs not known, and Gladys with piano on song 1.
import calls { Edit, Seen }
import test_tabs { css }
import server/scenarios { checkpoint, TestClient, wait }
import ./account { joined }
import ./claims
import ./credits { Entry }
import ./decisions
import ./main { play }
import ./notices { last_mail }
import ./records { Song }
import ./songs
import ./statements
import ./studio { answering, confirm, open_studio, sleeve, Studio, three_songs }

with scenarios

fn papine() -> (Studio, TestClient, TestClient) {
  studio = open_studio("Papine sides", songs: three_songs)
  (copy studio, studio.player("winston", :drums), studio.player("gladys", :piano, songs: [1]))
}

test "only overlapping claims are rivals, and the desk says over which songs" with test_tabs {
  play(() => {
    (studio, _, _) = papine()
    _ = studio.claim_by(joined("delroy"), :bass, songs: [1])
    _ = studio.claim_by(joined("errol"), :bass, songs: [2])
    desk = studio.archivist.open_tab("/desk?tray=rivals")
    expect desk.is_visible("Rivals (0)")

    _ = studio.claim_by(joined("lloyd"), :bass, songs: [2, 3])
    desk.reload()
    expect desk.texts(css(".contest h3")) == ["errol", "lloyd"]
    expect desk.texts(css(".contested"))
      == ["Rivals over 2 “Hold Your Corner”", "Rivals over 2 “Hold Your Corner”"]

    _ = studio.claim_by(joined("cedric"), :bass)
    desk.visit("/desk?tray=gathering")
    expect desk.is_visible("Rivals (4)")
    expect desk.texts(css(".contested")) == [
      "Rivals over 1 “Last Bus”",
      "Rivals over 2 “Hold Your Corner”",
      "Rivals over 2 “Hold Your Corner”, 3 “Papine Version”",
      "Rivals over 1 “Last Bus”, 2 “Hold Your Corner”, 3 “Papine Version”",
    ]

    desk.click("delroy")
    expect desk.texts(css(".current h2")) == ["delroy", "errol", "lloyd", "cedric"]
  })
}

test "a claim is marked if it overlaps someone else's credit, and only those holders are shown"
    with test_tabs {
  play(() => {
    (studio, winston, gladys) = papine()
    winstons = studio.claim_by(winston, :drums, songs: [2])
    errols = studio.claim_by(joined("errol"), :piano, songs: [2])
    lloyds = studio.claim_by(joined("lloyd"), :piano, songs: [1, 2])
    expect [winstons, copy errols, copy lloyds].map(id => studio.row(id).overlaps_credit)
      == [false, false, true]
    expect winston.open_tab("/").texts(css(".context")) == [
      "You're credited here on drums (songs not known).",
      "You're credited here on drums (songs not known). Already credited with this part: gladys (1 “Last Bus”).",
    ]

    for id in [errols, lloyds] { _ = gladys.send(answering(id, :dispute, "That was me.")) }
    desk = studio.archivist.open_tab("/desk?tray=gathering")
    expect desk.texts(css("tr:has(.overlap) .claimant")) == ["lloyd"]
    desk.click("errol")
    expect desk.texts(css(".holders"))
      == ["Nobody is credited with this part on these songs.", "Credited to gladys (1 “Last Bus”)."]
    expect desk.count(css(".case:first-child .caution")) == 0
    expect desk.texts(css(".case:last-child .caution"))
      == ["They're credited with this part themselves."]
  })
}

test "a witness is only said to be claiming the part too where their claim overlaps"
    with test_tabs {
  (song, count) = each((1, 1), (2, 0))
  play(() => {
    (studio, winston, _) = papine()
    _ = studio.claim_by(winston, :bass, songs: [song])
    _ = winston.send(answering(studio.claim_by(joined("delroy"), :bass, songs: [1]), :pass))
    desk = studio.archivist.open_tab(studio.review_address(:bass))
    expect desk.count(css(".caution", text: "They're claiming this part too.")) == count
  })
}

test "a claim is ready once two witnesses confirm the same song" with test_tabs {
  play(() => {
    (studio, winston, gladys) = papine()
    id = studio.claim_by(joined("delroy"), :bass, songs: [1, 2, 3])
    studio.confirm_songs(winston, id, [1])
    tab = gladys.open_tab(studio.address())
    tab.click("Confirm")
    expect studio.songs().all(song => not tab.is_checked(song.label()))
    tab.click("Send my answer")
    expect tab.is_visible("Tick at least one song.")
    tab.click("2\u{a0}“Hold Your Corner”")
    tab.click("Send my answer")
    desk = studio.archivist.open_tab("/desk?tray=gathering")
    expect desk.texts(css(".support")) == ["0 of 3 songs supported · 2 independent"]
    expect desk.count(css(".lit")) == 1

    for target in ["Change my answer", "1\u{a0}“Last Bus”", "Send my answer"] { tab.click(target) }
    expect tab.texts(css(".ticked")) == ["For 1 “Last Bus”, 2 “Hold Your Corner”"]
    desk.visit("/desk?tray=ready")
    expect desk.texts(css(".support")) == ["1 of 3 songs supported · 2 independent"]
    desk.click("delroy")
    expect desk.texts(css(".song-support small"))
      == ["Confirmed by gladys and winston.", "Confirmed by gladys.", "Nobody has confirmed it."]
    expect desk.texts(css(".song-support li:has(.badge) strong")) == ["1 “Last Bus”"]

    // A pass covers the whole claim, so her ticks go.
    for target in ["Change my answer", "Pass", "Send my answer"] { tab.click(target) }
    expect tab.count(css(".ticked")) == 0 and not studio.tally(id).is_ready
    expect gladys.send(Server.statements.questions())[0].answer?.songs == some([])
  })
}

test "the only song of a claim starts ticked" with test_tabs {
  play(() => {
    (studio, winston, _) = papine()
    _ = studio.claim_by(joined("delroy"), :bass, songs: [2])
    tab = winston.open_tab(studio.address())
    tab.click("Confirm")
    expect tab.is_checked("2\u{a0}“Hold Your Corner”")
    tab.click("Send my answer")
    expect tab.texts(css(".ticked")) == ["For 2 “Hold Your Corner”"]
  })
}

test "a confirmation ticks at least one claimed song, and no other" {
  play(() => {
    (studio, winston, _) = papine()
    delroy = joined("delroy")
    (id, unknown) = (studio.claim_by(delroy, :bass, songs: [1, 2]), studio.claim_by(delroy, :organ))
    expect confirm(winston, id) fails e and e.message == "Tick at least one song."
    for (claim_id, ticks) in [(copy id, [3, 3]), (copy id, [1, 3]), (copy unknown, [1, 2])] {
      expect studio.confirm_songs(winston, claim_id, ticks) fails e
        and e.message == "One of those songs wasn't claimed."
    }

    expect studio.confirm_songs(winston, id, [1, 1]) fails e
      and e.message == "Choose each song once."
    confirm(winston, unknown)
  })
}

test "a credit on the claimant's word discounts its witness on every song" with test_tabs {
  play(() => {
    (studio, winston, gladys) = papine()
    cedric = studio.player("cedric", :trombone, on_word_of: ["delroy"], songs: [3])
    id = studio.claim_by(joined("delroy"), :bass, songs: [1])
    for witness in [winston, cedric] { studio.confirm_songs(witness, id, [1]) }
    desk = studio.archivist.open_tab(studio.review_address(:bass))
    expect desk.texts(css(".support")) == ["0 of 1 song supported · 1 independent · 1 not counted"]
    expect desk.texts(css(".song-support small"))
      == ["Confirmed by winston and cedric (not counted)."]
    expect not studio.tally(id).is_ready
    studio.confirm_songs(gladys, id, [1])
    expect studio.tally(id).is_ready
  })
}

test "claims, statements and credits follow a song through a new title and place" with test_tabs {
  play(() => {
    (studio, winston, gladys) = papine()
    (archivist, session_id, delroy) =
      (copy studio.archivist, copy studio.session_id, joined("delroy"))
    (id, ids) = (studio.claim_by(delroy, :bass, songs: [2]), studio.song_ids([1, 2, 3]))
    for witness in [winston, copy gladys] { studio.confirm_songs(witness, id, [2]) }
    archivist.send(Server.songs.move(session_id, ids[1], ids[0]))
    retitling = Edit<Text>.of("Hold Your Corner", "Hold Yuh Corner")
    _ = archivist.send(Server.songs.retitle(session_id, ids[1], retitling))
    archivist.send(Server.songs.add(session_id, "Hold Your Corner"))

    expect delroy.open_tab("/claims").texts(css(".songs")) == ["1 “Hold Yuh Corner”"]
    expect studio.tally(id).is_ready
    sheet = gladys.open_tab(studio.address())
    expect sheet.texts(css(".credits .songs")) == ["Songs not known", "2 “Last Bus”"]
    expect sheet.texts(css(".ticked")) == ["For 1 “Hold Yuh Corner”"]

    [first, second, third, _] = studio.songs().map(it => {
      Server.songs.remove(session_id, Seen.of(Song { id: it.id, title: it.title }))
    }) else never

    stays = "A claim or a known credit names this song, so it has to stay."
    expect archivist.send(first) fails e and e.message == stays
    delroy.send(Server.claims.withdraw(id))
    for removal in [first, second] {
      expect archivist.send(removal) fails e and e.message == stays
    }

    archivist.send(third)
    expect studio.songs().map(song => song.label())
      == ["1\u{a0}“Hold Yuh Corner”", "2\u{a0}“Last Bus”", "3\u{a0}“Hold Your Corner”"]
  })
}

// Delroy claims bass on all three songs, of which only the first is supported.
fn one_song_supported() -> (Studio, TestClient, Text) {
  ((studio, winston, gladys), delroy) = (papine(), joined("delroy"))
  id = studio.claim_by(delroy, :bass, songs: [1, 2, 3])
  studio.confirm_songs(winston, id, [1])
  studio.confirm_songs(gladys, id, [1, 2])
  (studio, delroy, id)
}

test "an unsupported song needs other evidence, and one that's left out needs a message"
    with test_tabs {
  play(() => {
    (studio, delroy, id) = one_song_supported()
    expect studio.accept(id, songs: [1, 2], message: "Sorry.") fails e
      and e.message == "One of those songs isn't supported, so say what other evidence you have."
    expect studio.accept(id, other_evidence: "A photograph.", message: "Sorry.") fails e
      and e.message == "Tick at least one song."

    desk = studio.archivist.open_tab(studio.review_address(:bass))
    desk.click("Accept delroy's claim")
    expect studio.songs().map(song => desk.is_checked(song.label())) == [true, false, false]
    for needs_evidence in [true, false] {
      desk.click("2\u{a0}“Hold Your Corner”")
      expect desk.is_visible("What other evidence do you have?") == needs_evidence
    }

    desk.click("Add the credit")
    expect desk.is_visible("Tell the claimant why you're leaving a song out.")
    desk.type("A message for delroy (on the songs left out)", "The rest is unclear.")
    since = checkpoint()
    desk.click("Add the credit")
    expect desk.texts(css(".granted")) == ["Granted: 1 “Last Bus”"]

    sheet = delroy.open_tab(studio.address())
    expect sheet.texts(css(".own-claim .granted")) == ["Granted: 1 “Last Bus”"]
    expect sheet.texts(css(".credits .songs"))
      == ["Songs not known", "1 “Last Bus”", "1 “Last Bus”"]
    wait(1m)
    expect last_mail(since, "delroy").words().list().join(" ")
      == "The archivist has accepted your claim to bass on “Papine sides”. Granted: 1 “Last Bus” Not granted: 2 “Hold Your Corner”, 3 “Papine Version” https://app.example/claims"
  })
}

test "a song that was left out can be claimed again, which then bars reopening the first claim" {
  play(() => {
    (studio, delroy, id) = one_song_supported()
    studio.accept(id, songs: [1], message: "The rest is unclear.")
    expect studio.claim_by(delroy, :bass, songs: [1]) fails e
      and e.message.contains("already credited")
    expect studio.claim_by(delroy, :bass) fails e and e.message.contains("already credited")
    second = studio.claim_by(delroy, :bass, songs: [2])
    expect studio.reopen(id) fails e and e.message.contains("claimed this part again")
    studio.accept(second, other_evidence: "A photograph.", songs: [2])
    expect studio.reopen(id) fails e and e.message.contains("already credited")

    studio.reopen(second)
    delroy.send(Server.claims.withdraw(second))
    studio.reopen(id)
    expect studio.row(id).granted.is_empty() and studio.tally(id).supported == studio.song_ids([1])
    expect delroy.send(Server.credits.mine()).is_empty()
  })
}

test "a known credit bars reopening a declined claim that it overlaps, and no accepted one" {
  (credited, is_barred): (List<Int>, Bool) = each(([], false), ([3], false), ([2, 3], true))
  is_accepted = each(true, false)
  play(() => {
    ((studio, _, _), delroy) = (papine(), joined("delroy"))
    id = studio.claim_by(delroy, :bass, songs: [1, 2])
    if is_accepted {
      studio.accept(id, other_evidence: "A photograph.", songs: [1, 2])
    } else {
      studio.decline(id)
    }

    studio.credit("Bassie", :bass, songs: credited)
    studio.match_name("Bassie", "delroy")
    expect (studio.reopen(id) succeeds) == (is_accepted or not is_barred)
  })
}

test "a song that wasn't claimed can't be granted, and nor can any from a stale review" {
  play(() => {
    (studio, winston, gladys) = papine()
    id = studio.claim_by(joined("delroy"), :bass, songs: [1, 2])
    expect studio.accept(id, other_evidence: "A photograph.", songs: [3], message: "So.") fails e
      and e.message == "One of those songs wasn't claimed."

    for witness in [winston, copy gladys] { studio.confirm_songs(witness, id, [1, 2]) }
    stale = studio.grounds(id)
    studio.confirm_songs(gladys, id, [1])
    accepting = Server.decisions.accept(id, stale, "So.", "", [], studio.song_ids([1]))
    expect studio.archivist.send(accepting) fails e and e.code == "changed_elsewhere"

    // A credit that's corrected to overlap the claim is news too.
    studio.credit("Old Joe", :bass, songs: [3])
    earlier = studio.grounds(id)
    known = studio.archivist.send(Server.credits.on_session(studio.session_id))[1].known else never
    change = Edit.of(known.entry, Entry { ..known.entry, songs: studio.song_ids([1]) })
    _ = studio.archivist.send(Server.credits.correct(studio.session_id, known.id, change))
    expect studio.archivist.send(Server.decisions.decline(id, earlier, "No.")) fails e
      and e.code == "changed_elsewhere"
  })
}

test "a credit rests on a witness who only confirmed a song that wasn't granted" {
  play(() => {
    ((studio, winston, gladys), delroy) = (papine(), joined("delroy"))
    id = studio.claim_by(delroy, :bass, songs: [1, 2])
    studio.confirm_songs(gladys, id, [2])
    studio.accept(id, other_evidence: "A photograph.", songs: [1], message: "So.")
    hers = studio.claim_by(gladys, :organ, songs: [3])
    for witness in [winston, delroy] { studio.confirm_songs(witness, hers, [3]) }
    expect studio.tally(hers).discounted == 1 and not studio.tally(hers).is_ready
  })
}

test "the sheet lists each song's players, and apart from them those whose songs aren't known"
    with test_tabs {
  play(() => {
    (studio, delroy, id) = one_song_supported()
    studio.accept(id, songs: [1], message: "The rest is unclear.")
    tab = delroy.open_tab(studio.address())
    expect sleeve(tab) == [
      "1. Last Bus: delroy, bass; gladys, piano",
      "2. Hold Your Corner: ",
      "3. Papine Version: ",
      "Songs not known: winston, drums",
    ]

    studio.reopen(id)
    tab.reload()
    expect sleeve(tab)[0] == "1. Last Bus: gladys, piano"
    expect not tab.has_text(css(".song-sheet"), "delroy")
  })
}

test "a player isn't listed twice under a song that both a claim and a known credit give them"
    with test_tabs {
  play(() => {
    (studio, winston, _) = papine()
    studio.accept(studio.claim_by(winston, :drums, songs: [2]), other_evidence: "A tape.", songs: [
      2,
    ])
    studio.accept(
      studio.claim_by(winston, :bass, songs: [2, 3]),
      other_evidence: "A tape.",
      songs: [2, 3],
    )
    studio.credit("Sticks", :bass, songs: [3])
    studio.match_name("Sticks", "winston")
    expect sleeve(winston.open_tab(studio.address())) == [
      "1. Last Bus: gladys, piano",
      "2. Hold Your Corner: winston, drums; winston, bass",
      "3. Papine Version: Sticks, bass",
      "Songs not known: winston, drums",
    ]
  })
}

test "a printout has the session's heading and its songs, and none of the desk's business"
    with test_tabs {
  play(() => {
    (studio, _, _) = one_song_supported()
    _ = studio.player("cedric", :trombone, on_word_of: ["Old Joe"], songs: [3])
    tab = studio.archivist.open_tab(studio.address())
    tab.set_printing(true)
    expect tab.is_visible(css("h1")) and tab.is_visible("cedric, trombone")
    for hidden in [
      "On the word of Old Joe",
      "delroy",
      "Ready for a decision",
      "Print",
      "Correct",
      "Add the song",
    ] {
      expect not tab.is_visible(hidden)
    }
  })
}

test "a witness's card sets the claimed songs as large as the part" with test_tabs {
  play(() => {
    (studio, winston, _) = papine()
    _ = studio.claim_by(joined("delroy"), :bass, songs: [2])
    tab = winston.open_tab("/")
    expect tab.texts(css(".claimed")) == ["2 “Hold Your Corner”"]
    expect tab.bounding_box(css(".claimed .songs")).height
      >= tab.bounding_box(css(".question h3")).height
  })
}
