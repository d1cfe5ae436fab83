// Scenes that begin with data which the release at saved/0006 wrote. On its one session:
// - Winston is credited with drums, and is matched.
// - Old Joe is credited with "Another instrument", on Hortense's word.
// - Gladys's claim to piano was accepted on other evidence.
// - Delroy and Errol each have an open claim to "Another instrument".
// - Marcia has an open claim to organ, and has since been made an archivist.
import calls { Edit }
import test_tabs { css }
import extra/data_table { Query }
import server/scenarios {
  TestClient, anonymous, checkpoint, kill, remove_file, start, wait, write_file,
}
import ../share/parts { Part }
import ./account { mailed_code, signed_in }
import ./claims
import ./main { play }
import ./notices { mail_count }
import ./reminders
import ./reset
import ./sessions
import ./songs
import ./studio { sleeve, Studio }

with scenarios

const before_named_parts: [u8] = embed "../test/earlier_release/state.1"
const before_songs: [u8] = embed "../test/earlier_release/before_songs.1"
const before_reminders: [u8] = embed "../test/earlier_release/before_reminders.1"

pub fn earlier_studio() -> Studio { studio_from(before_named_parts) }

fn studio_from(journal: [u8]) -> Studio {
  kill()
  for name in ["0", "end", "repeats", "room"] { remove_file("data/state.{name}") }
  write_file("data/state.1", journal)
  start([])
  wait(1m)  // for the mail that was still to be sent
  archivist = returning("archivist")
  Studio { session_id: archivist.send(Server.sessions.list(Query {})).rows[0].id, archivist }
}

// A scene hashes passwords in a cheaper way than the real server did, so they choose theirs again.
pub fn returning(name: Str) -> TestClient {
  since = checkpoint()
  anonymous().send(Server.reset.send_link("{name}@example.com"))
  anonymous().send(Server.reset.set_password(mailed_code(name, since), "a-password"))
  signed_in(name)
}

test "an earlier release's credits, claims and decisions are still there" with test_tabs {
  play(() => {
    studio = earlier_studio()
    tab = studio.archivist.open_tab(studio.address())
    expect tab.texts(css("[aria-label=Credits] .part")) == ["Drums", "Piano", "Another instrument"]
    expect tab.texts(css(".credits strong")) == ["winston", "gladys", "Old Joe"]
    expect tab.is_visible("On the word of Hortense")
    expect tab.texts(css(".claims .part"))
      == ["Piano", "Organ", "Another instrument", "Another instrument"]
    tab.click("gladys")
    expect tab.texts(css(".decision .written")) == ["Other evidence: Delroy telephoned."]
  })
}

test "its unnamed claims are still rivals of each other, and not of a named one" with test_tabs {
  play(() => {
    studio = earlier_studio()
    _ = studio.claim_by(returning("gladys"), :other, called: "Vibraphone")
    tab = studio.archivist.open_tab("/desk?tray=rivals")
    expect tab.is_visible("Rivals (2)")
    tab.click("Compare the statements")
    expect tab.texts(css("h1")) == ["Another instrument on Last Bus"]
    expect tab.texts(css(".current h2")) == ["delroy", "errol"]

    // Such a claim can still be decided and reopened.
    id = copy returning("errol").send(Server.claims.mine())[0].id
    studio.decline(id)
    studio.reopen(id)
    studio.accept(id, other_evidence: "A photograph.")
    tab.reload()
    holders: Text = "Credited to Old Joe (songs not known) and errol (songs not known)."
    expect tab.texts(css(".holders")) == [copy holders, holders]
  })
}

test "its unnamed credit can be corrected with or without a name, which then stays" with test_tabs {
  play(() => {
    studio = earlier_studio()
    tab = studio.archivist.open_tab(studio.address())
    for (label, field, text) in [
      ("Another instrument", "Known from", "Tape box"),
      ("Another instrument", "Which instrument?", "Cello"),
      ("Cello", "Which instrument?", ""),
    ] {
      tab.click("Change Old Joe, {label}")
      tab.click("Correct this credit")
      tab.type(field, text)
      tab.click("Save credit")
    }

    expect tab.texts(css(".field-error")) == ["Say which instrument it was."]
    expect tab.texts(css("[aria-label=Credits] .part")) == ["Drums", "Piano", "Cello"]
    expect tab.has_text(css("[aria-label=Credits]"), "Tape box, on the word of Hortense")
  })
}

// ## Data that the release at saved/0009 wrote
// The songs of "Papine sides" are four lines: "Last Bus", a blank one, "Last Bus" again, and 150
// letters. Those of "Rain" end in CR LF, and have a line of spaces between them. On the first:
// - Winston is credited with drums and Gladys with piano, and both are matched.
// - They've both confirmed Delroy's open claim to bass, to which Errol's is a rival.
// - They both confirmed Cedric's claim to organ, which was accepted.

test "each line of an earlier release's songs is a song, unless it's blank" with test_tabs {
  play(() => {
    studio = studio_from(before_songs)
    sheet = studio.archivist.send(Server.sessions.sheet(studio.session_id))
    expect sheet.songs.map(song => song.label())
      == ["1\u{a0}“Last Bus”", "2\u{a0}“Last Bus”", "3\u{a0}“{"a".repeat(150)}”"]

    tab = studio.archivist.open_tab("/sessions?search=last+bus")
    expect tab.texts(css(".session-title")) == ["Papine sides"]
    tab.click("Papine sides")
    tab.click("Correct")
    tab.type("Year", "1969")
    tab.click("Save session")
    expect tab.texts(css(".tape-box dd")) == ["1969", "Mrs. Lyn", "Reel 214"]
    expect tab.is_visible("The Comets") and tab.is_visible("Two-track.")

    // The long title can be left as it is, but any other has to fit.
    long = copy sheet.songs[2]
    for (title, is_taken) in [(copy long.title, true), ("a".repeat(149), false)] {
      retitling = Server.songs.retitle(sheet.id, long.id, Edit.of(long.title, title))
      expect (studio.archivist.send(retitling) succeeds) == is_taken
    }

    // A row that hasn't been saved again is upgraded at each start, and has to get the same ids.
    rain_id = copy studio.archivist.send(Server.sessions.list(Query {})).rows[1].id
    rain = studio.archivist.send(Server.sessions.sheet(rain_id))
    expect rain.songs.map(song => song.label()) == ["1\u{a0}“Rain”", "2\u{a0}“Ashes”"]
    expect Set.of((sheet.songs + rain.songs).map(song => copy song.id)).size == 5
    kill()
    start([])
    expect studio.archivist.send(Server.sessions.sheet(rain_id)) == rain
    expect studio.archivist.send(Server.sessions.sheet(studio.session_id)).songs == sheet.songs
  })
}

test "its claims and credits have songs not known, and keep their support and rivals"
    with test_tabs {
  play(() => {
    studio = studio_from(before_songs)
    desk = studio.archivist.open_tab("/desk")
    expect desk.texts(css(".claimant")) == ["delroy"] and desk.is_visible("Rivals (2)")
    expect desk.texts(css(".contested")) == ["Rivals over songs not known"]
    desk.click("delroy")
    desk.click("Accept delroy's claim")
    expect desk.count(css(".song-boxes")) == 0
    desk.click("Add the credit")

    cedric = returning("cedric")
    expect sleeve(cedric.open_tab(studio.address())) == [
      "1. Last Bus: ",
      "2. Last Bus: ",
      "3. {"a".repeat(150)}: ",
      "Songs not known: winston, drums; delroy, bass; gladys, piano; cedric, organ",
    ]

    expect studio.claim_by(cedric, :organ, songs: [2]) succeeds
    rain = Studio {
      ..studio,
      session_id: studio.archivist.send(Server.sessions.list(Query {})).rows[1].id,
    }

    expect cedric.send(Server.claims.make(studio.session_id, Part(:organ), "", rain.song_ids([
      1,
    ]))) fails e and e.message == "One of those songs isn't on this session."
  })
}

// ## Data that the release at saved/0011 wrote
// Winston, Gladys and Cedric are credited and matched. Delroy's claim to bass is open, unanswered
// and over a month old. The server stopped before the first mail about it was due.

test "its waiting mail is sent, and its claims can have a reminder at once" {
  play(() => {
    (since, names) = (checkpoint(), ["winston", "gladys", "cedric"])
    _ = studio_from(before_reminders)
    expect names.map(name => mail_count(since, name)) == [1, 1, 1]
    delroy = returning("delroy")
    filed = copy delroy.send(Server.claims.mine())[0]
    expect filed.reminders.last is none and filed.reminders.next_at is none
    _ = delroy.send(Server.reminders.send(filed.id))
    wait(2h)
    expect names.map(name => mail_count(since, name)) == [2, 2, 2]
  })
}
