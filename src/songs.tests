import calls { ExportCall }
import tasks
import test_tabs { css }
import server/scenarios
import ../share/parts { Part }
import ./account { joined }
import ./claims
import ./main { play }
import ./studio { open_studio, Studio, three_songs }

with scenarios

fn titles(studio: Studio) -> List<Text> { studio.songs().map(song => copy song.title) }

fn removing(studio: Studio, number: Int) -> ExportCall<()> {
  track = copy studio.songs()[number - 1]
  Server.songs.remove(studio.session_id, Seen.of(Song { id: track.id, title: track.title }))
}

test "the archivist adds, retitles, reorders and removes songs" with test_tabs {
  play(() => {
    studio = open_studio(songs: three_songs)
    tab = studio.archivist.open_tab(studio.address())
    tab.click("Move 2\u{a0}“Hold Your Corner”")
    tab.press("arrowup")
    tab.press("enter")
    tab.click("Change song 1\u{a0}“Hold Your Corner”")
    tab.click("Retitle this song")
    tab.type("Title", "Hold Yuh Corner")
    tab.click("Save title")
    tab.type("Another song", "Last Bus")
    tab.click("Add the song")
    expect tab.texts(css(".tape-box .song"))
      == ["1. Hold Yuh Corner", "2. Last Bus", "3. Papine Version", "4. Last Bus"]

    tab.click("Change song 2\u{a0}“Last Bus”")
    tab.click("Remove this song")
    tab.click("Remove song")
    sheet = joined("ann").open_tab(studio.address())
    expect sheet.texts(css(".tape-box ol > li"))
      == ["Hold Yuh Corner", "Papine Version", "Last Bus"]
    expect not sheet.is_visible("Add the song")
  })
}

test "a title can't be blank or have over 120 characters" with test_tabs {
  play(() => {
    studio = open_studio(songs: "Last Bus")
    (tab, id) = (studio.archivist.open_tab(studio.address()), copy studio.songs()[0].id)
    for title in [Text(""), " \u{a0}", "é".repeat(121)] {
      tab.type("Another song", title)
      tab.click("Add the song")
      expect tab.texts(css(".field-error")) == ["Enter a title of up to 120 characters."]
      retitling = Server.songs.retitle(studio.session_id, id, Edit<Text>.of("Last Bus", title))
      expect studio.archivist.send(retitling) fails e
        and e.message == "Enter a title of up to 120 characters."
    }

    tab.type("Another song", "é".repeat(120))
    tab.click("Add the song")
    expect titles(studio) == ["Last Bus", "é".repeat(120)]
  })
}

test "a change from a screen that's out of date never lands on another song" {
  play(() => {
    studio = open_studio(songs: three_songs)
    (archivist, session_id, ids) =
      (copy studio.archivist, copy studio.session_id, studio.song_ids([1, 2, 3]))
    (first_removal, last_removal) = (removing(studio, 1), removing(studio, 3))
    archivist.send(last_removal)
    archivist.send(Server.songs.add(session_id, "Papine Version"))
    for call in [
      last_removal,
      Server.songs.move(session_id, ids[2], ids[0]),
      Server.songs.move(session_id, ids[0], ids[2]),
    ] {
      expect archivist.send(call) fails e and e.message == "That song has been removed."
    }

    archivist.send(Server.songs.move(session_id, ids[0], none))
    retitling = Server.songs.retitle(session_id, ids[0], Edit<Text>.of("Last Bus", "First Bus"))
    _ = archivist.send(retitling)
    expect archivist.send(first_removal) fails e and e.code == "changed_elsewhere"
    expect titles(studio) == ["Hold Your Corner", "Papine Version", "First Bus"]
  })
}

test "changes to a session's songs that are sent at once are all kept" {
  play(() => {
    studio = open_studio(songs: three_songs)
    ids = studio.song_ids([1, 3])
    changes = [
      Server.songs.add(studio.session_id, "Rain"),
      Server.songs.move(studio.session_id, ids[1], ids[0]),
      removing(studio, 2),
    ]

    simulate(only: [], () => {
      _ = tasks.map_index(3, at => studio.archivist.post_call(changes[at]))
      expect titles(studio) == ["Papine Version", "Last Bus", "Rain"]
    })
  })
}

test "when a song is removed as it's claimed, just one of them succeeds" {
  play(() => {
    (studio, delroy) = (open_studio(songs: three_songs), joined("delroy"))
    removal = removing(studio, 2)
    claiming = Server.claims.make(studio.session_id, Part(:bass), "", studio.song_ids([2]))
    simulate(only: [], () => {
      replies = tasks.map_index(2, i => match i {
        0 => studio.archivist.post_call(removal)
        else => delroy.post_call(claiming)
      })

      expect replies.count(reply => reply.status() < 300) == 1
    })
  })
}
