import test_tabs { css }
import server/scenarios { anonymous }
import ./account { joined, signed_in }
import ./main { play }
import ./studio { Studio }

with scenarios

fn dated(date: SessionDate) -> SessionDetails { SessionDetails { title: "Last Bus", date } }

test "the archivist enters a session, corrects it and deletes it" with test_tabs {
  play(() => {
    tab = signed_in("archivist").open_tab("/sessions")
    expect tab.is_visible("No sessions have been entered yet.")
    tab.click("Enter a session")
    tab.type("Title", "Last Bus")
    tab.type("Year", "68")
    tab.type("Month", "March")
    tab.type("Songs, one on each line", "Last Bus\n\nLast Bus Version")
    tab.click("Save session")
    expect tab.is_visible("Enter the year in full, as in 1968.")
    tab.type("Year", "1968")
    tab.click("Save session")
    expect tab.texts(css(".tape-box dd")) == ["March 1968"]
    expect tab.texts(css(".tape-box .song")) == ["1. Last Bus", "2. Last Bus Version"]

    tab.click("Correct")
    tab.type("Day", "14")
    tab.type("Producer", "Mrs. Chin")
    tab.click("Save session")
    expect tab.texts(css(".tape-box dd")) == ["14 March 1968", "Mrs. Chin"]

    tab.click("Delete")
    tab.click("Delete session")
    expect tab.is_visible("No sessions have been entered yet.")
  })
}

test "a player finds sessions oldest first, by any words that they remember" with test_tabs {
  play(() => {
    archivist = signed_in("archivist")
    ashes = SessionDetails { title: "Ashes", date: SessionDate { year: 1972 } }
    _ = archivist.send(Server.sessions.add(ashes, "Bus Stop Dub"))
    for details in [
      SessionDetails { title: "Last Bus", date: SessionDate { year: 1968, month: 11 } },
      SessionDetails { title: "Rain", date: SessionDate { year: 1968, month: 2 } },
    ] {
      _ = archivist.send(Server.sessions.add(details))
    }

    tab = joined("ann").open_tab("/sessions")
    expect tab.texts(css(".session-title")) == ["Rain", "Last Bus", "Ashes"]
    expect not tab.is_visible("Enter a session")
    tab.visit("/sessions?search=BUS")
    expect tab.texts(css(".session-title")) == ["Last Bus", "Ashes"]
    tab.visit("/sessions?search=bus+1972")
    expect tab.texts(css(".session-title")) == ["Ashes"]
    tab.visit("/sessions?sort=-title")
    expect tab.texts(css(".session-title")) == ["Rain", "Last Bus", "Ashes"]
    expect anonymous().send(Server.sessions.list(Query {})) fails e and e.kind is :signed_out
  })
}

test "sessions sort by producer, whatever the capitals, and by how many credits they have"
    with test_tabs {
  play(() => {
    catalog: List<(Title, Int, Text, List<Text>)> = [
      ("Rain", 1968, "Thorne", ["Winston"]),
      ("Last Bus", 1970, "lyn", []),
      ("Ashes", 1972, "Morris", ["Winston", "Gladys"]),
    ]

    for (title, year, producer, players) in catalog {
      studio = Studio(SessionDetails { title, producer, date: SessionDate { year } })
      for name in players { studio.credit(name, :percussion) }
    }

    tab = signed_in("archivist").open_tab("/sessions")
    tab.click("Producer")
    expect tab.texts(css(".session-title")) == ["Last Bus", "Ashes", "Rain"]
    tab.visit("/sessions?sort=-credit_count")
    expect tab.texts(css(".session-title")) == ["Ashes", "Rain", "Last Bus"]
  })
}

test "a correction from a screen that's out of date doesn't undo another" {
  play(() => {
    (archivist, first) = (signed_in("archivist"), dated(SessionDate { year: 1968 }))
    id = archivist.send(Server.sessions.add(first))
    moved = Edit.of(first, dated(SessionDate { year: 1969 }))
    _ = archivist.send(Server.sessions.update(id, moved))
    renamed = Edit.of(first, SessionDetails { ..first, title: "First Bus" })
    expect archivist.send(Server.sessions.update(id, renamed)) fails e
      and e.code == "changed_elsewhere"
  })
}

test "a session's date has to exist, and to have come" {
  play(() => {
    archivist = signed_in("archivist")
    for date in [
      SessionDate { year: 1969, month: 2, day: 29 },
      SessionDate { year: 1969, day: 3 },
    ] {
      expect archivist.send(Server.sessions.add(dated(date))) fails e
        and e.message.starts_with("There's no such date.")
    }

    // A scene starts on 1 March 2027.
    _ = archivist.send(Server.sessions.add(dated(SessionDate { year: 2027, month: 3, day: 1 })))
    tomorrow = SessionDate { year: 2027, month: 3, day: 2 }
    expect archivist.send(Server.sessions.add(dated(tomorrow))) fails e
      and e.message == "That date hasn't come yet."
  })
}

test "each of a new session's songs has a title of up to 120 characters" {
  play(() => {
    (archivist, details) = (signed_in("archivist"), dated(SessionDate { year: 1968 }))
    expect archivist.send(Server.sessions.add(details, "Rain\n{"é".repeat(121)}")) fails e
      and e.message == "Keep each title to 120 characters."
    id = archivist.send(Server.sessions.add(details, "Rain\n \nRain\n{"é".repeat(120)}"))
    expect archivist.send(Server.sessions.sheet(id)).songs.map(song => song.label())
      == ["1\u{a0}“Rain”", "2\u{a0}“Rain”", "3\u{a0}“{"é".repeat(120)}”"]
  })
}
