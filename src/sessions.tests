import test_tabs { css }
import server/scenarios { anonymous }
import ./account { joined, signed_in }
import ./main { play }

with scenarios

fn dated(date: SessionDate) -> SessionDetails { SessionDetails { title: "Last Bus", date } }

test "a session that the archivist adds is listed for players, and not for visitors"
    with test_tabs {
  play(() => {
    _ = signed_in("archivist").send(Server.sessions.add(dated(SessionDate { year: 1968 })))
    expect joined("ann").open_tab("/").texts(css("main li")) == ["Last Bus"]
    expect anonymous().send(Server.sessions.list()) fails e and e.kind is :signed_out
  })
}

test "a session's date has to exist, and to have come" {
  play(() => {
    archivist = signed_in("archivist")
    for date in [
      SessionDate { year: 1969, month: 2, day: 29 },
      SessionDate { year: 1969, day: 3 },
    ] {
      expect archivist.send(Server.sessions.add(dated(date))) fails e
        and e.message.starts_with("There's no such date.")
    }

    // A scene starts on 1 March 2027.
    _ = archivist.send(Server.sessions.add(dated(SessionDate { year: 2027, month: 3, day: 1 })))
    tomorrow = SessionDate { year: 2027, month: 3, day: 2 }
    expect archivist.send(Server.sessions.add(dated(tomorrow))) fails e
      and e.message == "That date hasn't come yet."
  })
}
