import test_tabs { css }
import server/scenarios { becomes_true }
import ./account { joined, signed_in }
import ./claims
import ./main { play }
import ./studio { answering, confirm, open_studio }

with scenarios

test "a claim moves to Ready at its second independent confirmation" with test_tabs {
  play(() => {
    studio = open_studio()
    (winston, gladys) = (studio.player("winston", :drums), studio.player("gladys", :piano))
    cedric = studio.player("cedric", :trumpet, on_word_of: ["delroy"])
    pat = studio.player("pat", :flute)
    id = studio.claim_by(joined("delroy"), :bass)
    confirm(winston, id)
    confirm(cedric, id)
    _ = pat.send(answering(id, :dispute, "No."))

    tab = studio.archivist.open_tab("/")
    expect tab.texts(css("[role=tab]"))
      == ["Ready (0)", "Gathering (1)", "Rivals (0)", "Closed (0)"]
    tab.click("Gathering (1)")
    expect tab.texts(css(".support")) == ["1 independent · 1 not counted · 1 dispute"]
    expect tab.texts(css(".marks")) == ["Gathering word"]
    expect tab.count(css(".lit")) == 1 and tab.texts(css(".witnesses")) == ["4 players asked"]

    confirm(gladys, id)
    expect becomes_true(15s, () => tab.is_visible("Ready (1)"))
    tab.click("Ready (1)")
    expect tab.texts(css(".marks")) == ["Ready for a decision"] and tab.count(css(".lit")) == 2
    expect winston.send(Server.desk.list(none)) fails e and e.kind is :forbidden

    studio.accept(id)
    expect becomes_true(15s, () => tab.is_visible("Closed (1)"))
    expect tab.texts(css("[role=tab]"))
      == ["Ready (0)", "Gathering (0)", "Rivals (0)", "Closed (1)"]
    tab.click("Closed (1)")
    expect tab.texts(css(".marks")) == ["Accepted"]
  })
}

test "rivals are open claims to one part on one session" with test_tabs {
  play(() => {
    (studio, elsewhere) = (open_studio(), open_studio("Rain"))
    (delroy, errol, fay) = (joined("delroy"), joined("errol"), joined("fay"))
    _ = (
      studio.claim_by(delroy, :bass),
      studio.claim_by(fay, :organ),
      elsewhere.claim_by(fay, :bass),
    )
    errols = studio.claim_by(errol, :bass)
    confirm(studio.player("winston", :drums), errols)

    tab = studio.archivist.open_tab("/desk?tray=rivals")
    expect tab.texts(css(".contest h3")) == ["delroy", "errol"]
    expect tab.texts(css(".contest .support")) == ["0 independent", "1 independent"]
    errol.send(Server.claims.withdraw(errols))
    tab.reload()
    expect tab.texts(css("[role=tab]"))
      == ["Ready (0)", "Gathering (3)", "Rivals (0)", "Closed (1)"]
  })
}

test "each contested part has a card of its own" with test_tabs {
  play(() => {
    (studio, elsewhere) = (open_studio(), open_studio("Rain"))
    for player in [joined("delroy"), joined("errol")] {
      _ = (
        studio.claim_by(player, :bass),
        studio.claim_by(player, :organ),
        elsewhere.claim_by(player, :bass),
      )
    }

    tab = studio.archivist.open_tab("/desk?tray=rivals")
    expect tab.texts(css(".contest .session-title")) == ["Last Bus", "Last Bus", "Rain"]
    expect tab.texts(css(".contest .eyebrow")) == ["Bass", "Bass", "Organ", "Organ", "Bass", "Bass"]
  })
}

test "a claim's row says how many players there are to ask" with test_tabs {
  play(() => {
    studio = open_studio()
    _ = studio.claim_by(joined("delroy"), :bass)
    tab = studio.archivist.open_tab("/desk?tray=gathering")
    expect tab.texts(css(".witnesses")) == ["Nobody to ask"]
    _ = studio.player("winston", :drums)
    tab.reload()
    expect tab.texts(css(".witnesses")) == ["Only 1 player to ask"]
    _ = studio.player("gladys", :piano)
    tab.reload()
    expect tab.texts(css(".witnesses")) == ["2 players asked"]
  })
}

test "a new archive's desk says where to begin" with test_tabs {
  play(() => {
    tab = signed_in("archivist").open_tab("/")
    expect tab.is_visible("No claims yet")
    tab.click("Enter the sessions")
    expect tab.address() == "/sessions"
  })
}
