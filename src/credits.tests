import test_tabs { css }
import server/scenarios
import ./account { joined }
import ./main { play }
import ./studio { confirm, open_studio, three_songs }
import ./sessions
import ./musicians

with scenarios

test "the archivist enters a credit, corrects it and removes it" with test_tabs {
  play(() => {
    studio = open_studio()
    studio.credit("Gladys Reid", :piano)
    tab = studio.archivist.open_tab(studio.address())
    tab.click("Add a known credit")
    tab.type("Musician", "Winston")
    tab.type("Instrument", "Drums")
    tab.type("Known from", "Someone's word")
    tab.click("Save credit")
    expect tab.is_visible("Say whose word this credit rests on.")
    tab.type("On the word of", "gla")
    tab.click(css("[role=option]", text: "Gladys Reid"))
    tab.click("Save credit")
    expect tab.texts(css(".credits .part")) == ["Drums", "Piano"]
    expect tab.texts(css(".credits small")) == ["On the word of Gladys Reid", "Session book"]

    tab.click("Change Winston, Drums")
    tab.click("Correct this credit")
    tab.type("Musician", "Winston Blake")
    tab.click("Save credit")
    expect tab.texts(css(".credits strong")) == ["Winston Blake", "Gladys Reid"]
    expect tab.is_visible("On the word of Gladys Reid")

    tab.click("Change Gladys Reid, Piano")
    tab.click("Remove this credit")
    tab.click("Remove credit")
    expect tab.texts(css(".credits strong")) == ["Winston Blake"]
  })
}

test "a correction doesn't undo one that was saved while its dialog was open" with test_tabs {
  play(() => {
    studio = open_studio()
    studio.credit("Gladys", :piano)
    tabs = ["Gladys Reid", "Miss G"].map(name => {
      tab = studio.archivist.open_tab(studio.address())
      tab.click("Change Gladys, Piano")
      tab.click("Correct this credit")
      tab.type("Musician", name)
      tab
    })

    for tab in tabs { tab.click("Save credit") }
    expect tabs[1].has_text(css("dialog"), "This changed to “Gladys Reid” while you were editing.")
    expect studio.archivist.send(Server.credits.on_session(studio.session_id))[0].name
      == "Gladys Reid"
  })
}

test "a player sees the credits, but not whose word they rest on, and can't change them"
    with test_tabs {
  play(() => {
    (studio, ann) = (open_studio(), joined("ann"))
    studio.credit("Winston", :drums, on_word_of: ["Gladys"])
    tab = ann.open_tab(studio.address())
    expect tab.texts(css(".credits small")) == ["Someone's word"]
    expect not tab.received_text().contains("Gladys") and not tab.is_visible("Add a known credit")

    entry = Entry { name: "ann", part: Part(:bass), source: :sleeve }
    seen = Seen.of(ann.send(Server.credits.on_session(studio.session_id))[0].known else never)
    for call in [
      Server.credits.add(studio.session_id, entry),
      Server.credits.remove(studio.session_id, seen),
    ] {
      expect ann.send(call) fails e and e.kind is :forbidden
    }

    change = Edit.of(seen.value.entry, entry)
    expect ann.send(Server.credits.correct(studio.session_id, seen.value.id, change)) fails e
      and e.kind is :forbidden
  })
}

test "nobody is credited twice with one part, however their name is typed" {
  play(() => {
    studio = open_studio()
    studio.credit("Winston Blake", :drums)
    expect studio.credit(each(" winston  BLAKE", "Winston Blake"), :drums) fails e
      and e.message == "They're already credited with that part."
    studio.credit("Winston Blake", :percussion)
  })
}

test "a session is found by a player's name, and its credits go when it does" with test_tabs {
  play(() => {
    (studio, _) = (open_studio(), open_studio("Rain"))
    studio.credit("Winston Blake", :drums)
    tab = studio.archivist.open_tab("/sessions?search=blake")
    expect tab.texts(css(".session-title")) == ["Last Bus"]
    expect tab.texts(css(".credit-count")) == ["1"]

    sheet = studio.archivist.send(Server.sessions.sheet(studio.session_id))
    studio.archivist.send(Server.sessions.remove(Seen.of(sheet)))
    expect studio.archivist.send(Server.musicians.suggest("")).is_empty()
    expect studio.credit("Gladys", :piano) fails e and e.kind is :not_found
  })
}

test "a player's first screen lists their credits, known or accepted, and no open claim"
    with test_tabs {
  play(() => {
    (bus, rain, ashes) =
      (open_studio(songs: three_songs), open_studio("Rain"), open_studio("Ashes"))
    winston = bus.player("winston", :percussion, songs: [3, 1])
    bus.credit("winston", :drums)
    bus.credit("Gladys", :piano)
    rain.accept(rain.claim_by(winston, :hand_drums), other_evidence: "A photograph.")
    _ = ashes.claim_by(winston, :drums)

    tab = winston.open_tab("/")
    expect tab.texts(css(".own-credits a")) == ["Last Bus", "Rain"]
    expect tab.texts(css(".own-credits small")) == [
      "Drums (songs not known), Percussion (1 “Last Bus”, 3 “Papine Version”) · 1968",
      "Hand drums (songs not known) · 1968",
    ]
  })
}

test "a known credit to another instrument names it, and is that part however it's typed"
    with test_tabs {
  play(() => {
    studio = open_studio()
    (winston, delroy) = (studio.player("winston", :drums), joined("delroy"))
    tab = studio.archivist.open_tab(studio.address())
    for name in ["", "Steel pan ", "Cello", "STEEL PAN"] {
      if not tab.is_visible("Save credit") { tab.click("Add a known credit") }
      tab.type("Musician", "winston")
      tab.type("Instrument", "Another instrument")
      tab.type("Which instrument?", name)
      tab.click("Save credit")
      if name == "" {
        expect tab.texts(css(".field-error")) == ["Say which instrument it was."]
      }
    }

    expect tab.is_visible("They're already credited with that part.")
    tab.type("Instrument", "Banjo")
    tab.click("Save credit")
    expect tab.texts(css(".credits .part")) == ["Drums", "Banjo", "Cello", "Steel pan"]

    confirm(winston, studio.claim_by(delroy, :other, called: "steel pan"))
    home = winston.open_tab("/?pile=answered")
    expect home.texts(css(".own-credits small")) == [
      "Drums (songs not known), Banjo (songs not known), Cello (songs not known), Steel pan (songs not known) · 1968",
    ]
    expect home.texts(css(".context")) == [
      "You're credited here on drums (songs not known), banjo (songs not known), Cello (songs not known), and Steel pan (songs not known). Already credited with this part: winston (songs not known).",
    ]

    tab.reload()
    tab.click("delroy")
    expect tab.texts(css(".holders")) == ["Credited to winston (songs not known)."]
    expect tab.texts(css(".caution")) == ["They're credited with this part themselves."]
  })
}

test "a known credit names its songs or says that they aren't known, and can be corrected"
    with test_tabs {
  play(() => {
    studio = open_studio(songs: three_songs)
    tab = studio.archivist.open_tab(studio.address())
    tab.click("Add a known credit")
    tab.type("Musician", "Gladys")
    tab.type("Instrument", "Piano")
    tab.click("Save credit")
    expect tab.texts(css(".form-error")) == ["Tick the songs, or “Songs not known”."]
    for box in ["Songs not known", "3\u{a0}“Papine Version”", "1\u{a0}“Last Bus”"] {
      tab.click(box)
    }

    expect not tab.is_checked("Songs not known")
    tab.click("Save credit")
    expect tab.texts(css(".credits .songs")) == ["1 “Last Bus”, 3 “Papine Version”"]

    for (box, shown) in [
      ("1\u{a0}“Last Bus”", "3 “Papine Version”"),
      ("Songs not known", "Songs not known"),
    ] {
      tab.click("Change Gladys, Piano")
      tab.click("Correct this credit")
      tab.click(box)
      tab.click("Save credit")
      expect tab.texts(css(".credits .songs")) == [shown]
    }
  })
}

test "a name has one known credit for a part, which names only its own session's songs, once each" {
  play(() => {
    (studio, elsewhere) = (open_studio(songs: three_songs), open_studio("Rain", songs: "Rain"))
    studio.credit("Gladys", :piano, songs: [1])
    expect studio.credit("Gladys", :piano, songs: [2]) fails e
      and e.message == "They're already credited with that part."
    expect studio.credit("Pat", :flute, songs: [2, 2]) fails e
      and e.message == "Choose each song once."

    entry = Entry {
      name: "Pat",
      part: Part(:flute),
      source: :sleeve,
      songs: elsewhere.song_ids([1]),
    }

    expect studio.archivist.send(Server.credits.add(studio.session_id, entry)) fails e
      and e.message == "One of those songs isn't on this session."

    // Its known credits' songs don't keep a session from being deleted.
    sheet = studio.archivist.send(Server.sessions.sheet(studio.session_id))
    studio.archivist.send(Server.sessions.remove(Seen.of(sheet)))
  })
}
