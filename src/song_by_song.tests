// Scenes that follow claims from song to song. Each begins with one session of three songs, on
// which Winston is credited with drums, songs not known, and Gladys with piano on song 1.
import test_tabs { css }
import server/scenarios { TestClient }
import ./account { joined }
import ./main { play }
import ./studio { answering, open_studio, Studio, three_songs }

with scenarios

fn papine() -> (Studio, TestClient, TestClient) {
  studio = open_studio("Papine sides", songs: three_songs)
  (copy studio, studio.player("winston", :drums), studio.player("gladys", :piano, songs: [1]))
}

test "only overlapping claims are rivals, and the desk says over which songs" with test_tabs {
  play(() => {
    (studio, _, _) = papine()
    _ = studio.claim_by(joined("delroy"), :bass, songs: [1])
    _ = studio.claim_by(joined("errol"), :bass, songs: [2])
    desk = studio.archivist.open_tab("/desk?tray=rivals")
    expect desk.is_visible("Rivals (0)")

    _ = studio.claim_by(joined("lloyd"), :bass, songs: [2, 3])
    desk.reload()
    expect desk.texts(css(".contest h3")) == ["errol", "lloyd"]
    expect desk.texts(css(".contested"))
      == ["Rivals over 2 “Hold Your Corner”", "Rivals over 2 “Hold Your Corner”"]

    _ = studio.claim_by(joined("cedric"), :bass)
    desk.visit("/desk?tray=gathering")
    expect desk.is_visible("Rivals (4)")
    expect desk.texts(css(".contested")) == [
      "Rivals over 1 “Last Bus”",
      "Rivals over 2 “Hold Your Corner”",
      "Rivals over 2 “Hold Your Corner”, 3 “Papine Version”",
      "Rivals over 1 “Last Bus”, 2 “Hold Your Corner”, 3 “Papine Version”",
    ]

    desk.click("delroy")
    expect desk.texts(css(".current h2")) == ["delroy", "errol", "lloyd", "cedric"]
  })
}

test "a claim is marked if it overlaps someone else's credit, and only those holders are shown"
    with test_tabs {
  play(() => {
    (studio, winston, gladys) = papine()
    winstons = studio.claim_by(winston, :drums, songs: [2])
    errols = studio.claim_by(joined("errol"), :piano, songs: [2])
    lloyds = studio.claim_by(joined("lloyd"), :piano, songs: [1, 2])
    expect [winstons, copy errols, copy lloyds].map(id => studio.row(id).overlaps_credit)
      == [false, false, true]
    expect winston.open_tab("/").texts(css(".context")) == [
      "You're credited here on drums (songs not known).",
      "You're credited here on drums (songs not known). Already credited with this part: gladys (1 “Last Bus”).",
    ]

    for id in [errols, lloyds] { _ = gladys.send(answering(id, :dispute, "That was me.")) }
    desk = studio.archivist.open_tab("/desk?tray=gathering")
    expect desk.texts(css("tr:has(.overlap) .claimant")) == ["lloyd"]
    desk.click("errol")
    expect desk.texts(css(".holders"))
      == ["Nobody is credited with this part on these songs.", "Credited to gladys (1 “Last Bus”)."]
    expect desk.count(css(".case:first-child .caution")) == 0
    expect desk.texts(css(".case:last-child .caution"))
      == ["They're credited with this part themselves."]
  })
}

test "a witness is only said to be claiming the part too where their claim overlaps"
    with test_tabs {
  (song, count) = each((1, 1), (2, 0))
  play(() => {
    (studio, winston, _) = papine()
    _ = studio.claim_by(winston, :bass, songs: [song])
    _ = winston.send(answering(studio.claim_by(joined("delroy"), :bass, songs: [1]), :pass))
    desk = studio.archivist.open_tab(studio.review_address(:bass))
    expect desk.count(css(".caution", text: "They're claiming this part too.")) == count
  })
}
