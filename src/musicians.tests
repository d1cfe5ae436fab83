import test_tabs { BrowserTab, css }
import server/scenarios
import ./account { joined }
import ./main { play }
import ./people { id_of }
import ./records { Name }
import ./studio { confirm, musician, open_studio, unmatched }

with scenarios

test "joining under a credited name gives nothing until the archivist matches it" with test_tabs {
  play(() => {
    (studio, winston) = (open_studio(), joined("winston"))
    studio.credit("Gladys", :piano)
    studio.credit("Winston", :drums)
    studio.credit("winston", :percussion)
    sheet = winston.open_tab(studio.address())
    expect sheet.texts(css(".credits .badge")).is_empty()

    tab = studio.archivist.open_tab("/desk")
    expect tab.is_visible("1 name in the credits may belong to someone who has joined.")
    tab.click("Match names")
    expect tab.texts(css("tbody td:nth-child(2)")) == ["2", "1"]
    expect tab.texts(css("tbody td:nth-child(3)"))
      == ["Someone with a name like this has an account", "Not matched"]
    tab.click("Match winston")
    tab.click("Match them")
    expect labelled(tab, "td") == ["Address winston@example.com", "Name winston"]
    sheet.reload()
    expect sheet.texts(css(".credits .badge")) == ["You", "You"]

    tab.click("Unmatch winston")
    tab.click("Undo the match")
    sheet.reload()
    expect sheet.texts(css(".credits .badge")).is_empty()
  })
}

test "a match isn't made by a player, to a missing name or account, or over another" {
  play(() => {
    (studio, mal, _) = (open_studio(), joined("mal"), joined("winston"))
    (archivist, mal_id) = (copy studio.archivist, id_of(studio.archivist, "mal"))
    matching = Server.musicians.set_match(unmatched("Winston"), mal_id)
    expect archivist.send(matching) fails e and e.kind is :not_found

    studio.credit("Winston", :drums)
    expect mal.send(matching) fails e and e.kind is :forbidden
    expect archivist.send(Server.musicians.set_match(unmatched("Winston"), "nobody")) fails e
      and e.message == "That account no longer exists."

    studio.match_name("Winston", "winston")
    expect archivist.send(matching) fails e and e.code == "changed_elsewhere"
  })
}

test "withdrawing an invitation frees the names that were matched to it" {
  play(() => {
    studio = open_studio()
    studio.credit("Winston", :drums)
    studio.archivist.send(Server.people.invite("winston", "winston@example.com", :player))
    studio.match_name("Winston", "winston")
    studio.archivist.send(Server.people.withdraw(id_of(studio.archivist, "winston")))
    expect studio.archivist.send(Server.musicians.list())[0].account_id is none
  })
}

test "someone who joins under a credited name is pointed out, however they punctuate it" {
  play(() => {
    (studio, _) = (open_studio(), joined("uroy"))
    studio.credit("U-Roy", :lead_vocals)
    expect studio.archivist.send(Server.musicians.list())[0].lookalikes
      == [id_of(studio.archivist, "uroy")]
  })
}

test "only a name with two words just as an account has them is pointed out" with test_tabs {
  play(() => {
    (studio, _) = (open_studio(), joined("delroy", called: "Delroy Grant"))
    for name in ["Delroy “Bassie” Grant", "Grant, Delroy", "D. Grant"] {
      studio.credit(name, :bass)
    }

    tab = studio.archivist.open_tab("/names")
    expect tab.texts(css("tbody td:first-child"))
      == ["Delroy “Bassie” Grant", "D. Grant", "Grant, Delroy"]
    expect tab.texts(css("tbody td:nth-child(3)"))
      == ["Someone with a name like this has an account", "Not matched", "Not matched"]
    tab.click("Match Delroy “Bassie” Grant")
    expect tab.value("Their account") == "delroy@example.com"
    tab.click("Cancel")

    _ = joined("another", called: "Delroy Grant")
    tab.reload()
    tab.click("Match Delroy “Bassie” Grant")
    expect tab.is_visible("2 accounts have a name like this.")
    expect tab.value("Their account") == "" and labelled(tab, "form >").is_empty()
  })
}

test "a name that a claim was accepted on is listed, and counts once it's matched" with test_tabs {
  play(() => {
    (studio, gladys) = (open_studio(), joined("gladys"))
    (winston, hers) = (studio.player("winston", :drums), studio.claim_by(gladys, :piano))
    studio.accept(hers, other_evidence: "He telephoned", on_word_of: ["Old Joe", "Bassie"])
    expect studio.archivist.open_tab("/names").texts(css("tbody td:first-child"))
      == ["Bassie", "Old Joe", "winston"]

    id = studio.claim_by(musician("Delroy Grant"), :bass)
    confirm(winston, id)
    confirm(gladys, id)
    expect studio.tally(id).is_ready
    expect studio.archivist.open_tab(studio.review_address(:bass)).texts(css(".caution")) == [
      "Their own credit rests on the word of Old Joe and Bassie.",
      "If “Old Joe” is Delroy Grant, match that name before you decide.",
      "If “Bassie” is Delroy Grant, match that name before you decide.",
    ]

    studio.match_name("Bassie", "delroy")
    expect not studio.tally(id).is_ready

    // A match is still listed once nothing mentions its name, so that it can be undone.
    studio.reopen(hers)
    expect studio.archivist.send(Server.musicians.suggest("")) == ["bassie", "winston"]
  })
}

// ## An account's real address

const forged = "Cedric Palmer (cedric.palmer@example.com)"
const long_address = "hortense.miller1947@mail.kingston.example.com"

// All of the address is in the window, with nothing over it or in its box.
fn expect_in_view(tab: BrowserTab, width: Int, within: Str, address: Str) {
  target = css(within, text: address)
  expect tab.count(target) == 1
  box = tab.bounding_box(target)
  expect box.x >= 0.0 and box.x + box.width <= F64(width) and box.width >= 120.0
  expect box.y >= 0.0 and box.y + box.height <= 800.0
  expect not tab.overflows_horizontally(target)
  tab.point_at(target, box.width - 2.0, box.height - 2.0)
}

// Each label, with what it labels.
fn labelled(tab: BrowserTab, within: Str) -> List<Text> { tab.texts(css("{within} dl > div")) }

test "a stranger's real address shows before and after a match, and changes with the account"
    with test_tabs {
  (width, space) = (each(1280, 390), each(" ", "\u{2003}"))
  play(() => {
    (studio, _) = (open_studio(), joined("mal", called: "{forged}{space.repeat(59)}"))
    studio.credit("Cedric Palmer", :trombone)
    studio.archivist.send(Server.people.invite("Hortense Miller", long_address, :player))
    tab = studio.archivist.open_tab("/names")
    tab.resize(width, 800)
    tab.click("Match Cedric Palmer")
    expect_in_view(tab, width, "dialog dd", "mal@example.com")
    expect labelled(tab, "dialog")[0] == "Address mal@example.com"
    tab.click("Match them")
    expect_in_view(tab, width, "td dd", "mal@example.com")
    expect labelled(tab, "td")[0] == "Address mal@example.com"

    tab.click("Unmatch Cedric Palmer")
    tab.click("Undo the match")
    tab.click("Match Cedric Palmer")
    tab.type("Their account", "Hortense M")
    tab.click(css("[role=option]"))
    expect_in_view(tab, width, "dialog dd", long_address)
    expect labelled(tab, "dialog") == ["Address {long_address}", "Name Hortense Miller"]
    tab.click("Match them")
    expect_in_view(tab, width, "td dd", long_address)
  })
}

test "no account is matched unless its address is showing" with test_tabs {
  play(() => {
    (studio, _) = (open_studio(), joined("mal", called: "cedric.palmer@example.com"))
    studio.credit("cedric palmer example com", :trombone)
    tab = studio.archivist.open_tab("/names")
    tab.click(css("td button"))
    expect labelled(tab, "form >") == ["Address mal@example.com", "Name cedric.palmer@example.com"]
    for text in ["cedric.palmer@example.com", "mal@example", ""] {
      tab.type("Their account", text)
      tab.press("enter")
      expect tab.texts(css(".field-error")) == ["Choose one of the options."]
      expect labelled(tab, "form >").is_empty()
    }

    expect studio.archivist.send(Server.musicians.list())[0].account_id is none
  })
}

// Each fills out a name in its own way: with blanks of several kinds, new lines, wide letters, a
// stack of accents, backward writing, or the page's own label.
const fillers: List<Text> = [
  " ",
  "\u{a0}",
  "\u{3000}",
  "\u{2800}",
  "\n",
  "W",
  "\u{fdfd}",
  "\u{30d}",
  "\u{202e}",
  " Address",
]

test "no name hides an account's address or stands in for it, wherever accounts are listed"
    with test_tabs {
  set_time_limit(5m)
  (width, filler) = (each(1280, 390), each(fillers))
  play(() => {
    name = "{forged}{filler.repeat(59 / filler.char_count())}"
    (studio, _, _) = (open_studio(), joined("mal", called: name), musician("Cedric Palmer"))
    studio.credit(Name.of(name) else never, :trombone)
    tab = studio.archivist.open_tab("/names")
    tab.resize(width, 800)
    tab.click(css("td button"))
    tab.type("Their account", "Cedric Palmer")
    for address in ["cedric@example.com", "mal@example.com"] {
      expect_in_view(tab, width, "[role=option] dd", address)
    }

    tab.click(css("[role=option] dd", text: "mal@example.com"))
    tab.hover("Match them")  // which scrolls to it
    expect_in_view(tab, width, "dialog dd", "mal@example.com")
    expect tab.texts(css("dialog dt")) == ["Address", "Name"]
    tab.click("Match them")
    expect_in_view(tab, width, "td dd", "mal@example.com")
    expect studio.archivist.send(Server.musicians.list())[0].account_id
      == id_of(studio.archivist, "mal")

    tab.visit("/people")
    expect_in_view(tab, width, "td", "mal@example.com")
  })
}
