// Scenes about whose confirmation counts. support.tests tries the rule by itself, with no server.
import calls { Edit, Seen }
import test_tabs { css }
import server/scenarios
import ../share/parts { Part }
import ./account { joined }
import ./credits
import ./main { play }
import ./people { id_of }
import ./records { Name }
import ./review
import ./statements { Answer }
import ./studio { answering, confirm, musician, open_studio }
import ./support { Tally }

with scenarios

test "a confirmation is discounted wherever the claimant comes among those who vouched" {
  play(() => {
    studio = open_studio()
    id = studio.claim_by(joined("delroy"), :bass)
    confirm(studio.player("cedric", :trumpet, on_word_of: ["Old Joe", "delroy"]), id)
    confirm(studio.player("pat", :flute, on_word_of: ["delroy", "Old Joe"]), id)
    confirm(studio.player("winston", :drums, on_word_of: ["Old Joe", "pat"]), id)
    expect studio.tally(id)
      == Tally { confirmations: 1, discounted: 2, disputes: 0, is_ready: false }
  })
}

test "a declined claim isn't a credit, so it neither seats a witness nor spoils their word" {
  play(() => {
    (studio, errol) = (open_studio(), joined("errol"))
    (winston, gladys) = (studio.player("winston", :drums), studio.player("gladys", :piano))
    (his, hers) = (studio.claim_by(winston, :percussion), studio.claim_by(gladys, :organ))
    confirm(gladys, his)
    confirm(winston, hers)
    studio.decline(his)
    expect studio.tally(hers).confirmations == 1

    errols = studio.claim_by(errol, :bass)
    studio.accept(errols, other_evidence: "A photograph.")
    confirm(errol, hers)
    expect studio.tally(hers).is_ready
    studio.reopen(errols)
    studio.decline(errols)
    expect studio.tally(hers)
      == Tally { confirmations: 1, discounted: 1, disputes: 0, is_ready: false }
  })
}

test "a witness counts once whatever their credits, and not at all when they have none" {
  play(() => {
    studio = open_studio()
    winston = studio.player("winston", :drums)
    studio.credit("Sticks", :percussion)
    studio.match_name("Sticks", "winston")
    id = studio.claim_by(joined("delroy"), :bass)
    confirm(winston, id)
    expect studio.tally(id).confirmations == 1

    for listed in studio.archivist.send(Server.credits.on_session(studio.session_id)) {
      studio.archivist.send(
        Server.credits.remove(studio.session_id, Seen.of(listed.known else never))
      )
    }

    expect studio.tally(id).confirmations == 0
    expect not winston.send(Server.statements.questions())[0].may_answer
  })
}

test "a confirmation still counts after its witness's account is disabled" {
  play(() => {
    studio = open_studio()
    id = studio.claim_by(joined("delroy"), :bass)
    confirm(studio.player("winston", :drums), id)
    studio.archivist.send(Server.people.set_disabled(id_of(studio.archivist, "winston"), true))
    expect studio.tally(id).confirmations == 1
  })
}

test "relying on the claimant's word on another session doesn't matter here" {
  play(() => {
    (studio, elsewhere) = (open_studio(), open_studio("Rain"))
    winston = studio.player("winston", :drums)
    elsewhere.credit("winston", :drums, on_word_of: ["delroy"])
    id = studio.claim_by(joined("delroy"), :bass)
    confirm(winston, id)
    expect studio.tally(id).confirmations == 1
  })
}

// ## Whether a name is the claimant's

test "a confirmation is discounted once the claimant is matched to the name that vouched" {
  play(() => {
    studio = open_studio()
    cedric = studio.player("cedric", :trumpet, on_word_of: ["Bassie"])
    id = studio.claim_by(joined("delroy"), :bass)
    confirm(cedric, id)
    expect studio.tally(id).confirmations == 1
    studio.match_name("Bassie", "delroy")
    expect studio.tally(id).confirmations == 0
  })
}

test "a confirmation is discounted however the claimant's name was spaced or punctuated" {
  play(() => {
    (studio, delroy) = (open_studio(), joined("delroy"))
    studio.credit("JJ Brown", :organ)
    studio.match_name("JJ Brown", "delroy")
    id = studio.claim_by(delroy, :bass)
    confirm(studio.player("cedric", :trumpet, on_word_of: ["Del Roy"]), id)
    confirm(studio.player("pat", :flute, on_word_of: ["J.J. Brown"]), id)
    expect studio.tally(id)
      == Tally { confirmations: 0, discounted: 2, disputes: 0, is_ready: false }
  })
}

test "an unmatched name that shares two words with the claimant's is taken to be theirs"
    with test_tabs {
  set_time_limit(2m)
  (name, is_ready) = each(
    ("Delroy “Bassie” Grant", false),
    ("Grant, Delroy", false),
    ("Delroy Grant Jr.", false),
    ("D. Grant", true),
    ("Delroy Wilson", true),
    ("Grant Grant", true),
  )

  is_by_claim = each(false, true)
  play(() => {
    (studio, gladys) = (open_studio(), joined("gladys"))
    on_word_of: List<Name> = [Name.of(name) else never]
    if is_by_claim {
      studio.accept(
        studio.claim_by(gladys, :piano),
        other_evidence: "He rang.",
        on_word_of: on_word_of,
      )
    } else {
      studio.credit("gladys", :piano, on_word_of: on_word_of)
      studio.match_name("gladys", "gladys")
    }

    id = studio.claim_by(musician("Delroy Grant"), :bass)
    confirm(gladys, id)
    confirm(studio.player("winston", :drums), id)
    expect studio.tally(id).is_ready == is_ready
    if is_ready { return }

    tab = studio.archivist.open_tab(studio.review_address(:bass))
    expect tab.texts(css(".caution")) == [
      "Their own credit rests on Delroy Grant's word.",
      "“{name}” is taken to be Delroy Grant. If it's someone else, match that name to their account.",
    ]

    _ = joined("junior")
    studio.match_name(name, "junior")
    expect studio.tally(id).is_ready
    tab.reload()
    expect tab.texts(css(".caution")) == ["Their own credit rests on the word of {name}."]
  })
}

test "correcting a claimant's name doesn't make their own word count for them" {
  play(() => {
    studio = open_studio()
    id = studio.claim_by(joined("delroy"), :bass)
    confirm(studio.player("cedric", :trumpet, on_word_of: ["delroy"]), id)
    confirm(studio.player("pat", :flute, on_word_of: ["delroy"]), id)
    account_id = id_of(studio.archivist, "delroy")
    for change in [
      Edit<Name>.of("delroy", "Delroy Grnat"),
      Edit<Name>.of("Delroy Grnat", "Delroy Grant"),
    ] {
      _ = studio.archivist.send(Server.people.rename(account_id, change))
      expect studio.tally(id)
        == Tally { confirmations: 0, discounted: 2, disputes: 0, is_ready: false }
    }

    // The archivist can still say that the name is someone else's.
    _ = joined("another")
    studio.match_name("delroy", "another")
    expect studio.tally(id).is_ready
  })
}

test "a name has to share two words with one of the claimant's, which may be matched or former" {
  play(() => {
    (studio, delroy) = (open_studio(), musician("Delroy Grant"))
    open_studio("Rain").credit("Lloyd O'Neil", :organ)
    studio.match_name("Lloyd O'Neil", "delroy")
    renaming = Edit<Name>.of("Delroy Grant", "Ras Bassie")
    _ = studio.archivist.send(Server.people.rename(id_of(studio.archivist, "delroy"), renaming))

    id = studio.claim_by(delroy, :bass)
    confirm(studio.player("ann", :drums, on_word_of: ["GRÁNT (Delroy)"]), id)
    confirm(studio.player("bo", :piano, on_word_of: ["Old Joe", "Lloyd “Tick” ONeil"]), id)
    confirm(studio.player("cy", :flute, on_word_of: ["Lloyd Grant", "Patrick O'Neil"]), id)
    case =
      copy studio.archivist.send(Server.review.of_part(studio.session_id, Part(:bass))).cases[0]
    expect case.tally == Tally { confirmations: 1, discounted: 2, disputes: 0, is_ready: false }
    expect case.testimony.map(it => it.near_names.join(";"))
      == ["", "GRÁNT (Delroy)", "Lloyd “Tick” ONeil"]
  })
}

// ## Credits from accepted claims

test "a player who got their credit on the claimant's word can't return the favor" {
  play(() => {
    studio = open_studio()
    (winston, gladys) = (studio.player("winston", :drums), studio.player("gladys", :piano))
    (pat, delroy) = (studio.player("pat", :flute), joined("delroy"))
    delroys = studio.claim_by(delroy, :bass)
    confirm(winston, delroys)
    confirm(gladys, delroys)
    _ = pat.send(answering(delroys, :pass))
    studio.accept(delroys)

    (winstons, pats) = (studio.claim_by(winston, :percussion), studio.claim_by(pat, :alto_sax))
    for id in [copy winstons, copy pats] {
      confirm(delroy, id)
      confirm(gladys, id)
    }

    expect studio.tally(winstons).confirmations == 1 and not studio.tally(winstons).is_ready
    expect studio.tally(pats).is_ready  // Pat passed, so Delroy's credit doesn't rest on his word.

    // The statement that a credit rests on can't be rewritten to hide that.
    passing = Edit<Answer?>.of(Answer { verdict: :confirm }, Answer { verdict: :pass })
    expect winston.send(Server.statements.answer(delroys, passing)) fails e
      and e.message == "The archivist has already decided this claim."
  })
}

test "when two players confirm each other, accepting one discounts their word for the other" {
  play(() => {
    studio = open_studio()
    (winston, gladys) = (studio.player("winston", :drums), studio.player("gladys", :piano))
    (his, hers) = (studio.claim_by(winston, :percussion), studio.claim_by(gladys, :organ))
    confirm(gladys, his)
    confirm(winston, hers)
    expect studio.tally(hers).confirmations == 1
    studio.accept(his, other_evidence: "A photograph.")
    expect studio.tally(hers).confirmations == 0
  })
}

test "a credit that's accepted on someone's word doesn't count for them, until it's reopened"
    with test_tabs {
  play(() => {
    (studio, gladys) = (open_studio(), musician("Gladys Reid"))
    (winston, hers) = (studio.player("winston", :drums), studio.claim_by(gladys, :piano))
    desk = studio.archivist.open_tab(studio.review_address(:piano))
    desk.click("Accept Gladys Reid's claim")
    desk.type("On the word of", "Delroy Grant")
    desk.press("enter")
    desk.click("Add the credit")
    expect desk.is_visible("Say what evidence you have on their word.")
    desk.type("What other evidence do you have?", "He telephoned")
    desk.click("Add the credit")
    expect desk.texts(css(".decision .written"))
      == ["Other evidence: He telephoned", "On the word of: Delroy Grant"]

    delroys = studio.claim_by(musician("Delroy Grant"), :bass)
    errols = studio.claim_by(musician("Errol Chin"), :organ)
    for id in [copy delroys, copy errols] {
      confirm(winston, id)
      confirm(gladys, id)
    }

    expect studio.tally(delroys)
      == Tally { confirmations: 1, discounted: 1, disputes: 0, is_ready: false }
    expect studio.tally(errols).is_ready

    studio.reopen(hers)
    studio.accept(hers, other_evidence: "A photograph")
    expect studio.tally(delroys).is_ready
    desk.reload()
    expect desk.texts(css(".decision .written")) == ["Other evidence: A photograph"]
  })
}
