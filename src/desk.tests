import calls { Edit, Seen }
import test_tabs { css }
import server/scenarios { becomes_true }
import ./account { joined, signed_in }
import ./claims
import ./credits
import ./main { play }
import ./people { id_of }
import ./records { Name }
import ./review
import ./statements
import ./studio { answering, confirm, musician, open_studio }

with scenarios

test "a claim moves to Ready at its second independent confirmation" with test_tabs {
  play(() => {
    studio = open_studio()
    (winston, gladys) = (studio.player("winston", :drums), studio.player("gladys", :piano))
    cedric = studio.player("cedric", :trumpet, on_word_of: ["delroy"])
    pat = studio.player("pat", :flute)
    id = studio.claim_by(joined("delroy"), :bass)
    confirm(winston, id)
    confirm(cedric, id)
    _ = pat.send(answering(id, :dispute, "No."))

    tab = studio.archivist.open_tab("/")
    expect tab.texts(css("[role=tab]"))
      == ["Ready (0)", "Gathering (1)", "Rivals (0)", "Closed (0)"]
    tab.click("Gathering (1)")
    expect tab.texts(css(".support")) == ["1 independent · 1 not counted · 1 dispute"]
    expect tab.texts(css(".marks")) == ["Gathering word"]
    expect tab.count(css(".lit")) == 1 and tab.texts(css(".witnesses")) == ["4 players asked"]

    confirm(gladys, id)
    expect becomes_true(15s, () => tab.is_visible("Ready (1)"))
    tab.click("Ready (1)")
    expect tab.texts(css(".marks")) == ["Ready for a decision"] and tab.count(css(".lit")) == 2
    expect winston.send(Server.desk.list(none)) fails e and e.kind is :forbidden

    studio.accept(id)
    expect becomes_true(15s, () => tab.is_visible("Closed (1)"))
    expect tab.texts(css("[role=tab]"))
      == ["Ready (0)", "Gathering (0)", "Rivals (0)", "Closed (1)"]
    tab.click("Closed (1)")
    expect tab.texts(css(".marks")) == ["Accepted"]
  })
}

test "a confirmation is discounted once the claimant is matched to the name that vouched" {
  play(() => {
    studio = open_studio()
    cedric = studio.player("cedric", :trumpet, on_word_of: ["Bassie"])
    id = studio.claim_by(joined("delroy"), :bass)
    confirm(cedric, id)
    expect studio.tally(id).confirmations == 1
    studio.match_name("Bassie", "delroy")
    expect studio.tally(id).confirmations == 0
  })
}

test "a confirmation is discounted wherever the claimant comes among those who vouched" {
  play(() => {
    studio = open_studio()
    id = studio.claim_by(joined("delroy"), :bass)
    confirm(studio.player("cedric", :trumpet, on_word_of: ["Old Joe", "delroy"]), id)
    confirm(studio.player("pat", :flute, on_word_of: ["delroy", "Old Joe"]), id)
    confirm(studio.player("winston", :drums, on_word_of: ["Old Joe", "pat"]), id)
    expect studio.tally(id)
      == Tally { confirmations: 1, discounted: 2, disputes: 0, is_ready: false }
  })
}

test "a confirmation is discounted however the claimant's name was spaced or punctuated" {
  play(() => {
    (studio, delroy) = (open_studio(), joined("delroy"))
    studio.credit("JJ Brown", :organ)
    studio.match_name("JJ Brown", "delroy")
    id = studio.claim_by(delroy, :bass)
    confirm(studio.player("cedric", :trumpet, on_word_of: ["Del Roy"]), id)
    confirm(studio.player("pat", :flute, on_word_of: ["J.J. Brown"]), id)
    expect studio.tally(id)
      == Tally { confirmations: 0, discounted: 2, disputes: 0, is_ready: false }
  })
}

test "an unmatched name that shares two words with the claimant's is taken to be theirs"
    with test_tabs {
  set_time_limit(2m)
  (name, is_ready) = each(
    ("Delroy “Bassie” Grant", false),
    ("Grant, Delroy", false),
    ("Delroy Grant Jr.", false),
    ("D. Grant", true),
    ("Delroy Wilson", true),
    ("Grant Grant", true),
  )

  is_by_claim = each(false, true)
  play(() => {
    (studio, gladys) = (open_studio(), joined("gladys"))
    on_word_of: List<Name> = [Name.of(name) else never]
    if is_by_claim {
      studio.accept(
        studio.claim_by(gladys, :piano),
        other_evidence: "He rang.",
        on_word_of: on_word_of,
      )
    } else {
      studio.credit("gladys", :piano, on_word_of: on_word_of)
      studio.match_name("gladys", "gladys")
    }

    id = studio.claim_by(musician("Delroy Grant"), :bass)
    confirm(gladys, id)
    confirm(studio.player("winston", :drums), id)
    expect studio.tally(id).is_ready == is_ready
    if is_ready { return }

    tab = studio.archivist.open_tab(studio.review_address(:bass))
    expect tab.texts(css(".caution")) == [
      "Their own credit rests on Delroy Grant's word.",
      "“{name}” is taken to be Delroy Grant. If it's someone else, match that name to their account.",
    ]

    _ = joined("junior")
    studio.match_name(name, "junior")
    expect studio.tally(id).is_ready
    tab.reload()
    expect tab.texts(css(".caution")) == ["Their own credit rests on the word of {name}."]
  })
}

test "correcting a claimant's name doesn't make their own word count for them" {
  play(() => {
    studio = open_studio()
    id = studio.claim_by(joined("delroy"), :bass)
    confirm(studio.player("cedric", :trumpet, on_word_of: ["delroy"]), id)
    confirm(studio.player("pat", :flute, on_word_of: ["delroy"]), id)
    account_id = id_of(studio.archivist, "delroy")
    for change in [
      Edit<Name>.of("delroy", "Delroy Grnat"),
      Edit<Name>.of("Delroy Grnat", "Delroy Grant"),
    ] {
      _ = studio.archivist.send(Server.people.rename(account_id, change))
      expect studio.tally(id)
        == Tally { confirmations: 0, discounted: 2, disputes: 0, is_ready: false }
    }

    // The archivist can still say that the name is someone else's.
    _ = joined("another")
    studio.match_name("delroy", "another")
    expect studio.tally(id).is_ready
  })
}

test "a declined claim isn't a credit, so it neither seats a witness nor spoils their word" {
  play(() => {
    (studio, errol) = (open_studio(), joined("errol"))
    (winston, gladys) = (studio.player("winston", :drums), studio.player("gladys", :piano))
    (his, hers) = (studio.claim_by(winston, :percussion), studio.claim_by(gladys, :organ))
    confirm(gladys, his)
    confirm(winston, hers)
    studio.decline(his)
    expect studio.tally(hers).confirmations == 1

    errols = studio.claim_by(errol, :bass)
    studio.accept(errols, other_evidence: "A photograph.")
    confirm(errol, hers)
    expect studio.tally(hers).is_ready
    studio.reopen(errols)
    studio.decline(errols)
    expect studio.tally(hers)
      == Tally { confirmations: 1, discounted: 1, disputes: 0, is_ready: false }
  })
}

test "a witness counts once whatever their credits, and not at all when they have none" {
  play(() => {
    studio = open_studio()
    winston = studio.player("winston", :drums)
    studio.credit("Sticks", :percussion)
    studio.match_name("Sticks", "winston")
    id = studio.claim_by(joined("delroy"), :bass)
    confirm(winston, id)
    expect studio.tally(id).confirmations == 1

    for listed in studio.archivist.send(Server.credits.on_session(studio.session_id)) {
      studio.archivist.send(
        Server.credits.remove(studio.session_id, Seen.of(listed.known else never))
      )
    }

    expect studio.tally(id).confirmations == 0
    expect not winston.send(Server.statements.questions())[0].may_answer
  })
}

test "a confirmation still counts after its witness's account is disabled" {
  play(() => {
    studio = open_studio()
    id = studio.claim_by(joined("delroy"), :bass)
    confirm(studio.player("winston", :drums), id)
    studio.archivist.send(Server.people.set_disabled(id_of(studio.archivist, "winston"), true))
    expect studio.tally(id).confirmations == 1
  })
}

test "relying on the claimant's word on another session doesn't matter here" {
  play(() => {
    (studio, elsewhere) = (open_studio(), open_studio("Rain"))
    winston = studio.player("winston", :drums)
    elsewhere.credit("winston", :drums, on_word_of: ["delroy"])
    id = studio.claim_by(joined("delroy"), :bass)
    confirm(winston, id)
    expect studio.tally(id).confirmations == 1
  })
}

test "rivals are open claims to one part on one session" with test_tabs {
  play(() => {
    (studio, elsewhere) = (open_studio(), open_studio("Rain"))
    (delroy, errol, fay) = (joined("delroy"), joined("errol"), joined("fay"))
    _ = (
      studio.claim_by(delroy, :bass),
      studio.claim_by(fay, :organ),
      elsewhere.claim_by(fay, :bass),
    )
    errols = studio.claim_by(errol, :bass)
    confirm(studio.player("winston", :drums), errols)

    tab = studio.archivist.open_tab("/desk?tray=rivals")
    expect tab.texts(css(".contest h3")) == ["delroy", "errol"]
    expect tab.texts(css(".contest .support")) == ["0 independent", "1 independent"]
    errol.send(Server.claims.withdraw(errols))
    tab.reload()
    expect tab.texts(css("[role=tab]"))
      == ["Ready (0)", "Gathering (3)", "Rivals (0)", "Closed (1)"]
  })
}

test "each contested part has a card of its own" with test_tabs {
  play(() => {
    (studio, elsewhere) = (open_studio(), open_studio("Rain"))
    for player in [joined("delroy"), joined("errol")] {
      _ = (
        studio.claim_by(player, :bass),
        studio.claim_by(player, :organ),
        elsewhere.claim_by(player, :bass),
      )
    }

    tab = studio.archivist.open_tab("/desk?tray=rivals")
    expect tab.texts(css(".contest .session-title")) == ["Last Bus", "Last Bus", "Rain"]
    expect tab.texts(css(".contest .eyebrow")) == ["Bass", "Bass", "Organ", "Organ", "Bass", "Bass"]
  })
}

test "a claim's row says how many players there are to ask" with test_tabs {
  play(() => {
    studio = open_studio()
    _ = studio.claim_by(joined("delroy"), :bass)
    tab = studio.archivist.open_tab("/desk?tray=gathering")
    expect tab.texts(css(".witnesses")) == ["Nobody to ask"]
    _ = studio.player("winston", :drums)
    tab.reload()
    expect tab.texts(css(".witnesses")) == ["Only 1 player to ask"]
    _ = studio.player("gladys", :piano)
    tab.reload()
    expect tab.texts(css(".witnesses")) == ["2 players asked"]
  })
}

test "a new archive's desk says where to begin" with test_tabs {
  play(() => {
    tab = signed_in("archivist").open_tab("/")
    expect tab.is_visible("No claims yet")
    tab.click("Enter the sessions")
    expect tab.address() == "/sessions"
  })
}

test "a name has to share two words with one of the claimant's, which may be matched or former" {
  play(() => {
    (studio, delroy) = (open_studio(), musician("Delroy Grant"))
    open_studio("Rain").credit("Lloyd O'Neil", :organ)
    studio.match_name("Lloyd O'Neil", "delroy")
    renaming = Edit<Name>.of("Delroy Grant", "Ras Bassie")
    _ = studio.archivist.send(Server.people.rename(id_of(studio.archivist, "delroy"), renaming))

    id = studio.claim_by(delroy, :bass)
    confirm(studio.player("ann", :drums, on_word_of: ["GRÁNT (Delroy)"]), id)
    confirm(studio.player("bo", :piano, on_word_of: ["Old Joe", "Lloyd “Tick” ONeil"]), id)
    confirm(studio.player("cy", :flute, on_word_of: ["Lloyd Grant", "Patrick O'Neil"]), id)
    case =
      copy studio.archivist.send(Server.review.of_part(studio.session_id, Part(:bass))).cases[0]
    expect case.tally == Tally { confirmations: 1, discounted: 2, disputes: 0, is_ready: false }
    expect case.testimony.map(it => it.near_names.join(";"))
      == ["", "GRÁNT (Delroy)", "Lloyd “Tick” ONeil"]
  })
}
