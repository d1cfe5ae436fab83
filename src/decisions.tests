import calls { Edit }
import tasks
import test_tabs { css }
import server/scenarios { becomes_true, kill, start }
import ./account { joined }
import ./claims
import ./earlier_release { earlier_studio, returning }
import ./main { play }
import ./people { invited }
import ./statements { Answer }
import ./studio { answering, confirm, open_studio }

with scenarios

test "an accepted claim becomes a credit, and reopening it takes that away" with test_tabs {
  play(() => {
    (studio, delroy) = (open_studio(), joined("delroy"))
    id = studio.claim_by(delroy, :bass)
    confirm(studio.player("winston", :drums), id)
    confirm(studio.player("gladys", :piano), id)
    desk = studio.archivist.open_tab(studio.review_address(:bass))
    desk.click("Accept delroy's claim")
    desk.type("A message for delroy (optional)", "Sorry it took so long.")
    desk.click("Add the credit")
    expect desk.texts(css(".holders")) == ["Credited to delroy (songs not known)."]

    kill()
    start([])
    sheet = delroy.open_tab(studio.address())
    expect sheet.texts(css(".credits strong")) == ["winston", "delroy", "gladys"]
    expect sheet.texts(css(".own-claim .badge")) == ["Accepted"]
    expect sheet.has_text(css(".own-claim"), "Sorry it took so long.")
    expect delroy.send(Server.claims.withdraw(id)) fails e and e.message.contains("already decided")

    desk.click("Reopen delroy's claim")
    desk.click("Reopen claim")
    sheet.reload()
    expect sheet.texts(css(".credits strong")) == ["winston", "gladys"]
  })
}

test "a claim that isn't ready needs other evidence, and a refusal needs a reason" with test_tabs {
  play(() => {
    (studio, delroy, errol) = (open_studio(), joined("delroy"), joined("errol"))
    _ = (studio.claim_by(delroy, :bass), studio.claim_by(errol, :bass))
    desk = studio.archivist.open_tab(studio.review_address(:bass))
    desk.click("Accept delroy's claim")
    desk.click("Add the credit")
    expect desk.is_visible("This claim isn't ready, so say what other evidence you have.")
    desk.type("What other evidence do you have?", "A pay slip.")
    desk.click("Add the credit")

    desk.click("Decline errol's claim")
    desk.click("Decline the claim")
    expect desk.is_visible("Tell the claimant why.")
    desk.type("Tell errol why", "The pay book names another player.")
    desk.click("Decline the claim")
    expect desk.texts(css(".current h2")) == ["delroy"]
      and desk.texts(css(".closed h2")) == ["errol"]
    expect errol.open_tab("/claims")
      .has_text(css(".own-claim"), "The pay book names another player.")
    expect not delroy.open_tab("/claims").received_text().contains("A pay slip.")
  })
}

test "a dispute that arrives while the archivist is deciding stops her first press" with test_tabs {
  play(() => {
    studio = open_studio()
    (id, pat) = (studio.claim_by(joined("delroy"), :bass), studio.player("pat", :flute))
    confirm(studio.player("winston", :drums), id)
    confirm(studio.player("gladys", :piano), id)
    earlier = studio.grounds(id)
    desk = studio.archivist.open_tab(studio.review_address(:bass))
    desk.click("Accept delroy's claim")
    _ = pat.send(answering(id, :dispute, "It wasn't him."))
    expect studio.archivist.send(Server.decisions.accept(id, earlier, "", "")) fails e
      and e.message.starts_with("The evidence has changed")

    expect becomes_true(15s, () => desk.is_visible("It wasn't him."))
    desk.click("Add the credit")
    expect desk.is_visible("Nobody is credited with this part.")
    desk.click("Add the credit")
    expect desk.is_visible("Credited to delroy (songs not known).")
  })
}

test "when two archivists decide as the claimant withdraws, just one of them succeeds" {
  play(() => {
    (studio, delroy, (second, _)) = (open_studio(), joined("delroy"), invited("marcia", :archivist))
    id = studio.claim_by(delroy, :bass)
    seen = studio.grounds(id)
    simulate(only: [], () => {
      replies = tasks.map_index(3, i => match i {
        0 => studio.archivist.post_call(Server.decisions.accept(id, seen, "", "A photograph."))
        1 => second.post_call(Server.decisions.decline(id, seen, "No trace of it."))
        else => delroy.post_call(Server.claims.withdraw(id))
      })

      expect replies.count(reply => reply.status() < 300) == 1
    })
  })
}

test "when a witness retracts as the archivist accepts, just one of them succeeds" {
  play(() => {
    studio = open_studio()
    (winston, id) = (studio.player("winston", :drums), studio.claim_by(joined("delroy"), :bass))
    confirm(winston, id)
    confirm(studio.player("gladys", :piano), id)
    accepting = Server.decisions.accept(id, studio.grounds(id), "", "")
    retraction = Edit<Answer?>.of(Answer { verdict: :confirm }, Answer { verdict: :pass })
    simulate(only: [], () => {
      replies = tasks.map_index(2, i => match i {
        0 => studio.archivist.post_call(accepting)
        else => winston.post_call(Server.statements.answer(id, retraction))
      })

      (is_accepted, is_retracted) = (replies[0].status() < 300, replies[1].status() < 300)
      expect is_accepted != is_retracted and studio.tally(id).is_ready == is_accepted
    })
  })
}

test "an archivist who hasn't seen that a rival was accepted can't accept the other" {
  play(() => {
    studio = open_studio()
    (delroys, errols) =
      (studio.claim_by(joined("delroy"), :bass), studio.claim_by(joined("errol"), :bass))
    earlier = studio.grounds(errols)
    studio.accept(delroys, other_evidence: "A pay slip.")
    expect studio.archivist.send(Server.decisions.accept(errols, earlier, "", "A photo.")) fails e
      and e.code == "changed_elsewhere"
    studio.accept(errols, other_evidence: "There were two basses.")
  })
}

test "nobody decides their own claim, even if an earlier release made them an archivist" {
  play(() => {
    studio = earlier_studio()
    (delroy, marcia) = (returning("delroy"), returning("marcia"))
    expect marcia.send(Server.account.me()).is_archivist
    for claimant in [copy delroy, copy marcia] {
      id = copy claimant.send(Server.claims.mine())[0].id
      expect claimant.send(Server.decisions.accept(id, studio.grounds(id), "", "Trust me.")) fails e
        and e.kind is :forbidden
    }

    hers = copy marcia.send(Server.claims.mine())[0].id
    expect marcia.send(Server.decisions.decline(hers, studio.grounds(hers), "No.")) fails e
      and e.message == "Another archivist has to decide your own claim."
  })
}

test "closed claims are listed newest first, and can't be accepted" with test_tabs {
  play(() => {
    (studio, delroy) = (open_studio(), joined("delroy"))
    (delroys, errols) = (studio.claim_by(delroy, :bass), studio.claim_by(joined("errol"), :organ))
    studio.decline(errols)
    delroy.send(Server.claims.withdraw(delroys))
    expect studio.archivist.open_tab("/desk?tray=closed").texts(css(".claimant"))
      == ["errol", "delroy"]

    expect studio.accept(delroys, other_evidence: "A photograph.") fails e
      and e.message == "The claimant has withdrawn this claim."
    expect studio.reopen(delroys) fails e and e.message == "There's no decision to take back."
    expect studio.accept(errols, other_evidence: "A photograph.") fails e
      and e.message == "This claim has already been decided."
  })
}

test "an archivist who is credited confirms a claim from its sheet, and then accepts it"
    with test_tabs {
  play(() => {
    studio = open_studio()
    winston = studio.player("winston", :drums)
    studio.credit("Marcia Lyn", :piano)
    studio.match_name("Marcia Lyn", "archivist")
    confirm(winston, studio.claim_by(joined("delroy"), :bass))
    tab = studio.archivist.open_tab(studio.address())
    tab.click("Confirm")
    tab.click("Send my answer")

    tab.visit(studio.review_address(:bass))
    expect tab.texts(css(".support")) == ["2 independent"]
    tab.click("Accept delroy's claim")
    expect not tab.is_visible("What other evidence do you have?")
    tab.click("Add the credit")
    expect tab.texts(css(".holders")) == ["Credited to delroy (songs not known)."]
  })
}

test "a declined claim isn't reopened beside a new one to the same part" {
  play(() => {
    (studio, delroy) = (open_studio(), joined("delroy"))
    first = studio.claim_by(delroy, :bass)
    studio.decline(first)
    _ = studio.claim_by(delroy, :bass)
    expect studio.reopen(first) fails e and e.message.contains("claimed this part again")
  })
}

test "a declined claim isn't reopened once its claimant is credited with the part" {
  is_by_claim = each(true, false)
  play(() => {
    (studio, delroy) = (open_studio(), joined("delroy"))
    first = studio.claim_by(delroy, :bass)
    studio.decline(first)
    if is_by_claim {
      studio.accept(studio.claim_by(delroy, :bass), other_evidence: "A pay slip.")
    } else {
      studio.credit("Bassie", :bass)
      studio.match_name("Bassie", "delroy")
    }

    expect studio.reopen(first) fails e and e.message == "They're already credited with this part."
  })
}

test "accepting a claim to a credit that turns out to be theirs doesn't list them twice"
    with test_tabs {
  play(() => {
    (studio, delroy) = (open_studio(), joined("delroy"))
    studio.credit("Bassie", :bass)
    id = studio.claim_by(delroy, :bass)
    studio.match_name("Bassie", "delroy")
    studio.accept(id, other_evidence: "He's in the book.")
    expect delroy.open_tab(studio.address()).texts(css(".credits strong")) == ["Bassie"]
  })
}

test "a decision is stopped by a witness who has changed their answer" with test_tabs {
  play(() => {
    studio = open_studio()
    (winston, id) = (studio.player("winston", :drums), studio.claim_by(joined("delroy"), :bass))
    confirm(winston, id)
    earlier = studio.grounds(id)
    desk = studio.archivist.open_tab(studio.review_address(:bass))
    expect desk.has_text(css(".testimony"), "Drums (songs not known) · answered")

    retraction = Edit<Answer?>.of(Answer { verdict: :confirm }, Answer { verdict: :pass })
    _ = winston.send(Server.statements.answer(id, retraction))
    expect studio.archivist.send(Server.decisions.accept(id, earlier, "", "A photo.")) fails e
      and e.code == "changed_elsewhere"
    desk.reload()
    expect desk.has_text(css(".testimony"), "Drums (songs not known) · changed")
  })
}

test "names without evidence are refused, even if the claim is ready" {
  play(() => {
    studio = open_studio()
    id = studio.claim_by(joined("delroy"), :bass)
    confirm(studio.player("winston", :drums), id)
    confirm(studio.player("gladys", :piano), id)
    expect studio.accept(id, other_evidence: " ", on_word_of: ["Old Joe"]) fails e
      and e.message == "Say what evidence you have on their word."
    studio.accept(id)
  })
}
