import calls { Edit }
import test_tabs { css }
import server/scenarios
import ./account { joined }
import ./claims
import ./main { play }
import ./people { id_of }
import ./records { Name }
import ./studio { answering, confirm, musician, open_studio, Studio }

with scenarios

test "the archivist reads each statement, and why it does or doesn't count" with test_tabs {
  play(() => {
    studio = open_studio()
    winston = studio.player("winston", :drums, on_word_of: ["Old Joe"])
    cedric = studio.player("cedric", :trumpet, on_word_of: ["delroy"])
    (pat, _) = (studio.player("pat", :bass), studio.player("gladys", :piano))
    id = studio.claim_by(joined("delroy"), :bass)
    confirm(cedric, id)
    _ = pat.send(answering(id, :dispute, "I played it all."))
    _ = winston.send(answering(id, :confirm, "He stood by me."))

    tab = studio.archivist.open_tab(studio.address())
    tab.click("delroy")
    expect tab.texts(css(".holders")) == ["Credited to pat (songs not known)."]
    expect tab.texts(css(".testimony strong")) == ["winston", "cedric", "pat"]
    expect tab.texts(css(".weight"))
      == ["Confirms independently", "Confirms, but isn't counted", "Disputes"]
    expect tab.texts(css(".said")) == ["He stood by me.", "I played it all."]
    expect tab.texts(css(".caution")) == [
      "Their own credit rests on the word of Old Joe.",
      "If “Old Joe” is delroy, match that name before you decide.",
      "Their own credit rests on delroy's word.",
      "They're credited with this part themselves.",
    ]
    expect tab.is_visible("No answer yet from gladys.")
    expect tab.has_text(css(".case"), "delroy@example.com")
    expect winston.send(Server.review.of_part(studio.session_id, Part(:bass))) fails e
      and e.kind is :forbidden
  })
}

test "rivals stand side by side, each with the statements about their own claim" with test_tabs {
  play(() => {
    studio = open_studio()
    (errol, delroy) = (studio.player("errol", :piano), joined("delroy"))
    (delroys, _) = (studio.claim_by(delroy, :bass), studio.claim_by(errol, :bass))
    _ = studio.claim_by(delroy, :organ)
    _ = errol.send(answering(delroys, :dispute, "That was me."))

    tab = studio.archivist.open_tab("/desk?tray=rivals")
    tab.click("Compare the statements")
    expect tab.texts(css(".current h2")) == ["delroy", "errol"]
    expect tab.texts(css(".current .support")) == ["0 independent · 1 dispute", "0 independent"]
    expect tab.texts(css(".caution")) == ["They're claiming this part too."]
    expect tab.has_text(css(".case:last-child"), "There's nobody to ask")
  })
}

test "withdrawing a claim and making it again doesn't hide a dispute" with test_tabs {
  play(() => {
    (studio, delroy) = (open_studio(), joined("delroy"))
    first = studio.claim_by(delroy, :bass)
    _ = studio.player("winston", :drums).send(answering(first, :dispute, "He was abroad."))
    delroy.send(Server.claims.withdraw(first))
    _ = studio.claim_by(delroy, :bass)

    tab = studio.archivist.open_tab(studio.review_address(:bass))
    expect tab.has_text(css(".current"), "They've claimed this part before.")
    expect tab.texts(css(".closed .said")) == ["He was abroad."]
  })
}

test "second-hand reliance on the claimant counts, and is pointed out" with test_tabs {
  play(() => {
    (studio, delroy) = (open_studio(), joined("delroy"))
    _ = studio.player("gladys", :piano, on_word_of: ["delroy"])
    confirm(
      studio.player("winston", :drums, on_word_of: ["gladys"]),
      studio.claim_by(delroy, :bass),
    )

    tab = studio.archivist.open_tab(studio.review_address(:bass))
    expect tab.texts(css(".support")) == ["1 independent"]
    expect tab.texts(css(".caution")) == [
      "Their own credit rests on the word of gladys.",
      "That leads back to delroy's word at second hand, through gladys.",
    ]
  })
}

test "a witness who goes by the claimant's name is pointed out" with test_tabs {
  play(() => {
    (studio, first_account) = (open_studio(), joined("fingers"))
    studio.credit("Delroy", :piano)
    studio.match_name("Delroy", "fingers")
    confirm(first_account, studio.claim_by(joined("delroy"), :bass))
    tab = studio.archivist.open_tab(studio.review_address(:bass))
    expect tab.has_text(css(".caution"), "one person with two accounts")
  })
}

type Naming = account | former | matched | unrelated

fn give_name(studio: Studio, account: Name, name: Name, naming: Naming) {
  id = id_of(studio.archivist, account)
  if naming is :account | :former {
    _ = studio.archivist.send(Server.people.rename(id, Edit.of(account, name)))
  }

  if naming is :former {
    _ = studio.archivist.send(Server.people.rename(id, Edit.of(name, account)))
  }

  if naming is :matched {
    open_studio("Rain").credit(name, :flute)
    studio.match_name(name, account)
  }
}

test "a witness is pointed out exactly if they share a name with the claimant, in any way"
    with test_tabs {
  set_time_limit(2m)
  (witness_has, claimant_has) = (each(Naming.all), each(Naming.all))
  play(() => {
    studio = open_studio()
    confirm(studio.player("winston", :drums), studio.claim_by(joined("delroy"), :bass))
    give_name(studio, "winston", "J.J. O'Neil", witness_has)
    give_name(studio, "delroy", "JJ O’Neil", claimant_has)
    tab = studio.archivist.open_tab(studio.review_address(:bass))
    expect tab.has_text(css(".case"), "one person with two accounts")
      == (witness_has is not :unrelated and claimant_has is not :unrelated)
  })
}

test "a claimant who confirms from a second account is pointed out, though it's credited by a nickname"
    with test_tabs {
  play(() => {
    (studio, first_account) = (open_studio(), joined("delroy"))
    studio.credit("Fingers", :piano)
    studio.match_name("Fingers", "delroy")
    confirm(first_account, studio.claim_by(joined("del.roy"), :bass))
    tab = studio.archivist.open_tab(studio.review_address(:bass))
    expect tab.texts(css(".caution"))
      == ["They have the claimant's name. Check that this isn't one person with two accounts."]
  })
}

test "a credit on the word of another account with the claimant's name is pointed out"
    with test_tabs {
  play(() => {
    studio = open_studio()
    _ = (studio.player("delroy", :piano), studio.player("gladys", :organ))
    cedric = studio.player("cedric", :trumpet, on_word_of: ["delroy", "gladys"])
    confirm(cedric, studio.claim_by(joined("del.roy"), :bass))
    tab = studio.archivist.open_tab(studio.review_address(:bass))
    expect tab.texts(css(".caution")) == [
      "Their own credit rests on the word of delroy and gladys.",
      "“delroy” has the claimant's name. Check that this isn't one person with two accounts.",
    ]
  })
}

test "two words in common don't make a witness the claimant's namesake" with test_tabs {
  play(() => {
    (studio, witness) = (open_studio(), joined("junior"))
    studio.credit("Delroy Grant Jr.", :piano)
    studio.match_name("Delroy Grant Jr.", "junior")
    confirm(witness, studio.claim_by(musician("Delroy Grant"), :bass))
    tab = studio.archivist.open_tab(studio.review_address(:bass))
    expect tab.texts(css(".support")) == ["1 independent"] and tab.count(css(".caution")) == 0
  })
}

test "a review calls someone by their last known credit, or else as the archivist first named them" {
  play(() => {
    (studio, gladys) = (open_studio(), joined("gladys"))
    winston = studio.player("winston", :drums, on_word_of: ["old joe", "Miss G", "PAT"])
    _ = studio.player("pat", :flute, on_word_of: ["Old Joe", "winston"])
    studio.credit("Sticks", :percussion, on_word_of: ["OLD JOE"])
    studio.match_name("Sticks", "winston")
    studio.match_name("Miss G", "gladys")
    hers = studio.claim_by(gladys, :piano)
    studio.accept(hers, other_evidence: "He rang.", on_word_of: ["Old  Joe", "Hortense"])
    errol = joined("errol")
    his = studio.claim_by(errol, :organ)
    confirm(gladys, his)
    studio.accept(his, other_evidence: "A photograph.")

    id = studio.claim_by(joined("delroy"), :bass)
    for witness in [winston, gladys, errol] { confirm(witness, id) }
    review = studio.archivist.send(Server.review.of_part(studio.session_id, Part(:bass)))
    expect review.cases[0].testimony.map(
      said => "{said.witness}: {said.vouchers.map(it => copy it.name).join(", ")}"
    ) == ["Miss G: old joe, Hortense", "Sticks: old joe, Miss G, pat", "errol: Miss G"]
  })
}
