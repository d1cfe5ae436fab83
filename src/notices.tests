import calls { Edit }
import server/scenarios { Checkpoint, checkpoint, kill, last_as_reply, start, wait }
import ./account { joined }
import ./claims
import ./credits { Entry }
import ./main { play }
import ./people { id_of }
import ./studio { answering, confirm, open_studio }

with scenarios

pub fn mail_count(since: Checkpoint, name: Str) -> Int {
  since.outgoing_calls("MAIL {name}@example.com").size
}

pub fn last_mail(since: Checkpoint, name: Str) -> Text {
  last_as_reply(since.outgoing_calls("MAIL {name}@example.com")).body
}

test "a witness gets one mail for an hour's claims, even across a restart" {
  play(() => {
    (studio, delroy) = (open_studio(), joined("delroy"))
    (winston, gladys) = (studio.player("winston", :drums), studio.player("gladys", :piano))
    _ = studio.player("pat", :flute)
    studio.archivist.send(Server.people.set_disabled(id_of(studio.archivist, "pat"), true))
    wait(2h)

    since = checkpoint()
    ids = [
      studio.claim_by(delroy, :bass),
      studio.claim_by(delroy, :organ),
      studio.claim_by(delroy, :banjo),
    ]
    delroy.send(Server.claims.withdraw(studio.claim_by(delroy, :melodica)))
    confirm(winston, ids[0])
    for id in ids { confirm(gladys, id) }
    kill()
    start([])
    wait(59m)
    expect mail_count(since, "winston") == 0
    wait(2h)
    expect ["winston", "gladys", "pat", "delroy"].map(name => mail_count(since, name))
      == [1, 0, 0, 0]
    expect last_mail(since, "winston").contains("You have 2 claims to answer")
  })
}

test "a player is told of an older claim once they're matched, credited or accepted" {
  play(() => {
    (studio, elsewhere, gladys) = (open_studio(), open_studio("Rain"), joined("gladys"))
    _ = (
      elsewhere.player("pat", :flute),
      joined("winston"),
      studio.claim_by(joined("delroy"), :bass),
    )
    studio.credit("Sticks", :drums)
    wait(2h)

    since = checkpoint()
    studio.match_name("Sticks", "winston")
    studio.credit("pat", :flute)
    wait(2h)
    expect ["winston", "pat"].all(name => last_mail(since, name).contains("1 claim to answer"))

    studio.accept(studio.claim_by(gladys, :piano), other_evidence: "A photograph.")
    wait(1m)
    expect last_mail(since, "gladys").contains("has accepted your claim to piano on “Last Bus”")
    wait(2h)
    expect last_mail(since, "gladys").contains("1 claim to answer")
  })
}

test "a player is told of an older claim when a credit is corrected to their name" {
  play(() => {
    (studio, elsewhere) = (open_studio(), open_studio("Rain"))
    _ = (elsewhere.player("pat", :flute), studio.claim_by(joined("delroy"), :bass))
    studio.credit("Pta", :flute)
    wait(2h)

    since = checkpoint()
    known = studio.archivist.send(Server.credits.on_session(studio.session_id))[0].known else never
    change = Edit.of(known.entry, Entry { ..known.entry, name: "Pat" })
    corrected = studio.archivist.send(Server.credits.correct(studio.session_id, known.id, change))
    wait(2h)
    expect mail_count(since, "pat") == 1

    vouched = Edit.of(corrected, Entry { ..corrected, on_word_of: ["delroy"] })
    _ = studio.archivist.send(Server.credits.correct(studio.session_id, known.id, vouched))
    wait(2h)
    expect mail_count(since, "pat") == 1
  })
}

test "a witness is told of a claim that was declined before their mail went, once it's reopened" {
  play(() => {
    studio = open_studio()
    (_, id) = (studio.player("winston", :drums), studio.claim_by(joined("delroy"), :bass))
    since = checkpoint()
    studio.decline(id)
    wait(2h)
    expect mail_count(since, "winston") == 0

    studio.reopen(id)
    wait(2h)
    expect mail_count(since, "winston") == 1
  })
}

test "a decision's mail has the outcome, and nothing that was said about the claim" {
  play(() => {
    (studio, delroy) = (open_studio(), joined("delroy"))
    (bass, organ) = (studio.claim_by(delroy, :bass), studio.claim_by(delroy, :organ))
    winston = studio.player("winston", :drums)
    _ = winston.send(answering(bass, :confirm, "I saw him."))
    _ = winston.send(answering(organ, :dispute, "He was abroad."))

    since = checkpoint()
    studio.accept(bass, other_evidence: "A photograph.")
    wait(1m)
    expect last_mail(since, "delroy").words().list().join(" ")
      == "The archivist has accepted your claim to bass on “Last Bus”. https://app.example/claims"

    studio.decline(organ)
    wait(1m)
    expect last_mail(since, "delroy").words().list().join(" ")
      == "The archivist has declined your claim to organ on “Last Bus”. https://app.example/claims"
  })
}
