import calls { Edit }
import tasks
import test_tabs { css, open_tab }
import server/scenarios { TestClient, anonymous, checkpoint }
import ../share/parts { Part }
import ./account { joined, mailed_code, signed_in }
import ./claims
import ./main { play }
import ./people
import ./records { Status }
import ./reset
import ./roles { Role }
import ./studio { answering, open_studio }
import ./review

// Returns someone whom the archivist has invited, and their account's id. Their address is their
// first name's.
pub fn invited(name: Str, role: Role = :player) -> (TestClient, Text) {
  (archivist, since) = (signed_in("archivist"), checkpoint())
  first_name = name.cut(' ').0.lower_ascii()
  archivist.send(Server.people.invite(name, "{first_name}@example.com", role))
  anonymous().send(Server.reset.set_password(mailed_code(first_name, since), "a-password"))
  (signed_in(first_name), id_of(archivist, first_name))
}

pub fn id_of(staff: TestClient, name: Str) -> Text {
  everyone = staff.send(Server.people.list())
  copy (everyone.first_where(it => it.email == "{name}@example.com") else panic("not listed")).id
}

test "an archivist invites another, demotes them, and disables them" with scenarios, test_tabs {
  play(() => {
    (desk, since) = (signed_in("archivist").open_tab("/people"), checkpoint())
    desk.click("Invite someone")
    desk.type("Their name", "ann")
    desk.type("Their email", "ann@example.com")
    desk.type("Their role", "archivist")
    desk.click("Invite")
    anonymous().send(Server.reset.set_password(mailed_code("ann", since), "a-password"))

    ann = signed_in("ann")
    expect ann.send(Server.people.list()).size == 2
    desk.click("Change ann@example.com")
    desk.click("Make a player")
    expect ann.send(Server.people.list()) fails e and e.kind is :forbidden
    desk.click("Change ann@example.com")
    desk.click("Disable")
    expect ann.send(Server.people.list()) fails e and e.kind is :signed_out
  })
}

test "a player can't give a role, or change anyone's account" with scenarios {
  play(() => {
    ((ann, ann_id), (_, bo_id)) = (invited("ann"), invited("bo"))
    for call in [
      Server.people.invite("cy", "cy@example.com", :archivist),
      Server.people.set_role(ann_id, :archivist),
      Server.people.set_disabled(bo_id, true),
    ] {
      expect ann.send(call) fails e and e.kind is :forbidden
    }
  })
}

test "an archivist can disable another, even the first, but not themselves" with scenarios {
  play(() => {
    ((ann, ann_id), first) = (invited("ann", :archivist), signed_in("archivist"))
    ann.send(Server.people.set_disabled(id_of(ann, "archivist"), true))
    expect first.send(Server.people.list()) fails e and e.kind is :signed_out
    expect ann.send(Server.people.set_disabled(ann_id, true)) fails e and e.kind is :forbidden
  })
}

test "only an archivist corrects a name, and the credit follows" with scenarios, test_tabs {
  play(() => {
    (studio, (delroy, id)) = (open_studio(), invited("delory"))
    studio.accept(studio.claim_by(delroy, :bass), other_evidence: "A pay slip.")
    expect delroy.send(Server.people.rename(id, Edit.of("delory", "Someone Famous"))) fails e
      and e.kind is :forbidden

    tab = studio.archivist.open_tab("/people")
    tab.click("Change delory@example.com")
    tab.click("Correct the name")
    tab.type("Name", "Delroy Grant")
    tab.click("Save name")
    tab.visit(studio.address())
    expect tab.texts(css(".credits strong")) == ["Delroy Grant"]
  })
}

fn role_of(staff: TestClient, id: Str) -> Role? {
  staff.send(Server.people.list()).first_where(it => it.id == id)?.role
}

test "nobody who has made a claim is made an archivist, whatever became of it"
    with scenarios, test_tabs {
  status = each(Status.all)
  play(() => {
    (studio, (errol, errol_id)) = (open_studio(), invited("errol"))
    (winston, id) = (studio.player("winston", :drums), studio.claim_by(errol, :bass))
    _ = winston.send(answering(id, :dispute, "He was abroad."))
    match status {
      :open => {}
      :withdrawn => errol.send(Server.claims.withdraw(id))
      :accepted => studio.accept(id, other_evidence: "A photograph.")
      :declined => studio.decline(id)
    }

    tab = studio.archivist.open_tab("/people")
    for name in ["winston", "errol"] {
      tab.click("Change {name}@example.com")
      tab.click("Make an archivist")
      tab.click("Make archivist")
    }

    expect role_of(winston, errol_id) == :player  // Only an archivist can ask.
    expect tab.has_text(css("body"), "They've made a claim, so they can't be an archivist.")
    expect errol.send(Server.review.of_part(studio.session_id, Part(:bass))) fails e
      and e.kind is :forbidden

    // An invitation gives a role too.
    expect winston.send(Server.people.invite("errol", "errol@example.com", :archivist)) fails _
    expect role_of(winston, errol_id) == :player
  })
}

test "when a player claims as they're made an archivist, just one of those succeeds"
    with scenarios {
  play(() => {
    (studio, (errol, errol_id)) = (open_studio(), invited("errol"))
    simulate(only: [], () => {
      replies = tasks.map_index(2, i => match i {
        0 => studio.archivist.post_call(Server.people.set_role(errol_id, :archivist))
        else => errol.post_call(Server.claims.make(studio.session_id, Part(:bass), ""))
      })

      expect replies.count(reply => reply.status() < 300) == 1
    })
  })
}
