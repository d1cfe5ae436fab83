import calls { Edit }
import test_tabs { css, open_tab }
import server/scenarios { TestClient, anonymous, checkpoint }
import ./account { mailed_code, signed_in }
import ./main { play }
import ./people
import ./reset
import ./roles { Role }
import ./studio { open_studio }

// Returns someone whom the archivist has invited, and their account's id.
pub fn invited(name: Str, role: Role = :player) -> (TestClient, Text) {
  (archivist, since) = (signed_in("archivist"), checkpoint())
  archivist.send(Server.people.invite(name, "{name}@example.com", role))
  anonymous().send(Server.reset.set_password(mailed_code(name, since), "a-password"))
  (signed_in(name), id_of(archivist, name))
}

pub fn id_of(staff: TestClient, name: Str) -> Text {
  everyone = staff.send(Server.people.list())
  copy (everyone.first_where(it => it.email == "{name}@example.com") else panic("not listed")).id
}

test "an archivist invites another, demotes them, and disables them" with scenarios, test_tabs {
  play(() => {
    (desk, since) = (signed_in("archivist").open_tab("/people"), checkpoint())
    desk.click("Invite someone")
    desk.type("Their name", "ann")
    desk.type("Their email", "ann@example.com")
    desk.type("Their role", "archivist")
    desk.click("Invite")
    anonymous().send(Server.reset.set_password(mailed_code("ann", since), "a-password"))

    ann = signed_in("ann")
    expect ann.send(Server.people.list()).size == 2
    desk.click("Change ann@example.com")
    desk.click("Make a player")
    expect ann.send(Server.people.list()) fails e and e.kind is :forbidden
    desk.click("Change ann@example.com")
    desk.click("Disable")
    expect ann.send(Server.people.list()) fails e and e.kind is :signed_out
  })
}

test "a player can't give a role, or change anyone's account" with scenarios {
  play(() => {
    ((ann, ann_id), (_, bo_id)) = (invited("ann"), invited("bo"))
    for call in [
      Server.people.invite("cy", "cy@example.com", :archivist),
      Server.people.set_role(ann_id, :archivist),
      Server.people.set_disabled(bo_id, true),
    ] {
      expect ann.send(call) fails e and e.kind is :forbidden
    }
  })
}

test "an archivist can disable another, even the first, but not themselves" with scenarios {
  play(() => {
    ((ann, ann_id), first) = (invited("ann", :archivist), signed_in("archivist"))
    ann.send(Server.people.set_disabled(id_of(ann, "archivist"), true))
    expect first.send(Server.people.list()) fails e and e.kind is :signed_out
    expect ann.send(Server.people.set_disabled(ann_id, true)) fails e and e.kind is :forbidden
  })
}

test "only an archivist corrects a name, and the credit follows" with scenarios, test_tabs {
  play(() => {
    (studio, (delroy, id)) = (open_studio(), invited("delory"))
    studio.accept(studio.claim_by(delroy, :bass), other_evidence: "A pay slip.")
    expect delroy.send(Server.people.rename(id, Edit.of("delory", "Someone Famous"))) fails e
      and e.kind is :forbidden

    tab = studio.archivist.open_tab("/people")
    tab.click("Change delory@example.com")
    tab.click("Correct the name")
    tab.type("Name", "Delroy Grant")
    tab.click("Save name")
    tab.visit(studio.address())
    expect tab.texts(css(".credits strong")) == ["Delroy Grant"]
  })
}
