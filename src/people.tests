import test_tabs { open_tab }
import server/scenarios { TestClient, anonymous, checkpoint, start }
import ./account { mailed_code, signed_in }
import ./main { play }
import ./people
import ./reset
import ./roles { Role }

// Returns someone whom the lab head has invited, and their account's id.
pub fn invited(name: Str, role: Role = :analyst) -> (TestClient, Text) {
  (head, since) = (signed_in("head"), checkpoint())
  head.send(Server.people.invite(name, "{name}@example.com", role))
  anonymous().send(Server.reset.set_password(mailed_code(name, since), "a-password"))
  (signed_in(name), id_of(head, name))
}

pub fn id_of(head: TestClient, name: Str) -> Text {
  everyone = head.send(Server.people.list())
  copy (everyone.first_where(it => it.email == "{name}@example.com") else panic("not listed")).id
}

test "a head invites a second head, demotes them, and disables them" with scenarios, test_tabs {
  play(() => {
    (office, since) = (signed_in("head").open_tab("/account"), checkpoint())
    office.click("People")
    office.type("Their name", "ann")
    office.type("Their email", "ann@example.com")
    office.type("Their role", "Lab head")
    office.click("Invite")
    anonymous().send(Server.reset.set_password(mailed_code("ann", since), "a-password"))

    ann = signed_in("ann")
    expect ann.send(Server.people.list()).size == 2
    office.click("Change ann@example.com")
    office.click("Make an analyst")
    expect ann.send(Server.people.list()) fails e and e.kind is :forbidden
    office.click("Change ann@example.com")
    office.click("Disable")
    expect ann.send(Server.people.list()) fails e and e.kind is :signed_out
  })
}

test "an analyst can't invite, give a role or disable anyone" with scenarios {
  play(() => {
    ((ann, ann_id), (_, bo_id)) = (invited("ann"), invited("bo"))
    inviting = Server.people.invite("cy", "cy@example.com", :analyst)
    expect ann.send(inviting) fails e and e.kind is :forbidden
    expect ann.send(Server.people.set_role(ann_id, :head)) fails e and e.kind is :forbidden
    expect ann.send(Server.people.set_disabled(bo_id, true)) fails e and e.kind is :forbidden
  })
}

test "a head can disable another, even the first, but not themselves" with scenarios {
  play(() => {
    ((ann, ann_id), first) = (invited("ann", :head), signed_in("head"))
    ann.send(Server.people.set_disabled(id_of(ann, "head"), true))
    expect first.send(Server.people.list()) fails e and e.kind is :signed_out
    expect ann.send(Server.people.set_disabled(ann_id, true)) fails e and e.kind is :forbidden
  })
}

test "an invitation can't take another's name, but can be sent again" with scenarios {
  play(() => {
    head = signed_in("head")
    for _ in 0..2 {
      head.send(Server.people.invite("Ann", "ann@example.com", :analyst))
    }

    expect head.send(Server.people.invite("ANN", "bo@example.com", :analyst)) fails e
      and e.kind is :invalid
    expect head.send(Server.people.list()).size == 2
  })
}

test "a new ADMIN_EMAIL adds a head who has a name of their own" with scenarios {
  play(() => {
    start(["ADMIN_EMAIL=second@example.com"])
    expect signed_in("second").send(Server.account.my_name()) == "Lab head 2"
  })
}

test "an invitation from an earlier release ends with any head, and with nobody else" {
  (db, ivy) = (State {}, Member { id: "ivy", name: "ivy@example.com", role: 0, invited: true })
  hal = Member { id: "hal", name: "hal@example.com", role: Role.head.rank }
  expect may_be_invited_by(db, ivy, Member { ..hal, disabled: each(false, true) })
  expect not may_be_invited_by(db, ivy, Member { ..hal, role: Role.analyst.rank })
  expect not may_be_invited_by(db, ivy, Member { ..hal, invited: true })
  expect not may_be_invited_by(db, Member { ..ivy, invited: false }, hal)
}
