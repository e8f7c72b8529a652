// An invitation is only as good as the lab head who sent it.
import server/scenarios { TestClient, anonymous, checkpoint }
import ../account { mailed_code, signed_in }
import ../main { play }
import ../people { invited }
import ../reset
import ../roles { Role }

with scenarios

// Returns the code in the link that's mailed.
fn invite(sender: TestClient, name: Str, role: Role = :analyst) -> ignorable Text {
  since = checkpoint()
  sender.send(Server.people.invite(name, "{name}@example.com", role))
  mailed_code(name, since)
}

fn joins_by(code: Str) -> Bool {
  anonymous().send(Server.reset.set_password(code, "a-password")) catch e {
    expect e.code == "bad-link"
    return false
  }

  true
}

fn names_listed(head: TestClient) -> List<Text> {
  head.send(Server.people.list()).map(person => person.name)
}

test "disabling or demoting a head withdraws the invitations that are still theirs" {
  play(() => {
    (first, (hal, hal_id)) = (signed_in("head"), invited("hal", :head))
    (ivys, jos, kits) = (invite(hal, "ivy", :head), invite(hal, "jo"), invite(hal, "kit"))
    invite(hal, "lee")
    expect joins_by(kits)
    lees = invite(first, "lee")

    (removal, restoral) = if each(true, false) {
      (Server.people.set_disabled(hal_id, true), Server.people.set_disabled(hal_id, false))
    } else {
      (Server.people.set_role(hal_id, :analyst), Server.people.set_role(hal_id, :head))
    }

    first.send(removal)
    expect not joins_by(ivys) and not joins_by(jos)
    expect names_listed(first) == ["Lab head", "hal", "kit", "lee"]
    expect signed_in("kit").send(Server.account.my_name()) == "kit" and joins_by(lees)

    first.send(restoral)
    expect not joins_by(ivys) and joins_by(invite(first, "ivy", :head))
  })
}
