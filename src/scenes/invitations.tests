// An invitation is only as good as the lab head who sent it.
import tasks
import test_tabs { BrowserTab, css, open_tab }
import server/scenarios { TestClient, anonymous, checkpoint }
import ../account { mailed_code, signed_in }
import ../main { play }
import ../people { id_of, invited }
import ../reset
import ../roles { Role }

with scenarios

// Returns the code in the link that's mailed.
fn invite(sender: TestClient, name: Str, role: Role = :analyst) -> ignorable Text {
  since = checkpoint()
  sender.send(Server.people.invite(name, "{name}@example.com", role))
  mailed_code(name, since)
}

fn joins_by(code: Str) -> Bool {
  anonymous().send(Server.reset.set_password(code, "a-password")) catch e {
    expect e.code == "bad-link"
    return false
  }

  true
}

fn names_listed(head: TestClient) -> List<Text> {
  head.send(Server.people.list()).map(person => person.name)
}

fn invite_cy_by_form(office: BrowserTab) -> Text {
  since = checkpoint()
  office.type("Their name", "Cy")
  office.type("Their email", "cy@example.com")
  office.click("Invite")
  mailed_code("Cy", since)
}

test "a visitor is told to ask for an invitation" with test_tabs {
  play(() => {
    tab = open_tab("/")
    expect tab.is_visible("New here? Ask your lab head for an invitation.")
    expect not tab.is_visible("Create an account")
  })
}

test "a head withdraws an invitation, which ends its link, and sends another" with test_tabs {
  play(() => {
    office = signed_in("head").open_tab("/people")
    withdrawn = invite_cy_by_form(office)
    expect office.has_text(css("main li", showing: "cy@example.com"), "Invited")

    office.click("Change cy@example.com")
    office.click("Withdraw the invitation")
    expect not office.has_text(css("main ul"), "Cy") and not joins_by(withdrawn)
    expect joins_by(invite_cy_by_form(office))
  })
}

test "disabling or demoting a head withdraws the invitations that are still theirs" {
  play(() => {
    (first, (hal, hal_id)) = (signed_in("head"), invited("hal", :head))
    (ivys, jos, kits) = (invite(hal, "ivy", :head), invite(hal, "jo"), invite(hal, "kit"))
    invite(hal, "lee")
    expect joins_by(kits)
    lees = invite(first, "lee")

    (removal, restoral) = if each(true, false) {
      (Server.people.set_disabled(hal_id, true), Server.people.set_disabled(hal_id, false))
    } else {
      (Server.people.set_role(hal_id, :analyst), Server.people.set_role(hal_id, :head))
    }

    first.send(removal)
    expect not joins_by(ivys) and not joins_by(jos)
    expect names_listed(first) == ["Lab head", "hal", "kit", "lee"]
    expect signed_in("kit").send(Server.account.my_name()) == "kit" and joins_by(lees)

    first.send(restoral)
    expect not joins_by(ivys) and joins_by(invite(first, "ivy", :head))
  })
}

test "if a head invites someone just as they're disabled or demoted, no invitation is left" {
  play(() => {
    (first, (hal, hal_id)) = (signed_in("head"), invited("hal", :head))
    removal =
      each(Server.people.set_disabled(hal_id, true), Server.people.set_role(hal_id, :analyst))
    invitation = Server.people.invite("ivy", "ivy@example.com", :head)
    replies = simulate(only: [], () => tasks.map_index(2, i => {
      if i == 0 { first.post_call(removal) } else { hal.post_call(invitation) }
    }))

    expect (replies[0].status(), replies[1].status()) is (200, 200 | 401 | 403)
    expect names_listed(first) == ["Lab head", "hal"]
  })
}

// ## Against a plain list

type Head = first | hal | gus
type Guest = ivy | jo

type Step =
  | invite(by: Head, Guest, Role)
  | accept(Guest)
  | disable_guest(Guest)
  | set_disabled(Head, Bool)
  | set_role(Head, Role)

type Steps = List<Step> where it.size <= 10

data Account { id: Text, role: Role = :head, is_disabled: Bool = false }
data Link { sender: Head, code: Text, is_disabled: Bool = false }

// `links` has the invitations that should be listed.
type Model {
  first: TestClient,
  heads: List<Account>,
  links: Map<Guest, Link> = Map(),
  ended_codes: List<Text> = [],
  joined: Set<Guest> = Set(),
}

fn Model.is_serving(self, head: Head) -> Bool {
  @heads[Int(head)].role is :head and not @heads[Int(head)].is_disabled
}

fn Model.end_link(edit self, guest: Guest) {
  if @links.swap_remove(guest) is some(link) { @ended_codes.push(link.code) }
}

fn Model.play(edit self, step: Step) {
  match step {
    :invite(sender, guest, role) => {
      is_taken = @joined.has(guest) or @links.get(guest)?.is_disabled == true
      if is_taken or not @is_serving(sender) { return }
      client = if sender is :first { copy @first } else { signed_in(sender.name) }
      @end_link(guest)
      @links[guest] = Link { sender, code: invite(client, guest.name, role) }
    }
    :accept(guest) => if @links.get(guest) is some(link) and not link.is_disabled {
      expect joins_by(link.code)
      @joined.add(guest)
      _ = @links.swap_remove(guest)
    }
    :disable_guest(guest) => if edit @links.get(guest) is some(link) {
      @first.send(Server.people.set_disabled(id_of(@first, guest.name), true))
      link.is_disabled = true
    }
    :set_disabled(:first, _) | :set_role(:first, _) => {}
    :set_disabled(head, is_disabled) => {
      @first.send(Server.people.set_disabled(@heads[Int(head)].id, is_disabled))
      @heads[Int(head)].is_disabled = is_disabled
    }
    :set_role(head, role) => {
      @first.send(Server.people.set_role(@heads[Int(head)].id, role))
      @heads[Int(head)].role = role
    }
  }

  for guest in Guest.all {
    if @links.get(guest) is some(link) and not @is_serving(link.sender) { @end_link(guest) }
  }
}

test "the invitations that stand are just those whose latest sender has stayed a head" (
  steps: Steps,
) {
  set_time_limit(3m)
  play(() => {
    first = signed_in("head")
    ids = [id_of(first, "head"), invited("hal", :head).1, invited("gus", :head).1]
    var model = Model { first, heads: ids.map(id => Account { id }) }

    // So that even a short list of steps has something to end.
    model.play(:invite(:hal, :ivy, :head))
    model.play(:invite(:gus, :jo, :analyst))
    for step in steps {
      model.play(step)
      listed = model.first.send(Server.people.list())
      for guest in Guest.all {
        person = listed.first_where(it => it.name == guest.name)
        expect (person?.is_invited == true) == model.links.has(guest)
        expect (person?.is_invited == false) == model.joined.has(guest)
      }
    }

    expect model.ended_codes.all(code => not joins_by(code))
    for guest in Guest.all { model.play(:accept(guest)) }
  })
}
