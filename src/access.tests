import calls { Edit, Seen }
import server/access_test { Customer }
import server/scenarios { TestClient, anonymous }
import server/two_worlds
import ../share/botany { PlantDetails }
import ./account { joined, signed_in }
import ./diagrams
import ./helpers/lab { Lab }
import ./main { play }
import ./people { invited }
import ./plants
import ./sample
import ./slides

// The lab shares all of its work, so this is about visitors, people who have left, and what's only
// for a lab head. It finds each export by itself.
test "each route refuses those who may not use it" with scenarios {
  set_time_limit(5m)
  access_test.run(play, set_up_users, [:shared("/*")])
}

// This plays a scene twice, changing only the address, and fails if any route then sends an
// outsider something different.
test "only a lab head can tell what an analyst's email address is" with scenarios {
  set_time_limit(5m)
  two_worlds.run(play, worlds => {
    (head, (bo, _)) = (signed_in("head"), invited("bo"))
    _ = worlds.secretly_either(
      owner: head,
      outsiders: [bo, anonymous()],
      () => head.post_call(Server.people.invite("Ann", "ann@example.com", :analyst)),
      () => head.post_call(Server.people.invite("Ann", "amy@example.com", :analyst)),
    )
    for outsider in [bo, anonymous()] { expect outsider.send(Server.sample.load()) fails _ }
  })
}

test "someone who has left can't read or change their slides, which stay pooled" with scenarios {
  play(() => {
    (lab, (cy, cy_id)) = (Lab(), invited("cy"))
    slide = lab.count(cy, 10, oak: 300)
    lab.head.send(Server.people.set_disabled(cy_id, true))
    expect cy.send(Server.slides.own(slide.id)) fails e and e.kind is :signed_out
    expect cy.send(Server.slides.delete(Seen.of(slide))) fails e and e.kind is :signed_out
    expect cy.send(Server.diagrams.of_core(lab.core, none)) fails e and e.kind is :signed_out
    expect lab.ann.send(Server.diagrams.of_core(lab.core, none)).levels[0].total == 300
  })
}

// This lists what an analyst may use, so that a route that's added later has to refuse them.
const only_for_heads = """
  /_calls/* except /_calls/account/* /_calls/reset/* /_calls/session /_calls/sign_out
  /_calls/plants/list /_calls/plants/minimum /_calls/lake_cores/one /_calls/lake_cores/contents
  /_calls/slides/* /_calls/diagrams/*
  """

const only_for_members = """
  /_calls/* except /_calls/account/join /_calls/account/sign_in /_calls/reset/*
  /_calls/session /_calls/sign_out
  """

// This is called for each of two users, on one server.
fn set_up_users(name: Str) -> Customer {
  (analyst, signed_out, head) = (joined(name), joined("old-{name}"), signed_in("head"))
  expect signed_out.post("/_calls/sign_out", "").status() == 204
  add_a_keyed_plant(head, name)
  (leaver, leaver_id) = invited("left-{name}", :head)
  (gone, gone_id) = invited("gone-{name}", :head)
  head.send(Server.people.set_disabled(gone_id, true))
  Customer {
    people: [analyst],
    staff: [copy head],
    staff_only: [only_for_heads],
    refused: [(signed_out, "/_calls/account/my_name"), (gone, only_for_members)],
    leavers: [(leaver, head.new_call(Server.people.set_disabled(leaver_id, true)))],
  }
}

// The search doesn't guess a valid tally key, or a place to move to, so it's shown them.
fn add_a_keyed_plant(head: TestClient, name: Str) {
  keyed_count = head.send(Server.plants.list()).count(plant => plant.details.tally_key is not none)
  details = PlantDetails { name, tally_key: "{keyed_count}" }
  id = head.send(Server.plants.add(details, true))
  _ = head.send(Server.plants.update(id, Edit.of(details, PlantDetails {
    ..details,
    group: :herbs,
  })))

  second = head.send(Server.plants.add(PlantDetails { name: "{name} 2" }, true))
  head.send(Server.plants.move(second, id))
}
