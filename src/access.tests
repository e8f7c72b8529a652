import server/access_test { Customer }
import server/scenarios { anonymous }
import server/two_worlds
import ./account { joined, signed_in }
import ./main { play }
import ./people { invited }
import ./sample

// The lab shares all of its work, so this is about visitors, people who have left, and what's only
// for a lab head. It finds each export by itself.
test "each route refuses those who may not use it" with scenarios {
  set_time_limit(5m)
  access_test.run(play, set_up_users, [:shared("/*")])
}

// This plays a scene twice, changing only the address, and fails if any route then sends an
// outsider something different.
test "only a lab head can tell what an analyst's email address is" with scenarios {
  set_time_limit(5m)
  two_worlds.run(play, worlds => {
    (head, (bo, _)) = (signed_in("head"), invited("bo"))
    _ = worlds.secretly_either(
      owner: head,
      outsiders: [bo, anonymous()],
      () => head.post_call(Server.people.invite("Ann", "ann@example.com", :analyst)),
      () => head.post_call(Server.people.invite("Ann", "amy@example.com", :analyst)),
    )
    for outsider in [bo, anonymous()] { expect outsider.send(Server.sample.load()) fails _ }
  })
}

// This lists what an analyst may use, so that a route that's added later has to refuse them.
const only_for_heads = """
  /_calls/* except /_calls/account/* /_calls/reset/* /_calls/session /_calls/sign_out
  /_calls/plants/list /_calls/plants/minimum /_calls/lake_cores/one
  /_calls/slides/* /_calls/diagrams/*
  """

// This is called for each of two users, on one server.
fn set_up_users(name: Str) -> Customer {
  (analyst, signed_out, head) = (joined(name), joined("old-{name}"), signed_in("head"))
  expect signed_out.post("/_calls/sign_out", "").status() == 204
  (leaver, leaver_id) = invited("left-{name}", :head)
  Customer {
    people: [analyst],
    staff: [copy head],
    staff_only: [only_for_heads],
    refused: [(signed_out, "/_calls/account/my_name")],
    leavers: [(leaver, head.new_call(Server.people.set_disabled(leaver_id, true)))],
  }
}
