import server/scenarios { anonymous }
import ./account { joined }
import ./main { play }

test "a new lab has no plant types, and a visitor can't ask" with scenarios {
  play(() => {
    expect joined("ann").send(Server.plants.list()).is_empty()
    expect anonymous().send(Server.plants.list()) fails e and e.kind is :signed_out
  })
}
