import server/scenarios { TestClient, anonymous }
import ./account { joined, signed_in }
import ./main { play }

test "a new lab has no plant types, and a visitor can't ask" with scenarios {
  play(() => {
    expect joined("ann").send(Server.plants.list()).is_empty()
    expect anonymous().send(Server.plants.list()) fails e and e.kind is :signed_out
  })
}

fn add_plant(head: TestClient, name: Str) -> Text {
  head.send(Server.plants.add(PlantDetails { name }, true))
}

fn names(client: TestClient) -> List<Text> {
  client.send(Server.plants.list()).map(plant => Text(plant.details.name))
}

test "a head adds, moves and removes plant types, and analysts see that order" with scenarios {
  play(() => {
    (head, ann) = (signed_in("head"), joined("ann"))
    (pine, oak, elm) = (add_plant(head, "Pine"), add_plant(head, "Oak"), add_plant(head, "Elm"))
    head.send(Server.plants.move(elm, oak))
    expect names(ann) == ["Pine", "Elm", "Oak"]
    head.send(Server.plants.move(pine, none))
    head.send(Server.plants.remove(Seen.of(ann.send(Server.plants.list())[0])))
    _ = add_plant(head, "Ash")
    expect names(ann) == ["Oak", "Pine", "Ash"]
    expect head.send(Server.plants.set_in_total(elm, false)) fails e
      and e.message == "That plant type has been removed."
  })
}

test "no two plant types have the same name or the same key" with scenarios {
  play(() => {
    (head, oak) = (signed_in("head"), PlantDetails { name: "Oak", tally_key: "o" })
    oak_id = head.send(Server.plants.add(oak, true))
    expect add_plant(head, " OAK") fails e and e.message == "Oak is already listed."

    olive = PlantDetails { name: "Olive" }
    same_key = Edit.of(olive, PlantDetails { ..olive, tally_key: "o" })
    expect head.send(Server.plants.update(add_plant(head, "Olive"), same_key)) fails e
      and e.message == "That key already counts Oak."

    in_latin = PlantDetails { ..oak, latin_name: "Quercus" }
    expect head.send(Server.plants.update(oak_id, Edit.of(oak, in_latin))) == in_latin
  })
}

test "a minimum from a screen that's behind doesn't replace a newer one" with scenarios {
  play(() => {
    head = signed_in("head")
    _ = head.send(Server.plants.set_minimum(Edit.of(300, 500)))
    expect head.send(Server.plants.set_minimum(Edit.of(300, 200))) fails _
    expect head.send(Server.plants.minimum()) == 500
  })
}
