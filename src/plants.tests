import test_tabs { css }
import server/scenarios { TestClient, anonymous, wait }
import ./account { joined, signed_in }
import ./helpers/lab { Lab }
import ./main { play }

test "a new lab has no plant types, and a visitor can't ask" with scenarios {
  play(() => {
    expect joined("ann").send(Server.plants.list()).is_empty()
    expect anonymous().send(Server.plants.list()) fails e and e.kind is :signed_out
  })
}

fn add_plant(head: TestClient, name: Str) -> Text {
  head.send(Server.plants.add(PlantDetails { name }, true))
}

fn names(client: TestClient) -> List<Text> {
  client.send(Server.plants.list()).map(plant => Text(plant.details.name))
}

test "a head adds, moves and removes plant types, and analysts see that order" with scenarios {
  play(() => {
    (head, ann) = (signed_in("head"), joined("ann"))
    (pine, oak, elm) = (add_plant(head, "Pine"), add_plant(head, "Oak"), add_plant(head, "Elm"))
    head.send(Server.plants.move(elm, oak))
    expect names(ann) == ["Pine", "Elm", "Oak"]
    head.send(Server.plants.move(pine, none))
    head.send(Server.plants.remove(Seen.of(ann.send(Server.plants.list())[0])))
    _ = add_plant(head, "Ash")
    expect names(ann) == ["Oak", "Pine", "Ash"]
    expect head.send(Server.plants.set_in_total(elm, false)) fails e
      and e.message == "That plant type has been removed."
  })
}

test "a plant type stays put if the one that it was dropped on has been removed" with scenarios {
  play(() => {
    lab = Lab()
    lab.head.send(Server.plants.remove(Seen.of(lab.head.send(Server.plants.list())[0])))
    _ = lab.head.post_call(Server.plants.move(lab.grass, lab.oak))
    expect names(lab.ann) == ["Grass", "Fern"]
  })
}

test "a move puts a plant type just where it was asked for, or changes nothing" with scenarios {
  play(() => {
    lab = Lab()
    was = [copy lab.oak, copy lab.grass, copy lab.fern]
    id = was[each(0..3)]
    before: Text? = each(none, some("removed"), some(was[0]), some(was[1]), some(was[2]))
    status = lab.head.post_call(Server.plants.move(id, before)).status()
    order = lab.ann.send(Server.plants.list()).map(plant => plant.id)
    if before == id or before == "removed" {
      expect status == 404 and order == was
    } else {
      expect order.find(id) is some(at) and order.get(at + 1) == before
      expect order.filter(other => other != id) == was.filter(other => other != id)
    }
  })
}

test "no two plant types have the same name or the same key" with scenarios {
  play(() => {
    (head, oak) = (signed_in("head"), PlantDetails { name: "Oak", tally_key: "o" })
    oak_id = head.send(Server.plants.add(oak, true))
    expect add_plant(head, " OAK") fails e and e.message == "Oak is already listed."
    _ = add_plant(head, "Scots pine")
    expect add_plant(head, "Scots  pine") fails e and e.message == "Scots pine is already listed."

    olive = PlantDetails { name: "Olive" }
    same_key = Edit.of(olive, PlantDetails { ..olive, tally_key: "o" })
    expect head.send(Server.plants.update(add_plant(head, "Olive"), same_key)) fails e
      and e.message == "That key already counts Oak."

    in_latin = PlantDetails { ..oak, latin_name: "Quercus" }
    expect head.send(Server.plants.update(oak_id, Edit.of(oak, in_latin))) == in_latin
  })
}

test "a minimum from a screen that's behind doesn't replace a newer one" with scenarios {
  play(() => {
    head = signed_in("head")
    _ = head.send(Server.plants.set_minimum(Edit.of(300, 500)))
    expect head.send(Server.plants.set_minimum(Edit.of(300, 200))) fails _
    expect head.send(Server.plants.minimum()) == 500
  })
}

test "a plant type can be removed only if nobody has seen a grain of it" with scenarios {
  play(() => {
    lab = Lab()
    lab.count(lab.ann, 10, oak: 1, grass: 0)
    listed = lab.head.send(Server.plants.list())
    expect lab.head.send(Server.plants.remove(Seen.of(listed[0]))) fails e
      and e.message.starts_with("Oak has been counted")
    lab.head.send(Server.plants.remove(Seen.of(listed[1])))
    expect names(lab.ann) == ["Oak", "Fern"]
  })
}

// ## Through the page

test "a head lists a plant type, takes it out of the total, renames it and removes it"
    with scenarios, test_tabs {
  play(() => {
    head = signed_in("head")
    tab = head.open_tab("/plants")
    tab.type("Name", "Sedge")
    tab.type("Group", "Herbs and grasses")
    tab.type("Tally key", "!")
    tab.click("Add plant type")
    expect tab.is_visible("Use one lowercase letter or one digit.")
    tab.type("Tally key", "s")
    tab.click("Add plant type")
    expect tab.is_checked("Sedge is in the total") and tab.value("Name") == ""

    tab.click("Sedge is in the total")
    tab.click("Change Sedge")
    tab.click("Edit")
    tab.type("Name", "Sedges")
    tab.click("Save")
    [saved] = head.send(Server.plants.list()) else panic("one was added")
    expect saved.details == PlantDetails { name: "Sedges", group: :herbs, tally_key: "s" }
    expect not saved.is_in_total

    tab.click("Change Sedges")
    tab.click("Remove")
    tab.click("Remove it")
    expect names(head).is_empty()
  })
}

test "an analyst reads the list and the head's minimum, and has nothing to change them with"
    with scenarios, test_tabs {
  play(() => {
    head = signed_in("head")
    _ = add_plant(head, "Oak")
    head.send(Server.plants.set_in_total(add_plant(head, "Fern"), false))
    office = head.open_tab("/plants")
    office.type("Minimum grain count", "0")
    office.click("Set minimum")
    expect office.is_visible("Enter a whole number of grains, 1 or more.")
    office.type("Minimum grain count", "250")
    office.click("Set minimum")

    tab = joined("ann").open_tab("/plants")
    expect tab.texts(css("main .name")) == ["Oak", "Fern"]
    expect tab.texts(css("main .badge")) == ["In the total", "Outside it"]
    expect tab.is_visible("A depth needs 250 grains in the total to shape the zones.")
    expect tab.count(css("main input, main button")) == 0
  })
}

test "a head moves a plant type down the list" with scenarios, test_tabs {
  play(() => {
    lab = Lab()
    tab = lab.head.open_tab("/plants")
    tab.set_network(:late_request(2s))
    tab.press_in("Move Oak", "space")
    tab.press("down")
    tab.press("space")
    expect tab.texts(css("main .name")) == ["Grass", "Oak", "Fern"]
    wait(5s)
    expect names(lab.ann) == ["Grass", "Oak", "Fern"]
  })
}
