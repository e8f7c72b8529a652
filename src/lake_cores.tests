import test_tabs { css }
import server/scenarios
import ./account { joined, signed_in }
import ./helpers/lab { Lab }
import ./main { play }
import ./slides

test "a head adds a core, corrects it and removes it" with scenarios, test_tabs {
  play(() => {
    tab = signed_in("head").open_tab("/")
    tab.click("New core")
    tab.type("Name", "Tarn")
    tab.type("Length in cm", "420")
    tab.click("Add")
    expect tab.texts(css("h1")) == ["Tarn"] and tab.is_visible("420 cm of mud.")

    tab.click("Change the core")
    tab.click("Edit")
    tab.type("Length in cm", "402.5")
    tab.click("Save")
    expect tab.is_visible("402.5 cm of mud.")

    tab.click("Change the core")
    tab.click("Remove")
    tab.click("Remove it")
    expect tab.address() == "/" and not tab.is_visible("Tarn")
  })
}

test "an analyst sees a core, and can't add, change or remove one" with scenarios, test_tabs {
  play(() => {
    (ann, details) = (joined("ann"), CoreDetails { name: "Tarn", length: 100 })
    id = signed_in("head").send(Server.lake_cores.add(details))
    tab = ann.open_tab("/")
    expect not tab.is_visible("New core")
    tab.click("Tarn")
    expect not tab.is_visible("Change the core")

    longer = Edit.of(details, CoreDetails { ..details, length: 200 })
    expect ann.send(Server.lake_cores.add(details)) fails e and e.kind is :forbidden
    expect ann.send(Server.lake_cores.update(id, longer)) fails e and e.kind is :forbidden
    seen = Seen.of(ann.send(Server.lake_cores.contents(id)))
    expect ann.send(Server.lake_cores.remove(seen)) fails e and e.kind is :forbidden
  })
}

test "a core can't be removed or shortened from under an analyst's slide" with scenarios {
  play(() => {
    lab = Lab()
    core = lab.head.send(Server.lake_cores.one(lab.core))
    (heads_slide, anns_slide) = (lab.count(lab.head, 10), lab.count(lab.ann, 80))
    shorter = Edit.of(core.details, CoreDetails { ..core.details, length: 79.9 })
    expect lab.head.send(Server.lake_cores.update(core.id, shorter)) fails e
      and e.message == "It can't be shorter than its deepest slide, at 80 cm."
    expect lab.head.send(Server.lake_cores.remove(lab.core_as_seen())) fails e
      and e.message == "Other people have slides in this core, so it can't be removed."
    expect lab.saved_slides().size == 2

    lab.ann.send(Server.slides.delete(Seen.of(anns_slide)))
    lab.head.send(Server.lake_cores.remove(lab.core_as_seen()))
    expect lab.head.send(Server.slides.own(heads_slide.id)) fails e and e.kind is :not_found
  })
}

test "a core isn't removed if a slide has gained grains since the head saw it" with scenarios {
  play(() => {
    lab = Lab()
    (slide, seen) = (lab.count(lab.head, 10, oak: 1), lab.core_as_seen())
    _ = lab.head.send(Server.slides.update(slide.id, Edit.of(slide.sheet, lab.sheet(10, oak: 300))))
    expect lab.head.send(Server.lake_cores.remove(seen)) fails e and e.code == "changed_elsewhere"
  })
}
