// What happens between people, and when the network or the server fails them.
import calls { Edit, Seen }
import tasks
import test_tabs { css }
import server/scenarios { becomes_true, kill, start, wait }
import ../../share/botany { PlantDetails }
import ../../share/records { CoreDetails, Sheet }
import ../account
import ../diagrams
import ../helpers/count_sheet { begin_slide, tally }
import ../helpers/example_cores { cleared_wood }
import ../helpers/lab { Lab, outline, sheets }
import ../lake_cores
import ../main { play }
import ../people { invited }
import ../plants
import ../slides

with scenarios

test "an open diagram follows other people's slides and the head's minimum" with test_tabs {
  play(() => {
    lab = cleared_wood()
    tab = lab.ann.open_tab("/cores/{lab.core}?zones=2")
    lab.count(lab.bo, 30, oak: 170, grass: 30)
    expect becomes_true(5s, () => tab.texts(css(".extent b")) == ["0–20 cm", "30–80 cm"])
    expect tab.is_visible("Sample at 25 cm next")
    _ = lab.head.send(Server.plants.set_minimum(Edit.of(300, 301)))
    expect becomes_true(5s, () => tab.texts(css(".extent b")) == ["20 cm", "80 cm"])
  })
}

test "the head can change the plant types in the middle of someone's tally" with test_tabs {
  play(() => {
    lab = Lab()
    tab = begin_slide(lab, "10")
    tally(tab, "o o g")
    ivy = lab.head.send(Server.plants.add(PlantDetails { name: "Ivy", tally_key: "i" }, true))
    lab.head.send(Server.plants.remove(Seen.of(lab.head.send(Server.plants.list())[1])))
    wait(3s)
    tally(tab, "i o")
    tab.click("Save slide")
    expect tab.has_text(css("form"), "no longer listed") and sheets(lab).is_empty()

    tab.click("Drop that count")
    tab.click("Save slide")
    saved = sheets(lab)[0].counts.map(count => "{count.plant_id} {count.grains}")
    expect saved == ["{lab.oak} 3", "{ivy} 1"]
  })
}

test "a slide is pooled once, whatever the network does" with test_tabs {
  play(() => {
    lab = Lab()
    tab = begin_slide(lab, "10")
    tally(tab, "o g f")
    tab.set_network(each(:lost_request(1), :lost_reply(1), :repeat(5s)))
    tab.click("Save slide")
    wait(45s)
    expect sheets(lab) == [lab.sheet(10, oak: 1, grass: 1, fern: 1)]
  })
}

test "a correction doesn't undo one from another device until the analyst says so" with test_tabs {
  play(() => {
    lab = Lab()
    address = "/cores/{lab.core}/slides/{lab.count(lab.ann, 10, oak: 5).id}"
    (laptop, phone) = (lab.ann.open_tab(address), lab.ann.open_tab(address, browser: "phone"))
    laptop.type("Oak", "50")
    phone.type("Oak", "55")
    laptop.click("Save slide")
    phone.click("Save slide")
    expect sheets(lab)[0].counts[0].grains == 50 and phone.is_visible("was 50")

    phone.click("Keep mine")
    phone.click("Save slide")
    expect sheets(lab)[0].counts[0].grains == 55
  })
}

test "three people save slides from one depth at once, and all are pooled" {
  play(() => {
    lab = Lab()
    people = [copy lab.ann, copy lab.bo, copy lab.head]
    _ = simulate(
      only: [],
      () => tasks.map_index(3, i => lab.count(people[i], 10, oak: 100, grass: 1)),
    )
    [level] = lab.head.send(Server.diagrams.of_core(lab.core, none)).levels else panic("one depth")
    expect level.grains == [300, 3, 0] and level.slide_count == 3
  })
}

test "of a tally that arrives twice at once, one is saved, whoever else's has that id" {
  play(() => {
    lab = Lab()
    people = [copy lab.ann, copy lab.ann, copy lab.bo]
    entry = Server.slides.add(lab.core, Sheet { ..lab.sheet(10, oak: 5), tally_id: 7 })
    replies = simulate(only: [], () => tasks.map_index(3, i => people[i].post_call(entry)))
    expect replies.map(reply => reply.status()) is [200, 400, 200] | [400, 200, 200]
    expect sheets(lab).size == 2 and lab.head.send(Server.slides.earlier_try(7)) is none
    expect lab.head.send(Server.slides.bench(lab.core)).tallied.size == 0
  })
}

test "if a slide is saved just as its core is removed, exactly one of the two happens" {
  play(() => {
    lab = Lab()
    removal = Server.lake_cores.remove(lab.core_as_seen())
    entry = Server.slides.add(lab.core, lab.sheet(10, oak: 5))
    replies = simulate(only: [], () => tasks.map_index(2, i => {
      if i == 0 { lab.head.post_call(removal) } else { lab.ann.post_call(entry) }
    }))

    expect (replies[0].status(), replies[1].status()) is (200, 404) | (403, 200)
  })
}

test "a slide is never saved as well as a shortening or a removal that would strand it" {
  play(() => {
    lab = Lab()
    details = lab.head.send(Server.lake_cores.one(lab.core)).details
    shortening =
      Server.lake_cores.update(lab.core, Edit.of(details, CoreDetails { ..details, length: 9.9 }))
    removal = Server.plants.remove(Seen.of(lab.head.send(Server.plants.list())[0]))
    (entry, is_shortened) = (Server.slides.add(lab.core, lab.sheet(10, oak: 5)), each(true, false))
    replies = simulate(only: [], () => tasks.map_index(2, i => {
      if i == 0 {
        lab.ann.post_call(entry)
      } else if is_shortened {
        lab.head.post_call(shortening)
      } else {
        lab.head.post_call(removal)
      }
    }))

    outcome = (replies[0].status(), replies[1].status(), lab.saved_slides().size)
    expect outcome is (200, 400, 1) | (400, 200, 0)
  })
}

test "if two heads demote each other at once, one is left" {
  play(() => {
    heads = [invited("ann", :head), invited("bo", :head)]
    replies = simulate(only: [], () => tasks.map_index(2, i => {
      heads[i].0.post_call(Server.people.set_role(heads[1 - i].1, :analyst))
    }))

    expect (replies[0].status(), replies[1].status()) is (200, 403) | (403, 200)
    expect heads.count(((head, _)) => head.send(Server.account.is_head())) == 1
  })
}

test "a slide is saved once, even if the server crashes or its disk fails" {
  set_time_limit(3m)
  play(() => {
    lab = Lab()
    (ann, sheet) = (lab.ann.with_header("idempotency-key", "one-slide"), lab.sheet(10, 1, 2, 3))
    _ = simulate(() => ann.post_call(Server.slides.add(lab.core, sheet)))
    _ = ann.send(Server.slides.add(lab.core, sheet))
    expect sheets(lab) == [sheet]
  })
}

test "the slides and the diagram are the same after a restart" {
  play(() => {
    lab = cleared_wood()
    as_entered = lab.saved_slides()
    kill()
    start([])
    expect lab.saved_slides() == as_entered and outline(lab) == "0 20 | 60 80"
  })
}
