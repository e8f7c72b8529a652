import server/scenarios { anonymous }
import ./helpers/lab { Lab }
import ./main { play }

with scenarios

test "an analyst enters a slide, corrects it and deletes it" {
  play(() => {
    lab = Lab()
    slide = lab.count(lab.ann, 10, oak: 30, fern: 2)
    sheet =
      lab.ann.send(Server.slides.update(slide.id, Edit.of(slide.sheet, lab.sheet(12.5, oak: 31))))
    expect sheet == Sheet { depth: 12.5, counts: [Count { plant_id: lab.oak, grains: 31 }] }
    expect lab.saved_slides() == [Slide { id: slide.id, sheet }]

    expect lab.ann.send(Server.slides.delete(Seen.of(slide))) fails e
      and e.code == "changed_elsewhere"
    lab.ann.send(Server.slides.delete(Seen.of(Slide { id: slide.id, sheet })))
    expect lab.saved_slides().is_empty()
  })
}

test "neither another analyst nor the head can change or delete someone's slide" {
  play(() => {
    lab = Lab()
    slide = lab.count(lab.ann, 10, oak: 30)
    change = Server.slides.update(slide.id, Edit.of(slide.sheet, lab.sheet(10, oak: 1)))
    for other in [copy lab.bo, copy lab.head] {
      expect not other.send(Server.slides.list(lab.core))[0].may_change
      expect other.send(change) fails e
        and e.message == "Only the analyst who counted a slide can change it."
      expect other.send(Server.slides.delete(Seen.of(slide))) fails e and e.kind is :forbidden
    }

    expect anonymous().send(change) fails e and e.kind is :signed_out
    expect anonymous().send(Server.slides.list(lab.core)) fails e and e.kind is :signed_out
    expect lab.saved_slides() == [slide]
  })
}

test "a slide can be at either end of the core, but not below it" {
  play(() => {
    lab = Lab()
    lab.count(lab.ann, 0, oak: 1)
    slide = lab.count(lab.ann, 100, oak: 1)
    expect lab.count(lab.ann, 100.1) fails e and e.message == "This core ends at 100 cm."
    too_deep = Edit.of(slide.sheet, lab.sheet(101))
    expect lab.ann.send(Server.slides.update(slide.id, too_deep)) fails e
      and e.message == "This core ends at 100 cm."
  })
}

test "a sheet can't name a plant type twice, or one that isn't listed" {
  play(() => {
    lab = Lab()
    (oak, unknown) = (Count { plant_id: lab.oak, grains: 5 }, Count { plant_id: "palm", grains: 5 })
    expect lab.ann.send(Server.slides.add(lab.core, Sheet { depth: 1, counts: [oak, oak] })) fails e
      and e.message == "A plant type is on this sheet twice."
    expect lab.ann.send(Server.slides.add(lab.core, Sheet { depth: 1, counts: [unknown] })) fails e
      and e.message.contains("no longer listed")
  })
}
