import calls { Edit }
import test_tabs { css }
import server/scenarios
import ./helpers/example_cores { cleared_wood }
import ./helpers/lab { Lab, outline }
import ./main { play }

with scenarios

fn as_seen(slide: Slide, why_set_aside: Text? = none) -> Seen<Standing> {
  Seen.of(Standing { slide, why_set_aside })
}

test "a slide that's set aside stays as it was, and isn't pooled until it's put back"
    with test_tabs {
  play(() => {
    lab = cleared_wood()
    as_entered = lab.saved_slides()
    office = lab.head.open_tab("/cores/{lab.core}?depth=20")
    office.click("bo's slide from 20 cm")
    expect not office.is_visible("Correct") and not office.is_visible("Delete")
    office.click("Set aside")
    office.type("Reason", "Modern grass got in.")
    office.click("Set it aside")
    expect outline(lab) == "0 | 60 80" and lab.saved_slides() == as_entered
    expect office.is_visible("% of 150") and office.count(css("dialog thead th")) == 4
    expect lab.ann.send(Server.slides.bench(lab.core)).slides.size == 5

    bench = lab.bo.open_tab("/cores/{lab.core}?tab=slides")
    bench.click("bo's slide from 20 cm")
    expect bench.is_visible("Set aside: Modern grass got in.") and not bench.is_visible("Put back")

    office.click("bo's slide from 20 cm")
    office.click("Put back")
    expect outline(lab) == "0 20 | 60 80"
  })
}

test "an analyst can't set a slide aside or put one back, but can still delete their own" {
  play(() => {
    lab = Lab()
    slide = lab.count(lab.ann, 10, oak: 5)
    (seen, cracked) = (as_seen(slide), as_seen(slide, "Cracked."))
    expect lab.bo.send(Server.review.set_aside(seen, "I disagree.")) fails e
      and e.kind is :forbidden
    lab.head.send(Server.review.set_aside(seen, "Cracked."))
    expect lab.ann.send(Server.review.put_back(cracked)) fails e and e.kind is :forbidden
    lab.ann.send(Server.slides.delete(Seen.of(slide)))
    expect lab.head.send(Server.review.put_back(cracked)) fails e and e.kind is :not_found
  })
}

test "a slide isn't set aside if it has been corrected since the head saw it" {
  play(() => {
    lab = Lab()
    slide = lab.count(lab.ann, 10, oak: 5000)
    _ = lab.ann.send(Server.slides.update(slide.id, Edit.of(slide.sheet, lab.sheet(10, oak: 50))))
    expect lab.head.send(Server.review.set_aside(as_seen(slide), "Too many.")) fails e
      and e.code == "changed_elsewhere"
  })
}
