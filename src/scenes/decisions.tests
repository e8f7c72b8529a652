// A lab head decides by what's on their screen, which may be out of date.
import test_tabs { BrowserTab }
import server/scenarios { TestClient, wait }
import ../helpers/lab { Lab }
import ../main { play }
import ../people { invited }
import ../slides

with scenarios

test "removing a core doesn't take a slide that the head hasn't been shown" with test_tabs {
  play(() => {
    lab = Lab()
    office = lab.head.open_tab("/cores/{lab.core}")
    office.click("Change the core")
    office.click("Remove")
    slide = lab.count(lab.head, 5, oak: 300)
    office.click("Remove it")
    expect lab.saved_slides() == [slide]

    wait(2s)
    for label in ["Change the core", "Remove", "Remove it"] { office.click(label) }
    expect office.address() == "/" and not office.is_visible("Tarn")
  })
}

fn begin_setting_aside(lab: Lab, head: TestClient, reason: Str) -> BrowserTab {
  tab = head.open_tab("/cores/{lab.core}?tab=slides")
  tab.click("ann's slide from 10 cm")
  tab.click("Set aside")
  tab.type("Reason", reason)
  tab
}

test "one head's reason for setting a slide aside isn't replaced unseen" with test_tabs {
  play(() => {
    (lab, (cy, _)) = (Lab(), invited("cy", :head))
    lab.count(lab.ann, 10, oak: 300)
    (first, second) = (
      begin_setting_aside(lab, cy, "It's contaminated."),
      begin_setting_aside(lab, lab.head, "Check the label."),
    )
    first.click("Set it aside")
    second.click("Set it aside")
    expect lab.ann.send(Server.slides.list(lab.core))[0].why_set_aside == "It's contaminated."
  })
}
