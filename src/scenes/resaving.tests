// An analyst who doesn't hear that their tally was saved goes on with it, and saves it again.
import calls { Edit, Seen }
import test_server
import test_tabs { BrowserTab, css }
import server/scenarios { wait }
import ../../share/records { Count }
import ../diagrams
import ../helpers/count_sheet { begin_slide, tally }
import ../helpers/lab { Lab, grains_saved, oaks_saved, sheets }
import ../main { play }
import ../review { Standing }
import ../slides

with scenarios

// In `every_reply`, the page can't even ask what became of its save.
type Loss = reply_to_save | every_reply | request

fn save_unheard(tab: BrowserTab, loss: Loss = :reply_to_save, outage: Duration = 50s) {
  always = test_server.every_time
  match loss {
    :reply_to_save => tab.set_network(:lost_reply(always), optional: true)
    :every_reply => tab.set_network(:lost_reply(always), only: "/_calls/", optional: true)
    :request => tab.set_network(:lost_request(always), optional: true)
  }

  tab.click("Save slide")
  wait(outage)
  tab.set_network(:ok)
}

// The first press after an unheard one is stopped, to say what became of that.
fn save(tab: BrowserTab) {
  tab.click("Save slide")
  if tab.is_visible("Save slide") { tab.click("Save slide") }
  expect tab.is_visible("Your slide has been saved.") and not tab.is_visible("Save slide")
}

test "saving a tally again corrects its slide, and the next tally is another" with test_tabs {
  set_time_limit(3m)
  play(() => {
    lab = Lab()
    tab = begin_slide(lab, "10")
    tally(tab, "o o o")
    save_unheard(tab, each(Loss.reply_to_save, Loss.every_reply), outage: 5m)
    if each(false, true) { tab.reload() }
    tab.press_in("Depth in cm", "enter")
    tally(tab, "o o")
    save(tab)
    expect sheets(lab).map(sheet => sheet.counts) == [[Count { plant_id: lab.oak, grains: 5 }]]

    tab.click("Count a slide")
    tab.type("Depth in cm", "10")
    tab.press_in("Depth in cm", "enter")
    tally(tab, "o o o o o")
    save(tab)
    [level] = lab.head.send(Server.diagrams.of_core(lab.core, none)).levels else panic("one depth")
    expect level.slide_count == 2 and level.grains == [10, 0, 0]
  })
}

fn unheard_three_oaks(lab: Lab) -> BrowserTab {
  tab = begin_slide(lab, "10")
  tally(tab, "o o o")
  save_unheard(tab)
  tab
}

test "the sheet says that its tally has been saved, and counts those grains once" with test_tabs {
  play(() => {
    lab = Lab()
    lab.count(lab.ann, 10, oak: 100)
    tab = unheard_three_oaks(lab)
    if each(false, true) { tab.reload() }
    expect tab.has_text(css("form"), "Saving it again corrects that slide.")
    expect not tab.screen().contains("hasn't been saved")
    expect tab.texts(css(".progress small"))
      == ["Other slides from this depth add 100. It takes 197 more to shape the zones."]

    tab.click("Save slide")
    expect tab.is_visible("Your slide has been saved.") and oaks_saved(lab) == [100, 3]
  })
}

test "a tally whose slide has been deleted is saved as a new one" with test_tabs {
  play(() => {
    lab = Lab()
    (tab, more) = (unheard_three_oaks(lab), each(0, 2))
    lab.ann.send(Server.slides.delete(Seen.of(lab.saved_slides()[0])))
    tally(tab, "o ".repeat(more))
    save(tab)
    expect oaks_saved(lab) == [3 + more]
  })
}

test "a tally corrects its slide from another tab too, and leaves it set aside" with test_tabs {
  play(() => {
    lab = Lab()
    _ = unheard_three_oaks(lab)
    standing = Standing { slide: lab.saved_slides()[0], why_set_aside: none }
    lab.head.send(Server.review.set_aside(Seen.of(standing), "Too few."))
    tab = lab.ann.open_tab("/cores/{lab.core}/count")
    tab.click("Continue here")
    tab.click("One more Oak")
    save(tab)
    expect oaks_saved(lab) == [4]
    expect lab.head.send(Server.slides.list(lab.core))[0].why_set_aside == "Too few."
  })
}

test "a tally doesn't undo a later correction until the analyst says so" with test_tabs {
  play(() => {
    lab = Lab()
    (tab, slide) = (unheard_three_oaks(lab), copy lab.saved_slides()[0])
    _ = lab.ann.send(Server.slides.update(slide.id, Edit.of(slide.sheet, lab.sheet(10, oak: 50))))
    tab.reload()
    tab.click("Save slide")
    expect tab.has_text(css("form"), "You've corrected this slide since.")
    expect oaks_saved(lab) == [50]
    tab.click("Save slide")
    expect oaks_saved(lab) == [3]
  })
}

test "a tally that's discarded leaves its slide, and the next is another" with test_tabs {
  play(() => {
    lab = Lab()
    tab = unheard_three_oaks(lab)
    tab.click("Cancel")
    tab.click("Discard it")
    tab.click("Count a slide")
    tab.type("Depth in cm", "10")
    tab.type("Oak", "3")
    save(tab)
    expect oaks_saved(lab) == [3, 3]
  })
}

fn is_called_saved(tab: BrowserTab) -> Bool {
  tab.screen().contains("This tally has been saved before.")
}

fn is_called_unsaved(tab: BrowserTab) -> Bool { tab.screen().contains("hasn't been saved") }

test "a saved tally that began at the suggested depth isn't called unsaved" with test_tabs {
  play(() => {
    lab = Lab()
    lab.count(lab.ann, 40, oak: 285, grass: 15)
    lab.count(lab.ann, 51, oak: 15, grass: 285)
    tab = lab.ann.open_tab("/cores/{lab.core}")
    tab.click("Sample at 45.5 cm next")
    tally(tab, "o o o")
    save_unheard(tab, :every_reply)
    tab.click("Cores")
    tab.click("Open your unsaved tally")
    expect is_called_saved(tab) and not is_called_unsaved(tab)

    tab.click("Continue here")
    tally(tab, "o o")
    save(tab)
    expect grains_saved(lab) == [(285, 15, 0), (15, 285, 0), (5, 0, 0)]
    expect sheets(lab)[2].depth == 45.5
  })
}

test "a tally that began at a thin depth is called unsaved only if it is" with test_tabs {
  play(() => {
    lab = Lab()
    lab.count(lab.ann, 20, oak: 1)
    tab = lab.ann.open_tab("/cores/{lab.core}")
    tab.click("Add a slide at 20 cm")
    tally(tab, "o o o")
    is_saved = each(true, false)
    save_unheard(tab, if is_saved { :every_reply } else { :request })
    tab.click("Tarn")
    tab.click("Count a slide")
    expect is_called_saved(tab) == is_saved and is_called_unsaved(tab) != is_saved
  })
}

type WayBack = reload | back | link | count_a_slide | its_depth | another_depth | new_tab | only_tab

fn come_back(lab: Lab, tab: BrowserTab, way: WayBack) -> BrowserTab {
  sheet = "/cores/{lab.core}/count"
  if way is :back | :link { tab.click("Cores") }
  if way is :only_tab { tab.close() }
  match way {
    :reload => tab.reload()
    :back => tab.back()
    :link => tab.click("Open your unsaved tally")
    :count_a_slide => tab.visit(sheet)
    :its_depth => tab.visit("{sheet}?depth=10")
    :another_depth => tab.visit("{sheet}?depth=20")
    :new_tab | :only_tab => return lab.ann.open_tab(sheet)
  }

  tab
}

fn check_what_is_said(way: WayBack, is_typed: Bool, is_saved: Bool) {
  lab = Lab()
  first = if is_typed {
    begin_slide(lab, "10")
  } else {
    lab.ann.open_tab("/cores/{lab.core}/count?depth=10")
  }

  tally(first, "o o o")
  save_unheard(first, if is_saved { :every_reply } else { :request })
  tab = come_back(lab, first, way)
  expect is_called_saved(tab) == is_saved and is_called_unsaved(tab) != is_saved

  if tab.is_visible("Continue here") { tab.click("Continue here") }
  tab.click("One more Oak")
  save(tab)
  expect oaks_saved(lab) == [4] and sheets(lab)[0].depth == 10
}

test "however a tally began and is come back to, the sheet says truly whether it's saved"
    with test_tabs {
  set_time_limit(2m)
  ways = WayBack.all.filter(way => way != :new_tab)
  play(() => check_what_is_said(ways[each(0..ways.size)], each(false, true), each(true, false)))
}

// This way back needs Chromium, which would slow the others down.
test "a second tab says truly whether the first one's tally is saved" with test_tabs {
  set_time_limit(2m)
  play(() => check_what_is_said(:new_tab, each(false, true), each(true, false)))
}

test "of the tallies that wait beside a sheet, each is told truly and can be continued"
    with test_tabs {
  set_time_limit(2m)
  play(() => {
    lab = Lab()
    sheet = "/cores/{lab.core}/count"
    tab = lab.ann.open_tab(sheet)
    for oaks in 1..=3 {
      tab.visit("{sheet}?depth={oaks}")
      tally(tab, "o ".repeat(oaks))
      if oaks == 2 { save_unheard(tab) } else { wait(2s) }
    }

    tab.visit(sheet)
    told = tab.texts(css(".waiting")).map(text => text.contains("has been saved before"))
    listed = tab.texts(css(".waiting dd"))
    expect listed.sorted() == ["1", "2", "3"] and told == listed.map(oaks => oaks == "2")

    oaks = each("1", "2", "3")
    tab.click(
      css(
        ":nth-child({(listed.find(oaks) else never) + 1} of .waiting) button",
        text: "Continue here",
      )
    )
    expect tab.value("Oak") == oaks and tab.value("Depth in cm") == "{oaks}.0"
  })
}

test "a saved tally that waits can be discarded, which leaves its slide" with test_tabs {
  play(() => {
    lab = Lab()
    tab = come_back(lab, unheard_three_oaks(lab), :another_depth)
    tab.click("Discard")
    tab.click("Discard it")
    expect not is_called_saved(tab) and oaks_saved(lab) == [3]
  })
}

type Step = count | save_unheard(Loss) | reload | leave_and_return | delete_its_slide | finish
type Steps = List<Step> where it.size <= 6

test "whatever comes between its saves, each tally ends as one slide" (steps: Steps)
    with test_tabs {
  set_time_limit(5m)
  play(() => {
    lab = Lab()
    tab = begin_slide(lab, "10")
    var finished = List<Int>(), oaks = 0

    // So that even a short list of steps has an earlier try.
    opening: List<Step> = [:count, :save_unheard(:reply_to_save)]
    for step in opening + steps + [Step.finish] {
      match step {
        :count => {
          tab.click("One more Oak")
          oaks += 1
        }
        :save_unheard(loss) => save_unheard(tab, loss)
        :reload => tab.reload()
        :leave_and_return => {
          tab.click("Cores")
          tab.click("Open your unsaved tally")
        }
        :delete_its_slide => if lab.saved_slides().get(finished.size) is some(slide) {
          lab.ann.send(Server.slides.delete(Seen.of(slide)))
        }
        :finish => {
          save(tab)
          finished.push(oaks)
          expect oaks_saved(lab) == finished
          tab.click("Count a slide")
          tab.type("Depth in cm", "10")
          oaks = 0
        }
      }

      wait(2s)
      saved = oaks_saved(lab)
      expect saved[..finished.size] == finished and saved.size <= finished.size + 1
    }
  })
}
