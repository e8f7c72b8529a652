// An analyst who doesn't hear that their tally was saved goes on with it, and saves it again.
import test_server
import test_tabs { BrowserTab }
import server/scenarios { wait }
import ../../share/records { Count }
import ../diagrams
import ../lab { Lab }
import ../main { play }
import ./counting { begin_slide, sheets, tally }

with scenarios

fn save_unheard(tab: BrowserTab) {
  tab.set_network(:lost_reply(test_server.every_time))
  tab.click("Save slide")
  wait(5m)
  tab.set_network(:ok)
}

// The first press after an unheard one is stopped, to say what became of that.
fn save(tab: BrowserTab) {
  tab.click("Save slide")
  if tab.is_visible("Save slide") { tab.click("Save slide") }
  expect tab.is_visible("Your slide has been saved.") and not tab.is_visible("Save slide")
}

test "saving a tally again corrects its slide, and the next tally is another" with test_tabs {
  play(() => {
    lab = Lab()
    tab = begin_slide(lab, "10")
    tally(tab, "o o o")
    save_unheard(tab)
    if each(false, true) { tab.reload() }
    tally(tab, "o o")
    save(tab)
    expect sheets(lab).map(sheet => sheet.counts) == [[Count { plant_id: lab.oak, grains: 5 }]]

    tab.click("Count a slide")
    tab.type("Depth in cm", "10")
    tab.press_in("Depth in cm", "enter")
    tally(tab, "o o o o o")
    save(tab)
    [level] = lab.head.send(Server.diagrams.of_core(lab.core, none)).levels else panic("one depth")
    expect level.slide_count == 2 and level.grains == [10, 0, 0]
  })
}
