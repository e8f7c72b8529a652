// Text that isn't a count stays in its field, and holds up that plant and the slide.
import test_tabs { BrowserTab, css }
import server/scenarios
import ../lab { Lab }
import ../main { play }
import ./counting { begin_slide, sheets, tally }

with scenarios

fn has_message(tab: BrowserTab, plant: Str) -> Bool {
  tab.has_text(css(".tiles li", showing: plant), "Enter a whole number from 0 to 99,999.")
}

fn oaks_saved(lab: Lab) -> List<Int> { sheets(lab).map(sheet => sheet.counts[0].grains) }

test "a plant's key doesn't replace its mistyped count" with test_tabs {
  play(() => {
    lab = Lab()
    tab = begin_slide(lab, "10")
    tab.type("Oak", "120o")
    expect not has_message(tab, "Oak")
    tally(tab, "enter o o")
    expect tab.value("Oak") == "120o" and has_message(tab, "Oak")
    tab.click("Save slide")
    expect sheets(lab).is_empty()

    tab.type("Oak", "120")
    tally(tab, "enter o o")
    tab.click("Save slide")
    expect oaks_saved(lab) == [122]
  })
}

test "a tap doesn't replace a mistyped correction" with test_tabs {
  play(() => {
    lab = Lab()
    tab = lab.ann.open_tab("/cores/{lab.core}/slides/{lab.count(lab.ann, 10, oak: 50).id}")
    tab.type("Oak", "120o")
    tab.click("One more Oak")
    expect tab.value("Oak") == "120o" and has_message(tab, "Oak")
    tab.click("Save slide")
    expect oaks_saved(lab) == [50]

    tab.type("Oak", "120")
    tab.click("Save slide")
    expect oaks_saved(lab) == [120]
  })
}
