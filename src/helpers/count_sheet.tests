// What an analyst does on the count sheet.
import test_tabs { BrowserTab }
import ./lab { Lab }

pub fn begin_slide(lab: Lab, depth: Str) -> BrowserTab {
  tab = lab.ann.open_tab("/cores/{lab.core}")
  tab.click("Count a slide")
  tab.type("Depth in cm", depth)
  tab.press_in("Depth in cm", "enter")
  tab
}

pub fn tally(tab: BrowserTab, keys: Str) {
  for key in keys.words() { tab.press(key) }
}
