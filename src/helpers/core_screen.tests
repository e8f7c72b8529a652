// Reads the tables, lists and downloads of a core's screen.
import test_tabs { BrowserTab, css }

// Each row of a table, with a | between its cells.
pub fn rows(tab: BrowserTab, within: Str = "main") -> List<Text> {
  cells = tab.texts(css("{within} tbody tr > *"))
  width = tab.count(css("{within} thead th"))
  List.filled_by(cells.size / width, row => cells[row * width..(row + 1) * width].join("|"))
}

// The ages of each zone's top and base, as they're listed.
pub fn edges(tab: BrowserTab) -> Text {
  tab.texts(css(".edges dd")).join("|").replace(" cal BP", "")
}

// The percentages and then the grains, from the Counts tab.
pub fn both_downloads(tab: BrowserTab) -> List<Text> {
  for label in ["Percentages", "Download CSV", "Grains", "Download CSV"] { tab.click(label) }
  files = tab.downloads()
  files[files.size - 2..].map(file => file.text())
}
