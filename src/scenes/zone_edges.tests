// Where the Zone column begins and ends each zone, by the drawing's own labels.
import test_tabs { BrowserTab, css }
import server/scenarios
import ../lab { Lab }
import ../main { play }
import ./drawing { number }

with scenarios

// The depth or the age at a height, to the nearest whole number.
fn reading(tab: BrowserTab, scale: Str, y: F64) -> Int {
  labels = ".{scale}-labels text:not(.heading)"
  [(first, top), (second, below)] = tab.texts(css(labels))[..2].map(
    label => (
      label.replace(",", "").to_float() else panic("not a number"),
      number(tab, css(labels, text: label), "y"),
    )
  ) else never

  (first + (y - top) / (below - top) * (second - first)).round().to_int() else never
}

// Each zone's number, top and bottom. The number has to be inside its band.
fn bands(tab: BrowserTab, scale: Str) -> List<(Text, Int, Int)> {
  List.filled_by(tab.count(css("g.zone")), i => {
    zone = ":nth-child({i + 1} of g.zone)"
    top = number(tab, css("{zone} > rect"), "y")
    bottom = top + number(tab, css("{zone} > rect"), "height")
    label = tab.texts(css("{zone} > text")).join("")
    expect label.is_empty() or top < number(tab, css("{zone} > text"), "y") < bottom
    (label, reading(tab, scale, top), reading(tab, scale, bottom))
  })
}

fn with_an_oak_at_each_end() -> Lab {
  lab = Lab()
  lab.count(lab.ann, 40, oak: 285, grass: 15)
  lab.count(lab.ann, 45, oak: 285, grass: 15)
  lab.count(lab.ann, 55, oak: 15, grass: 285)
  lab.count(lab.ann, 60, oak: 15, grass: 285)
  lab.count(lab.ann, 0, oak: 1)
  lab.count(lab.ann, 100, oak: 1)
  lab
}

test "a depth stretches its zone only once it reaches the minimum" with test_tabs {
  play(() => {
    lab = with_an_oak_at_each_end()
    lab.date(0, 0)
    lab.date(100, 10_000)
    tab = lab.ann.open_tab("/cores/{lab.core}")
    expect bands(tab, "depth") == [("2", 40, 50), ("1", 50, 60)]
    expect tab.count(css(".plant.group-trees .ring")) == 2

    tab.click("By age")
    expect bands(tab, "age") == [("2", 4000, 5000), ("1", 5000, 6000)]
    expect tab.count(css(".plant.group-trees .ring")) == 2

    lab.count(lab.ann, 0, oak: 284, grass: 15)
    tab.click("By depth")
    tab.reload()
    expect bands(tab, "depth") == [("2", 0, 50), ("1", 50, 60)]
  })
}

test "a drawing by age cuts a zone off where the drawing ends" with test_tabs {
  play(() => {
    lab = with_an_oak_at_each_end()
    lab.date(45, 4500)
    lab.date(100, 10_000)
    tab = lab.ann.open_tab("/cores/{lab.core}?by=age")
    expect tab.is_visible("2 undated depths are left out of this drawing.")
    expect bands(tab, "age") == [("2", 4500, 5000), ("1", 5000, 6000)]
  })
}
