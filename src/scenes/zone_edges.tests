// Where the Zone column begins and ends each zone, by the drawing's own labels.
import test_tabs { BrowserTab, css }
import server/scenarios
import ../../share/depths { Depth }
import ../diagrams
import ../helpers/drawings { labels, number, reading, rounded }
import ../helpers/lab { Lab }
import ../main { play }

with scenarios

// Each zone's number, top and bottom. The number has to be inside its band.
fn bands(tab: BrowserTab, scale: Str) -> List<(Text, Int, Int)> {
  List.filled_by(tab.count(css("g.zone")), i => {
    zone = ":nth-child({i + 1} of g.zone)"
    top = number(tab, css("{zone} > rect"), "y")
    bottom = top + number(tab, css("{zone} > rect"), "height")
    label = tab.texts(css("{zone} > text")).join("")
    expect label.is_empty() or top < number(tab, css("{zone} > text"), "y") < bottom
    edges = [top, bottom].map(y => rounded(reading(tab, scale, y, labels(tab, scale)[..2])))
    (label, edges[0], edges[1])
  })
}

fn with_an_oak_at_each_end() -> Lab {
  lab = Lab()
  lab.count(lab.ann, 40, oak: 285, grass: 15)
  lab.count(lab.ann, 45, oak: 285, grass: 15)
  lab.count(lab.ann, 55, oak: 15, grass: 285)
  lab.count(lab.ann, 60, oak: 15, grass: 285)
  lab.count(lab.ann, 0, oak: 1)
  lab.count(lab.ann, 100, oak: 1)
  lab
}

test "a depth stretches its zone only once it reaches the minimum" with test_tabs {
  play(() => {
    lab = with_an_oak_at_each_end()
    lab.date(0, 0)
    lab.date(100, 10_000)
    tab = lab.ann.open_tab("/cores/{lab.core}")
    expect bands(tab, "depth") == [("2", 40, 50), ("1", 50, 60)]
    expect tab.count(css(".plant.group-trees .ring")) == 2

    tab.click("By age")
    expect bands(tab, "age") == [("2", 4000, 5000), ("1", 5000, 6000)]
    expect tab.count(css(".plant.group-trees .ring")) == 2

    lab.count(lab.ann, 0, oak: 284, grass: 15)
    tab.click("By depth")
    tab.reload()
    expect bands(tab, "depth") == [("2", 0, 50), ("1", 50, 60)]
  })
}

test "a drawing by age cuts a zone off where the drawing ends" with test_tabs {
  play(() => {
    lab = with_an_oak_at_each_end()
    lab.date(45, 4500)
    lab.date(100, 10_000)
    tab = lab.ann.open_tab("/cores/{lab.core}?by=age")
    expect tab.is_visible("2 undated depths are left out of this drawing.")
    expect bands(tab, "age") == [("2", 4500, 5000), ("1", 5000, 6000)]
  })
}

// These are 10 cm apart, so that they often coincide, and halfway is a whole number.
type Stop = Int where 0 <= it <= 10
type Find = wood | meadow | one_oak
type Finds = List<(Stop, Find)> where it.size <= 6

fn depth_of(stop: Int) -> Depth { Depth.units(stop * 100) }

// The dates give 100 years to a centimeter.
test "in any core, the zones are drawn over just the depths that reach the minimum" (
  finds: Finds,
  dated: (Stop, Stop),
) with test_tabs {
  set_time_limit(3m)
  play(() => {
    lab = Lab()
    all_finds = finds + [(5, Find.wood)]
    for (stop, find) in all_finds {
      match find {
        :wood => lab.count(lab.ann, depth_of(stop), oak: 300)
        :meadow => lab.count(lab.ann, depth_of(stop), grass: 300)
        :one_oak => lab.count(lab.ann, depth_of(stop), oak: 1)
      }
    }

    // Each edge is at the first or last full depth, or halfway between two zones.
    runs = lab.ann.send(Server.diagrams.of_core(lab.core, 3)).zoning.zones
      .map(zone => { zone.depths.map(depth => depth.units / 10) })
    full = all_finds.filter(((_, find)) => find != :one_oak).map(((stop, _)) => stop * 10)
    var edges: List<Int> = [full.min() else never]
    for i in 1..runs.size {
      edges.push(((runs[i - 1].last() else never) + runs[i][0]) / 2)
    }

    edges.push(full.max() else never)
    zones = List.filled_by(runs.size, i => (edges[i], edges[i + 1]))

    tab = lab.ann.open_tab("/cores/{lab.core}?zones=3")
    expect bands(tab, "depth").map(((_, top, bottom)) => (top, bottom)) == zones

    (from, to) = (min(dated.0, dated.1), max(dated.0, dated.1))
    drawn = all_finds.map(((stop, _)) => stop * 10).filter(depth => from * 10 <= depth <= to * 10)
    (first, last) = (drawn.min() else 0, drawn.max() else 0)
    if first == last { return }  // There's no span of years to measure against.
    for stop in [from, to] { lab.date(depth_of(stop), stop * 1000) }
    tab.visit("/cores/{lab.core}?zones=3&by=age")
    expect bands(tab, "age").map(((_, top, bottom)) => (top, bottom))
      == zones
        .filter(((top, bottom)) => top <= last and bottom >= first)
        .map(((top, bottom)) => (100 * max(top, first), 100 * min(bottom, last)))
  })
}
