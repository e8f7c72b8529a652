// These read the drawing back as a person would, by measuring it against its own rulers and labels.
import test_tabs { BrowserTab, css }
import server/scenarios
import ../helpers/core_screen { rows }
import ../helpers/drawings { number, points, reading }
import ../helpers/example_cores { cleared_wood }
import ../helpers/lab { Lab }
import ../main { play }

with scenarios

fn depth_at(tab: BrowserTab, y: F64) -> Text { reading(tab, "depth", y, ["0", "80"]).to_fixed(0) }

fn amount_at(tab: BrowserTab, column: Str, x: F64) -> Text {
  ruler = css("{column} .ruler")
  (left, right) = (number(tab, ruler, "x1"), number(tab, ruler, "x2"))
  most = tab.texts(css("{column} .most"))[0].replace("%", "").to_float() else panic("not a number")
  ((x - left) / (right - left) * most).abs().to_fixed(0)
}

// Each corner of a silhouette as "depth:percent", but for the two that close it.
fn curve(tab: BrowserTab, column: Str, shape: Str = ".share") -> Text {
  corners = points(tab.attribute(css("{column} {shape}"), "points") else "")
  corners[1..corners.size - 1]
    .map(((x, y)) => "{depth_at(tab, y)}:{amount_at(tab, column, x)}")
    .join(" ")
}

// Where the tip of the column's one arrowhead is.
fn beyond_mark(tab: BrowserTab, column: Str) -> (F64, F64) {
  points(tab.attribute(css("{column} .beyond"), "points") else "")[0]
}

test "each plant's curve is its share of the pooled total" with test_tabs {
  play(() => {
    lab = cleared_wood()
    tab = lab.ann.open_tab("/cores/{lab.core}")
    expect tab.texts(css(".plant .heading")) == ["Oak", "Grass", "Fern"]
    expect curve(tab, ".plant.group-trees") == "0:10 20:20 60:90 80:80"
    expect curve(tab, ".plant.group-herbs") == "0:90 20:80 60:10 80:20"
    expect curve(tab, ".plant.outside") == "0:0 20:2 60:10 80:20"
    expect curve(tab, ".summary", ".group-trees") == "0:10 20:20 60:90 80:80"
    expect curve(tab, ".summary", ".group-herbs") == "0:100 20:100 60:100 80:100"
    expect tab.count(css(".summary .group-spores")) == 0

    bars = tab.attribute(css(".plant.group-trees .bars"), "d") else ""
    tips = points(bars.replace("M", "").replace("H", " "))
    expect tips.map(((x, _)) => amount_at(tab, ".plant.group-trees", x)) == ["10", "20", "90", "80"]
  })
}

test "a depth below the minimum is drawn apart from the curves" with test_tabs {
  play(() => {
    lab = cleared_wood()
    (tab, ring) = (lab.ann.open_tab("/cores/{lab.core}"), css(".plant.group-herbs .ring"))
    expect depth_at(tab, number(tab, ring, "cy")) == "30"
    expect amount_at(tab, ".plant.group-herbs", number(tab, ring, "cx")) == "0"
    (x, y) = beyond_mark(tab, ".plant.outside")
    expect depth_at(tab, y) == "30" and amount_at(tab, ".plant.outside", x) == "20"
    expect amount_at(tab, ".totals", number(tab, css(".total.short"), "x2")) == "100"
    expect amount_at(tab, ".totals", number(tab, css(".totals .minimum"), "x1")) == "300"
  })
}

test "a depth below the minimum doesn't stretch a column, and is marked at its edge"
    with test_tabs {
  play(() => {
    lab = Lab()
    lab.count(lab.ann, 0, oak: 285, grass: 15)
    lab.count(lab.ann, 20, oak: 276, grass: 24)
    lab.count(lab.ann, 10, grass: 1, fern: 9)
    tab = lab.ann.open_tab("/cores/{lab.core}")
    expect tab.texts(css(".plant .most")) == ["100%", "10%", "10%"]
    for column in [".plant.group-herbs", ".plant.outside"] {
      (x, _) = beyond_mark(tab, column)
      expect amount_at(tab, column, x) == "10" and tab.count(css("{column} .ring")) == 0
    }

    oak = ".plant.group-trees"
    expect amount_at(tab, oak, number(tab, css("{oak} .ring"), "cx")) == "0"
    expect tab.count(css("{oak} .beyond")) == 0
    expect tab.is_visible("Below the minimum, and beyond the column's end")

    tab.click("Counts")
    expect rows(tab)[1] == "10 cm|Too few grains|1|1|0.0|100.0|900.0"
  })
}

test "a share at a column's very end has a ring, as all do while no depth reaches the minimum"
    with test_tabs {
  play(() => {
    lab = Lab()
    lab.count(lab.ann, 0, oak: 100, fern: 250)
    (tab, ring) = (lab.ann.open_tab("/cores/{lab.core}"), css(".plant.outside .ring"))
    expect tab.texts(css(".plant .most")) == ["100%", "250%"] and tab.count(css(".beyond")) == 0
    expect amount_at(tab, ".plant.outside", number(tab, ring, "cx")) == "250"
  })
}

test "the zones' edge, the greatest change and the tree are drawn where they belong"
    with test_tabs {
  play(() => {
    lab = cleared_wood()
    tab = lab.ann.open_tab("/cores/{lab.core}")
    expect tab.texts(css("g.zone text")) == ["2", "1"]
    expect depth_at(tab, number(tab, css("g.zone line"), "y1")) == "40"

    (top, height) =
      (number(tab, css("rect.change"), "y"), number(tab, css("rect.change"), "height"))
    expect depth_at(tab, top) == "20" and depth_at(tab, top + height) == "60"

    tree = points((tab.attribute(css(".tree"), "d") else "").replace("M", ""))
    expect tree.map(((_, y)) => depth_at(tab, y)).join(" ") == "0 0 20 20 60 60 80 80 10 10 70 70"
  })
}

test "a core with no slides, or with only a barren one, still has a screen" with test_tabs {
  play(() => {
    lab = Lab()
    tab = lab.ann.open_tab("/cores/{lab.core}")
    expect tab.is_visible("The diagram begins with the first slide that's counted.")
    lab.count(lab.ann, 5)
    tab.reload()
    expect tab.count(css(".sample.short")) == 1 and tab.count(css("g.zone")) == 0
  })
}

test "a plant type that isn't in this core has no column, and a rare one is magnified"
    with test_tabs {
  play(() => {
    lab = Lab()
    lab.count(lab.ann, 0, grass: 300, fern: 30)
    lab.count(lab.ann, 80, grass: 300, fern: 3)
    tab = lab.ann.open_tab("/cores/{lab.core}")
    expect tab.texts(css(".plant .heading")) == ["Grass", "Fern"]
    expect curve(tab, ".plant.outside") == "0:10 80:1"
    expect curve(tab, ".plant.outside", ".magnified") == "0:10 80:5"
  })
}
