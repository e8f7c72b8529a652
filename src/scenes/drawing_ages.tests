// These measure the diagram of a core that has dates against its own labels.
import test_tabs { BrowserTab, css }
import server/scenarios { wait }
import ../dates
import ../helpers/drawings { label_place, labels, number, points, reading, rounded }
import ../helpers/example_cores { undated_tarn, with_dates }
import ../helpers/lab { Lab, seen_at }
import ../main { play }

with scenarios

test "a scale of ages stands beside the depths, and the readout has the age" with test_tabs {
  play(() => {
    lab = undated_tarn()
    tab = lab.ann.open_tab("/cores/{lab.core}")
    expect tab.count(css(".age-labels")) == 0

    _ = with_dates(lab)
    wait(3s)
    expect labels(tab, "depth").join(" ") == "0 10 20 30 40 50 60 70 80 90 100"
    expect labels(tab, "age").join(" ")
      == "-70 430 930 1,430 1,930 2,930 3,930 4,930 5,930 6,930 undated"
    expect label_place(tab, "age", "2,930") == label_place(tab, "depth", "50")

    tab.hover(css(".strip:nth-child(4)"))
    expect tab.texts(css(".readout text")) == ["2,930", "50 cm", "100.0", "0.0", "10"]
    tab.hover(css(".strip:nth-child(7)"))
    expect tab.texts(css(".readout text"))[..2] == ["undated", "95 cm"]
  })
}

test "the scale has the first and last dates, even between its labeled depths" with test_tabs {
  play(() => {
    lab = Lab()
    lab.count(lab.ann, 10, oak: 300)
    lab.count(lab.ann, 13, oak: 300)
    lab.date(11.5, 700)
    tab = lab.ann.open_tab("/cores/{lab.core}")
    expect labels(tab, "age").join(" ") == "undated undated 700 undated undated"

    lab.date(21.5, 800)
    tab.reload()
    expect labels(tab, "age").join(" ") == "undated undated 700 705 715"
  })
}

// How many times as tall the stretch from 60 to 90 cm is as that from 0 to 10 cm, in Oak's curve.
fn stretch(tab: BrowserTab) -> Text {
  ys = points(tab.attribute(css(".plant.group-trees .share"), "points") else "").map(((_, y)) => y)
  ((ys[5] - ys[4]) / (ys[2] - ys[1])).to_fixed(2)
}

// To the nearest ten years, in a drawing by age.
fn age_at(tab: BrowserTab, y: F64) -> Int {
  10 * rounded(reading(tab, "age", y, ["0", "1,000"]) / 10.0)
}

fn tree_ages(tab: BrowserTab) -> List<Int> {
  points((tab.attribute(css(".tree"), "d") else "").replace("M", ""))
    .map(((_, y)) => age_at(tab, y))
}

fn left_out(tab: BrowserTab) -> Text { tab.texts(css(".left-out")).join("") }

test "someone draws by age, so that equal spans of time are equally tall" with test_tabs {
  play(() => {
    lab = with_dates(undated_tarn())
    tab = lab.ann.open_tab("/cores/{lab.core}")
    expect stretch(tab) == "3.00"
    tab.click("By age")
    tab.reload()
    expect stretch(tab) == "6.00" and stretch(lab.bo.open_tab("/cores/{lab.core}")) == "3.00"
    expect left_out(tab) == "1 undated depth is left out of this drawing."
    expect tab.texts(css(".extent > *")) == ["0–30 cm", "3 depths", "60–95 cm", "3 depths"]

    expect labels(tab, "depth").join(" ") == "0 10 30 50 60 90" and tab.count(css(".sample")) == 6
    expect age_at(tab, label_place(tab, "depth", "50")) == 2930
    expect age_at(tab, number(tab, css(".plant.group-trees .ring"), "cy")) == 2930
    expect age_at(tab, number(tab, css("g.zone line"), "y1")) == 2430
    (top, height) =
      (number(tab, css("rect.change"), "y"), number(tab, css("rect.change"), "height"))
    expect age_at(tab, top) == 1430 and age_at(tab, top + height) == 3930
    expect tree_ages(tab).chunks(4).map(fork => (fork[0], fork[3]))[..3]
      == [(-70, 430), (180, 1430), (3930, 6930)]
    expect tree_ages(tab).size == 16

    tab.click(css(".strip:nth-child(5)"))
    expect tab.texts(css("dialog .age")) == ["3,930 cal BP"]
  })
}

test "a drawing by age loses depths as dates are set aside, and then goes back to depth"
    with test_tabs {
  play(() => {
    lab = with_dates(undated_tarn())
    tab = lab.ann.open_tab("/cores/{lab.core}?by=age")
    lab.head.send(Server.dates.set_aside(seen_at(lab, 90), "Odd."))
    wait(3s)
    expect left_out(tab) == "4 undated depths are left out of this drawing."
    expect tab.texts(css(".zone-number")) == ["Zone 2", "Zone 1"]
    expect tab.texts(css("g.zone")) == ["2"] and tab.count(css("g.zone line, rect.change")) == 0

    lab.head.send(Server.dates.set_aside(seen_at(lab, 40), "Odd."))
    wait(3s)
    expect stretch(tab) == "3.00" and left_out(tab) == "" and not tab.is_visible("By age")
    expect labels(tab, "age").join(" ") == "-70" + " undated".repeat(10)

    lab.head.send(Server.dates.put_back(seen_at(lab, 40)))
    wait(3s)
    expect stretch(tab) == "3.00" and tab.is_visible("By age")
  })
}

test "a drawing by age may leave out the top of the core, or all of it" with test_tabs {
  play(() => {
    lab = undated_tarn()
    lab.date(55, 0)
    lab.date(59, 400)
    tab = lab.ann.open_tab("/cores/{lab.core}?by=age")
    expect left_out(tab) == "7 undated depths are left out of this drawing."
    expect tab.count(css(".plant")) == 0 and tab.is_visible("By depth")

    lab.date(100, 4500)
    wait(3s)
    expect labels(tab, "depth").join(" ") == "60 90 95"
    expect tab.texts(css("g.zone")) == ["1"] and tab.count(css("g.zone line")) == 0
    expect points((tab.attribute(css(".tree"), "d") else "").replace("M", "")).size == 8
  })
}
