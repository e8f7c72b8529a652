// The tables of a core's screen.
import csv
import test_tabs { BrowserTab, css }
import server/scenarios
import ../helpers/core_screen { rows }
import ../helpers/example_cores { cleared_wood }
import ../main { play }

with scenarios

test "the counts are pooled by depth, as percentages or as grains" with test_tabs {
  play(() => {
    lab = cleared_wood()
    lab.count(lab.bo, 100, fern: 3)
    tab = lab.ann.open_tab("/cores/{lab.core}")
    tab.click("Counts")
    expect rows(tab) == [
      "0 cm|2|1|300|10.0|90.0|0.0",
      "20 cm|2|2|400|20.0|80.0|2.0",
      "30 cm|Too few grains|1|100|100.0|0.0|250.0",
      "60 cm|1|1|300|90.0|10.0|10.0",
      "80 cm|1|1|500|80.0|20.0|20.0",
      "100 cm|Too few grains|1|0|||",
    ]
    tab.click("Grains")
    expect rows(tab)[1] == "20 cm|2|2|400|80|320|8"

    tab.click("Download CSV")
    [file] = tab.downloads() else panic("one was asked for")
    expect file.name == "Tarn grains.csv" and file.body.starts_with("\u{feff}")
    expect file.text().replace("\"", "").lines()[..4] == [
      "Depth (cm),Zone,Slides,Grains in total,Oak,Grass,Fern*",
      "0,2,1,300,30,270,0",
      "20,2,2,400,80,320,8",
      "30,,1,100,100,0,250",
    ]
  })
}

test "the slides are listed by depth, and each person can change just their own" with test_tabs {
  play(() => {
    lab = cleared_wood()
    tab = lab.bo.open_tab("/cores/{lab.core}?tab=slides")
    expect rows(tab).map(row => row.split('|').list()[..5].join("|")) == [
      "0 cm||ann|300|0",
      "20 cm||ann|150|8",
      "20 cm||bo|250|0",
      "30 cm||bo|100|250",
      "60 cm||bo|300|30",
      "80 cm||ann|500|100",
    ]
    expect not tab.is_visible("ann's slide from 20 cm")

    tab.click("bo's slide from 30 cm")
    tab.click("Delete")
    tab.click("Delete it")
    expect lab.saved_slides().map(slide => slide.sheet.depth.units) == [800, 0, 200, 200, 600]
    tab.click("bo's slide from 20 cm")
    tab.click("Correct")
    expect tab.value("Grass") == "230"
  })
}

test "pointing at a depth reads out its shares, and picking it shows how they add up"
    with test_tabs {
  play(() => {
    lab = cleared_wood()
    (tab, second_depth) = (lab.ann.open_tab("/cores/{lab.core}"), css(".strip:nth-child(2)"))
    tab.hover(second_depth)
    expect tab.texts(css(".readout text")) == ["20 cm", "20.0", "80.0", "2.0", "400"]

    tab.click(second_depth)
    expect tab.is_visible("Slide 1 by ann") and tab.is_visible("Slide 2 by bo")
    expect tab.texts(css("dialog .badge")) == ["Zone 2"] and tab.is_visible("% of 400")
    expect rows(tab, "dialog") == ["Oak|20.0|80|60|20", "Grass|80.0|320|90|230", "Fern*|2.0|8|8|0"]
  })
}
