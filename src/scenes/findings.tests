// What the page says about the zones and where to sample.
import calls { Seen }
import test_tabs { css }
import server/scenarios
import ../../share/depths { Depth }
import ../helpers/example_cores { cleared_wood }
import ../helpers/lab { Lab }
import ../main { play }
import ../plants
import ../slides

with scenarios

test "each zone is told with its depths, its commonest plants and what changed" with test_tabs {
  play(() => {
    lab = cleared_wood()
    tab = lab.ann.open_tab("/cores/{lab.core}")
    expect tab.texts(css(".zone-number")) == ["Zone 2", "Zone 1"]
    expect tab.texts(css(".extent > *")) == ["0–20 cm", "2 depths", "60–80 cm", "2 depths"]
    expect tab.texts(css(".common")) == ["Grass 85.0%", "Oak 15.0%", "Oak 85.0%", "Grass 15.0%"]
    expect tab.texts(css(".story p")) == [
      "Grass rose from 15.0% to 85.0%. Oak fell from 85.0% to 15.0%.",
      "The record begins here.",
    ]
    expect tab.texts(css(".thin-depths div > *")) == ["30 cm", "Needs 200 more"]
  })
}

// Oak's exact average is 12.44%, and its rounded shares would give 12.5%.
test "a zone's shares are averaged before they're rounded, over just its own depths"
    with test_tabs {
  play(() => {
    lab = Lab()
    lab.count(lab.ann, 10, oak: 37, grass: 264)
    lab.count(lab.ann, 15, oak: 299)
    lab.count(lab.ann, 20, oak: 38, grass: 264)
    tab = lab.ann.open_tab("/cores/{lab.core}")
    expect tab.texts(css(".common")) == ["Grass 87.6%", "Oak 12.4%"]
  })
}

// The total is then 300 and 408 in the upper zone, where Fern has 0% and 2%.
test "a type that's put in the total can be among a zone's commonest" with test_tabs {
  play(() => {
    lab = cleared_wood()
    lab.bo.send(Server.slides.delete(Seen.of(lab.saved_slides()[4])))
    lab.head.send(Server.plants.set_in_total(lab.fern, true))
    tab = lab.ann.open_tab("/cores/{lab.core}")
    expect tab.texts(css(".common"))[..3] == ["Grass 84.2%", "Oak 14.8%", "Fern 1.0%"]
  })
}

test "someone tries more zones, which the address keeps and nobody else sees" with test_tabs {
  play(() => {
    lab = cleared_wood()
    tab = lab.ann.open_tab("/cores/{lab.core}")
    tab.click("More zones")
    tab.reload()
    expect tab.texts(css(".extent b")) == ["0–20 cm", "60 cm", "80 cm"]
    expect lab.bo.open_tab("/cores/{lab.core}").is_visible("2 zones")
    tab.click("More zones")
    expect tab.is_disabled("More zones")
    tab.click("Back to the 2 that the counts support")
    tab.click("Fewer zones")
    expect tab.texts(css(".extent b")) == ["0–80 cm"] and tab.is_disabled("Fewer zones")
  })
}

test "the drawing, the list, an opened depth and a download all number zones from the oldest"
    with test_tabs {
  play(() => {
    lab = Lab()
    lab.count(lab.ann, 10, oak: 300)
    lab.count(lab.ann, 20, oak: 150, grass: 150)
    lab.count(lab.ann, 30, grass: 300, fern: 30)
    lab.count(lab.ann, 40, fern: 3)
    tab = lab.ann.open_tab("/cores/{lab.core}")
    while not tab.is_visible("3 zones") { tab.click("More zones") }
    expect tab.texts(css("g.zone text")) == ["3", "2", "1"]
    expect tab.texts(css(".zone-number")) == ["Zone 3", "Zone 2", "Zone 1"]

    for label in ["Counts", "10 cm"] { tab.click(label) }
    expect tab.texts(css("dialog .badge")) == ["Zone 3"]

    for label in ["Close", "Download CSV"] { tab.click(label) }
    [file] = tab.downloads() else panic("one was asked for")
    expect file.name == "Tarn percentages.csv"
    expect file.text().lines()[1..] == [
      "10,3,1,300,100.0,0.0,0.0",
      "20,2,1,300,50.0,50.0,0.0",
      "30,1,1,300,0.0,100.0,10.0",
      "40,,1,0,,,",
    ]
  })
}

test "a short episode is told as a zone, and the page says how that was found" with test_tabs {
  play(() => {
    lab = Lab()
    for depth in 0..44 {
      oak = if 20 <= depth < 24 { 15 } else { 285 }
      lab.count(lab.ann, Depth.units(depth * 10), oak: oak, grass: 300 - oak)
    }

    tab = lab.ann.open_tab("/cores/{lab.core}")
    expect tab.texts(css(".extent b")) == ["0–19 cm", "20–23 cm", "24–43 cm"]
    expect tab.has_text(css(".zone-count"), "tries cuts in pairs, and ignores very small changes")
  })
}

test "the suggestion leads to a count sheet, and stands until that depth has enough"
    with test_tabs {
  play(() => {
    lab = cleared_wood()
    tab = lab.ann.open_tab("/cores/{lab.core}")
    expect tab.is_visible("It changed most between 20 and 60 cm")
    expect tab.is_visible("Grass rose from 10.0% to 80.0%. Oak fell from 90.0% to 20.0%.")

    tab.click("Sample at 40 cm next")
    tab.type("Grass", "250")
    tab.click("Save slide")
    tab.click("Count 50 more at 40 cm")
    tab.type("Oak", "50")
    tab.click("Save slide")
    expect tab.is_visible("Sample at 50 cm next")
  })
}

test "the page says why there's nothing to suggest" with test_tabs {
  play(() => {
    lab = Lab()
    lab.count(lab.ann, 5, oak: 300)
    tab = lab.ann.open_tab("/cores/{lab.core}")
    expect tab.has_text(css("main"), "Once two depths reach 300 grains")
    lab.count(lab.ann, 5.1, grass: 300)
    tab.reload()
    expect tab.is_visible("There's no room for another sample between them.")
  })
}

test "the first screen sums up each core" with test_tabs {
  play(() => {
    tab = cleared_wood().bo.open_tab("/")
    expect tab.texts(css("dt")) == ["Slides pooled", "Depths", "Zones"]
    expect tab.texts(css("dd")) == ["6", "5", "2"] and tab.is_visible("Sample at 40 cm next")
  })
}
