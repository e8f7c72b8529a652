import test_tabs { css }
import server/scenarios
import ./account { joined, signed_in }
import ./diagrams
import ./helpers/count_sheet { tally }
import ./lake_cores
import ./main { play }

test "a head can load the sample once, and an analyst can't" with scenarios, test_tabs {
  play(() => {
    (head, ann) = (signed_in("head"), joined("ann"))
    expect not ann.open_tab("/").is_visible("Load a sample core")
    expect ann.send(Server.sample.load()) fails e and e.kind is :forbidden

    tab = head.open_tab("/")
    tab.click("Load a sample core")
    expect tab.texts(css("h1")) == ["Heron Tarn"]
    expect head.send(Server.sample.load()) fails e and e.message.starts_with("The sample can only")
  })
}

test "the example in README.md runs as it's shown" with scenarios, test_tabs {
  play(() => {
    tab = signed_in("head").open_tab("/")
    tab.click("Load a sample core")
    expect tab.is_visible("5 zones") and tab.is_visible("It changed most between 420 and 432 cm")
    (oldest, youngest) = (".zones li:last-child", ".zones li:first-child")
    expect tab.texts(css("{oldest} :is(.zone-number, b, .common)"))[..4]
      == ["Zone 1", "420–480 cm", "Grasses 31.2%", "Sedges 20.9%"]
    expect tab.texts(css("{youngest} :is(.zone-number, b, .common)"))[..4]
      == ["Zone 5", "0–96 cm", "Grasses 35.8%", "Heather 15.8%"]

    tab.click("Sample at 426 cm next")
    tally(tab, "h h h")
    tab.type("Birch", "100")
    tab.press("enter")
    expect tab.is_visible("103 in the total")
    tab.click("Save slide")
    expect tab.is_visible("Count 197 more at 426 cm")
  })
}

test "the sample has the finest sampling step" with scenarios {
  play(() => {
    head = signed_in("head")
    expect head.send(Server.lake_cores.one(head.send(Server.sample.load()))).details.step == 0.1
  })
}

test "the zones find the changes that the sample was made with" with scenarios {
  play(() => {
    head = signed_in("head")
    diagram = head.send(Server.diagrams.of_core(head.send(Server.sample.load()), none))
    tops = diagram.zoning.zones.map(zone => zone.depths[0])
    [_, farms, elm_decline, forest, scrub] = tops else panic("the sample has five stages")
    expect 84 < farms <= 108 and elm_decline == 216 and 324 < forest <= 348 and 408 < scrub <= 432
  })
}

test "the sample comes with dates, one of which is set aside" with scenarios {
  play(() => {
    head = signed_in("head")
    saved = head.send(Server.lake_cores.contents(head.send(Server.sample.load()))).dates
    expect saved.size == 7 and saved.count(date => not date.details.is_in_use()) == 1
  })
}
