// These measure the diagram of a core that has dates against its own labels.
import test_tabs { BrowserTab, css }
import server/scenarios { wait }
import ../dates { undated_tarn, with_dates }
import ../lab { Lab }
import ../main { play }
import ./drawing { number }

with scenarios

fn y_of(tab: BrowserTab, scale: Str, label: Str) -> F64 {
  number(tab, css(".{scale}-labels text", text: label), "y")
}

fn labels(tab: BrowserTab, scale: Str) -> Text {
  tab.texts(css(".{scale}-labels text:not(.heading)")).join(" ")
}

test "a scale of ages stands beside the depths, and the readout has the age" with test_tabs {
  play(() => {
    lab = undated_tarn()
    tab = lab.ann.open_tab("/cores/{lab.core}")
    expect tab.count(css(".age-labels")) == 0

    _ = with_dates(lab)
    wait(3s)
    expect labels(tab, "depth") == "0 10 20 30 40 50 60 70 80 90 100"
    expect labels(tab, "age") == "-70 430 930 1,430 1,930 2,930 3,930 4,930 5,930 6,930 undated"
    expect y_of(tab, "age", "2,930") == y_of(tab, "depth", "50")

    tab.hover(css(".strip:nth-child(4)"))
    expect tab.texts(css(".readout text")) == ["2,930", "50 cm", "100.0", "0.0", "10"]
    tab.hover(css(".strip:nth-child(7)"))
    expect tab.texts(css(".readout text"))[..2] == ["undated", "95 cm"]
  })
}

test "the scale has the first and last dates, even between its labeled depths" with test_tabs {
  play(() => {
    lab = Lab()
    lab.count(lab.ann, 10, oak: 300)
    lab.count(lab.ann, 13, oak: 300)
    lab.date(11.5, 700)
    tab = lab.ann.open_tab("/cores/{lab.core}")
    expect labels(tab, "age") == "undated undated 700 undated undated"

    lab.date(21.5, 800)
    tab.reload()
    expect labels(tab, "age") == "undated undated 700 705 715"
  })
}
