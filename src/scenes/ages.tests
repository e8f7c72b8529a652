// The ages that a core's tables and findings give.
import calls { Edit }
import test_tabs { BrowserTab, css }
import server/scenarios { becomes_true, wait }
import ../../share/depths { Depth }
import ../dates
import ../helpers/core_screen { both_downloads, edges, rows }
import ../helpers/example_cores { undated_tarn, with_dates }
import ../helpers/lab { Lab, seen_at }
import ../main { play }
import ../slides

with scenarios

fn counts_tab(lab: Lab) -> BrowserTab { lab.ann.open_tab("/cores/{lab.core}?tab=counts") }

fn second_cells(lines: [Text], separator: u8) -> List<Text> {
  lines.map(line => line.split(separator).list()[1])
}

fn ages_shown(tab: BrowserTab) -> Text { second_cells(rows(tab), '|').join(" ") }

test "the Counts tab and both downloads have ages just while a date is in use" with test_tabs {
  play(() => {
    lab = undated_tarn()
    tab = counts_tab(lab)
    (undated_files, undated_rows) = (both_downloads(tab), rows(tab))

    dates = with_dates(lab).saved_dates()
    expect becomes_true(5s, () => ages_shown(tab) == "-70 430 1,430 2,930 3,930 6,930 undated")
    expect tab.texts(css("thead th"))[..3] == ["Depth", "Age (cal BP)", "Zone"]
    for file in both_downloads(tab) {
      expect second_cells(file.lines().map(line => Text(line)), ',')
        == ["Age (cal BP)", "-70", "430", "1430", "2930", "3930", "6930", ""]
    }

    for date in dates {
      lab.head.send(Server.dates.set_aside(seen_at(lab, date.details.depth), "Odd."))
    }

    expect becomes_true(5s, () => rows(tab) == undated_rows)
    expect both_downloads(tab) == undated_files
  })
}

test "a date shapes no age until it's put back" with test_tabs {
  play(() => {
    lab = with_dates(undated_tarn())
    lab.date(60, 1500, why_set_aside: "It's a root.")
    tab = counts_tab(lab)
    expect ages_shown(tab) == "-70 430 1,430 2,930 3,930 6,930 undated"
    lab.head.send(Server.dates.set_aside(seen_at(lab, 40), "The water was hard."))
    lab.head.send(Server.dates.put_back(seen_at(lab, 60)))
    expect becomes_true(5s, () => ages_shown(tab) == "-70 192 715 1,238 1,500 6,930 undated")
  })
}

test "each zone's edges have ages, which follow the slides and the number of zones" with test_tabs {
  play(() => {
    lab = undated_tarn()
    tab = lab.ann.open_tab("/cores/{lab.core}")
    expect not tab.screen().contains("cal BP") and not tab.screen().contains("undated")

    _ = with_dates(lab)
    expect becomes_true(5s, () => edges(tab) == "-70|2,430|2,430|undated")
    expect tab.texts(css(".extent b")) == ["0–30 cm", "60–95 cm"]

    slide = lab.saved_slides()[2]
    moved = lab.sheet(30.1, oak: 285, grass: 15)
    _ = lab.ann.send(Server.slides.update(slide.id, Edit.of(slide.sheet, moved)))
    expect becomes_true(5s, () => edges(tab) == "-70|2,435|2,435|undated")

    tab.click("More zones")
    expect edges(tab) == "-70|2,435|2,435|undated|undated|undated"
    for _ in 0..2 { tab.click("Fewer zones") }
    expect edges(tab) == "-70|undated"
  })
}

test "the outer edges are at the first and last depths that reach the minimum" with test_tabs {
  play(() => {
    lab = with_dates(Lab())
    for (depth, oak) in [(0, 299), (100, 300), (600, 300), (900, 299)] {
      lab.count(lab.ann, Depth.units(depth), oak: oak)
    }

    expect edges(lab.ann.open_tab("/cores/{lab.core}")) == "430|3,930"
  })
}

test "the two least alike depths have ages, and the years between them if both do" with test_tabs {
  play(() => {
    lab = with_dates(undated_tarn())
    tab = lab.ann.open_tab("/cores/{lab.core}")
    expect tab.is_visible("It changed most between 30 and 60 cm")
    expect tab.is_visible("30 cm is 1,430 cal BP and 60 cm is 3,930 cal BP, 2,500 years apart.")
    expect tab.is_visible("Sample at 45 cm next")

    lab.head.send(Server.dates.remove(seen_at(lab, 90)))
    wait(3s)
    expect tab.is_visible("30 cm is 1,430 cal BP and 60 cm is undated.")
  })
}

test "a depth that's opened has its age, even if it has no slide" with test_tabs {
  play(() => {
    lab = with_dates(undated_tarn())
    tab = lab.ann.open_tab("/")
    for (depth, age) in [("50", "2,930 cal BP"), ("95", "undated"), ("0.1", "-65 cal BP")] {
      tab.visit("/cores/{lab.core}?depth={depth}")
      expect tab.texts(css("dialog .age")) == [age]
    }
  })
}
