// The ages that a core's tables and findings give.
import test_tabs { BrowserTab, css }
import server/scenarios { becomes_true }
import ../dates { seen_at, undated_tarn, with_dates }
import ../lab { Lab }
import ../main { play }
import ./tables { rows }

with scenarios

fn counts_tab(lab: Lab) -> BrowserTab { lab.ann.open_tab("/cores/{lab.core}?tab=counts") }

fn second_cells(lines: [Text], separator: u8) -> List<Text> {
  lines.map(line => line.split(separator).list()[1])
}

fn ages_shown(tab: BrowserTab) -> Text { second_cells(rows(tab), '|').join(" ") }

fn both_downloads(tab: BrowserTab) -> List<Text> {
  for label in ["Percentages", "Download CSV", "Grains", "Download CSV"] { tab.click(label) }
  files = tab.downloads()
  files[files.size - 2..].map(file => file.text())
}

test "the Counts tab and both downloads have ages just while a date is in use" with test_tabs {
  play(() => {
    lab = undated_tarn()
    tab = counts_tab(lab)
    (undated_files, undated_rows) = (both_downloads(tab), rows(tab))

    dates = with_dates(lab).saved_dates()
    expect becomes_true(5s, () => ages_shown(tab) == "-70 430 1,430 2,930 3,930 6,930 undated")
    expect tab.texts(css("thead th"))[..3] == ["Depth", "Age (cal BP)", "Zone"]
    for file in both_downloads(tab) {
      expect second_cells(file.lines().map(line => Text(line)), ',')
        == ["Age (cal BP)", "-70", "430", "1430", "2930", "3930", "6930", ""]
    }

    for date in dates {
      lab.head.send(Server.dates.set_aside(seen_at(lab, date.details.depth), "Odd."))
    }

    expect becomes_true(5s, () => rows(tab) == undated_rows)
    expect both_downloads(tab) == undated_files
  })
}

test "a date shapes no age until it's put back" with test_tabs {
  play(() => {
    lab = with_dates(undated_tarn())
    lab.date(60, 1500, why_set_aside: "It's a root.")
    tab = counts_tab(lab)
    expect ages_shown(tab) == "-70 430 1,430 2,930 3,930 6,930 undated"
    lab.head.send(Server.dates.set_aside(seen_at(lab, 40), "The water was hard."))
    lab.head.send(Server.dates.put_back(seen_at(lab, 60)))
    expect becomes_true(5s, () => ages_shown(tab) == "-70 192 715 1,238 1,500 6,930 undated")
  })
}
