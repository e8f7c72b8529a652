// A core's Dates tab.
import test_tabs { BrowserTab, css }
import server/scenarios { TestClient, becomes_true, wait }
import ../../share/dating { DateDetails }
import ../../share/records { CoreDetails }
import ../dates
import ../helpers/core_screen { rows }
import ../helpers/drawings { number, points, reading, rounded }
import ../helpers/example_cores { with_dates }
import ../helpers/lab { Lab, ages_in_use }
import ../lake_cores
import ../main { play }
import ../people { invited }

with scenarios

fn dates_tab(lab: Lab, client: TestClient) -> BrowserTab {
  client.open_tab("/cores/{lab.core}?tab=dates")
}

fn begin_date(tab: BrowserTab, depth: Str, age: Str) {
  tab.click("Add a date")
  tab.type("Depth in cm", depth)
  tab.type("Age in cal BP", age)
}

fn choose(tab: BrowserTab, date: Str, choice: Str) {
  tab.click("Change the date of {date}")
  tab.click(choice)
}

test "an analyst reads the dates by depth, with the years per cm between those in use"
    with test_tabs {
  play(() => {
    lab = Lab()
    tab = dates_tab(lab, lab.ann)
    expect tab.is_visible("This core has no dates yet.") and not tab.is_visible("Add a date")

    with_dates(lab).date(60, 1500, error: 0, why_set_aside: "It's a root.")
    wait(3s)
    expect rows(tab) == [
      "0 cm|-70||50 down to 40 cm|",
      "40 cm|1,930|± 40|100 down to 90 cm|",
      "60 cm|1,500|± 0||Set aside: It's a root.",
      "90 cm|6,930|± 60||",
    ]
  })
}

test "a head adds a date, corrects it, sets it aside, puts it back and removes it" with test_tabs {
  play(() => {
    lab = Lab()
    tab = dates_tab(lab, lab.head)
    begin_date(tab, "12.5", "-70")
    tab.type("± Error", "5")
    tab.type("Label", "Lead-210")
    tab.click("Add")
    expect rows(tab) == ["12.5 cm|-70|± 5||Lead-210|"]

    choose(tab, "-70 at 12.5 cm", "Correct")
    tab.type("Age in cal BP", "1930")
    tab.type("± Error", "")
    tab.click("Save")
    expect rows(tab) == ["12.5 cm|1,930|||Lead-210|"]

    choose(tab, "1,930 at 12.5 cm", "Set aside")
    tab.type("Reason", "The water was hard.")
    tab.click("Set it aside")
    expect tab.is_visible("Set aside: The water was hard.") and ages_in_use(lab).is_empty()
    choose(tab, "1,930 at 12.5 cm", "Put back")
    expect ages_in_use(lab) == [1930]

    choose(tab, "1,930 at 12.5 cm", "Remove")
    tab.click("Remove it")
    expect tab.is_visible("This core has no dates yet.")
  })
}

test "an age or an error that's out of range or not whole is refused" with test_tabs {
  play(() => {
    lab = Lab()
    tab = dates_tab(lab, lab.head)
    begin_date(tab, "10", "")
    refused = [("-201", ""), ("10000001", ""), ("12.5", ""), ("100", "-1"), ("100", "1000001")]
    for (age, error) in refused {
      tab.type("Age in cal BP", age)
      tab.type("± Error", error)
      tab.click("Add")
      expect tab.count(css(".field-error")) == 1 and lab.saved_dates().is_empty()
    }

    tab.type("Age in cal BP", "10000000")
    tab.type("± Error", "1000000")
    tab.click("Add")
    begin_date(tab, "0", "-200")
    tab.click("Add")
    expect ages_in_use(lab) == [-200, 10_000_000]
  })
}

test "a date below the core is refused beside its depth, and Cancel forgets it" with test_tabs {
  play(() => {
    lab = Lab()
    tab = dates_tab(lab, lab.head)
    begin_date(tab, "100.1", "500")
    tab.click("Add")
    expect tab.texts(css("div:has(> label)", showing: "This core ends at 100 cm."))
      == ["Depth in cm This core ends at 100 cm."]
    expect tab.value("Age in cal BP") == "500"

    tab.click("Cancel")
    expect tab.count(css("dialog")) == 0 and lab.saved_dates().is_empty()
    tab.click("Add a date")
    expect tab.value("Depth in cm") == ""
  })
}

test "a date that another head's has got in the way of stays in its form, and can be set aside"
    with test_tabs {
  play(() => {
    (lab, (cy, _)) = (with_dates(Lab()), invited("cy", :head))
    (first, second) = (dates_tab(lab, lab.head), dates_tab(lab, cy))
    begin_date(first, "50", "4000")
    begin_date(second, "60", "3000")
    first.click("Add")
    second.click("Add")
    conflict = "That conflicts with the date of 4,000 cal BP at 50 cm."
    expect second.has_text(css("dialog"), conflict)
    expect second.value("Depth in cm") == "60" and second.value("Age in cal BP") == "3000"

    second.type("Reason to set it aside", "It's a root.")
    second.click("Add")
    expect becomes_true(5s, () => first.is_visible("Set aside: It's a root."))
    choose(second, "3,000 at 60 cm", "Put back")
    expect second.screen().contains(conflict) and ages_in_use(lab) == [-70, 1930, 4000, 6930]
  })
}

test "a head who acts on a date that another has just changed has to press again" with test_tabs {
  set_time_limit(2m)
  play(() => {
    (lab, (cy, _)) = (with_dates(Lab()), invited("cy", :head))
    (tab, other) = (dates_tab(lab, lab.head), dates_tab(lab, cy))
    (choice, button) =
      each(("Correct", "Save"), ("Set aside", "Set it aside"), ("Remove", "Remove it"))
    choose(tab, "1,930 at 40 cm", choice)
    if choice == "Correct" { tab.type("Age in cal BP", "2000") }
    if choice == "Set aside" { tab.type("Reason", "The water was hard.") }
    choose(other, "1,930 at 40 cm", "Correct")
    other.type("± Error", "45")
    other.click("Save")
    wait(3s)
    tab.click(button)
    expect ages_in_use(lab) == [-70, 1930, 6930]

    if choice == "Remove" { choose(tab, "1,930 at 40 cm", choice) }
    tab.click(button)
    expect (choice == "Correct", ages_in_use(lab)) is (true, [-70, 2000, 6930])
      | (false, [-70, 6930])
    expect choice == "Remove" or lab.saved_dates()[1].details.error == 45
  })
}

fn age_at(tab: BrowserTab, x: F64) -> Text {
  "{rounded(reading(tab, "age", x, ["0", "6,000"], along: "x"))}"
}

fn point_at(tab: BrowserTab, x: F64, y: F64) -> Text {
  "{rounded(reading(tab, "depth", y, ["0", "100"]))}:{age_at(tab, x)}"
}

test "the chart joins the dates in use, marks one that's set aside, and has error bars"
    with test_tabs {
  play(() => {
    lab = with_dates(Lab())
    lab.date(60, 1500, error: 300, why_set_aside: "It's a root.")
    tab = dates_tab(lab, lab.ann)
    line = points(tab.attribute(css(".between"), "points") else "")
    expect line.map(((x, y)) => point_at(tab, x, y)) == ["0:-70", "40:1930", "90:6930"]

    dot = css("g.in-use:last-child circle")
    expect point_at(tab, number(tab, dot, "cx"), number(tab, dot, "cy")) == "90:6930"
    expect tab.count(css("figure circle")) == 3 and tab.count(css("figure .error")) == 3

    cross =
      (tab.attribute(css(".cross"), "d") else "").cut('m').0.replace("M", "").replace(" ", ",")
    expect points(cross).map(((x, y)) => point_at(tab, x, y)) == ["60:1500"]
    bar = css("g.set-aside .error")
    expect ["x1", "x2"].map(end => age_at(tab, number(tab, bar, end))) == ["1200", "1800"]
  })
}

test "a lone date in a core of no length is still drawn" with test_tabs {
  play(() => {
    lab = Lab()
    pond = lab.head.send(Server.lake_cores.add(CoreDetails { name: "Pond", length: 0 }))
    _ = lab.head.send(Server.dates.add(pond, DateDetails { depth: 0, age: -70 }))
    tab = lab.ann.open_tab("/cores/{pond}?tab=dates")
    expect number(tab, css("figure circle"), "cx")
      == number(tab, css("figure text", text: "-70"), "x")
  })
}
