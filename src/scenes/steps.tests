// A core's sampling step, and the advice that follows it.
import calls { Edit }
import tasks
import test_tabs { BrowserTab, css }
import server/scenarios { becomes_true, kill, start }
import ../../share/depths { Depth, SamplingStep }
import ../../share/records { CoreDetails }
import ../diagrams
import ../helpers/core_screen { both_downloads, edges }
import ../helpers/example_cores { with_dates }
import ../helpers/lab { Lab }
import ../lake_cores
import ../main { play }
import ../people { invited }
import ../slides

with scenarios

const step_field = "Sample every (cm)"

fn begin_new_core(lab: Lab) -> BrowserTab {
  tab = lab.head.open_tab("/")
  tab.click("New core")
  tab.type("Name", "Mere")
  tab.type("Length in cm", "50")
  tab
}

fn begin_editing(lab: Lab) -> BrowserTab {
  tab = lab.head.open_tab("/cores/{lab.core}")
  tab.click("Change the core")
  tab.click("Edit")
  tab
}

fn saved_steps(lab: Lab) -> List<SamplingStep> {
  lab.ann.send(Server.diagrams.summaries()).map(summary => summary.core.details.step)
}

fn subtitle(tab: BrowserTab) -> Text { tab.texts(css("main > header p")).join("|") }

test "a new core's step starts at 0.1 cm, and any other is shown by its length" with test_tabs {
  play(() => {
    tab = begin_new_core(Lab())
    expect tab.value(step_field) == "0.1"
    tab.type(step_field, "0.5")
    tab.type("Where it was taken", "Off the jetty.")
    tab.click("Add")
    expect subtitle(tab) == "50 cm of mud. Sampled every 0.5 cm. Off the jetty."
  })
}

test "a head changes the step, which outlasts another edit and a restart" with test_tabs {
  play(() => {
    lab = Lab()
    tab = begin_editing(lab)
    expect tab.value(step_field) == "0.1" and subtitle(tab) == "100 cm of mud."
    tab.type(step_field, "10")
    tab.click("Save")
    for label in ["Change the core", "Edit"] { tab.click(label) }
    tab.type("Length in cm", "120")
    tab.click("Save")
    kill()
    start([])
    expect subtitle(lab.ann.open_tab("/cores/{lab.core}")) == "120 cm of mud. Sampled every 10 cm."
  })
}

test "an edit to a core that's canceled isn't saved or kept" with test_tabs {
  play(() => {
    lab = Lab()
    tab = begin_editing(lab)
    tab.type("Name", "Mere")
    tab.click("Cancel")
    expect tab.texts(css("h1")) == ["Tarn"] and lab.core_details().name == "Tarn"
    for label in ["Change the core", "Edit"] { tab.click(label) }
    expect tab.value("Name") == "Tarn"
  })
}

test "both forms refuse any other step, and give the range" with test_tabs {
  play(() => {
    (lab, typed) = (Lab(), each("0", "-1", "−1", "0.25", "10.1", "thin", ""))
    lab.set_step(2)
    forms = [(begin_new_core(lab), "Add"), (begin_editing(lab), "Save")]
    for (tab, button) in forms {
      tab.type(step_field, typed)
      tab.click(button)
      expect tab.has_text(css("dialog form"), "from 0.1 to 10")
    }

    expect saved_steps(lab) == [2]
    for (tab, button) in forms {
      tab.type(step_field, "0.3")
      tab.click(button)
    }

    expect saved_steps(lab) == [0.3, 0.3]
  })
}

test "the server refuses any other step too" {
  play(() => {
    (lab, step) = (Lab(), each("0", "-1", "0.25", "10.1", "10"))
    head = lab.head.with_header("idempotency-key", "mere")
    body = `{"details": {"name": "Mere", "length": 50, "step": STEP}}`.replace("STEP", step)
    expect head.post("/_calls/lake_cores/add", body).status()
      == if step == "10" { 200 } else { 400 }
  })
}

test "the server refuses an analyst any change to a step" {
  play(() => {
    lab = Lab()
    details = lab.core_details()
    change = Edit.of(details, CoreDetails { ..details, step: 4 })
    expect lab.ann.send(Server.lake_cores.update(lab.core, change)) fails e and e.kind is :forbidden
    expect lab.core_details().step == 0.1
  })
}

// Oak wood lies over grassland, and halfway between them is 45.5 cm.
fn with_slides(take lab: Lab) -> Lab {
  for depth in [100, 300] { lab.count(lab.ann, Depth.units(depth), oak: 285, grass: 15) }
  for depth in [610, 900] { lab.count(lab.ann, Depth.units(depth), oak: 15, grass: 285) }
  lab
}

fn diagram_tab(lab: Lab) -> BrowserTab { lab.ann.open_tab("/cores/{lab.core}") }

// The Diagram tab's heading and button, and then the first screen's advice.
fn advice(lab: Lab) -> List<Text> {
  diagram_tab(lab).texts(css(".suggestion h2, .suggestion a"))
    + lab.bo.open_tab("/").texts(css(".next"))
}

fn advice_to_sample(depth: Str, between: Str) -> List<Text> {
  ["It changed most between {between} cm", "Sample at {depth} cm next", "Sample at {depth} cm next"]
}

const depths_by_step: List<(SamplingStep, Text)> = [
  (0.1, "45.5"), (0.3, "45.6"), (0.5, "45.5"), (1, "45"), (2, "46"), (4, "44"), (10, "50"),
]

test "both screens suggest the nearest multiple, and the shallower in a tie" with test_tabs {
  play(() => {
    lab = with_slides(Lab())
    (step, depth) = depths_by_step[each(0..depths_by_step.size)]
    lab.set_step(step)
    expect advice(lab) == advice_to_sample(depth, "30 and 61")
  })
}

test "halfway isn't rounded before the nearest multiple is found" with test_tabs {
  play(() => {
    lab = with_slides(Lab())
    (slide, moved) = (lab.saved_slides()[2], lab.sheet(61.1, oak: 15, grass: 285))
    _ = lab.ann.send(Server.slides.update(slide.id, Edit.of(slide.sheet, moved)))
    expect advice(lab) == advice_to_sample("45.5", "30 and 61.1")
    lab.set_step(1)
    expect advice(lab) == advice_to_sample("46", "30 and 61.1")
  })
}

test "the button opens the sheet at that depth, and then asks for what it lacks" with test_tabs {
  play(() => {
    (lab, is_as_advised) = (with_slides(Lab()), each(true, false))
    lab.set_step(2)
    tab = diagram_tab(lab)
    tab.click("Sample at 46 cm next")
    expect tab.value("Depth in cm").to_float() == some(46.0)
    if not is_as_advised { tab.type("Depth in cm", "45.5") }
    tab.type("Oak", "10")
    tab.click("Save slide")
    expect tab.texts(css(".suggestion a"))
      == [if is_as_advised { "Count 290 more at 46 cm" } else { "Sample at 46 cm next" }]
  })
}

test "a slide or a date can be at any depth, whatever the step" with test_tabs {
  play(() => {
    lab = with_slides(Lab())
    lab.set_step(2)
    expect lab.count(lab.ann, 33.3, oak: 285, grass: 15).sheet.depth == 33.3
    expect lab.date(33.3, 1000).details.depth == 33.3
    expect advice(lab) == advice_to_sample("48", "33.3 and 61")
  })
}

test "nothing is suggested if no multiple lies between the two depths" with test_tabs {
  play(() => {
    lab = with_slides(Lab())
    lab.count(lab.ann, 40, oak: 15, grass: 285)
    lab.set_step(10)
    expect advice(lab) == ["It changed most between 30 and 40 cm"]
    tab = diagram_tab(lab)
    expect tab.is_visible("There's no room for another sample between them.")
    expect tab.is_visible("No multiple of this core's sampling step lies between them.")

    lab.count(lab.ann, 30.1, oak: 15, grass: 285)
    expect becomes_true(5s, () => tab.is_visible("It changed most between 30 and 30.1 cm"))
    expect not tab.screen().contains("No multiple")
  })
}

test "open pages follow a change of step, which leaves another core alone" with test_tabs {
  play(() => {
    lab = with_slides(Lab())
    mere = lab.head.send(Server.lake_cores.add(CoreDetails { name: "Mere", length: 100 }))
    other = diagram_tab(with_slides(Lab { ..lab, core: mere }))
    (tab, first_screen) = (diagram_tab(lab), lab.bo.open_tab("/"))
    expect tab.is_visible("Sample at 45.5 cm next")

    lab.set_step(4)
    expect becomes_true(5s, () => {
      tab.is_visible("Sampled every 4 cm")
        and tab.is_visible("Sample at 44 cm next")
        and first_screen.texts(css(".next")) == ["Sample at 45.5 cm next", "Sample at 44 cm next"]
    })

    expect other.is_visible("Sample at 45.5 cm next") and subtitle(other) == "100 cm of mud."
  })
}

test "the step changes no slide, zone, age or download" with test_tabs {
  play(() => {
    lab = with_dates(with_slides(Lab()))
    counts = lab.ann.open_tab("/cores/{lab.core}?tab=counts")
    as_it_was = (lab.saved_slides(), lab.saved_dates(), both_downloads(counts))
    lab.set_step(each(0.1, 10))
    tab = diagram_tab(lab)
    expect tab.texts(css(".extent b")) == ["10–30 cm", "61–90 cm"]
    expect edges(tab) == "430|2,480|2,480|6,930"
    counts.reload()
    expect (lab.saved_slides(), lab.saved_dates(), both_downloads(counts)) == as_it_was
  })
}

test "if two heads change the step at once, one is saved and the other is refused" {
  play(() => {
    (lab, (cy, _)) = (Lab(), invited("cy", :head))
    (heads, details) = ([copy lab.head, cy], lab.core_details())
    steps: List<SamplingStep> = [2, 4]
    replies = simulate(only: [], () => tasks.map_index(2, i => {
      change = Edit.of(details, CoreDetails { ..details, step: steps[i] })
      heads[i].post_call(Server.lake_cores.update(lab.core, change))
    }))

    outcome = (replies[0].status(), replies[1].status(), lab.core_details().step.units)
    expect outcome is (200, 400, 20) | (400, 200, 40)
    expect replies.any(reply => reply.body.contains("changed_elsewhere"))
  })
}
