// A core's sampling step, and the advice that follows it.
import calls { Edit }
import test_tabs { BrowserTab, css }
import server/scenarios { kill, start }
import ../../share/depths { SamplingStep }
import ../../share/records { CoreDetails }
import ../diagrams
import ../lab { Lab }
import ../lake_cores
import ../main { play }

with scenarios

const step_field = "Sample every (cm)"

fn begin_new_core(lab: Lab) -> BrowserTab {
  tab = lab.head.open_tab("/")
  tab.click("New core")
  tab.type("Name", "Mere")
  tab.type("Length in cm", "50")
  tab
}

fn begin_editing(lab: Lab) -> BrowserTab {
  tab = lab.head.open_tab("/cores/{lab.core}")
  tab.click("Change the core")
  tab.click("Edit")
  tab
}

fn saved_steps(lab: Lab) -> List<SamplingStep> {
  lab.ann.send(Server.diagrams.summaries()).map(summary => summary.core.details.step)
}

fn subtitle(tab: BrowserTab) -> Text { tab.texts(css("main > header p")).join("|") }

test "a new core's step starts at 0.1 cm, and any other is shown by its length" with test_tabs {
  play(() => {
    tab = begin_new_core(Lab())
    expect tab.value(step_field) == "0.1"
    tab.type(step_field, "0.5")
    tab.type("Where it was taken", "Off the jetty.")
    tab.click("Add")
    expect subtitle(tab) == "50 cm of mud. Sampled every 0.5 cm. Off the jetty."
  })
}

test "a head changes the step, which outlasts another edit and a restart" with test_tabs {
  play(() => {
    lab = Lab()
    tab = begin_editing(lab)
    expect tab.value(step_field) == "0.1" and subtitle(tab) == "100 cm of mud."
    tab.type(step_field, "10")
    tab.click("Save")
    for label in ["Change the core", "Edit"] { tab.click(label) }
    tab.type("Length in cm", "120")
    tab.click("Save")
    kill()
    start([])
    expect subtitle(lab.ann.open_tab("/cores/{lab.core}")) == "120 cm of mud. Sampled every 10 cm."
  })
}

test "both forms refuse any other step, and give the range" with test_tabs {
  play(() => {
    (lab, typed) = (Lab(), each("0", "-1", "−1", "0.25", "10.1", "thin", ""))
    lab.set_step(2)
    forms = [(begin_new_core(lab), "Add"), (begin_editing(lab), "Save")]
    for (tab, button) in forms {
      tab.type(step_field, typed)
      tab.click(button)
      expect tab.has_text(css("dialog form"), "from 0.1 to 10")
    }

    expect saved_steps(lab) == [2]
    for (tab, button) in forms {
      tab.type(step_field, "0.3")
      tab.click(button)
    }

    expect saved_steps(lab) == [0.3, 0.3]
  })
}

test "the server refuses any other step too" {
  play(() => {
    (lab, step) = (Lab(), each("0", "-1", "0.25", "10.1", "10"))
    head = lab.head.with_header("idempotency-key", "mere")
    body = `{"details": {"name": "Mere", "length": 50, "step": STEP}}`.replace("STEP", step)
    expect head.post("/_calls/lake_cores/add", body).status()
      == if step == "10" { 200 } else { 400 }
  })
}

test "the server refuses an analyst any change to a step" {
  play(() => {
    lab = Lab()
    details = lab.core_details()
    change = Edit.of(details, CoreDetails { ..details, step: 4 })
    expect lab.ann.send(Server.lake_cores.update(lab.core, change)) fails e and e.kind is :forbidden
    expect lab.core_details().step == 0.1
  })
}
