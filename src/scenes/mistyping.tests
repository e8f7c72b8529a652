// Text that isn't a count stays in its field, and holds up that plant and the slide.
import calls { Seen }
import test_tabs { BrowserTab, css }
import server/scenarios { wait }
import ../../share/records { Grains }
import ../helpers/count_sheet { begin_slide, tally }
import ../helpers/lab { Lab, grains_saved, oaks_saved, sheets }
import ../main { play }
import ../plants

with scenarios

fn has_message(tab: BrowserTab, plant: Str) -> Bool {
  tab.has_text(css(".tiles li", showing: plant), "Enter a whole number from 0 to 99,999.")
}

test "a plant's key doesn't replace its mistyped count" with test_tabs {
  play(() => {
    lab = Lab()
    tab = begin_slide(lab, "10")
    tab.type("Oak", "120o")
    expect not has_message(tab, "Oak")
    tally(tab, "enter o o")
    expect tab.value("Oak") == "120o" and has_message(tab, "Oak")
    tab.click("Save slide")
    expect sheets(lab).is_empty() and tab.is_focused("Oak")

    tab.type("Oak", "120")
    tally(tab, "enter o o")
    tab.click("Save slide")
    expect oaks_saved(lab) == [122]
  })
}

test "a mistyped count adds nothing to the running total until it's corrected" with test_tabs {
  play(() => {
    tab = begin_slide(Lab(), "10")
    tally(tab, "o o o g g")
    expect tab.is_visible("5 in the total")

    tab.type("Oak", "120o")
    tally(tab, "enter")
    expect tab.is_visible("2 in the total")
    expect tab.is_visible("It takes 298 more to shape the zones.")

    tab.type("Oak", "120")
    expect tab.is_visible("122 in the total")
    expect tab.is_visible("It takes 178 more to shape the zones.")
  })
}

test "a tap doesn't replace a mistyped correction" with test_tabs {
  play(() => {
    lab = Lab()
    tab = lab.ann.open_tab("/cores/{lab.core}/slides/{lab.count(lab.ann, 10, oak: 50).id}")
    tab.type("Oak", "120o")
    tab.click("One more Oak")
    expect tab.value("Oak") == "120o" and has_message(tab, "Oak")
    tab.click("Save slide")
    expect oaks_saved(lab) == [50]

    tab.type("Oak", "120")
    tab.click("Save slide")
    expect oaks_saved(lab) == [120]
  })
}

test "a mistyped count can be dropped if the head removes its plant type" with test_tabs {
  play(() => {
    lab = Lab()
    tab = begin_slide(lab, "10")
    tab.type("Grass", "12g")
    tally(tab, "enter o")
    lab.head.send(Server.plants.remove(Seen.of(lab.head.send(Server.plants.list())[1])))
    wait(3s)
    tab.click("Drop that count")
    tab.click("Save slide")
    expect oaks_saved(lab) == [1]
  })
}

table Plant | label: Str | tally_key: Str {
  oak       | "Oak"      | "o"
  grass     | "Grass"    | "g"
}

table Typing   | text: Str | grains: Grains? {
  count        | "120"     | 120
  grouped      | "1,200"   | 1200
  blank        | ""        | 0
  key_too_soon | "120o"    | none
  fraction     | "2.5"     | none
  negative     | "-3"      | none
  too_many     | "100000"  | none
}

type Step = press(Plant) | tap(Plant) | type_in(Plant, Typing) | take_back | reload
type Steps = List<Step> where it.size <= 8

// A plain model of the sheet. A plant has no count while it has text that isn't one.
data Model { counts: List<Int?>, texts: List<Text> = ["", ""], tallied: List<Plant> = [] }

fn Model.follow(edit self, step: Step) {
  match step {
    :press(plant) | :tap(plant) => if @counts[Int(plant)] is some(grains) {
      @counts[Int(plant)] = grains + 1
      @tallied.push(plant)
    }
    :type_in(plant, typing) => {
      @counts[Int(plant)] = typing.grains.map(grains => Int(grains))
      @texts[Int(plant)] = typing.text
      @tallied.retain(other => other != plant)
    }
    :take_back => if @tallied.pop() is some(plant) {
      @counts[Int(plant)] = (@counts[Int(plant)] else never) - 1
    }
    :reload => @tallied.clear()
  }
}

fn Model.shown(self, plant: Plant) -> Text {
  grains = @counts[Int(plant)] else return @texts[Int(plant)]
  if grains == 0 { "" } else { "{grains}" }
}

fn carry_out(tab: BrowserTab, step: Step) {
  match step {
    :press(plant) => tab.press(plant.tally_key)
    :tap(plant) => tab.click("One more {plant.label}")
    :type_in(plant, typing) => {
      tab.type(plant.label, typing.text)
      tab.press("enter")
    }
    :take_back => tab.press("backspace")
    :reload => {
      wait(2s)
      tab.reload()
    }
  }
}

test "each field shows what was entered, and a slide is saved with just that or not at all" (
  is_correction: Bool,
  steps: Steps,
) with test_tabs {
  set_time_limit(5m)
  play(() => {
    lab = Lab()
    var model = Model { counts: [if is_correction { 50 } else { 0 }, 0] }
    screen: Text = if is_correction {
      "slides/{lab.count(lab.ann, 10, oak: 50).id}"
    } else {
      "count?depth=10"
    }

    (tab, before) = (lab.ann.open_tab("/cores/{lab.core}/{screen}"), sheets(lab))

    // So that even a short list of steps has a slip, with grains before it.
    opening: List<Step> = [:press(:grass), :press(:oak), :type_in(:oak, :key_too_soon)]
    for step in opening + steps {
      carry_out(tab, step)
      model.follow(step)
      for plant in Plant.all {
        expect tab.value(plant.label) == model.shown(plant)
        expect has_message(tab, plant.label) == (model.counts[Int(plant)] is none)
      }
    }

    tab.click("Save slide")
    if model.counts is [some(oaks), some(grass)] {
      expect grains_saved(lab) == [(oaks, grass, 0)]
    } else {
      expect sheets(lab) == before
    }
  })
}
