// A tally may be hours of work, so its analyst has to be able to read it until it's saved.
import calls { Seen }
import test_tabs { BrowserTab, css }
import server/scenarios { wait }
import ../helpers/count_sheet { begin_slide, tally }
import ../helpers/lab { Lab }
import ../lake_cores
import ../main { play }
import ../slides

with scenarios

fn remove_core(lab: Lab) { lab.head.send(Server.lake_cores.remove(lab.core_as_seen())) }

// It's either on its tile, or listed under its name.
fn shows_count(tab: BrowserTab, plant: Str, grains: Int) -> Bool {
  screen = tab.screen()
  screen.contains("<{plant}: \"{grains}\">") or screen.contains("\n{plant}\n{grains}\n")
}

test "a tally can still be read if the head removes its core" with test_tabs {
  play(() => {
    lab = Lab()
    tab = begin_slide(lab, "10")
    tally(tab, "o o o g")
    remove_core(lab)
    wait(5s)
    expect tab.is_visible("There's no such core. It may have been removed.")
    expect shows_count(tab, "Oak", 3) and shows_count(tab, "Grass", 1)
  })
}

test "the first screen stops linking to a tally once it's saved" with test_tabs {
  play(() => {
    tab = begin_slide(Lab(), "10")
    tally(tab, "o")
    tab.click("Cores")
    tab.click("Open your unsaved tally")
    tab.click("Save slide")
    tab.click("Cores")
    expect tab.texts(css("dd"))[0] == "1" and not tab.is_visible("Open your unsaved tally")
  })
}

type Interruption = reload | another_depth | record_goes | away_while_record_goes

test "every count can be read after any interruption, however it was entered" with test_tabs {
  set_time_limit(2m)
  play(() => {
    lab = Lab()
    corrected = if each(false, true) { some(lab.count(lab.ann, 10)) } else { none }
    screen: Text = if corrected is some(slide) { "slides/{slide.id}" } else { "count" }
    tab = lab.ann.open_tab("/cores/{lab.core}/{screen}?depth=10")
    tab.type("Fern", "40")
    tab.click("One more Grass")
    tally(tab, "o o o")
    wait(2s)

    interruption = Interruption.all[each(0..Interruption.all.size)]
    match interruption {
      :reload => tab.reload()
      :another_depth => tab.visit("/cores/{lab.core}/{screen}?depth=40")
      :record_goes => remove_record(lab, corrected)
      :away_while_record_goes => {
        tab.click("Cores")
        remove_record(lab, corrected)
        tab.click("Open your unsaved tally")
      }
    }

    expect shows_count(tab, "Oak", 3) and shows_count(tab, "Grass", 1)
    expect shows_count(tab, "Fern", 40)
  })
}

fn remove_record(lab: Lab, corrected: slides.Slide?) {
  match corrected {
    some(slide) => lab.ann.send(Server.slides.delete(Seen.of(slide)))
    none => remove_core(lab)
  }

  wait(5s)
}
