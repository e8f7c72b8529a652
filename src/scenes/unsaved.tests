// A tally may be hours of work, so its analyst has to be able to read it until it's saved.
import calls { Seen }
import test_tabs { BrowserTab, css }
import server/scenarios { wait }
import ../lab { Lab }
import ../lake_cores
import ../main { play }
import ./counting { begin_slide, tally }

with scenarios

fn remove_core(lab: Lab) {
  lab.head.send(Server.lake_cores.remove(Seen.of(lab.head.send(Server.lake_cores.one(lab.core)))))
}

// It's either on its tile, or listed under its name.
fn shows_count(tab: BrowserTab, plant: Str, grains: Int) -> Bool {
  screen = tab.screen()
  screen.contains("<{plant}: \"{grains}\">") or screen.contains("\n{plant}\n{grains}\n")
}

test "a tally can still be read if the head removes its core" with test_tabs {
  play(() => {
    lab = Lab()
    tab = begin_slide(lab, "10")
    tally(tab, "o o o g")
    remove_core(lab)
    wait(5s)
    expect tab.is_visible("There's no such core. It may have been removed.")
    expect shows_count(tab, "Oak", 3) and shows_count(tab, "Grass", 1)
  })
}
