// An analyst at the microscope.
import calls { Edit }
import test_tabs { BrowserTab, css }
import server/scenarios { wait }
import ../../share/records { Count, Sheet }
import ../helpers/count_sheet { begin_slide, tally }
import ../helpers/lab { Lab, sheets }
import ../main { play }
import ../slides

with scenarios

test "an analyst counts by keys, taps and typing, and takes back slips" with test_tabs {
  play(() => {
    lab = Lab()
    tab = begin_slide(lab, "12.5")
    expect sheets(lab).is_empty()
    tally(tab, "o o g x o g backspace backspace")
    tab.click("One more Oak")
    tab.click("One more Fern")
    tab.type("Fern", "40")
    tab.click("Take back")
    expect tab.value("Oak") == "2" and tab.is_visible("3 in the total")

    tab.click("Save slide")
    expect tab.address() == "/cores/{lab.core}"
    expect sheets(lab) == [lab.sheet(12.5, oak: 2, grass: 1, fern: 40)]
  })
}

test "a key that's held down is one grain, and one that's typed in a field is none" with test_tabs {
  play(() => {
    lab = Lab()
    tab = lab.ann.open_tab("/cores/{lab.core}/count?depth=5")
    tab.key_down("o")
    tab.key_repeat("o")
    tab.key_up("o")
    tab.press_in("Note", "o")
    expect tab.value("Oak") == "1"
  })
}

test "the way to the minimum counts other slides from that depth, and this one once"
    with test_tabs {
  play(() => {
    lab = Lab()
    lab.count(lab.bo, 20, oak: 100, grass: 50, fern: 70)
    lab.count(lab.bo, 21, oak: 1000)
    slide = lab.count(lab.ann, 20, oak: 149, fern: 5)
    tab = lab.ann.open_tab("/cores/{lab.core}/slides/{slide.id}")
    expect tab.texts(css(".progress small"))
      == ["Other slides from this depth add 150. It takes 1 more to shape the zones."]
    tally(tab, "g")
    expect tab.has_text(css(".progress"), "That's enough")
    tab.click("Save slide")
    expect sheets(lab)[2].counts.map(count => Int(count.grains)) == [149, 5, 1]
  })
}

test "a mistake is explained, and the tally stays" with test_tabs {
  play(() => {
    lab = Lab()
    tab = begin_slide(lab, "120")
    tally(tab, "o o")
    tab.click("Save slide")
    expect tab.texts(css(".field-error")) == ["This core ends at 100 cm."]
    expect tab.value("Oak") == "2"

    tab.type("Depth in cm", "12")
    tab.type("Grass", each("-3", "2.5", "many"))
    tab.click("Save slide")
    expect tab.count(css(".tiles .field-error")) == 1 and sheets(lab).is_empty()
  })
}

test "a count that's typed key by key isn't rewritten on the way" with test_tabs {
  play(() => {
    tab = begin_slide(Lab(), "12")
    tab.focus("Oak")
    tally(tab, "2 . 5")
    expect tab.value("Oak") == "2.5"
    tally(tab, "backspace backspace enter o")
    expect tab.value("Oak") == "3"
  })
}

test "a tally outlasts a reload, until it's discarded" with test_tabs {
  play(() => {
    tab = begin_slide(Lab(), "12")
    tally(tab, "o o g")
    wait(2s)
    tab.reload()
    expect tab.value("Depth in cm") == "12" and tab.value("Oak") == "2"

    tab.click("Cancel")
    tab.click("Discard it")
    tab.click("Count a slide")
    expect tab.value("Oak") == ""
  })
}

test "someone else's slide doesn't open for correcting" with test_tabs {
  play(() => {
    lab = Lab()
    tab = lab.bo.open_tab("/cores/{lab.core}/slides/{lab.count(lab.ann, 20).id}")
    expect tab.is_visible("Only the analyst who counted a slide can change it.")
  })
}

test "the keys go on counting once the sounds are switched on" with test_tabs {
  play(() => {
    tab = begin_slide(Lab(), "12")
    tab.type("Oak", "299")
    tab.click("Tick at each grain, and chime at the minimum")
    tally(tab, "g g backspace")
    expect tab.is_visible("300 in the total")
  })
}

fn take_all_back(tab: BrowserTab) {
  while not tab.is_disabled("Take back") { tab.click("Take back") }
}

test "once a correction is discarded, there's nothing of it to take back" with test_tabs {
  play(() => {
    lab = Lab()
    tab = lab.ann.open_tab("/cores/{lab.core}/slides/{lab.count(lab.ann, 20, oak: 50).id}")
    tally(tab, "o")
    wait(2s)
    tab.reload()
    tally(tab, "o o")
    tab.click("Discard")
    tab.click("Discard them all")
    take_all_back(tab)
    expect tab.value("Oak") == "50"
  })
}

type Replacement = typed | largest | discarded | theirs

test "however a count is replaced, just the grains since then can be taken back" with test_tabs {
  set_time_limit(2m)
  play(() => {
    lab = Lab()
    slide = lab.count(lab.ann, 20, oak: 50)
    tab = lab.ann.open_tab("/cores/{lab.core}/slides/{slide.id}")
    tally(tab, "o")
    wait(2s)
    tab.reload()  // A draft that has come back can be discarded without leaving the sheet.
    tally(tab, "o o")
    match Replacement.all[each(0..Replacement.all.size)] {
      :typed => tab.type("Oak", "52")
      :largest => tab.type("Oak", "99999")
      :discarded => {
        tab.click("Discard")
        tab.click("Discard them all")
      }
      :theirs => {
        _ = lab.ann.send(
          Server.slides.update(slide.id, Edit.of(slide.sheet, lab.sheet(20, oak: 52)))
        )
        wait(3s)
        tab.click("Save slide")
        wait(2s)
        tab.click("Use theirs")
      }
    }

    tab.press_in("Oak", "enter")
    replacement = tab.value("Oak")
    tally(tab, each("", "o g o"))
    take_all_back(tab)
    expect tab.value("Oak") == replacement and tab.value("Grass") == ""
  })
}

test "Enter on the sound switch doesn't save the slide" with test_tabs {
  play(() => {
    lab = Lab()
    tab = begin_slide(lab, "12")
    tab.press_in("Tick at each grain, and chime at the minimum", "enter")
    expect sheets(lab).is_empty()
  })
}

test "Shift+Enter after a label doesn't save a slide with no grains" with test_tabs {
  play(() => {
    lab = Lab()
    tab = begin_slide(lab, "10")
    tab.type("Slide label", "HT-A")
    tally(tab, "shift+enter")
    expect sheets(lab).is_empty()
    tally(tab, "o")
    tab.click("Save slide")
    [sheet] = sheets(lab) else panic("one slide")
    expect sheet.label == "HT-A" and sheet.counts == [Count { plant_id: lab.oak, grains: 1 }]
  })
}

// This finds the fields by the Tab key, so it covers any that are added later.
test "Enter in any field goes back to tallying, whatever keys are held" with test_tabs {
  play(() => {
    lab = Lab()
    held = each("", "shift+") + each("", "ctrl+", "alt+", "meta+", "ctrl+alt+")
    tab = begin_slide(lab, "12")
    var field_count = 0
    for stop in 0..100 {
      tab.focus("Depth in cm")
      tally(tab, "tab ".repeat(stop))
      if tab.is_focused("Cancel") { break }
      if tab.count(css("input:focus")) == 0 { continue }
      tally(tab, "{held}enter o")
      field_count += 1
      expect sheets(lab).is_empty() and tab.value("Oak") == "{field_count}"
    }

    expect field_count == tab.count(css("input:not([hidden])"))
  })
}

test "a correction keeps the slide's label and note, and shows what a count was" with test_tabs {
  play(() => {
    lab = Lab()
    tab = begin_slide(lab, "10")
    tab.type("Slide label", "HT-A")
    tab.type("Note", "Folded grains.")
    tab.type("Oak", "50")
    for label in ["Save slide", "Slides", "ann's slide from 10 cm", "Correct"] { tab.click(label) }
    expect tab.value("Slide label") == "HT-A" and tab.value("Note") == "Folded grains."

    tab.click("One more Oak")
    expect tab.has_text(css(".tiles li", showing: "Oak"), "was 50")
    tab.click("Save slide")
    counts: List<Count> = [Count { plant_id: lab.oak, grains: 51 }]
    expect sheets(lab) == [Sheet { depth: 10, counts, label: "HT-A", note: "Folded grains." }]
  })
}

test "an analyst who cancels and then keeps counting loses nothing" with test_tabs {
  play(() => {
    lab = Lab()
    tab = begin_slide(lab, "10")
    tally(tab, "o o o")
    tab.click("Cancel")
    tab.click("Keep counting")
    expect tab.value("Oak") == "3" and sheets(lab).is_empty()

    tally(tab, "o")
    tab.click("Save slide")
    expect sheets(lab) == [Sheet { depth: 10, counts: [Count { plant_id: lab.oak, grains: 4 }] }]
  })
}

test "an opened depth leads to a sheet that adds to its slides" with test_tabs {
  play(() => {
    lab = Lab()
    lab.count(lab.bo, 12.5, oak: 100)
    tab = lab.ann.open_tab("/cores/{lab.core}?tab=counts")
    tab.click("12.5 cm")
    expect tab.texts(css("dialog .badge")) == ["Too few grains"]

    tab.click("Count a slide from this depth")
    expect tab.value("Depth in cm") == "12.5"
    tally(tab, "o")
    expect tab.texts(css(".progress small"))
      == ["Other slides from this depth add 100. It takes 199 more to shape the zones."]
  })
}
