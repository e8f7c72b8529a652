// All that the count sheet relies on in drafts.Autosave beyond its guide, `stet doc FORMS.draft`.
// Check each of these after upgrading Stet. src/scenes/resaving.tests and test/plain_http.py try
// them.
import browser
import drafts { Field, Summary }
import editing { Draft }
import ../../../share/records { Count, Sheet }
import ../../../src/plants { PlantType }
import ./entries

// ## Reading a tally that isn't on the sheet

// The tallies that this device keeps for the sheet, and that Autosave hasn't put on it.
pub live waiting = drafts.all.filter(is_waiting)

fn is_waiting(tally: Summary) -> Bool {
  tally.has_form and (tally.can_continue or not tally.unshown.is_empty())
}

const id_label = "Tally number"

// All that can be read of a waiting tally is the labels and texts of the fields that were tied to
// its draft. The tiles aren't tied to it, and its id isn't shown, so these stand in for them.
pub view HiddenFields(edit sheet: Draft<Sheet?>, plant_types: List<PlantType>) {
  <div hidden>
    for i, row in entries.rows_of(@sheet) {
      name = plant_types.first_where(plant => plant.id == row.plant_id)?.details.name
      if name is none and row.entry == :count(0) { continue }  // A tab's mark, or a dropped count.
      <input hidden aria-label={name else "A removed type"} value={edit @sheet.counts[i].grains}/>
    }
    <input hidden aria-label={id_label} value={edit @sheet.tally_id}/>
  </div>
}

// A tally has no id until it's first sent.
pub fn tally_id(tally: Summary) -> Int? {
  tally.unshown.last_where(field => field.label == id_label)?.text.to_int()
}

pub fn entered_fields(tally: Summary) -> List<Field> {
  tally.unshown.filter(field => field.label != id_label)
}

// ## "Continue here"

const continue_label = "Continue here"  // As Autosave has it.

// For the element around Autosave. Stet lets only the form's own view draw that.
pub const wrapper_id = "autosave"

// Autosave doesn't report this press, so it's known by the button's label.
pub fn is_on_continue(click: PointerEvent) -> Bool {
  browser.event_of(click.handle)?.target?.as<HTMLElement>()?.text_content == continue_label
}

// There's no function for this, so it presses that tally's button among Autosave's hidden messages.
// Those are in the order of `drafts.all`.
pub fn continue_with(tally: Summary) {
  var ahead = @waiting.filter(other => other.can_continue).find_where(other => other.id == tally.id)
    else return
  buttons = "#{wrapper_id} button"
  for i, (label, _) in Window.find(buttons, "") {
    if label != continue_label { continue }
    if ahead == 0 { return Window.click_match(buttons, i) }
    ahead -= 1
  }

  panic("Autosave has a button for each draft that can be continued")
}

// ## Telling one tab's tally from another's on plain HTTP

// With no locks, Autosave fills an empty sheet with the latest draft that began with the same
// preset, even from another tab. A mark in the preset has it only list the other tabs' drafts. A
// Sheet has no field for one, so it's the id of a row with no grains, which isn't shown or saved.
pub fn add_mark(edit preset: Draft<Sheet?>, mark: Text) {
  preset.counts.push(Draft.of(Count { plant_id: mark, grains: 0 }))
}

// Until the page has read them, all drafts are `:editing`, with no new edits.
pub fn is_on_the_sheet(tally: Summary) -> Bool {
  tally.has_form and not is_waiting(tally) and (tally.has_new_edits or tally.status is not :editing)
}
