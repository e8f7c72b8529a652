// All that the count sheet relies on in drafts.Autosave beyond its guide, `stet doc FORMS.draft`.
// Check each part after upgrading Stet, with src/scenes/resaving.tests and test/plain_http.py.
// The guide says that a draft ends once its form's call is saved, which save_once.stet works
// around.
import browser
import drafts { Field, Summary }
import editing { Draft }
import ../../../share/records { Count, Sheet }
import ../../../src/plants { PlantType }
import ./entries { Row }

// ## Reading a tally that isn't on the sheet

// The tallies that this device keeps for the sheet, and that Autosave hasn't put on it.
pub live waiting = drafts.all.filter(is_waiting)

fn is_waiting(tally: Summary) -> Bool {
  tally.has_form and (tally.can_continue or not tally.unshown.is_empty())
}

const id_label = "Tally number"

// All that can be read of a waiting tally is the labels and texts of the fields that were tied to
// its draft. The tiles aren't tied to it, and its id isn't shown, so these stand in for them.
pub view HiddenFields(edit sheet: Draft<Sheet?>, plant_types: List<PlantType>) {
  <div hidden>
    for i, row in @sheet.counts.map(count => Row(count)) {
      name = plant_types.first_where(plant => plant.id == row.plant_id)?.details.name
      if name is none and row.entry == :count(0) { continue }  // A tab's mark, or a dropped count.
      <input hidden aria-label={name else "A removed type"} value={edit @sheet.counts[i].grains}/>
    }
    <input hidden aria-label={id_label} value={edit @sheet.tally_id}/>
  </div>
}

// A tally has no id until it's first sent.
pub fn tally_id(tally: Summary) -> Int? {
  tally.unshown.last_where(field => field.label == id_label)?.text.to_int()
}

pub live has_a_sent_tally_waiting = @waiting.any(tally => tally_id(tally) is not none)

pub fn entered_fields(tally: Summary) -> List<Field> {
  tally.unshown.filter(field => field.label != id_label)
}

// ## "Continue here"

const continue_label = "Continue here"  // As Autosave has it.

// For the element around Autosave. Stet lets only the form's own view draw that.
pub const wrapper_id = "autosave"

// Autosave doesn't report this press, so it's known by the button's label.
fn is_on_continue(click: PointerEvent) -> Bool {
  browser.event_of(click.handle)?.target?.as<HTMLElement>()?.text_content == continue_label
}

// There's no function for this, so it presses that tally's button among Autosave's hidden messages.
// Those are in the order of `drafts.all`.
pub fn continue_with(tally: Summary) {
  var ahead = @waiting.filter(other => other.can_continue).find_where(other => other.id == tally.id)
    else return
  buttons = "#{wrapper_id} button"
  for i, (label, _) in Window.find(buttons, "") {
    if label != continue_label { continue }
    if ahead == 0 { return Window.click_match(buttons, i) }
    ahead -= 1
  }

  panic("Autosave has a button for each draft that can be continued")
}

// ## Telling one tab's tally from another's on plain HTTP

// With no locks, Autosave fills an empty sheet with the latest draft that began with the same
// preset, even from another tab. A mark in the preset has it only list the other tabs' drafts. A
// Sheet has no field for one, so it's the id of a row with no grains, which isn't shown or saved.
pub fn add_mark(edit preset: Draft<Sheet?>, mark: Text) {
  preset.counts.push(Draft.of(Count { plant_id: mark, grains: 0 }))
}

live on_the_sheet = drafts.all.first_where(is_on_the_sheet)
live draft_ids = drafts.all.filter(tally => tally.has_form).map(tally => tally.id)

// Until the page has read them, all drafts are `:editing`, with no new edits.
fn is_on_the_sheet(tally: Summary) -> Bool {
  tally.has_form and not is_waiting(tally) and (tally.has_new_edits or tally.status is not :editing)
}

// Autosave fills an empty sheet by itself, as it opens and whenever its tally has gone. So as each
// tally comes onto the sheet, `on.arrive` says whether it's this tab's own: one that was just
// begun, chosen with "Continue here", or left here before a reload or a link.
pub helper arrival_watch(sheet_id: Text, is_on: Bool, on.arrive: Bool) {
  // The draft that this tab last had here, unless it has ended or gone to another tab.
  var left_id = drafts.all
    .map(tally => tally.id)
    .first_where(id => id == Storage.get(:session, "tally/{sheet_id}"))

  var is_chosen = false

  task watch {
    run while is_on
    restart on @on_the_sheet?.id

    tally = @on_the_sheet else return
    is_own = tally.status is :editing or @is_chosen or was_left(tally)
    (@left_id, @is_chosen) = (none, false)
    if is_own { remember_as_own() }
    on.arrive(is_own)
  }

  // A draft gets a new id as a sheet takes it up, so it's known by its old one having gone.
  fn was_left(tally: Summary) -> Bool {
    @left_id is some(id) and (tally.id == id or not @draft_ids.has(id))
  }

  pub fn remember_as_own() {
    if @on_the_sheet is some(tally) { _ = Storage.set(:session, "tally/{sheet_id}", tally.id) }
  }

  pub fn notice_a_choice(click: PointerEvent) {
    if is_on { @is_chosen = is_on_continue(click) }
  }
}

// This tab can hear that a draft's old id has gone before it hears of the new one. An id that comes
// later than this is taken for another tally's.
const wait_for_new_id = 2s

// Autosave doesn't say that another tab has taken the sheet's tally. A tally also goes when it's
// cleared or discarded, but only one that's taken turns up again, with a new id.
pub helper taking_watch(is_on: Bool, on.taken) {
  var known_ids: List<Text>? = none  // As they were while this sheet last had a tally.

  task watch {
    run while is_on
    restart on @on_the_sheet is none, @draft_ids

    if @on_the_sheet is not none {
      @known_ids = @draft_ids
    } else if @known_ids is some(known) {
      if @draft_ids.all(id => known.has(id)) { await sleep(wait_for_new_id) } else { on.taken() }
      @known_ids = none
    }
  }
}
