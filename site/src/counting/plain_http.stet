// Keeps each tab on its own tally over plain HTTP. A browser has no locks there, so Autosave can't
// tell that a draft is in use, and puts back the latest one that began with the sheet's preset.
// Where a tally can still change tabs, the sheet stops until its analyst says which it's on.
import browser
import drafts { Summary }
import page
import ./autosave

pub table Doubt | message: Str | answer: Str {
  taken         | "Another tab has taken the tally that was on this sheet. Continue it here, or begin another." | "Begin another tally"
  swapped       | "This tally may have come from another tab. Check it before you go on." | "Go on with this tally"
}

// `sheet_id` is the id of the slide that's being corrected, or else of the core.
pub helper tally_keeper(sheet_id: Text) {
  var is_plain_http = false

  // For a new slide's preset, so that another tab's tally is only listed. A correction can't have
  // one, since it could then never be continued in another tab.
  pub var mark = Storage.get(:session, "mark/{sheet_id}")

  // The draft that this tab last had here, unless it has ended or gone to another tab.
  var left_id = drafts.all
    .map(draft => draft.id)
    .first_where(id => id == Storage.get(:session, "tally/{sheet_id}"))

  var is_chosen = false  // They've just pressed Continue here.
  pub var doubt: Doubt? = none
  pub live is_unsure = @doubt is not none

  live own = drafts.all.first_where(autosave.is_on_the_sheet)
  live ids = drafts.all.filter(draft => draft.has_form).map(draft => draft.id)
  var ids_beside_own: List<Text>? = none  // As they were while this sheet last had a tally.

  // The server can't tell this as it draws the sheet.
  task check_the_connection {
    if window.is_secure_context { return }
    @is_plain_http = true
    if @mark is none { change_the_mark() }
  }

  // Autosave fills an empty sheet by itself, as it opens and whenever its tally has gone.
  task notice_a_swap {
    run while @is_plain_http
    restart on @own?.id

    draft = @own else return
    @doubt = if draft.status is :editing or @is_chosen or was_left(draft) { none } else { :swapped }
    (@left_id, @is_chosen) = (none, false)
  }

  task note_the_ids {
    run while @is_plain_http and @own is not none
    restart on @ids

    @ids_beside_own = @ids
  }

  // A tally also goes when it's cleared or discarded, but only one that's taken turns up again.
  task notice_a_taking {
    run while @own is none
    restart on @ids

    known = @ids_beside_own else return
    if @ids.any(id => not known.has(id)) {
      @doubt = :taken
      change_the_mark()  // A copy of this tab has the old one.
    } else {
      await sleep(2s)
    }

    @ids_beside_own = none
  }

  task remember {
    run while @is_plain_http and not @is_unsure
    restart on @own?.id

    if @own is some(draft) { _ = Storage.set(:session, "tally/{sheet_id}", draft.id) }
  }

  fn change_the_mark() {
    @mark = page.uuid()
    _ = Storage.set(:session, "mark/{sheet_id}", @mark)
  }

  // A draft gets a new id as a sheet takes it up, so it's known by its old one having gone.
  fn was_left(draft: Summary) -> Bool {
    @left_id is some(id) and (draft.id == id or not @ids.has(id))
  }

  pub fn notice_a_choice(click: PointerEvent) {
    if @is_plain_http { @is_chosen = autosave.is_on_continue(click) }
  }

  pub fn confirm() {
    @doubt = none
    Window.focus("pad")
  }
}

pub view TallyInDoubt(keeper: tally_keeper) {
  doubt = keeper.doubt else return

  <div class="alert warning row">
    <p role="alert">{doubt.message}" Until then, this sheet takes no grains."</p>
    <button type="button" on.click={keeper.confirm()}>{doubt.answer}</button>
  </div>
}
