// Keeps each tab on its own tally over plain HTTP. A browser has no locks there, so Autosave can't
// tell that a draft is in use, and puts back the latest one that began with the sheet's preset.
import browser
import drafts { Summary }
import page
import ./waiting

// What this tab last had on a sheet. A draft gets a new id whenever a sheet takes it up.
data Held { draft_id: Text, mark: Text }

// `sheet_id` is the id of the slide that's being corrected, or else of the core.
pub helper tally_keeper(sheet_id: Text) {
  var held = last_held(sheet_id)
  var is_plain_http = false

  // For a new slide's preset, so that another tab's tally is only listed. A correction can't have
  // one, since it could then never be continued in another tab.
  pub var mark: Text? = @held?.mark

  live own = drafts.all.first_where(is_on_this_sheet)

  // The server can't tell this as it draws the sheet.
  task check_the_connection {
    if window.is_secure_context { return }
    @is_plain_http = true
    if @mark is none { @mark = page.uuid() }
  }

  task remember {
    run while @is_plain_http
    restart on @own?.id

    if @own is some(draft) and @mark is some(mark) {
      _ = Storage.set(:session, "tally/{sheet_id}", "{draft.id} {mark}")
    }
  }
}

// There's none once that tally has ended or gone to another tab.
fn last_held(sheet_id: Str) -> Held? {
  text = try Storage.get(:session, "tally/{sheet_id}")
  (draft_id, mark) = text.cut(' ')
  if not drafts.all.any(draft => draft.id == draft_id) { return none }
  Held { draft_id, mark: try mark }
}

// Until the page has read them, all drafts are `:editing`, with no new edits.
fn is_on_this_sheet(draft: Summary) -> Bool {
  draft.has_form
    and not waiting.is_waiting(draft)
    and (draft.has_new_edits or draft.status is not :editing)
}
