// Keeps each tab on its own tally over plain HTTP, where a browser has no locks to say that a tally
// is in use. Where one can still change tabs, the sheet stops until its analyst says which it's on.
import browser
import page
import ./autosave { arrival_watch, taking_watch }

pub table Doubt | message: Str | answer: Str {
  taken         | "Another tab has taken the tally that was on this sheet. Continue it here, or begin another." | "Begin another tally"
  swapped       | "This tally may have come from another tab. Check it before you go on." | "Go on with this tally"
}

// `sheet_id` is the id of the slide that's being corrected, or else of the core.
pub helper tab_guard(sheet_id: Text) {
  var is_plain_http = false

  // For a new slide's preset, so that another tab's tally is only listed. A correction can't have
  // one, since it could then never be continued in another tab.
  pub var mark = Storage.get(:session, "mark/{sheet_id}")

  pub var doubt: Doubt? = none
  pub live is_unsure = @doubt is not none

  // The server can't tell this as it draws the sheet.
  task check_the_connection {
    if window.is_secure_context { return }
    @is_plain_http = true
    if @mark is none { change_the_mark() }
  }

  live arrivals =
    arrival_watch(sheet_id, @is_plain_http, on.arrive: @doubt = if value { none } else { :swapped })

  live takings = taking_watch(@is_plain_http, on.taken: give_up_the_tally())

  fn give_up_the_tally() {
    @doubt = :taken
    change_the_mark()  // A copy of this tab has the old one.
  }

  fn change_the_mark() {
    @mark = page.uuid()
    _ = Storage.set(:session, "mark/{sheet_id}", @mark)
  }

  pub fn notice_a_choice(click: PointerEvent) { @arrivals.notice_a_choice(click) }

  pub fn confirm() {
    @doubt = none
    @arrivals.remember_as_own()
    Window.focus("pad")
  }
}

pub view TallyInDoubt(guard: tab_guard) {
  doubt = guard.doubt else return

  <div class="alert warning row">
    <p role="alert">{doubt.message}" Until then, this sheet takes no grains."</p>
    <button type="button" on.click={guard.confirm()}>{doubt.answer}</button>
  </div>
}
