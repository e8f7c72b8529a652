// The tallies that this device keeps for a sheet, apart from the one that's on it. Autosave lists
// those too, but calls them all unsaved, since it doesn't see how a new slide is saved.
import drafts { Summary }
import widgets/dialog
import ../../../src/slides { Bench }

// Only a draft's fields can be read while it waits, so the tally's id has a hidden one.
pub const id_label = "Tally number"

pub const continue_label = "Continue here"  // As Autosave has it.

pub live tallies = drafts.all.filter(is_waiting)

pub fn is_waiting(draft: Summary) -> Bool {
  draft.has_form and (draft.can_continue or not draft.unshown.is_empty())
}

// A tally has no id until it's first sent.
pub fn tally_id(draft: Summary) -> Int? {
  draft.unshown.last_where(field => field.label == id_label)?.text.to_int()
}

pub view OtherTallies(bench: Bench) {
  for draft in @tallies key draft.id {
    <div class="stack waiting">
      if tally_id(draft) is some(id) and bench.tallied.has(id) {
        <p class="alert" role="status">
          "This tally has been saved before. Don't enter it again. To correct its slide, continue it here."
        </p>
      } else if draft.status is :elsewhere {
        <p role="status">"You typed this in another tab, and it hasn't been saved."</p>
      } else {
        <p role="status">"You typed this earlier, and it hasn't been saved."</p>
      }
      <dl>
        for i, field in draft.unshown if field.label != id_label key i {
          <dt>{field.label}</dt>
          <dd>{field.text}</dd>
        }
      </dl>
      <div class="row">
        if draft.can_continue {
          <button
            type="button"
            on.click={
              continue_with(draft)
              Window.focus("pad")
            }
          >
            {continue_label}
          </button>
        }
        <button type="button" on.click={if await confirm_discard() { drafts.discard(draft) }}>
          "Discard"
        </button>
      </div>
    </div>
  }
}

// There's no function for this, so it presses that draft's button in Autosave's own hidden list.
fn continue_with(draft: Summary) {
  var ahead = @tallies.filter(other => other.can_continue).find_where(other => other.id == draft.id)
    else return
  for i, (label, _) in Window.find(".draft-status button", "") {
    if label != continue_label { continue }
    if ahead == 0 { return Window.click_match(".draft-status button", i) }
    ahead -= 1
  }

  panic("Autosave has a button for each draft that can be continued")
}

pub fn confirm_discard() -> Bool {
  await dialog.confirm(
    "Discard what you haven't saved?",
    accept: "Discard it",
    decline: "Keep counting",
    is_destructive: true,
  )
}
