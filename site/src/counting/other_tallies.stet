// The tallies that this device keeps for a sheet, apart from the one that's on it. Autosave lists
// those too, but calls them all unsaved, since it doesn't see how a new slide is saved.
import drafts
import widgets/dialog
import ../../../src/slides { Bench }
import ./autosave
import ./save_once

pub view OtherTallies(bench: Bench) {
  for tally in autosave.waiting key tally.id {
    <div class="stack waiting">
      if save_once.earlier_slide_id(bench, autosave.tally_id(tally)) is not none {
        <p class="alert" role="status">
          "This tally has been saved before. Don't enter it again. To correct its slide, continue it here."
        </p>
      } else if tally.status is :elsewhere {
        <p role="status">"You typed this in another tab, and it hasn't been saved."</p>
      } else {
        <p role="status">"You typed this earlier, and it hasn't been saved."</p>
      }
      <dl>
        for i, field in autosave.entered_fields(tally) key i {
          <dt>{field.label}</dt>
          <dd>{field.text}</dd>
        }
      </dl>
      <div class="row">
        if tally.can_continue {
          <button
            type="button"
            on.click={
              autosave.continue_with(tally)
              Window.focus("pad")
            }
          >
            "Continue here"
          </button>
        }
        <button type="button" on.click={if await confirm_discard() { drafts.discard(tally) }}>
          "Discard"
        </button>
      </div>
    </div>
  }
}

pub fn confirm_discard() -> Bool {
  await dialog.confirm(
    "Discard what you haven't saved?",
    accept: "Discard it",
    decline: "Keep counting",
    is_destructive: true,
  )
}
