// Saves the tally of a new slide, so that it's one slide however often it's saved.
import calls { CallError, Edit }
import ../../../share/records { Sheet, tally_saved }
import ../../../src/slides { Bench, EarlierTry, Slide }

// The form would otherwise take no grains until an outage was over.
const patience = 45s

// `on.name` is given the tally's id, for the form to keep in its draft.
pub helper tally_saver(core_id: Text, on.name: Int) {
  var failure: CallError? = none
  var warned_of: Slide? = none

  pub fn save(sheet: Sheet) {
    send(sheet)
    await until not send.running
    if @failure.take() is some(error) { fail error }
  }

  // If the form's own handler made the call, a reload would erase a tally that turned out to have
  // been saved, and whatever was counted next would be another slide.
  action send(sheet: Sheet) {
    skip if running

    await add_or_correct(sheet) catch error { @failure = error }
  }

  fn add_or_correct(sheet: Sheet) {
    id = sheet.tally_id else {
      new_id = Random.below(1 << 50)
      on.name(new_id)
      return await add(Sheet { ..sheet, tally_id: new_id })
    }

    var is_added = true
    await add(sheet) catch error {
      if error.code != tally_saved { fail error }
      is_added = false
    }

    // An unchanged tally is given its earlier try's answer, even if that slide has been deleted
    // since. So this looks for the slide either way.
    match await Server.slides.earlier_try(id) {
      some(earlier) => if not is_added { await correct(earlier, sheet) }
      none => await add(sheet)
    }
  }

  fn add(sheet: Sheet) {
    _ = await calls.with_timeout(patience, () => await Server.slides.add(core_id, sheet))
  }

  fn correct(earlier: EarlierTry, sheet: Sheet) {
    if earlier.is_corrected_elsewhere and @warned_of != earlier.slide {
      @warned_of = earlier.slide
      fail calls.invalid(
        "You've corrected this slide since. Save again to replace that correction."
      )
    }

    change = Edit.of(earlier.slide.sheet, sheet)
    _ = await calls.with_timeout(
      patience,
      () => await Server.slides.update(earlier.slide.id, change),
    )
  }
}

// The slide that an earlier try has saved this tally as.
pub fn earlier_slide_id(bench: Bench, tally_id: Int?) -> Text? { bench.tallied.get(try tally_id) }

pub view SavedBefore() {
  <p class="alert" role="status">
    "This tally has been saved before. Saving it again corrects that slide. For another slide, cancel this first."
  </p>
}
