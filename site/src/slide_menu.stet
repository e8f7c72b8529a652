// What the person who's looking may do to a slide.
import calls
import icons { Icon }
import widgets/dialog
import widgets/menus
import ../../share/depths { cm }
import ../../share/records { Reason }
import ../../src/review { Standing }
import ../../src/slides { ListedSlide }
import ./layout { Field }

pub view SlideMenu(core_id: Str, listed: ListedSlide) {
  live slide = listed.slide
  live deletion = calls.deciding_on(@slide)
  live verdict = calls.deciding_on(Standing { slide: @slide, why_set_aside: listed.why_set_aside })
  var is_asking_why = false

  fn delete() {
    is_sure = await dialog.confirm(
      "Delete your slide from {cm(@slide.sheet.depth)}?",
      detail: "Its counts can't be brought back.",
      accept: "Delete it",
      is_destructive: true,
    )
    if is_sure { await Server.slides.delete(@deletion.seen) }
  }

  if not listed.may_change and not listed.may_set_aside { return }

  <menus.Menu
    class="ghost icon small"
    aria-label="{listed.analyst}'s slide from {cm(@slide.sheet.depth)}"
  >
    view label() { <Icon name={icons.ellipsis}/> }
    if listed.may_change {
      <menus.MenuLink href="/cores/{core_id}/slides/{@slide.id}">"Correct"</menus.MenuLink>
      <menus.MenuItem on.click={await delete()}>"Delete"</menus.MenuItem>
    }
    if listed.may_set_aside and listed.why_set_aside is none {
      <menus.MenuItem on.click={@is_asking_why = true}>"Set aside"</menus.MenuItem>
    } else if listed.may_set_aside {
      <menus.MenuItem on.click={await Server.review.put_back(@verdict.seen)}>
        "Put back"
      </menus.MenuItem>
    }
  </menus.Menu>
  if @is_asking_why {
    <ReasonDialog
      on.answer={
        await Server.review.set_aside(@verdict.seen, value)
        @is_asking_why = false
      }
      on.close={@is_asking_why = false}
    />
  }
}

view ReasonDialog(on.answer: Reason, on.close) {
  fn answer(reason: Reason) { await on.answer(reason) }

  <dialog.Dialog aria-label="Set this slide aside" on.close={on.close()}>
    <form on.submit={await answer(form)}>
      <h2>"Set this slide aside"</h2>
      <p>
        "Its counts stay as they are, but are left out of the diagram. Everyone sees your reason."
      </p>
      <Field label="Reason" name="reason" required autocomplete="off"/>
      <footer>
        <button type="button" on.click={on.close()}>"Cancel"</button>
        <button class="primary">"Set it aside"</button>
      </footer>
    </form>
  </dialog.Dialog>
}
