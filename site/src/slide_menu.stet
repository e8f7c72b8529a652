// What the person who's looking may do to a slide.
import calls
import icons { Icon }
import widgets/dialog
import widgets/menus
import ../../share/depths { cm }
import ../../src/review { Standing }
import ../../src/slides { ListedSlide }
import ./reason_dialog { ReasonDialog }

pub view SlideMenu(core_id: Str, listed: ListedSlide) {
  live slide = listed.slide
  live deletion = calls.deciding_on(@slide)
  live verdict = calls.deciding_on(Standing { slide: @slide, why_set_aside: listed.why_set_aside })
  var is_asking_why = false

  fn delete() {
    is_sure = await dialog.confirm(
      "Delete your slide from {cm(@slide.sheet.depth)}?",
      detail: "Its counts can't be brought back.",
      accept: "Delete it",
      is_destructive: true,
    )
    if is_sure { await Server.slides.delete(@deletion.seen) }
  }

  if not listed.may_change and not listed.may_set_aside { return }

  <menus.Menu
    class="ghost icon small"
    aria-label="{listed.analyst}'s slide from {cm(@slide.sheet.depth)}"
  >
    view label() { <Icon name={icons.ellipsis}/> }
    if listed.may_change {
      <menus.MenuLink href="/cores/{core_id}/slides/{@slide.id}">"Correct"</menus.MenuLink>
      <menus.MenuItem on.click={await delete()}>"Delete"</menus.MenuItem>
    }
    if listed.may_set_aside and listed.why_set_aside is none {
      <menus.MenuItem on.click={@is_asking_why = true}>"Set aside"</menus.MenuItem>
    } else if listed.may_set_aside {
      <menus.MenuItem on.click={await Server.review.put_back(@verdict.seen)}>
        "Put back"
      </menus.MenuItem>
    }
  </menus.Menu>
  if @is_asking_why {
    <ReasonDialog
      title="Set this slide aside"
      effect="Its counts stay as they are, but are left out of the diagram."
      on.answer={
        await Server.review.set_aside(@verdict.seen, value)
        @is_asking_why = false
      }
      on.close={@is_asking_why = false}
    />
  }
}
