// What the person who's looking may do to a slide.
import calls
import icons { Icon }
import widgets/dialog
import widgets/menus
import ../../share/depths { cm }
import ../../src/slides { ListedSlide }

pub view SlideMenu(core_id: Str, listed: ListedSlide) {
  live slide = listed.slide
  live decision = calls.deciding_on(@slide)

  fn delete() {
    is_sure = await dialog.confirm(
      "Delete your slide from {cm(@slide.sheet.depth)}?",
      detail: "Its counts can't be brought back.",
      accept: "Delete it",
      is_destructive: true,
    )
    if is_sure { await Server.slides.delete(@decision.seen) }
  }

  if not listed.may_change { return }

  <menus.Menu
    class="ghost icon small"
    aria-label="{listed.analyst}'s slide from {cm(@slide.sheet.depth)}"
  >
    view label() { <Icon name={icons.ellipsis}/> }
    <menus.MenuLink href="/cores/{core_id}/slides/{@slide.id}">"Correct"</menus.MenuLink>
    <menus.MenuItem on.click={await delete()}>"Delete"</menus.MenuItem>
  </menus.Menu>
}
