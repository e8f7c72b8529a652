// The frame around the screens that need an account.
import avatar { Avatar }
import drafts
import icons { Icon }
import router
import widgets/dialog
import widgets/toasts
import widgets/tooltips
import ../../src/account
import ./layout { Layout }

pub view Shell(children: view()) in Layout {
  live name = await Server.account.my_name()
  live is_head = await Server.account.is_head()
  live section: Text = router.segments().first() else ""

  // Shows what the rest of the lab has done meanwhile.
  task live { await Server.follow_changes() }

  <div class="shell">
    <header>
      <a class="brand" href="/"><Icon name={icons.microscope}/>"Pollen Down the Core"</a>
      <nav>
        <a href="/" aria-current={if @section is "" | "cores" { "page" }}>
          <Icon name={icons.layers}/>"Cores"
        </a>
        <a href="/plants" aria-current={if @section == "plants" { "page" }}>
          <Icon name={icons.leaf}/>"Plant types"
        </a>
        if @is_head {
          <a href="/people" aria-current={if @section == "people" { "page" }}>
            <Icon name={icons.users}/>"People"
          </a>
        }
      </nav>
      <div class="row">
        <a class="row account-link" href="/account" aria-label="Your account">
          <Avatar name={@name}/>
          <span class="wide-only">{@name}</span>
        </a>
        <button
          class="ghost icon"
          aria-label="Sign out"
          data-tip="Sign out"
          on.click={Server.sign_out("/")}
        >
          <Icon name={icons.log_out}/>
        </button>
      </div>
    </header>
    <drafts.UnsavedDrafts/>
    children()
  </div>
  <dialog.ConfirmDialog/>
  <toasts.ToastList/>
  <tooltips.Tooltips/>
}
