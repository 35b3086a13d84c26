// The frame around every screen that needs an account.
import avatar { Avatar }
import drafts
import icons { Icon }
import router
import widgets/dialog
import widgets/toasts
import widgets/tooltips
import ../../src/account
import ./layout { Layout }

pub view Shell(children: view()) in Layout {
  live me = await Server.account.me()

  task live { await Server.follow_changes() }

  <div class="shell">
    <header>
      <a class="brand" href="/"><Icon name={icons.concierge_bell}/>"Twelve Scales"</a>
      <nav>
        <NavLink section="translate"><Icon name={icons.arrow_left_right}/>"Translate"</NavLink>
        if @me.role is :manager {
          <NavLink section="my-chain"><Icon name={icons.hotel}/>"My chain"</NavLink>
        } else {
          <NavLink section="quarters"><Icon name={icons.calendar_range}/>"Quarters"</NavLink>
          <NavLink section="chains"><Icon name={icons.hotel}/>"Chains"</NavLink>
          <NavLink section="people"><Icon name={icons.users}/>"People"</NavLink>
        }
      </nav>
      <div class="row">
        <a class="button ghost own-account" href="/account" aria-label="Your account">
          <Avatar name={@me.name}/>
          <span class="wide-only">{@me.name}</span>
        </a>
        <button class="ghost" on.click={Server.sign_out("/")}>"Sign out"</button>
      </div>
    </header>
    <main class="flow">
      <drafts.UnsavedDrafts/>
      children()
    </main>
  </div>
  <dialog.ConfirmDialog/>
  <toasts.ToastList/>
  <tooltips.Tooltips/>
}

view NavLink(section: Str, children: view()) {
  live is_current = router.segments().first() == section

  <a href="/{section}" aria-current={if @is_current { "page" }}>
    children()
  </a>
}
