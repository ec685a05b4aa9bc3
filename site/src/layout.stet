// What the screens share.
import avatar { Avatar }
import icons { Icon }
import router
import widgets/dialog
import widgets/menus
import widgets/toasts
import ../../src/account
import ../../src/review
import ./broken_cover { BrokenCoverNotice }
import ./sign_in { SignInAgain }

// Goes around every screen.
pub view Layout(children: view()) {
  <title>"Leave With Cover"</title>
  if Server.session_ended { <SignInAgain/> }

  // An invisible screen keeps its typing and its scroll position.
  <div class.signed-out={Server.session_ended}>children()</div>
  <dialog.ConfirmDialog/>
  <toasts.ToastList/>

  // The last title wins, and the screen's may be private.
  if Server.session_ended { <title>"Sign in again"</title> }
}

// Goes around the screens for choosing a password.
pub view Doorway(children: view()) in Layout { <main class="flow doorway">children()</main> }

// Goes around the screens that need an account.
pub view Shell(children: view()) in Layout {
  live me = await Server.account.me()

  // Cover depends on what other people do, so every screen follows their changes.
  task live { await Server.follow_changes() }

  <div class="shell">
    <header>
      <a class="brand" href="/" aria-label="Leave With Cover">
        <Icon name={icons.umbrella}/><span>"Leave With Cover"</span>
      </a>
      <nav>
        <a href="/" aria-current={current("")}><Icon name={icons.calendar_days}/>"Calendar"</a>
        <a href="/leave" aria-current={current("leave")}>
          <Icon name={icons.tree_palm}/>"My leave"
        </a>
        if @me.is_manager { <ReviewLink/> }
        <a href="/posts" aria-current={current("posts")}><Icon name={icons.list_checks}/>"Posts"</a>
        if @me.is_manager {
          <a href="/people" aria-current={current("people")}><Icon name={icons.users}/>"People"</a>
          <a href="/settings" aria-current={current("settings")}>
            <Icon name={icons.settings}/>"Settings"
          </a>
        }
      </nav>
      <AccountMenu me={@me}/>
    </header>
    <div>
      if @me.is_manager { <BrokenCoverNotice/> }
      children()
    </div>
  </div>
}

fn current(section: Str) -> Literal? {
  if (router.segments().first() else "") == section { "page" } else { none }
}

view ReviewLink() {
  live waiting = Server.review.waiting_count()

  <a href="/review" aria-current={current("review")}>
    <Icon name={icons.inbox}/>"Requests"
    if @waiting is some(count) and count > 0 { <span class="badge primary">"{count}"</span> }
  </a>
}

view AccountMenu(me: account.Me) {
  <div class="row">
    <menus.Menu class="ghost" aria-label="Account">
      view label() {
        <Avatar name={me.name}/>
        <span class="wide-only">{me.name}</span>
      }
      <menus.MenuLink href="/account">"Change your password"</menus.MenuLink>
      <menus.MenuItem on.click={Server.sign_out("/")}>"Sign out"</menus.MenuItem>
    </menus.Menu>
  </div>
}
