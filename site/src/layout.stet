// The frames that go around the screens.
import avatar { Avatar }
import icons { Icon }
import router
import widgets/dialog
import widgets/toasts
import widgets/tooltips
import ../../src/account
import ./sign_in { SignInAgain }
import ./wording

// Goes around every screen.
pub view Layout(children: view()) {
  <title>"Imprimatur"</title>
  if Server.session_ended { <SignInAgain/> }

  // An invisible screen keeps its typing and its scroll position.
  <div class.signed-out={Server.session_ended}>children()</div>
  <dialog.ConfirmDialog/>
  <toasts.ToastList/>
  <tooltips.Tooltips/>

  // The last title wins, and the screen's may be private.
  if Server.session_ended { <title>"Sign in again"</title> }
}

// Goes around the screens that a visitor can use.
pub view Lobby(children: view()) in Layout { <main class="flow narrow">children()</main> }

// Goes around the screens that need an account.
pub view Shell(children: view()) in Layout {
  live me = await Server.account.me()

  // Shows what colleagues have done meanwhile.
  task live { await Server.follow_changes() }

  <div class="shell side">
    <header>
      <a class="brand" href="/"><Icon name={icons.stamp}/>"Imprimatur"</a>
      <nav>
        <a href="/" aria-current={if (router.segments().first() else "runs") == "runs" { "page" }}>
          <Icon name={icons.printer}/>"Runs"
        </a>
        <NavLink section="editions"><Icon name={icons.book_open}/>"Editions"</NavLink>
        <NavLink section="pictures"><Icon name={icons.images}/>"Pictures"</NavLink>
        <NavLink section="licenses"><Icon name={icons.scroll_text}/>"Licenses"</NavLink>
        <NavLink section="owners"><Icon name={icons.landmark}/>"Owners"</NavLink>
        if @me.may.has(:manage_people) {
          <NavLink section="people"><Icon name={icons.users}/>"People"</NavLink>
        }
      </nav>
      <div class="row me">
        <a class="row" href="/account" aria-label="Your account">
          <Avatar name={@me.name}/>
          <div class="wide-only">
            <span class="two-lines">{@me.name}<small>{wording.role(@me.role)}</small></span>
          </div>
        </a>
        <button class="ghost icon" aria-label="Sign out" on.click={Server.sign_out("/")}>
          <Icon name={icons.log_out}/>
        </button>
      </div>
    </header>
    <main class="flow">children()</main>
  </div>
}

view NavLink(section: Str, children: view()) {
  <a href="/{section}" aria-current={if router.segments().first() == section { "page" }}>
    children()
  </a>
}
