// The frames that go around the screens.
import avatar { Avatar }
import icons { Icon }
import router
import widgets/dialog
import widgets/toasts
import ../../src/account
import ./sign_in { SignInAgain }

// Goes around every screen.
pub view Layout(children: view()) {
  <title>"Still the Same Robot"</title>
  if Server.session_ended { <SignInAgain/> }

  // An invisible screen keeps its typing and its scroll position.
  <div class.signed-out={Server.session_ended}>children()</div>
  <dialog.ConfirmDialog/>
  <toasts.ToastList/>

  // The last title wins, and the screen's may be private.
  if Server.session_ended { <title>"Sign in again"</title> }
}

// Goes around the screens that need no account.
pub view Lobby(children: view()) in Layout { <main class="flow narrow">children()</main> }

// Goes around the screens that need an account.
pub view Shell(children: view()) in Layout {
  live me = await Server.account.me()

  // Keeps every screen up to date with what the rest of the lab does.
  task live { await Server.follow_changes() }

  <div class="shell side">
    <header>
      <a class="brand" href="/"><Icon name={icons.bot}/>"Still the Same Robot"</a>
      <nav>
        <NavLink href="/" also={["/robots", "/sign-offs"]}>
          <Icon name={icons.layout_grid}/>"Overview"
        </NavLink>
        <NavLink href="/swaps" also={["/plan"]}>
          <Icon name={icons.arrow_left_right}/>"Swaps"
        </NavLink>
        <NavLink href="/runs"><Icon name={icons.clipboard_check}/>"Results"</NavLink>
        <NavLink href="/tests"><Icon name={icons.flask_conical}/>"Tests"</NavLink>
        <NavLink href="/parts"><Icon name={icons.cpu}/>"Parts"</NavLink>
        <NavLink href="/setup"><Icon name={icons.settings}/>"Setup"</NavLink>
        if @me.is_lead {
          <NavLink href="/people"><Icon name={icons.users}/>"People"</NavLink>
        }
      </nav>
      <a class="me" href="/account" aria-label="Your account">
        <Avatar name={@me.name}/>
        <span class="wide-only">{@me.name}<small>{@me.role.label}</small></span>
      </a>
    </header>
    <main class="flow">children()</main>
  </div>
}

// `also` begins the addresses of other screens that belong under this link.
view NavLink(href: Href, also: List<Text> = [], children: view()) {
  live section = "/{router.segments().first() else ""}"

  <a href={href} aria-current={if @section == "{href}" or also.has(@section) { "page" }}>
    children()
  </a>
}
