// What the screens share.
import avatar { Avatar }
import icons { Icon }
import router
import widgets/dialog
import widgets/menus
import widgets/toasts
import ../../src/account
import ./sign_in { SignInAgain }

// Goes around every screen.
pub view Layout(children: view()) {
  <title>"Laptop Triage"</title>
  if Server.session_ended { <SignInAgain/> }

  // An invisible screen keeps its typing and its scroll position.
  <div class.signed-out={Server.session_ended}>children()</div>

  // The last title wins, and the screen's may be private.
  if Server.session_ended { <title>"Sign in again"</title> }
}

// Goes around the screens that need an account.
pub view Shell(children: view()) in Layout {
  live name = await Server.account.my_name()
  live is_staff = await Server.account.is_staff()

  // Shows what colleagues do, as they do it.
  task live { await Server.follow_changes() }

  <div class="shell side">
    <header>
      <a class="brand" href="/"><Icon name={icons.laptop}/>"Laptop Triage"</a>
      <nav>
        <NavLink path="/"><Icon name={icons.wrench}/>"Bench list"</NavLink>
        <NavLink path="/check-in"><Icon name={icons.package_open}/>"Check in"</NavLink>
        <NavLink path="/laptops"><Icon name={icons.laptop}/>"Laptops"</NavLink>
        <NavLink path="/shortages"><Icon name={icons.hourglass}/>"Shortages"</NavLink>
        <NavLink path="/loose-parts"><Icon name={icons.boxes}/>"Loose parts"</NavLink>
        <NavLink path="/models"><Icon name={icons.layers}/>"Models"</NavLink>
        if @is_staff {
          <NavLink path="/people"><Icon name={icons.users}/>"People"</NavLink>
        }
      </nav>
      <div class="row">
        <menus.Menu class="ghost" aria-label="Account of {@name}">
          view label() {
            <Avatar name={@name}/> <span class="wide-only">{@name}</span>
          }
          <menus.MenuLink href="/account">"Your account"</menus.MenuLink>
          <menus.MenuItem on.click={Server.sign_out("/")}>"Sign out"</menus.MenuItem>
        </menus.Menu>
      </div>
    </header>
    <main class="flow">children()</main>
  </div>
  <dialog.ConfirmDialog/>
  <toasts.ToastList/>
}

view NavLink(path: Href, children: view()) {
  live is_current = "{path}" == "/{router.segments().first() else ""}"

  <a href={path} aria-current={if @is_current { "page" }}>
    children()
  </a>
}

// Goes around the screens that a visitor can open.
pub view Lobby(children: view()) in Layout { <main class="flow narrow">children()</main> }

// An input and its label. If what's typed is refused, Stet puts the reason after the label, inside
// the div.
pub view Field(label: Str, ...input) {<div><label>{label} <input .../></label></div>}
