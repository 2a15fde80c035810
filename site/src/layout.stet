// What the screens share.
import avatar { Avatar }
import icons { Icon }
import router
import widgets/dialog
import widgets/menus
import widgets/toasts
import ../../src/account
import ../../src/containers
import ./sign_in { SignInAgain }
import ./standing { needs_my_rescue }

// Goes around every screen.
pub view Layout(children: view()) {
  <title>"Fair Fridge"</title>
  if Server.session_ended { <SignInAgain/> }

  // An invisible screen keeps its typing and its scroll position.
  <div class.signed-out={Server.session_ended}>children()</div>

  // The last title wins, and the screen's may be private.
  if Server.session_ended { <title>"Sign in again"</title> }
}

// Goes around the screens that a visitor may use.
pub view VisitorLayout(children: view()) in Layout {
  <main class="flow narrow">children()</main>
}

// Goes around the screens that need an account.
pub view Shell(children: view()) in Layout {
  live name = await Server.account.my_name()
  live is_staff = await Server.account.is_staff()
  live cards = await Server.containers.in_fridge()

  task live { await Server.follow_changes() }

  <div class="shell">
    <header>
      <a class="brand" href="/"><Icon name={icons.refrigerator}/>"Fair Fridge"</a>
      <MainNav to_rescue={@cards.count(needs_my_rescue)}/>
      <div class="row"><AccountMenu name={@name} is_staff={@is_staff}/></div>
    </header>
    children()
  </div>
  <dialog.ConfirmDialog/>
  <toasts.ToastList/>
}

view MainNav(to_rescue: Int) {
  <nav>
    <NavLink href="/" section=""><Icon name={icons.milk}/>"Fridge"</NavLink>
    <NavLink href="/mine" section="mine">
      <Icon name={icons.sandwich}/>"My food"
      if to_rescue > 0 {
        <span class="badge warning" aria-label="{to_rescue} flagged">"{to_rescue}"</span>
      }
    </NavLink>
    <NavLink href="/away" section="away"><Icon name={icons.calendar_days}/>"Days away"</NavLink>
    <NavLink href="/clean" section="clean"><Icon name={icons.sparkles}/>"Cleanout"</NavLink>
  </nav>
}

// `section` is the first part of the addresses at which this link is the current one.
view NavLink(section: Str, children: view(), ...a) {
  <a aria-current={if (router.segments().first() else "") == section { "page" }} ...>
    children()
  </a>
}

view AccountMenu(name: Str, is_staff: Bool) {
  <menus.Menu class="ghost" aria-label="Account">
    view label() {
      <Avatar name={name}/> <span class="wide-only">{name}</span>
    }
    <menus.MenuLink href="/account">"Your account"</menus.MenuLink>
    if is_staff {
      <menus.MenuLink href="/office">"Office settings"</menus.MenuLink>
      <menus.MenuLink href="/people">"People"</menus.MenuLink>
    }
    <menus.MenuItem on.click={Server.sign_out("/")}>"Sign out"</menus.MenuItem>
  </menus.Menu>
}

// An input and its label. If what's typed is refused, Stet puts the reason after the label, inside
// the div.
pub view Field(label: Str, ...input) {<div><label>{label} <input .../></label></div>}
