// What the screens share.
import avatar { Avatar }
import icons { Icon }
import router
import widgets/dialog
import widgets/menus
import widgets/toasts
import ../../src/account
import ./sign_in { SignInAgain }

// Goes around every screen, including the sign-in form.
pub view Layout(children: view()) {
  <title>"I Played on That Session"</title>
  if Server.session_ended { <SignInAgain/> }

  // An invisible screen keeps its typing and its scroll position.
  <div class.signed-out={Server.session_ended}>children()</div>
  <dialog.ConfirmDialog/>
  <toasts.ToastList/>

  // The last title wins, and the screen's may be private.
  if Server.session_ended { <title>"Sign in again"</title> }
}

// Goes around the screens that need an account.
pub view Shell(children: view()) in Layout {
  live me = await Server.account.me()

  task live { await Server.follow_changes() }

  <div class="shell">
    <header>
      <a class="brand" href="/"><Icon name={icons.disc_3}/>"I Played on That Session"</a>
      <nav>
        if @me.is_archivist {
          <NavLink href="/desk" section="desk"><Icon name={icons.inbox}/>"Desk"</NavLink>
        } else {
          <NavLink href="/" section="">
            <Icon name={icons.message_circle_question_mark}/>"Asked of you"
          </NavLink>
          <NavLink href="/claims" section="claims"><Icon name={icons.hand}/>"My claims"</NavLink>
        }
        <NavLink href="/sessions" section="sessions">
          <Icon name={icons.library}/>"Sessions"
        </NavLink>
        if @me.is_archivist {
          <NavLink href="/names" section="names"><Icon name={icons.contact}/>"Names"</NavLink>
          <NavLink href="/people" section="people"><Icon name={icons.users}/>"People"</NavLink>
        }
      </nav>
      <AccountMenu name={@me.name}/>
    </header>
    <main class="flow">children()</main>
  </div>
}

// `section` is the first part of every address that this link stands for.
view NavLink(section: Str, children: view(), ...a) {
  <a aria-current={if (router.segments().first() else "") == section { "page" }} ...>
    children()
  </a>
}

view AccountMenu(name: Str) {
  <menus.Menu class="ghost" aria-label="Account menu">
    view label() {
      <Avatar name={name}/>
      <span class="wide-only">{name}</span>
    }
    <menus.MenuLink href="/account">"Your account"</menus.MenuLink>
    <menus.MenuItem on.click={Server.sign_out("/")}>"Sign out"</menus.MenuItem>
  </menus.Menu>
}

// An input and its label. If what's typed is refused, Stet puts the reason after the label, inside
// the div.
pub view Field(label: Str, hint: Str = "", ...input) {
  <div>
    <label>{label} <input .../></label>
    if not hint.is_empty() { <small class="muted">{hint}</small> }
  </div>
}
