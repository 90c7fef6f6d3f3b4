// What the screens share.
import avatar { Avatar }
import icons { Icon }
import widgets/dialog
import widgets/menus
import widgets/toasts
import widgets/tooltips
import ../../src/account
import ./sign_in { SignInAgain }

// Goes around every screen.
pub view Layout(children: view()) {
  <title>"Kitty"</title>
  if Server.session_ended { <SignInAgain/> }

  // An invisible screen keeps its typing and its scroll position.
  <div class.signed-out={Server.session_ended}>children()</div>
  <dialog.ConfirmDialog/>
  <toasts.ToastList/>
  <tooltips.Tooltips/>

  // The last title wins, and the screen's may be private.
  if Server.session_ended { <title>"Sign in again"</title> }
}

// Goes around the screens that need no account.
pub view VisitorLayout(children: view()) in Layout { <main class="flow narrow">children()</main> }

// Goes around the screens that need an account, but aren't about one trip.
pub view HomeLayout(children: view()) in Layout {
  live name = await Server.account.my_name()

  task live { await Server.follow_changes() }

  <div class="shell">
    <header>
      <Brand/>
      <AccountMenu name={@name}/>
    </header>
    <main class="flow">children()</main>
  </div>
}

pub view Brand() {
  <a class="brand" href="/"><Icon name={icons.wallet}/>"Kitty"</a>
}

pub view AccountMenu(name: Str, color: Int = 0) {
  <div class="row end">
    <menus.Menu class="ghost" aria-label="Account menu">
      view label() {
        <Avatar name={name} class="face person-{color}"/>
        <span class="wide-only account-name">{name}</span>
      }
      <menus.MenuLink href="/">"All your trips"</menus.MenuLink>
      <menus.MenuLink href="/account">"Your account"</menus.MenuLink>
      <menus.MenuItem on.click={Server.sign_out("/")}>"Sign out"</menus.MenuItem>
    </menus.Menu>
  </div>
}

// An input and its label. If what's typed is refused, Stet puts the reason after the label, inside
// the div.
pub view Field(label: Str, ...input) {<div><label>{label} <input .../></label></div>}

// The buttons at the foot of a dialog's form.
pub view FormButtons(submit: Str, on.cancel) {
  <footer>
    <button type="button" on.click={on.cancel()}>"Cancel"</button>
    <button class="primary">{submit}</button>
  </footer>
}
