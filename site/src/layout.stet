// What the screens share.
import avatar { Avatar }
import icons { Icon }
import router
import widgets/dialog
import widgets/toasts
import ../../src/account
import ./sign_in { SignInAgain }

// Goes around every screen, including the sign-in form.
pub view Layout(children: view()) {
  <title>"Survey Book"</title>
  if Server.session_ended { <SignInAgain/> }

  // An invisible screen keeps its typing and its scroll position.
  <div class.signed-out={Server.session_ended}>children()</div>

  // The last title wins, and the screen's may be private.
  if Server.session_ended { <title>"Sign in again"</title> }
}

// Goes around the screens that a visitor may see.
pub view Porch(children: view()) in Layout { <main class="flow narrow porch">children()</main> }

// Goes around the screens that need an account.
pub view Shell(children: view()) in Layout {
  live me = await Server.account.me()
  live section = Text(router.segments().first() else "")

  // Several people work on one survey, so each screen follows what the others do.
  task live { await Server.follow_changes() }

  <div class="shell">
    <header>
      <a class="brand" href="/"><Icon name={icons.trees}/>"Survey Book"</a>
      <nav>
        <a href="/" aria-current={if @section is not "people" | "account" { "page" }}>
          <Icon name={icons.land_plot}/>
          if @me.role is :owner { "Your timber" } else { "Plots" }
        </a>
        if @me.role is :chief {
          <a href="/people" aria-current={if @section == "people" { "page" }}>
            <Icon name={icons.users}/>"People"
          </a>
        }
        <a href="/account" aria-current={if @section == "account" { "page" }}>
          <Icon name={icons.key_round}/>"Account"
        </a>
      </nav>
      <div class="row">
        <Avatar name={@me.name}/>
        <span class="wide-only">{@me.name}</span>
        <button class="ghost" on.click={Server.sign_out("/")}>"Sign out"</button>
      </div>
    </header>
    <main class="flow">children()</main>
  </div>
  <dialog.ConfirmDialog/>
  <toasts.ToastList/>
}

// An input and its label. If what's typed is refused, Stet puts the reason after the label, inside
// the div.
pub view Field(label: Str, ...input) {<div><label>{label} <input .../></label></div>}

pub view BackLink(children: view(), ...a) {
  <a class="back" ...><Icon name={icons.arrow_left}/>children()</a>
}

// The foot of a form in a dialog.
pub view Buttons(accept: Str, on.cancel) {
  <footer>
    <button type="button" on.click={on.cancel()}>"Cancel"</button>
    <button class="primary">{accept}</button>
  </footer>
}
