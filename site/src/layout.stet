// What the screens share.
import icons { Icon }
import ./sign_in { SignInAgain }

// Goes around every screen.
pub view Layout(children: view()) {
  <title>"Twelve Scales"</title>
  if Server.session_ended { <SignInAgain/> }

  // An invisible screen keeps its typing and its scroll position.
  <div class.signed-out={Server.session_ended}>children()</div>

  // The last title wins, and the screen's may be private.
  if Server.session_ended { <title>"Sign in again"</title> }
}

// Goes around the screens that need no account.
pub view Lobby(children: view()) in Layout { <Nameplate>children()</Nameplate> }

// A narrow column under the app's name.
pub view Nameplate(children: view()) {
  <main class="flow narrow lobby">
    <hgroup>
      <p class="wordmark"><Icon name={icons.concierge_bell}/>"Twelve Chains, Twelve Scales"</p>
      <p>"What a guest's mark at one chain is worth at the others."</p>
    </hgroup>
    children()
  </main>
}

// An input and its label. If what's typed is refused, Stet puts the reason after the label, inside
// the div.
pub view Field(label: Str, ...input) {<div><label>{label} <input .../></label></div>}

// The end of a dialog's form.
pub view DialogButtons(accept: Str, on.cancel) {
  <footer>
    <button type="button" on.click={on.cancel()}>"Cancel"</button>
    <button class="primary">{accept}</button>
  </footer>
}

pub view QuarterBadge(is_open: Bool) {
  if is_open {
    <span class="badge success">"Open"</span>
  } else {
    <span class="badge"><Icon name={icons.lock}/>"Closed"</span>
  }
}
