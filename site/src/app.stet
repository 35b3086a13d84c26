// The page. Each screen is a view with an address. Their files are imported here.
import calls { CallError }
import site
import ./layout { Layout, Nameplate }
import ./account_screen
import ./chains_screen
import ./counts_screen
import ./example_screen
import ./home_screen
import ./my_chain_screen
import ./people_screen
import ./progress_screen
import ./quarters_screen
import ./reset_screens
import ./sign_in { SignInForm }
import ./translate_screen

// Unsaved counts are private, and a hotel's computer may be shared.
const config = site.Config { erase_unsent_at_sign_out: true }

// This takes a screen's place if there's no such address, or if a query that the screen awaits is
// refused.
view ErrorPage(error: CallError) at else in Layout {
  <Nameplate>
    // If a session has just ended, the layout is already offering a sign-in.
    if error.kind is :signed_out and not Server.session_ended {
      <SignInForm/>
    } else {
      <div class="card stack sign-in">
        <h2>{error.message}</h2>
        <a href="/">"Go to the start"</a>
      </div>
    }
  </Nameplate>
}
