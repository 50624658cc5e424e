// The page. Each screen is a view with an address. Each is in a file that's imported here.
import calls { CallError }
import icons { Icon }
import site
import ./layout { Plain }
import ./account_screen
import ./plan_screen
import ./lineup_screen
import ./log_screen
import ./people_screen
import ./reset_screens
import ./sign_in { SignInForm }
import ./wall_screen

// The page's settings, which an ordinary app leaves as they are.
const config = site.Config {}

// This takes a screen's place if there's no such address, or if a query that the screen awaits is
// refused.
view ErrorPage(error: CallError) at else in Plain {
  // If a session has just ended, the layout is already offering a sign-in.
  if error.kind is :signed_out and not Server.session_ended {
    <div class="welcome">
      <Icon name={icons.clapperboard}/>
      <h1>"Edit Time Before Air"</h1>
      <p class="muted">"Book your minutes in the edit suite, and know that you'll make air."</p>
    </div>
    <SignInForm/>
  } else {
    <h1>{error.message}</h1>
    <a href="/">"Go to the lineup"</a>
  }
}
