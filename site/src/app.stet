// The page. Each screen is a view with an address. To add one, write it in a file of its own and
// import that file here.
import calls { CallError }
import site
import ./account_screen
import ./draft_screen
import ./layout { Lobby }
import ./overview_screen
import ./part_screen
import ./parts_screen
import ./people_screen
import ./planner_screen
import ./reset_screens
import ./robot_screen
import ./run_screen
import ./runs_screen
import ./setup_screen
import ./sign_in { SignInForm }
import ./sign_off_screen
import ./swaps_screen
import ./tests_screen

// The page has Stet's default settings.
const config = site.Config {}

// This takes a screen's place if there's no such address, or if a query that the screen awaits is
// refused.
view ErrorPage(error: CallError) at else in Lobby {
  // If a session has just ended, the layout is already offering a sign-in.
  if error.kind is :signed_out and not Server.session_ended {
    <SignInForm/>
  } else {
    <h1>{error.message}</h1>
    <a href="/">"Go to the overview"</a>
  }
}
