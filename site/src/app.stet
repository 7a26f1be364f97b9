// The page. Each screen is a view with an address, in one of the files that's imported here.
import calls { CallError }
import site
import ./board_screen
import ./case_screen
import ./cases_screen
import ./conflicts_screen
import ./docket_screen
import ./hearing_forms
import ./hearing_screen
import ./layout { Layout, Lobby }
import ./account_screen
import ./directory_screen
import ./home_screen
import ./people_screen
import ./reset_screens
import ./sign_in { Welcome }
import ./updates_screen

const config = site.Config {}

// This takes a screen's place if there's no such address, or if a query that the screen awaits is
// refused.
view ErrorPage(error: CallError) at else in Layout {
  <Lobby>
    // If a session has just ended, the layout is already offering a sign-in.
    if error.kind is :signed_out and not Server.session_ended {
      <Welcome/>
    } else {
      <h1>{error.message}</h1>
      <a href="/">"Back to the hearings"</a>
    }
  </Lobby>
}
