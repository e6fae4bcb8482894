// The page. Each screen is a view with an address, in one of the files that's imported here.
import calls { CallError }
import site
import ./layout { Layout }
import ./account_screen
import ./grid_screen
import ./home_screen
import ./logbook_screen
import ./machine_setup_screens
import ./machines_screen
import ./people_screen
import ./picking { link }
import ./reset_screens
import ./setup_screens
import ./sign_in { SignInForm }
import ./wall_chart_screen

const config = site.Config {}

// This takes a screen's place if there's no such address, or if a query that the screen awaits is
// refused.
view ErrorPage(error: CallError) at else in Layout {
  <main class="flow narrow">
    // If a session has just ended, the layout is already offering a sign-in.
    if error.kind is :signed_out and not Server.session_ended {
      <SignInForm/>
    } else {
      <h1>{error.message}</h1>
      <a href={link("/")}>"Go to the grids"</a>
    }
  </main>
}
