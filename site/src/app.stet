// The page. Each screen is a view with an address. To add one, write it in a file of its own and
// import that file here.
import calls { CallError }
import ./layout { Layout }
import ./account_screen
import ./my_reports
import ./people_screen
import ./report_form
import ./reset_screens
import ./review/overview
import ./review/wall_screen
import ./sign_in { Welcome }
import ./visits/list_screen
import ./visits/sheet_screen
import ./walls_screen

// This takes a screen's place if there's no such address, or if a query that the screen awaits is
// refused.
view ErrorPage(error: CallError) at else in Layout {
  <main class="flow narrow">
    // If a session has just ended, the layout is already offering a sign-in.
    if error.kind is :signed_out and not Server.session_ended {
      <Welcome/>
    } else {
      <h1>{error.message}</h1>
      <a href="/">"Go to the murals"</a>
    }
  </main>
}
