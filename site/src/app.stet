// The page. Each screen is a view with an address. To add one, write it in a file of its own and
// import that file here.
import calls { CallError }
import site
import ./layout { Layout }
import ./account_screen
import ./bench_screen
import ./check_in_screen
import ./deliveries_screen
import ./delivery_screen
import ./hold_screen
import ./inventory_screen
import ./laptop_editor
import ./laptop_screen
import ./models_screen
import ./people_screen
import ./reset_screens
import ./shortages_screen
import ./sign_in { SignInForm }

// The page's settings, which an ordinary app leaves as they are.
const config = site.Config {}

// This takes a screen's place if there's no such address, or if a query that the screen awaits is
// refused.
view ErrorPage(error: CallError) at else in Layout {
  // If a session has just ended, the layout is already offering a sign-in.
  <main class="flow narrow">
    if error.kind is :signed_out and not Server.session_ended {
      <SignInForm/>
    } else {
      <h1>{error.message}</h1>
      <a href="/">"Go to the bench list"</a>
    }
  </main>
}
