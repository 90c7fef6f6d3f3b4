// The page. Each screen is a view with an address. Their files are imported here.
import calls { CallError }
import router
import site
import ./layout { Layout }
import ./account_screen
import ./exchanges_screen
import ./history_screen
import ./join_screen
import ./overview_screen
import ./purchases_screen
import ./reset_screens
import ./settle_screen
import ./statement_screen { StatementLink }
import ./travelers_screen
import ./trips_screen
import ./welcome { Welcome }

// The page's settings, which an ordinary app leaves as they are.
const config = site.Config {}

// This takes a screen's place if there's no such address, or if a query that the screen awaits is
// refused.
view ErrorPage(error: CallError) at else in Layout {
  // If a session has just ended, the layout is already offering a sign-in.
  if error.kind is :signed_out and not Server.session_ended {
    <Welcome/>
  } else {
    <main class="flow narrow">
      <h1>{error.message}</h1>
      if error.kind is :not_found and router.segments() is ["trips", trip_id, ..] {
        <StatementLink trip_id={trip_id}/>
      }
      <a href="/">"Go to your trips"</a>
    </main>
  }
}
