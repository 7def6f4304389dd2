// The page. Each screen is a view with an address. To add one, write it in a file of its own and
// import that file here.
import calls { CallError }
import site
import widgets/dialog
import widgets/relative_time
import ./layout { Layout }
import ./account_screen
import ./people_screen
import ./reset_screens
import ./seeker/home_screen
import ./seeker/trail_screen
import ./setter/my_trails_screen
import ./setter/workbench_screen
import ./welcome { Welcome }

// A tap outside one of these closes it, and would throw away what's been typed there.
claim never uses dialog.Dialog
claim never uses dialog.Sheet

// Its title would make the page drop what was typed while it loaded. Use trail_parts.TimeAgo.
claim never uses relative_time.RelativeTime

// The page's settings, which an ordinary app leaves as they are.
const config = site.Config {}

// This takes a screen's place if there's no such address, or if a query that the screen awaits is
// refused.
view ErrorPage(error: CallError) at else in Layout {
  // If a session has just ended, the layout is already offering a sign-in.
  if error.kind is :signed_out and not Server.session_ended {
    <Welcome/>
  } else {
    <main class="flow narrow">
      <h1>{error.message}</h1>
      <a href="/">"Back to the trails"</a>
    </main>
  }
}
