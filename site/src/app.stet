// The page. Each screen is a view with an address. To add one, write it in a file of its own and
// import that file here.
import calls { CallError }
import messages { translate }
import site
import ./layout { Layout }
import ./account_screen
import ./board_screen
import ./home_screen
import ./overview_screen
import ./parcel_form
import ./parcel_screen
import ./people_screen
import ./reset_screens
import ./sign_in { Welcome }
import ./split_screen
import ./trip_screen

// The page's settings, which an ordinary app leaves as they are.
const config = site.Config {}

// This takes a screen's place if there's no such address, or if a query that the screen awaits is
// refused.
view ErrorPage(error: CallError) at else in Layout {
  // If a session has just ended, the layout is already offering a sign-in.
  if error.kind is :signed_out and not Server.session_ended {
    <Welcome/>
  } else {
    <main class="flow narrow"><Problem error={error}/></main>
  }
}

view Problem(error: CallError) {
  <h1>{error.message}</h1>
  if error.code == "waiting" {
    <p>{translate("Tell them that you've joined. This page opens by itself once you're in.")}</p>
    <p><button on.click={Server.sign_out("/")}>{translate("Sign out")}</button></p>
  } else {
    <a href="/">{translate("Back to my trip")}</a>
  }
}
