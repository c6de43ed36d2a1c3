// The page. Each screen is a view with an address. To add one, write it in a file of its own and
// import that file here.
import calls { CallError }
import icons { Icon }
import site
import ./account_screen
import ./accounts_screen
import ./booking_screen
import ./institute_screen
import ./layout { Layout }
import ./month_screen
import ./my_shifts_screen
import ./person_bookings_screen
import ./person_screen
import ./reset_screens
import ./review_screen
import ./roster_screen
import ./schedule_screen
import ./setup_screen
import ./shift_screen
import ./sign_in { Welcome }
import ./standings_screen

// The page's settings, which an ordinary app leaves as they are.
const config = site.Config {}

// This takes a screen's place if there's no such address, or if a query that the screen awaits is
// refused.
view ErrorPage(error: CallError) at else in Layout {
  // If a session has just ended, the layout is already offering a sign-in.
  if error.kind is :signed_out and not Server.session_ended {
    <Welcome/>
  } else if error.code == "newcomer" {
    <div class="refusal">
      <Icon name={icons.door_open}/>
      <h1>"You're nearly in"</h1>
      <p class="muted">"{error.message} This page will open by itself once they have."</p>
    </div>
  } else {
    <div class="refusal">
      <h1>{error.message}</h1>
      <a class="button" href="/">"Go to the standings"</a>
    </div>
  }
}
