// The page. Each screen is a view with an address. To add one, write it in a file of its own and
// import that file here.
must only panic explicitly  // So a number that someone mistypes has to get an answer.

import calls { CallError }
import icons { Icon }
import site
import ./layout { Layout }
import ./account_screen
import ./book_screen
import ./chapter_screen
import ./circle_screens
import ./desk_screen
import ./entry_screen
import ./guide_screen
import ./note_screens
import ./people_screen
import ./reset_screens
import ./welcome { Welcome }

// The page's settings, which an ordinary app leaves as they are.
const config = site.Config {}

// This takes a screen's place if there's no such address, or if a query that the screen awaits is
// refused.
view ErrorPage(error: CallError) at else in Layout {
  // If a session has just ended, the layout is already offering a sign-in.
  if error.kind is :signed_out and not Server.session_ended {
    <Welcome/>
  } else {
    <div class="empty">
      <Icon name={icons.cloud_fog}/>
      <h1>{error.message}</h1>
      <a class="button primary" href="/">"Back to the guide"</a>
    </div>
  }
}
