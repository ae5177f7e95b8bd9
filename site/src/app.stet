// The page. Each screen is a view with an address. To add one, write it in a file of its own and
// import that file here.
import calls { CallError }
import site
import ./layout { Lobby }
import ./account_screen
import ./ask_screen
import ./people_screen
import ./questions_screen
import ./removed_screen
import ./reset_screens
import ./rounds_screen
import ./sign_in { SignInForm }
import ./thread_screen
import ./threads_screen
import ./topic_screen
import ./topics_screen

// The page's settings, which an ordinary app leaves as they are.
const config = site.Config {}

// This takes a screen's place if there's no such address, or if a query that the screen awaits is
// refused.
view ErrorPage(error: CallError) at else in Lobby {
  // If a session has just ended, the layout is already offering a sign-in.
  if error.kind is :signed_out and not Server.session_ended {
    <SignInForm/>
  } else {
    (heading, detail) = error.message.cut('\n')
    <h1>{heading}</h1>
    if detail is some(text) { <p class="reason">{text}</p> }
    <a href="/">"Go to the threads"</a>
  }
}
