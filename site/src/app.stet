// The page. Each screen is a view with an address. To add one, write it in a file of its own and
// import that file here.
import calls { CallError }
import icons { Icon }
import site
import ./layout { Layout }
import ./account_screen
import ./board_screen
import ./machines_screen
import ./people_screen
import ./quiet_screen
import ./reset_screens
import ./sign_in { SignInForm }
import ./updates_screen

// The page's settings, which an ordinary app leaves as they are.
const config = site.Config {}

// This takes a screen's place if there's no such address, or if a query that the screen awaits is
// refused.
view ErrorPage(error: CallError) at else in Layout {
  <div class="stack refusal">
    // If a session has just ended, the layout is already offering a sign-in.
    if error.kind is :signed_out and not Server.session_ended {
      <SignInForm/>
    } else if error.code == "waiting" {
      <WaitingRoom reason={error.message}/>
    } else {
      <h1>{error.message}</h1>
      <a href="/">"Go to the board"</a>
    }
  </div>
}

view WaitingRoom(reason: Str) {
  <div class="card stack sign-in">
    <Icon name={icons.door_closed} class="emblem"/>
    <h1>"You're on the list"</h1>
    <p>{reason}</p>
    <p class="muted">"The board will appear here as soon as they do."</p>
  </div>
}
