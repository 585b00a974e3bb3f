// What the screens share.
import avatar { Avatar }
import icons { Icon }
import router
import widgets/dialog
import widgets/toasts
import ../../src/account
import ../../src/machines
import ../../src/people
import ./sign_in { SignInAgain }

// Goes around every screen.
pub view Layout(children: view()) {
  <title>"Will a Dryer Be Free"</title>
  if Server.session_ended { <SignInAgain/> }

  // An invisible screen keeps its typing and its scroll position.
  <div class.signed-out={Server.session_ended}>children()</div>
  <dialog.ConfirmDialog/>
  <toasts.ToastList/>

  // The last title wins, and the screen's may be private.
  if Server.session_ended { <title>"Sign in again"</title> }
}

// Goes around the screens that need no account.
pub view Doorstep(children: view()) in Layout {
  <main class="flow narrow">children()</main>
}

// Goes around the screens that need one.
pub view Shell(children: view()) in Layout {
  live me = await Server.account.me()

  task live { await Server.follow_changes() }

  <div class="shell">
    <header>
      <a class="brand" href="/"><Icon name={icons.washing_machine}/>"Laundry room"</a>
      <nav>
        <NavLink section="" href="/"><Icon name={icons.layout_grid}/>"Board"</NavLink>
        <NavLink section="updates" href="/updates"><Icon name={icons.bell}/>"Updates"</NavLink>
        <NavLink section="quiet-times" href="/quiet-times">
          <Icon name={icons.calendar_clock}/>"Quiet times"
        </NavLink>
        if @me.is_superintendent { <SuperintendentLinks/> }
      </nav>
      <div class="row">
        <a class="account-link" href="/account" aria-label="Your account">
          <Avatar name={@me.name}/>
          <span class="wide-only">{@me.name}</span>
        </a>
        <button class="ghost small" on.click={Server.sign_out("/")}>"Sign out"</button>
      </div>
    </header>
    <main class="flow">children()</main>
  </div>
}

// Each link counts what's waiting for the superintendent there.
view SuperintendentLinks() {
  live listed = Server.machines.list()
  live everyone = Server.people.list()
  live reported = @listed?.count(machine => not machine.problems.is_empty()) else 0
  live newcomers = @everyone?.count(person => person.is_newcomer) else 0

  <NavLink section="machines" href="/machines">
    <Icon name={icons.wrench}/>
    "Machines"
    if @reported > 0 { <span class="badge warning">"{@reported}"</span> }
  </NavLink>
  <NavLink section="people" href="/people">
    <Icon name={icons.users}/>
    "People"
    if @newcomers > 0 { <span class="badge warning">"{@newcomers}"</span> }
  </NavLink>
}

// `section` is the first part of the addresses at which the link is the current one.
view NavLink(section: Str, children: view(), ...a) {
  live is_current = (router.segments().first() else "") == section

  <a aria-current={if @is_current { "page" }} ...>
    children()
  </a>
}

// An input and its label. If what's typed is refused, Stet puts the reason after the label, inside
// the div.
pub view Field(label: Str, ...input) {<div><label>{label} <input .../></label></div>}

pub view FormButtons(accept: Str, on.cancel) {
  <footer>
    <button type="button" on.click={on.cancel()}>"Cancel"</button>
    <button class="primary">{accept}</button>
  </footer>
}
