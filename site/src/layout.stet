// What the screens share.
import avatar { Avatar }
import drafts
import icons { Icon }
import router
import widgets/dialog
import widgets/menus
import widgets/toasts
import widgets/tooltips
import ../../src/account
import ../../src/harbor_clock
import ./harbor_day
import ./sign_in { SignInAgain }

// Goes around every screen.
pub view Layout(children: view()) {
  <title>"Mooring Check"</title>
  if Server.session_ended { <SignInAgain/> }

  // An invisible screen keeps its typing and its scroll position.
  <div class.signed-out={Server.session_ended}>children()</div>
  <dialog.ConfirmDialog/>
  <toasts.ToastList/>
  <tooltips.Tooltips/>

  // The last title wins, and the screen's may be private.
  if Server.session_ended { <title>"Sign in again"</title> }
}

// Goes around the screens that need an account.
pub view Shell(children: view()) in Layout {
  live me = await Server.account.me()
  live harbor_time = await Server.harbor_clock.tell()

  // Shows what the rest of the crew does meanwhile.
  task live { await Server.follow_changes() }

  task keep_time {
    restart on @harbor_time

    await harbor_day.follow(@harbor_time)
  }

  <div class="shell">
    <header class="dark">
      <a class="brand" href="/"><Icon name={icons.anchor}/>"Mooring Check"</a>
      <nav>
        <NavLink href="/" section="moorings"><Icon name={icons.sailboat}/>"Moorings"</NavLink>
        <NavLink href="/work" section="work"><Icon name={icons.wrench}/>"Work list"</NavLink>
        <NavLink href="/parts" section="parts"><Icon name={icons.link}/>"Parts"</NavLink>
        <NavLink href="/logbook" section="logbook"><Icon name={icons.book_open}/>"Logbook"</NavLink>
        if @me.is_harbormaster {
          <NavLink href="/people" section="people"><Icon name={icons.users}/>"Crew"</NavLink>
        }
      </nav>
      <menus.Menu class="ghost" aria-label="Your account">
        view label() {
          <Avatar name={@me.name}/>
          <span class="wide-only">{@me.name}</span>
        }
        <menus.MenuLink href="/account">"Account"</menus.MenuLink>
        <menus.MenuItem on.click={Server.sign_out("/")}>"Sign out"</menus.MenuItem>
      </menus.Menu>
    </header>
    <main class="flow"><drafts.UnsavedDrafts/>children()</main>
  </div>
}

// `section` is how the addresses of its screens begin.
view NavLink(section: Str, children: view(), ...a) {
  live is_current = (router.segments().first() else "moorings") == section

  <a aria-current={if @is_current { "page" }} ...>
    children()
  </a>
}

// Goes around the screens for someone who isn't signed in.
pub view Doorway(children: view()) in Layout { <Porch>children()</Porch> }

pub view Porch(children: view()) {
  <main class="porch">
    <div class="porch-title">
      <Icon name={icons.anchor}/>
      <strong>"Mooring Check"</strong>
      <p>"Know what has to be replaced before the next lift."</p>
    </div>
    children()
  </main>
}

// Takes the place of a screen that has nothing to show.
pub view ErrorCard(message: Str) {
  <Porch>
    <div class="card stack">
      <h1>{message}</h1>
      <a href="/">"Go to the moorings"</a>
    </div>
  </Porch>
}

// An input and its label. If what's typed is refused, Stet puts the reason after the label, inside
// the div.
pub view Field(label: Str, ...input) {<div><label>{label} <input .../></label></div>}

// A form's last row, in a dialog. `children` is the label of the button that sends it.
pub view DialogButtons(children: view(), on.cancel) {
  <footer>
    <button type="button" on.click={on.cancel()}>"Cancel"</button>
    <button class="primary">children()</button>
  </footer>
}
