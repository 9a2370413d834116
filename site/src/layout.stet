// The frames that go around the screens.
import avatar { Avatar }
import icons { Icon }
import router
import widgets/dialog
import widgets/toasts
import widgets/tooltips
import ./camel { Camel }
import ./sign_in { SignInAgain }
import ../../src/account

// Goes around every screen.
pub view Layout(children: view()) {
  <title>"Camel Library"</title>
  if Server.session_ended { <SignInAgain/> }

  // An invisible screen keeps its typing and its scroll position.
  <div class.signed-out={Server.session_ended}>children()</div>
  <dialog.ConfirmDialog/>
  <toasts.ToastList/>
  <tooltips.Tooltips/>

  // The last title wins, and the screen's may be private.
  if Server.session_ended { <title>"Sign in again"</title> }
}

// Goes around the screens that need an account.
pub view Shell(children: view()) in Layout {
  live me = await Server.account.me()

  task live { await Server.follow_changes() }

  <div class="shell">
    <header>
      <a class="brand" href="/"><Camel/>"Camel Library"</a>
      if @me.role is not :contact { <LibrarianNav/> }
      <div class="row end">
        <a class="me" href="/account" aria-label="Your account">
          <Avatar name={@me.name}/>
          <span class="wide-only">{@me.name}</span>
        </a>
        // This waits for unfinished saves itself, and holds even if the tab is closed meanwhile.
        <button class="ghost small" on.click={Server.sign_out("/")}>"Sign out"</button>
      </div>
    </header>
    <main class="flow">children()</main>
  </div>
}

view LibrarianNav() {
  live section = router.segments().first() else ""

  <nav>
    <a href="/plan" aria-current={if @section == "plan" { "page" }}>
      <Icon name={icons.route}/>"Plan"
    </a>
    <a href="/groups" aria-current={if @section == "groups" { "page" }}>
      <Icon name={icons.tent}/>"Groups"
    </a>
    <a href="/places" aria-current={if @section == "places" { "page" }}>
      <Icon name={icons.map_pin}/>"Places"
    </a>
    <a href="/people" aria-current={if @section == "people" { "page" }}>
      <Icon name={icons.users}/>"People"
    </a>
  </nav>
}

// Goes around the screens for choosing a password.
pub view VisitorLayout(children: view()) in Layout { <Welcome>children()</Welcome> }

// Says what the app is, beside a form for someone who isn't signed in.
pub view Welcome(children: view()) {
  <main class="welcome">
    <div class="welcome-picture">
      <h1>"Camel Library"</h1>
      <p>
        "Books that meet the moving camps. Tell us where your group will water, and we'll plan the walk."
      </p>
      <div class="caravan"><Camel/><Camel/><Camel/></div>
    </div>
    <div class="welcome-form stack">children()</div>
  </main>
}

// An input and its label. If what's typed is refused, Stet puts the reason after the label, inside
// the div.
pub view Field(label: Str, hint: Str = "", ...input) {
  <div>
    <label>{label} <input .../></label>
    if not hint.is_empty() { <small class="muted">{hint}</small> }
  </div>
}

// The buttons at the end of a form in a dialog.
pub view SaveOrCancel(on.cancel) {
  <footer>
    <button type="button" on.click={on.cancel()}>"Cancel"</button>
    <button class="primary">"Save"</button>
  </footer>
}

// A small button at the end of a row.
pub view RowButton(label: Str, icon: icons.Drawing, ...button) {
  <button class="ghost icon small" aria-label={label} data-tip={label} ...>
    <Icon name={icon}/>
  </button>
}
