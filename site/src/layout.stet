// What the screens share.
import avatar { Avatar }
import icons { Icon }
import router
import widgets/dialog
import widgets/toasts
import ../../src/account
import ./seeker/unsaved_notes { RefusedNotes }
import ./sign_in { SignInAgain }

// Goes around every screen.
pub view Layout(children: view()) {
  <title>"Puzzle Trails"</title>
  if Server.session_ended { <SignInAgain/> }

  // An invisible screen keeps its typing and its scroll position.
  <div class.signed-out={Server.session_ended}>
    children()
    <dialog.ConfirmDialog/>
    <toasts.ToastList/>
  </div>

  // The last title wins, and the screen's may be private.
  if Server.session_ended { <title>"Sign in again"</title> }
}

// Goes around the screens that need no account.
pub view VisitorLayout(children: view()) in Layout {
  <main class="flow narrow">children()</main>
}

// Goes around the screens that need an account.
pub view Shell(children: view()) in Layout {
  live name = await Server.account.my_name()
  live section = router.segments().first() else "trails"

  // This is how a repair reaches a seeker whose page is already open.
  task live { await Server.follow_changes() }

  <div class="shell">
    <header>
      <a class="brand" href="/"><Icon name={icons.signpost}/>"Puzzle Trails"</a>
      <nav>
        <a href="/" aria-current={if @section == "trails" { "page" }}>
          <Icon name={icons.footprints}/>"Walk"
        </a>
        <a href="/set" aria-current={if @section == "set" { "page" }}>
          <Icon name={icons.drafting_compass}/>"Set"
        </a>
      </nav>
      <div class="row">
        <a href="/account" aria-label="Your account"><Avatar name={@name}/></a>
        <button class="ghost small" on.click={Server.sign_out("/")}>"Sign out"</button>
      </div>
    </header>
    <main class="flow">
      <RefusedNotes/>
      children()
    </main>
  </div>
}

// An input and its label. If what's typed is refused, Stet puts the reason after the label, inside
// the div.
pub view Field(label: Str, hint: Str? = none, ...input) {
  <div class="field">
    <label>{label} <input aria-description={hint} .../></label>
    if hint is some(text) { <small class="muted">{text}</small> }
  </div>
}

pub view LongField(label: Str, hint: Str, ...textarea) {
  <div class="field">
    <label>{label} <textarea aria-description={hint} ...></textarea></label>
    <small class="muted">{hint}</small>
  </div>
}

pub view CheckField(label: Str, hint: Str, ...input) {
  <div class="field">
    <label><input type="checkbox" aria-description={hint} .../> {label}</label>
    <small class="muted">{hint}</small>
  </div>
}

// A dialog around one form. A tap outside leaves it open, since that may be to put a keyboard away.
pub view FormDialog(title: Str, on.close, children: view()) {
  <dialog.AlertDialog role="dialog" aria-label={title} class="form-dialog" on.close={on.close()}>
    <h2>{title}</h2>
    children()
  </dialog.AlertDialog>
}

pub view FormButtons(submit: Str, on.cancel) {
  <footer>
    <button type="button" on.click={on.cancel()}>"Cancel"</button>
    <button class="primary">{submit}</button>
  </footer>
}
