// What the screens share.
import avatar { Avatar }
import icons { Icon }
import router
import widgets/dialog
import widgets/toasts
import ../../src/account
import ./sign_in { SignInAgain }
import ./sign_out { sign_out }

// Goes around every screen.
pub view Layout(children: view()) {
  <title>"Mural Damage Reports"</title>
  if Server.session_ended { <SignInAgain/> }

  // An invisible screen keeps its typing and its scroll position.
  <div class.signed-out={Server.session_ended}>children()</div>

  // The last title wins, and the screen's may be private.
  if Server.session_ended { <title>"Sign in again"</title> }
}

// Goes around the screens that a visitor may see.
pub view Doorway(children: view()) in Layout { <main class="flow narrow">children()</main> }

// Goes around the screens that need an account.
pub view Shell(children: view()) in Layout {
  live name = await Server.account.my_name()
  live is_painter = await Server.account.is_painter()

  task live { await Server.follow_changes() }

  <div class="shell">
    <header>
      <Brand/>
      <nav>
        if @is_painter {
          <NavLink section="review"><Icon name={icons.layers}/>"Review"</NavLink>
          <NavLink section="visits"><Icon name={icons.clipboard_list}/>"Visits"</NavLink>
        }
        <NavLink section="walls"><Icon name={icons.grid_3x3}/>"Report"</NavLink>
        <NavLink section="reports"><Icon name={icons.file_text}/>"My reports"</NavLink>
      </nav>
      <div class="row">
        <a class="account" href="/account" aria-label="Your account">
          <Avatar name={@name}/><span class="wide-only">{@name}</span>
        </a>
        <button class="ghost small" on.click={sign_out()}>"Sign out"</button>
      </div>
    </header>
    children()
  </div>
  <dialog.ConfirmDialog/>
  <toasts.ToastList/>
}

// Goes around the screens for accounts, which are each a short form.
pub view Settings(children: view()) in Shell { <main class="flow narrow">children()</main> }

view Brand() {
  <a class="brand" href="/"><Icon name={icons.landmark}/>"Town Murals"</a>
}

view NavLink(section: Str, children: view()) {
  live current = router.segments().first() else "walls"

  <a href="/{section}" aria-current={if @current == section { "page" }}>
    children()
  </a>
}

// An input and its label. If what's typed is refused, Stet puts the reason after the label, inside
// the div.
pub view Field(label: Str, ...input) {<div><label>{label} <input .../></label></div>}

// "Just now", or "Earlier" with a time, which a form reads as the optional `earlier`.
pub view WhenField(question: Str, label: Str, hint: Str, starts_earlier: Bool = false) {
  var was_earlier = starts_earlier

  <fieldset>
    <legend>{question}</legend>
    <div class="row">
      <label>
        <input type="radio" checked={not @was_earlier} on.change={@was_earlier = false}/>
        "Just now"
      </label>
      <label>
        <input type="radio" checked={@was_earlier} on.change={@was_earlier = true}/>"Earlier"
      </label>
    </div>
    if @was_earlier {
      <Field label={label} name="earlier" type="datetime-local" required/>
    }
    <small class="muted">{hint}</small>
  </fieldset>
}

// A click outside doesn't close it, since that would lose what's been entered.
pub view FormDialog(title: Str, on.close, children: view()) {
  <dialog.AlertDialog aria-label={title} on.close={on.close()}>
    <h2>{title}</h2>
    children()
  </dialog.AlertDialog>
}
