// What the screens share.
import avatar { Avatar }
import icons { Icon }
import page
import router
import widgets/dialog
import widgets/toasts
import widgets/tooltips
import ../../src/account
import ../../src/status
import ./errands { ErrandDialog }
import ./sign_in { SignInAgain }
import ./unsent_list { UnsentLink, UnsentList }

// Goes around every screen.
pub view Layout(children: view()) {
  <title>"The Fence Last Seen"</title>
  if Server.session_ended { <SignInAgain/> }

  // An invisible screen keeps its typing and its scroll position.
  <div class.signed-out={Server.session_ended}>children()</div>
  <dialog.ConfirmDialog/>
  <toasts.ToastList/>
  <tooltips.Tooltips/>

  // The last title wins, and the screen's may be private.
  if Server.session_ended { <title>"Sign in again"</title> }
}

// Goes around the screens that a visitor can reach.
pub view Plain(children: view()) in Layout {
  <main class="flow narrow"><UnsentLink/>children()</main>
}

// Goes around the screens that need an account.
pub view Shell(children: view()) in Layout {
  live me = await Server.account.me()
  live fences = await Server.status.all()
  live section = router.segments().first() else "fences"

  task live { await Server.follow_changes() }

  <div class="shell">
    <header>
      <a class="brand" href="/"><Icon name={icons.fence}/>"The Fence Last Seen"</a>
      <nav>
        <NavLink href="/" is_current={@section == "fences"}>
          <Icon name={icons.fence}/>"Fences"
        </NavLink>
        <NavLink href="/breaks" is_current={@section == "breaks"}>
          <Icon name={icons.triangle_alert}/>"Breaks"
        </NavLink>
        <NavLink href="/log" is_current={@section == "log"}>
          <Icon name={icons.notebook_text}/>"Log"
        </NavLink>
        <NavLink href="/families" is_current={@section == "families"}>
          <Icon name={icons.users}/>"Families"
        </NavLink>
        if @me.is_leader {
          <NavLink href="/people" is_current={@section == "people"}>
            <Icon name={icons.user_cog}/>"People"
          </NavLink>
        }
      </nav>
      <a class="row account-link" href="/account" aria-label="Your account">
        <Avatar name={@me.details.name}/>
        <span class="wide-only">{@me.details.name}</span>
      </a>
    </header>
    <main class="flow"><UnsentList fences={@fences}/>children()</main>
  </div>
  <ErrandDialog fences={@fences}/>
}

view NavLink(is_current: Bool, children: view(), ...a) {
  <a aria-current={if is_current { "page" }} ...>
    children()
  </a>
}

// An input and its label. If what's typed is refused, Stet puts the reason after the label, inside
// the div.
pub view Field(label: Str, ...input) {<div><label>{label} <input .../></label></div>}

// The buttons at the end of a dialog's form, and the id that makes it an entry of its own. `form`
// passes that to a mutation's `entry` or `_entry` (src/entries.stet).
pub view DialogButtons(accept: Str, on.cancel) {
  var entry = page.uuid()

  <input type="hidden" name="entry" value={@entry}/>
  <DialogFooter accept={accept} on.cancel={on.cancel()}/>
}

// Just the buttons, for a form that's kept on the device, and so already has an id.
pub view DialogFooter(accept: Str, on.cancel) {
  <footer>
    <button type="button" on.click={on.cancel()}>"Cancel"</button>
    <button class="primary">{accept}</button>
  </footer>
}
