// The page. Each screen is a view with an address. To add one, write it in a file of its own and
// import that file here.
import calls { CallError }
import site
import widgets/dialog
import ../../src/break_claims
import ../../src/breaks
import ../../src/claims
import ../../src/fences
import ../../src/patrols
import ../../src/people
import ./account_screen
import ./breaks_screen
import ./families_screen
import ./fence_screen
import ./layout { Plain }
import ./log_screen
import ./overview_screen
import ./people_screen
import ./reset_screens
import ./sign_in { SignInForm }
import ./unsent

// Nothing is sent that a reload could lose.
claim before Server.patrols.log() { unsent.keep called }
claim before Server.breaks.report() { unsent.keep called }

// Nothing that takes away a claim, a patrol or a fence for good is sent without asking first.
claim before Server.people.set_disabled(is_disabled: is_disabled) {
  not is_disabled or dialog.confirm returned true
}

claim before Server.claims.release() { dialog.confirm returned true }
claim before Server.break_claims.release() { dialog.confirm returned true }
claim before Server.patrols.remove() { dialog.confirm returned true }
claim before Server.fences.remove() { dialog.confirm returned true }

// The page's settings, which an ordinary app leaves as they are.
const config = site.Config {}

// This takes a screen's place if there's no such address, or if a query that the screen awaits is
// refused.
view ErrorPage(error: CallError) at else in Plain {
  // If a session has just ended, the layout is already offering a sign-in.
  if error.kind is :signed_out and not Server.session_ended {
    <SignInForm/>
  } else {
    <h1>{error.message}</h1>
    <a href="/">"Go to the fences"</a>
  }
}
