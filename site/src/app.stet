// The page. Each screen is a view with an address, in one of the files that's imported here.
import calls { CallError }
import site
import widgets/dialog
import ../../src/approvals
import ../../src/counts
import ../../src/raises
import ./layout { Layout }
import ./account_screen
import ./count_editor
import ./counts_screens
import ./history_screen
import ./overview_screen
import ./people_screen
import ./plan_screen
import ./releases_screen
import ./reset_screens
import ./second_look { are_intended }
import ./sign_in { SignInForm }

// No screen approves a minimum without asking the manager first.
claim before Server.approvals.approve(_, _, _) { dialog.confirm returned true }
claim before Server.raises.schedule(_, _, _, _) { dialog.confirm returned true }
claim before Server.raises.put_off_all(_, _, _) { dialog.confirm returned true }

// No screen saves counts without comparing those very figures with the counts in use.
claim before Server.counts.add(_, _, sent) { are_intended(lines: sent) returned true }
claim before Server.counts.correct(_, _, _, sent) { are_intended(lines: sent) returned true }

// The page's settings, which an ordinary app leaves as they are.
const config = site.Config {}

// This takes a screen's place if there's no such address, or if a query that the screen awaits is
// refused.
view ErrorPage(error: CallError) at else in Layout {
  // If a session has just ended, the layout is already offering a sign-in.
  if error.kind is :signed_out and not Server.session_ended {
    <main class="flow narrow"><SignInForm/></main>
  } else {
    <main class="flow narrow">
      <h1>{error.message}</h1>
      <a href="/">"Go to the overview"</a>
    </main>
  }
}
