// The page. Each screen is a view with an address, in one of the files that's imported here.
import calls { CallError }
import router
import site
import ../../src/account { Me }
import ./layout { Layout, Shell }
import ./account_screen
import ./enroll_screen
import ./expression_form
import ./expressions_screen
import ./interview_screen
import ./interviews_screen
import ./invitations_screen
import ./pair_screen
import ./pairs_screen
import ./people_screen
import ./planning_screens
import ./reset_screens
import ./round_screen
import ./rounds_screen
import ./welcome { Welcome }
import ./words_screen

// A draft of a researcher's notes shouldn't outlast their sign-in on a shared device.
const config = site.Config { erase_unsent_at_sign_out: true }

// Each kind of person starts on a screen of their own.
view Home() at "/" in Shell {
  live me = await Server.account.me()

  task go_on { router.replace(first_screen(@me)) }
}

fn first_screen(me: Me) -> Href {
  if me.role is not :volunteer { return "/pairs" }
  if me.is_enrolled { "/my-words" } else { "/take-part" }
}

// This takes a screen's place if there's no such address, or if a query that the screen awaits is
// refused.
view ErrorPage(error: CallError) at else in Layout {
  // If a session has just ended, the layout is already offering a sign-in.
  if error.kind is :signed_out and not Server.session_ended {
    <Welcome/>
  } else {
    <main class="flow narrow">
      <h1>{error.message}</h1>
      <p><a href="/">"Go to the start"</a></p>
    </main>
  }
}
