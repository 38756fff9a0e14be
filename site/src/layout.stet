// The frames that go around the screens.
import avatar { Avatar }
import icons { Icon }
import router
import widgets/dialog
import widgets/toasts
import ../../src/account
import ../../src/invitations
import ./hide_meanings { HiddenQuotes }
import ./sign_in { SignInAgain }

// Goes around every screen.
pub view Layout(children: view()) {
  <title>"Same Word, Different Meaning"</title>
  if Server.session_ended { <SignInAgain/> }

  // An invisible screen keeps its typing and its scroll position.
  <div class.signed-out={Server.session_ended}>
    children()
    <dialog.ConfirmDialog/>
    <toasts.ToastList/>
  </div>

  // For the screens outside Shell. Stet passes over one that's hidden, as that div can be.
  <HiddenQuotes/>

  // The last title wins, and the screen's may be private.
  if Server.session_ended { <title>"Sign in again"</title> }
}

// Goes around the screens that a visitor can open.
pub view VisitorLayout(children: view()) in Layout { <main class="flow narrow">children()</main> }

// Goes around the screens that need an account.
pub view Shell(children: view()) in Layout {
  live me = await Server.account.me()

  task live { await Server.follow_changes() }

  <div class="shell">
    <header>
      <a class="brand" href="/"><Icon name={icons.messages_square}/>"Same Word"</a>
      <nav>
        if @me.role is not :volunteer { <ResearcherLinks/> }
        if @me.is_enrolled { <VolunteerLinks/> }
      </nav>
      <div class="row">
        <a class="person" href="/account" aria-label="Your account">
          <Avatar name={@me.name}/>
          <span class="wide-only">{@me.name}</span>
        </a>
        <button class="ghost" on.click={Server.sign_out("/")}>"Sign out"</button>
      </div>
    </header>
    <main class="flow">
      children()
      <HiddenQuotes/>  // Layout's would be out of sight, below this frame.
    </main>
  </div>
}

view ResearcherLinks() {
  <NavLink section="pairs"><Icon name={icons.list_ordered}/>"Pairs"</NavLink>
  <NavLink section="rounds"><Icon name={icons.calendar_days}/>"Rounds"</NavLink>
  <NavLink section="interviews"><Icon name={icons.mic}/>"Interviews"</NavLink>
  <NavLink section="expressions"><Icon name={icons.book_a}/>"Expressions"</NavLink>
  <NavLink section="people"><Icon name={icons.users}/>"People"</NavLink>
}

view VolunteerLinks() {
  live mine = Server.invitations.mine()
  live unanswered =
    @mine?.count(it => it.stage is :invited and not it.me.has_accepted and not it.is_repeat) else 0

  <NavLink section="my-words"><Icon name={icons.book_a}/>"My words"</NavLink>
  <NavLink section="my-interviews">
    <Icon name={icons.mic}/>
    "My interviews"
    if @unanswered > 0 {
      <span class="badge primary" title="Waiting for your reply">"{@unanswered}"</span>
    }
  </NavLink>
}

view NavLink(section: Str, children: view()) {
  <a href="/{section}" aria-current={if router.segments().first() == section { "page" }}>
    children()
  </a>
}

// An input and its label. If what's typed is refused, Stet puts the reason after the label, inside
// the div.
pub view Field(label: Str, ...input) {<div><label>{label} <input .../></label></div>}
