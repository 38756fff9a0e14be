// "Hide meanings", for a researcher whose screen the pair can see. While it's on, no screen shows
// which meaning a named person chose, the notes, or a message that quotes unsaved text. The screens
// of a pair and an interview also leave out addresses.
//
// Only this file can read the switch, so a screen hides something by using what's here.
import drafts
import editing { Draft }
import notices { Notices }
import storage
import widgets/toasts
import ../../src/checklist { Notes }
import ../../src/comparison { Usage }
import ./names { Label, Names }

// It's kept on the device, so that no reload, new tab or sign-in shows the pair each other's
// choices.
live hides_meanings = storage.slot("hides-meanings", false, area: :device)

pub view HideMeaningsSwitch() {
  <label>
    <input
      type="checkbox"
      role="switch"
      checked={@hides_meanings.value}
      on.change={@hides_meanings.set(checked)}
    />
    "Hide meanings"
  </label>
}

// Goes around anything that tells which meaning a named person chose.
pub view UnlessHidden(children: view()) {
  if not @hides_meanings.value { children() }
}

// What each of a pair means by an expression, as two speech bubbles.
pub view Voices(usage: Usage, first: Label, second: Label) {
  <UnlessHidden>
    <div class="voices">
      <p class="voice">
        <small><Names labels={[first]}/></small><span>{usage.first else "(erased)"}</span>
      </p>
      <p class="voice">
        <small><Names labels={[second]}/></small><span>{usage.second else "(erased)"}</span>
      </p>
    </div>
  </UnlessHidden>
}

// For the names on the screens that the pair may be looking at.
pub fn discreet(label: Label) -> Label {
  if @hides_meanings.value { label.without_address() } else { label }
}

// The form stays on the page while it's hidden, so that it keeps what has been typed. Without
// Autosave, a reload would lose a hidden field's text, or quote it in a notice.
pub view NotesForm(id: Str, notes: Notes) {
  var draft = Draft.of(notes)

  if @hides_meanings.value {
    <p class="card muted">"The notes are hidden while “Hide meanings” is on."</p>
  }
  <form
    class="card"
    hidden={@hides_meanings.value}
    edits={edit @draft}
    key={id}
    on.submit={
      await Server.checklist.save_notes(id, form)
      toasts.show("Your notes are saved.", kind: :success)
    }
  >
    <label>
      "Notes"
      <textarea aria-label="Notes" rows="5" value={edit @draft}></textarea>
      <small>"Only researchers see these."</small>
    </label>
    <drafts.Autosave name="notes"/>
    <button>"Save notes"</button>
  </form>
}

// Stet's own notices quote the notes, on any screen, if their form goes, or a save fails or
// clashes with another's. This draws those in its place, and leaves the rest to it. It goes by the
// switch alone, since whoever typed the notes may have lost their role since. layout.stet puts it
// on every screen.
pub view HiddenQuotes() {
  if @hides_meanings.value {
    for is_status in [false, true] {
      <Notices class="alert reading-width" status={is_status}>
        view show(notice) {
          if notice.label == "Notes" or not notice.quote.is_empty() {
            <p>"A message about unsaved text is hidden while “Hide meanings” is on."</p>
            <notices.Buttons notice={notice}/>
          }
        }
      </Notices>
    }
  }
}
