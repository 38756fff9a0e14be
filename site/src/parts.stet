// Small views that several screens draw.
import avatar { Avatar }
import icons { Icon }
import locale
import notices { Notices }
import storage
import ../../share/plan { Plan, Stage }
import ../../share/round { Round }
import ../../src/comparison { Usage }
import ./names { Label, Names }

pub view PairAvatars(first: Str, second: Str) {
  <span class="pair-avatars" aria-hidden="true"><Avatar name={first}/><Avatar name={second}/></span>
}

// For a researcher whose screen the pair can see. It's kept on the device, so that no reload, new
// tab or sign-in shows them each other's choices.
pub live hides_meanings = storage.slot("hides-meanings", false, area: :device)

pub view HideMeaningsSwitch() {
  <label>
    <input
      type="checkbox"
      role="switch"
      checked={@hides_meanings.value}
      on.change={@hides_meanings.set(checked)}
    />
    "Hide meanings"
  </label>
}

// Goes around anything that tells which meaning a named person chose.
pub view UnlessHidden(children: view()) {
  if not @hides_meanings.value { children() }
}

// For the screens that the pair may be looking at.
pub fn discreet(label: Label) -> Label {
  if @hides_meanings.value { label.without_address() } else { label }
}

// Stet's own notices quote the notes, on any screen, if their form goes, or a save fails or
// clashes with another's. This draws those in its place, and leaves the rest to it. It goes by the
// switch alone, since whoever typed the notes may have lost their role since.
pub view HiddenQuotes() {
  if @hides_meanings.value {
    for is_status in [false, true] {
      <Notices class="alert reading-width" status={is_status}>
        view show(notice) {
          if notice.label == "Notes" or not notice.quote.is_empty() {
            <p>"A message about unsaved text is hidden while “Hide meanings” is on."</p>
            <notices.Buttons notice={notice}/>
          }
        }
      </Notices>
    }
  }
}

// What each of a pair means by an expression, as two speech bubbles.
pub view Voices(usage: Usage, first: Label, second: Label) {
  <UnlessHidden>
    <div class="voices">
      <p class="voice">
        <small><Names labels={[first]}/></small><span>{usage.first else "(erased)"}</span>
      </p>
      <p class="voice">
        <small><Names labels={[second]}/></small><span>{usage.second else "(erased)"}</span>
      </p>
    </div>
  </UnlessHidden>
}

// What someone is told before a volunteer leaves or is taken out. `whose` is "Your" or "Their".
pub fn what_leaving_erases(whose: Str) -> Text {
  "{whose} answers leave the study at once. They can remain in the server's files for a day, and stay in backups and downloads already made. {whose} name, past discussion lists and the researchers' notes stay."
}

// For the steps that call off all of someone's open interviews.
pub const calling_off_is_final = "Calling off an interview that both have accepted is final: that pair can't be invited together again. A researcher can rearrange it instead."

pub table stage_label(stage: Stage) -> Str {
  :invited  => "Awaiting replies"
  :agreed   => "Ready to talk"
  :finished => "Finished"
  :declined => "Declined"
  :canceled => "Canceled"
  :lapsed   => "Lapsed"
}

pub view StageBadge(stage: Stage) {
  <span
    class="badge stage"
    class.warning={stage is :invited}
    class.primary={stage is :agreed}
    class.success={stage is :finished}
  >
    {stage_label(stage)}
  </span>
}

pub view PlanLines(plan: Plan) {
  <div class="plan">
    <Icon name={icons.calendar}/><span>{when_text(plan)}</span>
    <Icon name={icons.map_pin}/>
    if call_link(plan.place.trim()) is some(link) {
      <a href={link} target="_blank" rel="noreferrer">{plan.place}</a>
    } else {
      <span>{plan.place}</span>
    }
  </div>
}

fn call_link(place: Str) -> Href? {
  if place.starts_with("https://") and not place.has(' ') { safe_href(place) } else { none }
}

pub view DownloadLink(file: Str) {
  <a class="button ghost" href="/downloads/{file}" download="">
    <Icon name={icons.download}/>"Download CSV"
  </a>
}

pub fn when_text(plan: Plan) -> Text {
  time = if plan.starts_at is some(start) { locale.date_time(start) } else { "No time set" }
  "{time} · {plan.minutes} minutes"
}

pub fn round_text(round: Round) -> Text { "{round.place} · {round.minutes} minutes each" }
