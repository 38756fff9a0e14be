// When, where and for how long an interview or a round is held, as it's shown.
import icons { Icon }
import locale
import ../../share/plan { Plan }
import ../../share/round { Round }

pub view PlanLines(plan: Plan) {
  <div class="plan">
    <Icon name={icons.calendar}/><span>{when_text(plan)}</span>
    <Icon name={icons.map_pin}/>
    if call_link(plan.place.trim()) is some(link) {
      <a href={link} target="_blank" rel="noreferrer">{plan.place}</a>
    } else {
      <span>{plan.place}</span>
    }
  </div>
}

fn call_link(place: Str) -> Href? {
  if place.starts_with("https://") and not place.has(' ') { safe_href(place) } else { none }
}

pub fn when_text(plan: Plan) -> Text {
  time = if plan.starts_at is some(start) { locale.date_time(start) } else { "No time set" }
  "{time} · {plan.minutes} minutes"
}

pub fn round_text(round: Round) -> Text { "{round.place} · {round.minutes} minutes each" }
