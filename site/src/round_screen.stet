// One round, where a researcher follows what has become of each slot.
import icons { Icon }
import locale
import ../../share/plan { Plan }
import ../../src/interviews { Summary }
import ../../src/people
import ../../src/rounds
import ./layout { Shell }
import ./names { Addresses, Names, guest_labels, spoken }
import ./plans { round_text, when_text }
import ./running_late { RunningLate }
import ./stages { StageBadge }

view RoundScreen(id: Text) at "/rounds/{id}" in Shell {
  live timetable = await Server.rounds.one(id)
  live addresses = await Server.people.namesakes()
  var late: Summary? = none

  <title>"A round"</title>
  <header class="reading-width">
    <hgroup>
      <h1>"Round of {locale.moment_date(@timetable.slots[0].start)}"</h1>
      <p>{round_text(@timetable.round)}</p>
    </hgroup>
    if @timetable.slots.any(slot => not slot.is_filled and not slot.has_passed) {
      <a class="button primary" href="/rounds/{id}/fill">"Fill empty slots"</a>
    }
  </header>
  <ol class="timetable reading-width" aria-label="Slots">
    for slot in @timetable.slots key slot.start {
      <li>
        <time>{locale.date_time(slot.start)}</time>
        <div class="stack">
          for summary in slot.interviews {
            <SlotInterview
              summary={summary}
              as_sent={@timetable.round.plan_at(slot.start)}
              addresses={@addresses}
              on.late={@late = summary}
            />
          }
          if not slot.is_filled {
            <p class="muted">
              if slot.has_passed { "Empty, and has passed" } else { "Empty" }
            </p>
          }
        </div>
      </li>
    }
  </ol>
  if @late is some(late) {
    <RunningLate late={late} addresses={@addresses} on.close={@late = none}/>
  }
}

view SlotInterview(summary: Summary, as_sent: Plan, addresses: Addresses, on.late) {
  live guests = guest_labels(summary, addresses)

  <div class="slot-line">
    <div>
      <a href="/interviews/{summary.id}">
        <strong><Names labels={@guests}/></strong>
      </a>
      if summary.plan != as_sent {
        <p class="muted">"Rearranged: {when_text(summary.plan)} · {summary.plan.place}"</p>
      }
    </div>
    <div class="slot-state">
      <StageBadge stage={summary.stage}/>
      if summary.stage.is_open() and summary.plan.starts_at is not none {
        <button class="small" aria-label="Running late: {spoken(@guests)}" on.click={on.late()}>
          <Icon name={icons.clock}/>
          "Running late"
        </button>
      }
    </div>
  </div>
}
