// One round, where a researcher follows what has become of each slot.
import locale
import ../../share/plan { Plan }
import ../../src/interviews { Summary }
import ../../src/people
import ../../src/rounds
import ./layout { Shell }
import ./parts { Label, PairNames, StageBadge, round_text, when_text }

view RoundScreen(id: Text) at "/rounds/{id}" in Shell {
  live timetable = await Server.rounds.one(id)
  live addresses = await Server.people.namesakes()

  <title>"A round"</title>
  <header class="reading-width">
    <hgroup>
      <h1>"Round of {locale.moment_date(@timetable.slots[0].start)}"</h1>
      <p>{round_text(@timetable.round)}</p>
    </hgroup>
    if @timetable.slots.any(slot => not slot.is_filled and not slot.has_passed) {
      <a class="button primary" href="/rounds/{id}/fill">"Fill empty slots"</a>
    }
  </header>
  <ol class="timetable reading-width" aria-label="Slots">
    for slot in @timetable.slots key slot.start {
      <li>
        <time>{locale.date_time(slot.start)}</time>
        <div class="stack">
          for summary in slot.interviews {
            <SlotInterview
              summary={summary}
              as_sent={@timetable.round.plan_at(slot.start)}
              addresses={@addresses}
            />
          }
          if not slot.is_filled {
            <p class="muted">
              if slot.has_passed { "Empty, and has passed" } else { "Empty" }
            </p>
          }
        </div>
      </li>
    }
  </ol>
}

view SlotInterview(summary: Summary, as_sent: Plan, addresses: Map<Text, Text>) {
  <div class="slot-line">
    <div>
      <a href="/interviews/{summary.id}">
        <strong>
          <PairNames
            first={Label { name: summary.first.name, address: addresses.get(summary.first_id) }}
            second={Label { name: summary.second.name, address: addresses.get(summary.second_id) }}
          />
        </strong>
      </a>
      if summary.plan != as_sent {
        <p class="muted">"Rearranged: {when_text(summary.plan)} · {summary.plan.place}"</p>
      }
    </div>
    <StageBadge stage={summary.stage}/>
  </div>
}
