// The screens that plan a new round, and fill the empty slots of one that has been sent.
import editing { Draft }
import icons { Icon }
import ../../share/plan { Minutes, Place, usual_minutes }
import ../../share/round { Round, Slots, most_slots }
import ../../src/people
import ../../src/planning { Target }
import ../../src/rounds
import ./layout { Field, Shell }
import ./plans { round_text }
import ./proposal { Proposal }

// A round as it's typed, in which each slot has a row that can be removed.
data SlotRow { key id: Int, start: Moment }
data Typed { place: Place, minutes: Minutes = usual_minutes, rows: List<SlotRow> }

fn Typed.target(self) -> Target? {
  :new(Round { place: @place, minutes: @minutes, slots: try Slots.of(@rows.map(row => row.start)) })
}

view NewRound() at "/rounds/new" in Shell {
  live addresses = await Server.people.namesakes()
  var draft = Draft<Typed>.blank().preset((edit new) => new.rows.add().id.set(1))
  var attempt = 0

  // Taking the form has its fields say what's wrong with them.
  fn propose(_typed: Typed) { @attempt += 1 }

  <title>"Plan a round"</title>
  <form class="card reading-width" edits={edit @draft} key={1} on.submit={propose(form)}>
    <h1>"Plan a round"</h1>
    <Field label="Where" placeholder="A room, or a link to a call" value={edit @draft.place}/>
    <Field label="Length in minutes" inputmode="numeric" value={edit @draft.minutes}/>
    <SlotFields draft={edit @draft}/>
    <footer><button class.primary={@attempt == 0}>"Propose pairs"</button></footer>
  </form>
  if @attempt > 0 {
    <Proposal target={@draft.value()?.target()} addresses={@addresses} attempt={edit @attempt}/>
  }
}

view SlotFields(edit draft: Draft<Typed>) {
  // It starts as the latest slot ends, if that's known.
  fn add_slot() {
    latest = @draft.rows.filter_map(row => row.start.value()).max()
    minutes = @draft.minutes.value()
    edit row = @draft.rows.add()
    row.id.set(Random.below(1 << 50))
    if latest is some(start) and minutes is some(length) { row.start.set(start + 1m * length) }
  }

  <fieldset class="stack">
    <legend>"Slots"</legend>
    <small class="muted">"Give up to {most_slots} start times, in any order."</small>
    for i, row in @draft.rows {
      <div class="slot-field">
        <Field label="Slot {i + 1}" type="datetime-local" value={edit @draft.rows[i].start}/>
        <button
          type="button"
          class="ghost icon"
          aria-label="Remove slot {i + 1}"
          disabled={@draft.rows.size == 1}
          on.click={_ = @draft.rows.remove(i)}
        >
          <Icon name={icons.x}/>
        </button>
      </div>
    }
    <div>
      <button type="button" disabled={@draft.rows.size >= most_slots} on.click={add_slot()}>
        <Icon name={icons.plus}/>
        "Add the next slot"
      </button>
    </div>
  </fieldset>
}

view FillRound(id: Text) at "/rounds/{id}/fill" in Shell {
  live timetable = await Server.rounds.one(id)
  live addresses = await Server.people.namesakes()
  var attempt = 0

  <title>"Fill empty slots"</title>
  <header class="reading-width">
    <hgroup>
      <h1>"Fill empty slots"</h1>
      <p>{round_text(@timetable.round)}</p>
    </hgroup>
    <a class="button ghost" href="/rounds/{id}">"Back to the round"</a>
  </header>
  <Proposal target={Target.saved(id)} addresses={@addresses} attempt={edit @attempt}/>
}
