// One interview, where a researcher follows the replies and then ticks off what was covered.
import widgets/dialog
import ../../src/checklist { Checklist, Item, ItemKey }
import ../../src/interviews { Summary }
import ../../src/people
import ./hide_meanings { HideMeaningsSwitch, NotesForm, Voices, discreet }
import ./interview_sidebar { Arrangements }
import ./layout { Shell }
import ./names { Label, Names, guest_labels }
import ./stages { StageBadge }

view InterviewScreen(id: Text) at "/interviews/{id}" in Shell {
  live list = await Server.checklist.of_interview(id)
  live addresses = await Server.people.namesakes()
  live summary = @list.summary
  live guests = guest_labels(@summary, @addresses)
  live first = discreet(@guests[0])
  live second = discreet(@guests[1])

  <title>"{@summary.first.name} & {@summary.second.name}"</title>
  <header>
    <hgroup>
      <h1><Names labels={[@first, @second]}/></h1>
      <p><StageBadge stage={@summary.stage}/></p>
    </hgroup>
    <HideMeaningsSwitch/>
    if could_have_been_held(@summary) { <FinishButton summary={@summary}/> }
  </header>
  if @list.needs_new_time and not @list.is_repeat {
    <p class="alert warning">
      "The time has passed, so they can't accept until you rearrange this."
    </p>
  }
  <div class="with-sidebar">
    if @list.items.is_empty() {
      <NoList list={@list}/>
    } else {
      <Items list={@list} first={@first} second={@second}/>
    }
    <aside class="stack">
      <Arrangements summary={@summary} first={@first} second={@second}/>
      <NotesForm id={id} notes={@list.notes}/>
    </aside>
  </div>
}

// If one that's off can't be finished yet, or any more, pressing the button says why.
fn could_have_been_held(summary: Summary) -> Bool {
  summary.stage is :agreed
    or (summary.stage.is_called_off()
      and summary.first.has_accepted
      and summary.second.has_accepted)
}

view FinishButton(summary: Summary) {
  fn finish() {
    var detail =
      "{summary.covered} of {summary.listed} covered. You can still change the ticks afterward."
    if summary.stage.is_called_off() {
      detail =
        "It was called off, so only finish it if they did talk. This can't be undone. {detail}"
    }

    if await dialog.confirm(
      "Has this interview been held?",
      detail: detail,
      accept: "Yes, finish",
    ) {
      await Server.interviews.finish(summary.id)
    }
  }

  <button class.primary={summary.stage is :agreed} on.click={await finish()}>
    "Mark as finished"
  </button>
}

view NoList(list: Checklist) {
  <p class="empty">
    match list.summary.stage {
      :invited
        if list.is_repeat => "They've both accepted an earlier invitation, so this one can't be accepted. Another list could give away their meanings."
      :invited => "The discussion list is made once both have accepted."
      :lapsed => "Both accepted, but by then no expression counted for them."
      else => "This was called off before both had accepted, so it has no list."
    }
  </p>
}

view Items(list: Checklist, first: Label, second: Label) {
  <div class="usages">
    <div class="progress-line">
      <progress
        aria-label="Covered"
        value={list.summary.covered}
        max={list.summary.listed}
      ></progress>
      <strong role="status">"{list.summary.covered} of {list.summary.listed} covered"</strong>
    </div>
    for item in list.items key item.usage.expression_id {
      <ItemRow item={item} interview_id={list.summary.id} first={first} second={second}/>
    }
    <small class="muted">
      "These are the meanings that they held when the list was fixed. Hide them if the pair can see your screen."
    </small>
  </div>
}

view ItemRow(item: Item, interview_id: Str, first: Label, second: Label) {
  live item_key = ItemKey { interview_id, expression_id: item.usage.expression_id }

  // A tick shows while it's being saved, and goes back if it's refused.
  live is_covered =
    Server.checklist.set_covered.pending_for(@item_key)?.is_covered else item.is_covered

  <div class="card usage">
    <label>
      <input
        type="checkbox"
        checked={@is_covered}
        on.change={Server.checklist.set_covered(@item_key, checked)}
      />
      <span class="phrase">{item.usage.phrase}</span>
    </label>
    <Voices usage={item.usage} first={first} second={second}/>
  </div>
}
