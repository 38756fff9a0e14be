// One interview, where a researcher follows the replies and then ticks off what was covered.
import widgets/dialog
import ../../src/checklist { Checklist, Item, ItemKey }
import ../../src/interviews { Summary }
import ./interview_sidebar { Arrangements, NotesForm }
import ./layout { Shell }
import ./parts { HideMeaningsSwitch, StageBadge, Voices }

view InterviewScreen(id: Text) at "/interviews/{id}" in Shell {
  live list = await Server.checklist.of_interview(id)
  live summary = @list.summary

  <title>"{@summary.first.name} & {@summary.second.name}"</title>
  <header>
    <hgroup>
      <h1>"{@summary.first.name} & {@summary.second.name}"</h1>
      <p><StageBadge stage={@summary.stage}/></p>
    </hgroup>
    <HideMeaningsSwitch/>
    if @summary.stage is :agreed { <FinishButton summary={@summary}/> }
  </header>
  if @list.needs_new_time and not @list.is_repeat {
    <p class="alert warning">
      "The time has passed, so they can't accept until you rearrange this."
    </p>
  }
  <div class="with-sidebar">
    if @list.items.is_empty() { <NoList list={@list}/> } else { <Items list={@list}/> }
    <aside class="stack">
      <Arrangements summary={@summary}/><NotesForm id={id} notes={@list.notes}/>
    </aside>
  </div>
}

view FinishButton(summary: Summary) {
  fn finish() {
    detail =
      "{summary.covered} of {summary.listed} covered. You can still change the ticks afterward."
    if await dialog.confirm(
      "Has this interview been held?",
      detail: detail,
      accept: "Yes, finish",
    ) {
      await Server.interviews.finish(summary.id)
    }
  }

  <button class="primary" on.click={await finish()}>"Mark as finished"</button>
}

view NoList(list: Checklist) {
  <p class="empty">
    match list.summary.stage {
      :invited
        if list.is_repeat => "They've both accepted an earlier invitation, so this one can't be accepted. Another list could give away their meanings."
      :invited => "The discussion list is made once both have accepted."
      :lapsed => "Both accepted, but by then no expression counted for them."
      else => "This was called off before both had accepted, so it has no list."
    }
  </p>
}

view Items(list: Checklist) {
  <div class="usages">
    <div class="progress-line">
      <progress
        aria-label="Covered"
        value={list.summary.covered}
        max={list.summary.listed}
      ></progress>
      <strong role="status">"{list.summary.covered} of {list.summary.listed} covered"</strong>
    </div>
    for item in list.items key item.usage.expression_id {
      <ItemRow item={item} summary={list.summary}/>
    }
    <small class="muted">
      "These are the meanings that they held when the list was fixed. Hide them if the pair can see your screen."
    </small>
  </div>
}

view ItemRow(item: Item, summary: Summary) {
  live item_key = ItemKey { interview_id: summary.id, expression_id: item.usage.expression_id }

  // A tick shows while it's being saved, and goes back if it's refused.
  live is_covered =
    Server.checklist.set_covered.pending_for(@item_key)?.is_covered else item.is_covered

  <div class="card usage">
    <label>
      <input
        type="checkbox"
        checked={@is_covered}
        on.change={Server.checklist.set_covered(@item_key, checked)}
      />
      <span class="phrase">{item.usage.phrase}</span>
    </label>
    <Voices usage={item.usage} first_name={summary.first.name} second_name={summary.second.name}/>
  </div>
}
