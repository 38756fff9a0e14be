// An interview's replies, time and place, which are beside a researcher's checklist.
import avatar { Avatar }
import calls
import editing { Draft }
import widgets/dialog
import ../../src/interviews { NamedGuest, Summary }
import ./layout { Field }
import ./names { Label, Names }
import ./plans { PlanLines }

pub view Arrangements(summary: Summary, first: Label, second: Label) {
  var is_editing = false

  <div class="card stack">
    <h2>"Arrangements"</h2>
    <GuestLine guest={summary.first} label={first}/>
    <GuestLine guest={summary.second} label={second}/>
    if @is_editing {
      <PlanForm summary={summary} on.close={@is_editing = false}/>
    } else {
      <PlanLines plan={summary.plan}/>
      if summary.stage.is_open() {
        <div class="row">
          <button class="small" on.click={@is_editing = true}>"Rearrange"</button>
          <CancelButton summary={summary}/>
        </div>
      }
    }
  </div>
}

view PlanForm(summary: Summary, on.close) {
  var draft = Draft.of(summary.plan)

  <form
    edits={edit @draft}
    key={summary.id}
    on.submit={
      await Server.interviews.rearrange(summary.id, form)
      on.close()
    }
  >
    <Field label="Where" value={edit @draft.place} autofocus/>
    <Field label="When (optional)" type="datetime-local" value={edit @draft.starts_at}/>
    <Field label="Length in minutes" inputmode="numeric" value={edit @draft.minutes}/>
    <div class="row">
      <button class="primary">"Save"</button>
      <button type="button" on.click={on.close()}>"Cancel"</button>
    </div>
  </form>
}

view GuestLine(guest: NamedGuest, label: Label) {
  <div class="row">
    <span class="person"><Avatar name={guest.name}/><span><Names labels={[label]}/></span></span>
    if guest.has_dropped_out {
      <span class="status danger end">
        if guest.has_accepted { "Withdrew" } else { "Declined" }
      </span>
    } else if guest.has_accepted {
      <span class="status success end">"Accepted"</span>
    } else {
      <span class="status end">"No reply"</span>
    }
  </div>
}

view CancelButton(summary: Summary) {
  live decision = calls.deciding_on(summary.stage)

  fn cancel() {
    warning = "This is final: they can't be invited together again. You or another researcher can rearrange it instead."
    if await dialog.confirm(
      "Cancel this interview?",
      detail: if summary.stage is :agreed { warning } else { "" },
      accept: "Cancel it",
      decline: "Keep it",
      is_destructive: true,
    ) {
      await Server.interviews.cancel(summary.id, @decision.seen)
    }
  }

  <button class="ghost small" on.click={await cancel()}>"Cancel the interview"</button>
}
