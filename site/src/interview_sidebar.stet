// What's beside a researcher's checklist.
import avatar { Avatar }
import calls
import widgets/dialog
import ../../src/interviews { NamedGuest, Summary }
import ./parts { PlanLines }

pub view Arrangements(summary: Summary) {
  <div class="card stack">
    <h2>"Arrangements"</h2>
    <GuestLine guest={summary.first}/>
    <GuestLine guest={summary.second}/>
    <PlanLines plan={summary.plan}/>
    if summary.stage.is_open() {
      <div class="row"><CancelButton summary={summary}/></div>
    }
  </div>
}

view GuestLine(guest: NamedGuest) {
  <div class="row">
    <span class="person"><Avatar name={guest.name}/>{guest.name}</span>
    if guest.has_dropped_out {
      <span class="status danger end">
        if guest.has_accepted { "Withdrew" } else { "Declined" }
      </span>
    } else if guest.has_accepted {
      <span class="status success end">"Accepted"</span>
    } else {
      <span class="status end">"No reply"</span>
    }
  </div>
}

view CancelButton(summary: Summary) {
  live decision = calls.deciding_on(summary.stage)

  fn cancel() {
    if await dialog.confirm(
      "Cancel this interview?",
      accept: "Cancel it",
      decline: "Keep it",
      is_destructive: true,
    ) {
      await Server.interviews.cancel(summary.id, @decision.seen)
    }
  }

  <button class="ghost small" on.click={await cancel()}>"Cancel the interview"</button>
}
