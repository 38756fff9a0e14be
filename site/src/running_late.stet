// The dialog in which a researcher delays one of a round's interviews, and those that follow it.
import calls { Seen }
import editing { Draft }
import locale
import widgets/dialog
import widgets/toasts
import ../../share/delay { Delay, usual_delay }
import ../../src/delays { ListedMove }
import ../../src/interviews { Summary }
import ../../src/knock_on { Move }
import ./layout { Field }
import ./names { Addresses, Names, guest_labels }

data Typed { delay: Delay = usual_delay }

data Listing { delay: Delay, moves: List<ListedMove> }

pub view RunningLate(late: Summary, addresses: Addresses, on.close) {
  var draft = Draft<Typed>.blank()

  // This isn't a live query, since other people's changes mustn't swap the moves that are about to
  // be confirmed.
  var listing: Listing? = none
  var problem: Text? = none

  // A list for another delay isn't shown.
  live moves: List<ListedMove> = if @listing is some(it) and it.delay == @draft.delay.value() {
    it.moves
  } else {
    []
  }

  fn list_moves(typed: Typed) {
    (@listing, @problem) = (none, none)
    found = await Server.delays.list_moves(late.id, typed.delay)
    @listing = Listing { delay: typed.delay, moves: found }
  }

  fn confirm(shown: Listing) {
    // allow(unchecked-edit): no refresh changes a listing
    seen = Seen.of(shown.moves.map(it => it.move))
    await Server.delays.push_back(late.id, shown.delay, seen) catch error {
      // If it isn't known whether they were made, a new list could have them delayed twice.
      if error.kind is not :invalid {
        @problem = error.message
        return
      }

      (@listing, @problem) = (none, "Nothing was moved. {error.message}")

      // There's no new list if the late interview is itself off, and the refusal has said so.
      found = await Server.delays.list_moves(late.id, shown.delay) catch _ { return }
      @listing = Listing { delay: shown.delay, moves: found }
      return
    }

    toasts.show("Moved {shown.moves.size.with_noun("interview", "interviews")}.", kind: :success)
    await on.close()
  }

  <dialog.Dialog aria-label="Running late" on.close={on.close()}>
    <div class="stack">
      <hgroup>
        <h2>"Running late"</h2>
        <p><Names labels={guest_labels(late, addresses)}/></p>
      </hgroup>
      <form
        data-never-store=""
        edits={edit @draft}
        key={late.id}
        on.submit={await list_moves(form)}
      >
        <Field label="Delay in minutes" inputmode="numeric" value={edit @draft.delay}/>
        <button class.primary={@moves.is_empty()}>"List the moves"</button>
      </form>
      if @problem is some(problem) {
        <p class="alert danger" role="alert" tabindex="-1" autofocus>{problem}</p>
      }
      if not @moves.is_empty() {
        <ol class="list" aria-label="Moves">
          for listed in @moves key listed.move.id {
            <MoveLine listed={listed} addresses={addresses}/>
          }
        </ol>
      }
      <div class="row">
        // It's hidden and not removed, since Stet would then show its refusal a second time.
        <button
          class="primary"
          hidden={@moves.is_empty()}
          disabled={@moves.any(it => it.refusal is not none)}
          on.click={if @listing is some(shown) { await confirm(shown) }}
        >
          "Move {@moves.size.with_noun("interview", "interviews")}"
        </button>
        <button on.click={on.close()}>"Cancel"</button>
      </div>
    </div>
  </dialog.Dialog>
}

view MoveLine(listed: ListedMove, addresses: Addresses) {
  <li>
    <div>
      <strong><Names labels={guest_labels(listed.summary, addresses)}/></strong>
      <p>{times_text(listed.move)}</p>
      if listed.refusal is some(reason) { <p class="danger">{reason}</p> }
    </div>
  </li>
}

// The date is only repeated if it changes.
fn times_text(move: Move) -> Text {
  is_same_day = locale.local_date(move.from) == locale.local_date(move.to)
  to = if is_same_day { locale.moment_time(move.to) } else { locale.date_time(move.to) }
  "{locale.date_time(move.from)} moves to {to}"
}
