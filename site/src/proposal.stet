// The pairs that are proposed for a round, and the button that sends them.
import locale
import router
import widgets/dialog
import widgets/toasts
import ../../src/planning { ProposedPair, ProposedSlot, Target }
import ./names { Addresses, Names, labels_of }
import ./proposal_settings { ChoiceFields, Choices, StrikeMenu, Struck }
import ./proposing { Objection, Request, Shown, proposer }

// `target` is none while the round's form doesn't fit.
pub view Proposal(target: Target?, addresses: Addresses, edit attempt: Int) {
  var choices = Choices {}
  live request = target.map(it => Request { target: it, settings: @choices.settings() })
  live proposal = proposer(@request, @attempt)

  <section class="stack reading-width" aria-label="Proposal">
    // The focus brings it into view, below a long form.
    <h2 tabindex="-1" autofocus>"Who would talk"</h2>
    <ChoiceFields choices={edit @choices} addresses={addresses}/>
    if target is none {
      <p class="empty">"Finish the round's details to see who would talk."</p>
    } else if @proposal.shown is some(shown) {
      <Timetable
        slots={shown.slots}
        is_current={@proposal.is_current}
        addresses={addresses}
        on.strike={@choices.strike(value)}
      />
    } else if @proposal.problem is none {
      <p class="muted" role="status">"Going down the ranking…"</p>
    }
    if @proposal.problem is some(problem) {
      <Refusal problem={problem} objections={@proposal.objections} addresses={addresses}/>
    }
    if target is not none {
      <div class="row">
        <SendButton proposal={@proposal}/>
        <button on.click={@attempt += 1}>"Propose again"</button>
      </div>
    }
  </section>
}

view SendButton(proposal: proposer) {
  fn confirm_and_send(shown: Shown) {
    count = shown.pairs().size
    if not await dialog.confirm(
      "Send {count.with_noun("invitation", "invitations")}?",
      detail: "The {count * 2} volunteers will be mailed, and will see their partner's name.",
      accept: "Send",
    ) {
      return
    }

    id = await proposal.send(shown) else return
    toasts.show("They've been invited.", kind: :success)
    router.push("/rounds/{id}")
  }

  if proposal.shown is some(shown) {
    count = shown.pairs().size
    <button
      class="primary"
      disabled={count == 0 or not proposal.is_current}
      on.click={await confirm_and_send(shown)}
    >
      "Send {count.with_noun("invitation", "invitations")}"
    </button>
  }
}

view Timetable(slots: [ProposedSlot], is_current: Bool, addresses: Addresses, on.strike: Struck) {
  <ol class="timetable" aria-label="Slots" aria-busy={not is_current}>
    for slot in slots key slot.start {
      <li>
        <time>{locale.date_time(slot.start)}</time>
        <SlotLine slot={slot} addresses={addresses} on.strike={on.strike(value)}/>
      </li>
    }
  </ol>
}

view SlotLine(slot: ProposedSlot, addresses: Addresses, on.strike: Struck) {
  match slot.use {
    :proposed(pair) => {
      <div class="slot-line">
        <div>
          <strong><Names labels={labels_of([pair.first, pair.second], addresses)}/></strong>
          <p class="muted">{pair.differences.with_noun("difference", "differences")}</p>
        </div>
        <StrikeMenu pair={pair} addresses={addresses} on.strike={on.strike(value)}/>
      </div>
    }
    :empty => <p class="muted">"Empty"</p>
    :filled => <p class="muted">"Already filled"</p>
    :passed => <p class="muted">"Empty, and has passed"</p>
    :in_use => <p class="muted">"In use: another of this round's interviews overlaps it"</p>
  }
}

view Refusal(problem: Str, objections: [Objection], addresses: Addresses) {
  <div class="alert danger" role="alert">
    <div class="stack">
      <p>{problem}</p>
      for objection in objections key objection.start {
        ProposedPair { first, second, .. } = objection.pair
        <p class="objection">
          <strong><Names labels={labels_of([first, second], addresses)}/></strong>
          ", {locale.date_time(objection.start)}: {objection.reason}"
        </p>
      }
    </div>
  </div>
}
