// The pairs that are proposed for a round, the settings that choose them, and the button that sends
// them.
import calls { CallError }
import locale
import router
import widgets/dialog
import widgets/menus
import widgets/toasts
import ../../src/pairs { Named }
import ../../src/planning { ProposedPair, ProposedSlot, Settings, Target }
import ../../src/sending { Booking }
import ./layout { Field }
import ./names { Addresses, Names, labels_of, spoken }

data Request { target: Target, settings: Settings }

// `attempt` counts the presses that ask for the same proposal afresh.
data Shown { request: Request, attempt: Int, slots: List<ProposedSlot> }

fn Shown.pairs(self) -> List<(Moment, ProposedPair)> {
  @slots.filter_map(slot => {
    :proposed(pair) = slot.use else return none
    (slot.start, pair)
  })
}

// One person, or a pair if there's a partner.
data Struck { person: Named, partner: Named? = none }

fn Struck.people(self) -> List<Named> { [some(@person), @partner].filter_map(it => it) }

// Why a pair stopped the sending.
data Objection { start: Moment, pair: ProposedPair, reason: Text }

// `target` is none while the round's form doesn't fit.
pub view Proposal(target: Target?, addresses: Addresses, edit attempt: Int) {
  var minimum = Settings {}.minimum, first_timers_only = Settings {}.first_timers_only
  var struck: List<Struck> = []
  var shown: Shown? = none
  var problem: Text? = none
  var objections: List<Objection> = []

  live settings = Settings {
    minimum: @minimum,
    first_timers_only: @first_timers_only,
    struck_people: @struck.filter(it => it.partner is none).map(it => it.person.id),
    struck_pairs: @struck.filter_map(it => (it.person.id, (try it.partner).id)),
  }

  live request = target.map(it => Request { target: it, settings: @settings })
  live is_current = @shown is some(it) and it.request == @request and it.attempt == @attempt

  // This isn't a live query, since other people's changes mustn't swap the pairs that are about to
  // be sent.
  task work_out {
    restart on @request, @attempt

    (@problem, @objections) = (none, [])
    asked = @request else return
    await sleep(250ms)  // so that typing doesn't ask at each key
    slots = await Server.planning.propose(asked.target, asked.settings) catch error {
      (@shown, @problem) = (none, error.message)
      return
    }

    @shown = Shown { request: asked, attempt: @attempt, slots }
  }

  fn send(proposal: Shown) {
    pairs = proposal.pairs()
    if not await dialog.confirm(
      "Send {pairs.size.with_noun("invitation", "invitations")}?",
      detail: "The {pairs.size * 2} volunteers will be mailed, and will see their partner's name.",
      accept: "Send",
    ) {
      return
    }

    bookings = pairs.map(((start, pair)) => Booking {
      start,
      first_id: pair.first.id,
      second_id: pair.second.id,
    })

    Request { target: sent_to, settings: sent_with } = proposal.request
    id = await Server.sending.send(sent_to, sent_with, bookings) catch error {
      @objections = objections_in(error, pairs)
      @problem = if @objections.is_empty() { error.message } else { "Nothing was sent." }
      return
    }

    toasts.show("They've been invited.", kind: :success)
    router.push("/rounds/{id}")
  }

  <section class="stack reading-width" aria-label="Proposal">
    // The focus brings it into view, below a long form.
    <h2 tabindex="-1" autofocus>"Who would talk"</h2>
    <div class="settings">
      <Field label="Minimum differences" type="number" min="1" value={edit @minimum}/>
      <label>
        <input type="checkbox" role="switch" checked={edit @first_timers_only}/>
        "First-timers only"
      </label>
    </div>
    if not @struck.is_empty() { <StruckOut struck={edit @struck} addresses={addresses}/> }
    if target is none {
      <p class="empty">"Finish the round's details to see who would talk."</p>
    } else if @shown is some(proposal) {
      <ol class="timetable" aria-label="Slots" aria-busy={not @is_current}>
        for slot in proposal.slots key slot.start {
          <li>
            <time>{locale.date_time(slot.start)}</time>
            <SlotLine
              slot={slot}
              addresses={addresses}
              on.strike={if not @struck.has(value) { @struck.push(value) }}
            />
          </li>
        }
      </ol>
    } else if @problem is none {
      <p class="muted" role="status">"Going down the ranking…"</p>
    }
    if @problem is some(problem) {
      <Refusal problem={problem} objections={@objections} addresses={addresses}/>
    }
    if target is not none {
      <div class="row">
        if @shown is some(proposal) {
          count = proposal.pairs().size
          <button
            class="primary"
            disabled={count == 0 or not @is_current}
            on.click={await send(proposal)}
          >
            "Send {count.with_noun("invitation", "invitations")}"
          </button>
        }
        <button on.click={@attempt += 1}>"Propose again"</button>
      </div>
    }
  </section>
}

fn objections_in(error: CallError, pairs: [(Moment, ProposedPair)]) -> List<Objection> {
  var found = List<Objection>()
  for i, (start, pair) in pairs {
    problem = (error.others else []).first_where(it => it.field == "bookings[{i}]") else continue
    found.push(Objection { start, pair, reason: problem.message })
  }

  found
}

view Refusal(problem: Str, objections: [Objection], addresses: Addresses) {
  <div class="alert danger" role="alert">
    <div class="stack">
      <p>{problem}</p>
      for objection in objections key objection.start {
        ProposedPair { first, second, .. } = objection.pair
        <p class="objection">
          <strong><Names labels={labels_of([first, second], addresses)}/></strong>
          ", {locale.date_time(objection.start)}: {objection.reason}"
        </p>
      }
    </div>
  </div>
}

view StruckOut(edit struck: List<Struck>, addresses: Addresses) {
  <ul class="list" aria-label="Struck out">
    for it in @struck key (it.person.id, it.partner?.id else "") {
      labels = labels_of(it.people(), addresses)
      <li class="struck">
        <del><Names labels={labels}/></del>
        <button
          class="ghost small end"
          aria-label="Undo striking out {spoken(labels)}"
          on.click={@struck.retain(other => other != it)}
        >
          "Undo"
        </button>
      </li>
    }
  </ul>
}

view StrikeMenu(pair: ProposedPair, addresses: Addresses, on.strike: Struck) {
  live both = Struck { person: pair.first, partner: pair.second }

  <menus.Menu class="small" aria-label="Strike out {spoken(labels_of(@both.people(), addresses))}">
    view label() { "Strike out" }
    <menus.MenuItem on.click={on.strike(@both)}>"Just this pair"</menus.MenuItem>
    for person in [pair.first, pair.second] key person.id {
      <menus.MenuItem on.click={on.strike(Struck { person })}>
        <span><Names labels={labels_of([person], addresses)}/></span>
      </menus.MenuItem>
    }
  </menus.Menu>
}

view SlotLine(slot: ProposedSlot, addresses: Addresses, on.strike: Struck) {
  match slot.use {
    :proposed(pair) => {
      <div class="slot-line">
        <div>
          <strong><Names labels={labels_of([pair.first, pair.second], addresses)}/></strong>
          <p class="muted">{pair.differences.with_noun("difference", "differences")}</p>
        </div>
        <StrikeMenu pair={pair} addresses={addresses} on.strike={on.strike(value)}/>
      </div>
    }
    :empty => <p class="muted">"Empty"</p>
    :filled => <p class="muted">"Already filled"</p>
    :passed => <p class="muted">"Empty, and has passed"</p>
    :in_use => <p class="muted">"In use: another of this round's interviews overlaps it"</p>
  }
}
