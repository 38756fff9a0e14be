// Asks the server for a proposal, and sends it. proposal.stet draws what this holds.
import calls { CallError }
import ../../src/planning { ProposedPair, ProposedSlot, Settings, Target }
import ../../src/sending { Booking }

pub data Request { target: Target, settings: Settings }

// `attempt` counts the presses that ask for the same proposal afresh.
pub data Shown { request: Request, attempt: Int, slots: List<ProposedSlot> }

pub fn Shown.pairs(self) -> List<(Moment, ProposedPair)> {
  @slots.filter_map(slot => {
    :proposed(pair) = slot.use else return none
    (slot.start, pair)
  })
}

// Why a pair stopped the sending.
pub data Objection { start: Moment, pair: ProposedPair, reason: Text }

pub helper proposer(request: Request?, attempt: Int) {
  pub var shown: Shown? = none
  pub var problem: Text? = none
  pub var objections: List<Objection> = []

  // The last proposal stays on the screen while the next is worked out, and mustn't be sent then.
  pub live is_current = @shown is some(it) and it.request == request and it.attempt == attempt

  // This isn't a live query, since other people's changes mustn't swap the pairs that are about to
  // be sent.
  task work_out {
    restart on request, attempt

    (@problem, @objections) = (none, [])
    asked = request else return
    await sleep(250ms)  // so that typing doesn't ask at each key
    slots = await Server.planning.propose(asked.target, asked.settings) catch error {
      (@shown, @problem) = (none, error.message)
      return
    }

    @shown = Shown { request: asked, attempt, slots }
  }

  // Returns the round's id, or none if `problem` says what went wrong.
  pub fn send(proposal: Shown) -> Text? {
    pairs = proposal.pairs()
    bookings = pairs.map(((start, pair)) => Booking {
      start,
      first_id: pair.first.id,
      second_id: pair.second.id,
    })

    Request { target, settings } = proposal.request
    await Server.sending.send(target, settings, bookings) catch error {
      @objections = objections_in(error, pairs)
      @problem = if @objections.is_empty() { error.message } else { "Nothing was sent." }
      return none
    }
  }
}

fn objections_in(error: CallError, pairs: [(Moment, ProposedPair)]) -> List<Objection> {
  var found = List<Objection>()
  for i, (start, pair) in pairs {
    problem = (error.others else []).first_where(it => it.field == "bookings[{i}]") else continue
    found.push(Objection { start, pair, reason: problem.message })
  }

  found
}
