// Who a round may invite, and the pairs that it proposes.
import calls
import server/backend { Now, Staff }
import ../share/round { Round }
import ./access { Respondent }
import ./account { name_of }
import ./matching { Pair }
import ./pairs { Named }
import ./slot_filling { Candidate }
import ./refusals
import ./state { Slot, State }

// A round that's yet to be sent, or the id of one whose empty slots are to be filled.
pub type Target = new(Round) | saved(Text)

// The struck-out people and pairs go by their ids.
pub data Settings {
  minimum: Int = 1,
  first_timers_only: Bool = true,
  struck_people: List<Text> = [],
  struck_pairs: List<(Text, Text)> = [],
}

// Proposing and sending both ask this whom to skip. Each refusal says why, or is none if there's
// nothing in the way. A new round has no id.
pub data Planner { round: Round, round_id: Text?, settings: Settings }

pub fn Planner.new(db: State, staff: Staff, target: Target, settings: Settings) -> Planner {
  match target {
    :new(round) => Planner { round, round_id: none, settings }
    :saved(id) => Planner { round: access.round(db, staff, id), round_id: id, settings }
  }
}

pub fn Planner.is_filled(self, db: State, start: Moment) -> Bool {
  @round_id is some(round_id) and db.is_filled(Slot { round_id, start })
}

pub fn Planner.is_in_use(self, db: State, start: Moment) -> Bool {
  @round_id is some(round_id) and db.is_in_use(round_id, @round.plan_at(start))
}

pub fn Planner.person_refusal(self, db: State, staff: Staff, id: Text) -> Text? {
  spec is_first_timer = every key: Text {
    if db.interviews.row(key) is some(saved) and saved.has_guest(id) {
      saved.stage is :declined | :canceled | :lapsed
    }
  }

  claim (result is none)
    == (not @settings.struck_people.has(id)
      and (is_first_timer or not @settings.first_timers_only)
      and if @round_id is some(round_id) {
        not db.is_booked_in(round_id, id) and not db.has_dropped_out_in(round_id, id)
      })

  name = name_of(db, id)
  if @settings.struck_people.has(id) { return "{name} has been struck out." }
  if @round_id is some(round_id) {
    if db.is_booked_in(round_id, id) { return "{name} already has an interview in this round." }
    if db.has_dropped_out_in(round_id, id) { return "{name} has dropped out of this round." }
  }

  if @settings.first_timers_only
      and access.interviews_of(db, staff, id).any(((_, it)) => it.stage.is_open_or_finished()) {
    return "{name} has an open or finished interview, so isn't a first-timer."
  }

  none
}

pub fn Planner.pair_refusal(self, db: State, staff: Staff, a: Text, b: Text) -> Text? {
  spec has_dropout = any key: Text {
    db.interviews.row(key) is some(saved)
      and ((saved.first.id == a and saved.second.id == b)
        or (saved.first.id == b and saved.second.id == a))
      and (saved.first.has_dropped_out or saved.second.has_dropped_out)
  }

  claim (result is none)
    == (refusals.invitation_refusal(db, staff, a, b) is none
      and not has_dropout
      and db.topics_for(a, b).size >= @settings.minimum
      and every pair in @settings.struck_pairs { pair != (a, b) and pair != (b, a) })

  if refusals.invitation_refusal(db, staff, a, b) is some(reason) { return reason }
  if @settings.struck_pairs.has((a, b)) or @settings.struck_pairs.has((b, a)) {
    return "They've been struck out."
  }

  if access.interviews_of_pair(db, staff, a, b).any(((_, saved)) => saved.has_dropout()) {
    return "One of them has dropped out of an invitation with the other."
  }

  if db.topics_for(a, b).size < @settings.minimum {
    return "They have fewer than {@settings.minimum} differences."
  }

  none
}

pub data ProposedPair { first: Named, second: Named, differences: Int }

// Only a saved round has slots that are filled, have passed or are in use.
pub type SlotUse = proposed(ProposedPair) | empty | filled | passed | in_use

pub data ProposedSlot { start: Moment, use: SlotUse }

// Returns every slot, in order of time.
export query propose(
  staff: Staff,
  db: State,
  now: Now,
  target: Target,
  settings: Settings,
) -> List<ProposedSlot> {
  planner = Planner(db, staff, target, settings)
  check_new(target, now)
  var slots = planner.round.slots.sorted().map(start => ProposedSlot {
    start,
    use: if planner.is_filled(db, start) {
      :filled
    } else if start < now {
      :passed
    } else if planner.is_in_use(db, start) {
      :in_use
    } else {
      :empty
    },
  })

  starts = slots.filter(slot => slot.use is :empty).map(slot => slot.start)
  found = planner.pairs_for(db, staff, starts)
  for edit slot in slots {
    if starts.find(slot.start) is some(i) and found[i] is some(pair) { slot.use = :proposed(pair) }
  }

  slots
}

pub fn check_new(target: Target, now: Moment) {
  if target is :new(round) and round.refusal(now) is some(reason) { fail calls.invalid(reason) }
}

fn Planner.pairs_for(self, db: State, staff: Staff, starts: [Moment]) -> List<ProposedPair?> {
  plans = starts.map(start => @round.plan_at(start))
  people = access.respondents(db, staff).filter(it => @person_refusal(db, staff, it.id) is none)
  candidates = people.map(person => {
    own = access.interviews_of(db, staff, person.id)
    is_free = plans.map(plan => not own.any(((_, saved)) => saved.is_booked_during(plan)))
    Candidate { sheet: person.sheet, is_free }
  })

  chosen = slot_filling.fill(candidates, starts.size, @settings.minimum, (first, second) => {
    @pair_refusal(db, staff, people[first].id, people[second].id) is none
  })

  chosen.map(pair => pair.map(it => named_pair(people, it)))
}

fn named_pair(people: [Respondent], pair: Pair) -> ProposedPair {
  (first, second) = (people[pair.first], people[pair.second])
  ProposedPair {
    first: Named { id: first.id, name: first.name },
    second: Named { id: second.id, name: second.name },
    differences: pair.differences,
  }
}
