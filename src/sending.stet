// Sends a proposal, which makes all of its invitations or none.
import calls { CallError }
import server/backend { Staff, Tx }
import ../share/plan { Plan }
import ../share/round { Round }
import ./access
import ./account { name_of }
import ./interview { Guest, Interview }
import ./planning { Planner, Settings, Target }
import ./refusals
import ./state { SavedRound, Slot, State }

// A pair who were shown in the slot that begins at `start`.
pub data Booking { start: Moment, first_id: Text, second_id: Text }

// Each pair is checked, and the proposal isn't made again, since a change in the ranking's order
// mustn't stop it. Returns the round's id.
export mutation send(
  staff: Staff,
  edit db: State,
  edit tx: Tx,
  target: Target,
  settings: Settings,
  bookings: List<Booking>,
) -> Text {
  claim succeeds == match target {
    :new(round) => round.refusal(tx.now) is none
      and may_send(old db, staff, tx.now, Planner { round, round_id: none, settings }, bookings)
    :saved(id) => (old db).rounds.row(id)?.round is some(round)
      and may_send(old db, staff, tx.now, Planner { round, round_id: id, settings }, bookings)
  }

  claim if succeeds {
    match target {
      :new(round) => (old db).rounds.row(result) is none and db.rounds.row(result)?.round == round
      :saved(id) => result == id
    }
  }

  // Every pair is invited for its slot, and nothing else happens to any interview.
  claim if succeeds {
    db.rounds.row(result)?.round is some(round)
      and db.interviews.size() == (old db).interviews.size() + bookings.size
      and (every booking in bookings {
        any id: Text { is_made(old db, db, id, result, round, booking) }
      })
      and every id: Text {
        is_untouched(old db, db, id)
          or any booking in bookings { is_made(old db, db, id, result, round, booking) }
      }
  }

  // The proofs of the rules about clashes and rounds rest on this.
  claim if succeeds {
    every id: Text { is_untouched(old db, db, id) or has_room(db, id) }
  }

  planner = Planner(db, staff, target, settings)
  if bookings.is_empty() { fail calls.invalid("There are no pairs to invite.") }
  if not are_apart(bookings) {
    fail calls.invalid("A slot or a volunteer is in there twice.")
  }

  reasons = bookings.map(booking => refusal(planner, db, staff, tx.now, booking))
  if reasons.any(reason => reason is not none) { fail explained(db, bookings, reasons) }
  planning.check_new(target, tx.now)

  round_id = planner.round_id else new_round_id(db, edit tx)
  prove every booking in bookings { fits(db, round_id, planner.round, booking) }

  spec before = db
  if target is :new(round) {
    db.rounds.insert(round_id, SavedRound { round, sent_at: tx.now })
  }

  ids = invite_all(edit db, edit tx, round_id, planner.round, bookings)
  prove every i in 0..ids.size { has_room(db, ids[i]) } by {
    still_fits(before, db, round_id, planner.round, bookings, ids, i)
  }

  round_id
}

spec fn may_send(
  db: State,
  staff: Staff,
  now: Moment,
  planner: Planner,
  bookings: [Booking],
) -> Bool {
  bookings.size > 0
    and are_apart(bookings)
    and every booking in bookings { refusal(planner, db, staff, now, booking) is none }
}

// This never panics, since an id is never given twice. But the prover doesn't know that no slot has
// the new id already, and without the test it couldn't show that a new round's slots are empty.
inline fn new_round_id(db: State, edit tx: Tx) -> Text {
  id = tx.new_id()
  if db.slots.count_by(it => it.round, id) > 0 { panic("a new id has no interviews") }
  id
}

// Returns their ids. It's inline, so that the proofs of the saved rules can follow its loop.
inline fn invite_all(
  edit db: State,
  edit tx: Tx,
  round_id: Text,
  round: Round,
  bookings: [Booking],
) -> List<Text> {
  var ids = List<Text>()
  for done, booking in bookings {
    invariant ids.size == done and db.interviews.size() == (old db).interviews.size() + done
    invariant every i in 0..done { is_made(old db, db, ids[i], round_id, round, bookings[i]) }
    invariant every id: Text { ids.has(id) or is_untouched(old db, db, id) }

    id = tx.new_id()
    db.interviews.insert(
      id,
      Interview(booking.first_id, booking.second_id, round.plan_at(booking.start)),
    )
    db.slots.insert(id, Slot { round_id, start: booking.start })
    ids.push(id)
  }

  ids
}

// Whether the interview that has this id stops a pair from having this slot and plan.
spec fn is_in_the_way(db: State, id: Text, a: Text, b: Text, slot: Slot, plan: Plan) -> Bool {
  other = db.interviews.row(id) else return false
  has_either = other.has_guest(a) or other.has_guest(b)
  (has_either and other.stage is :invited | :agreed and other.plan.overlaps(plan))
    or (other.stage is :invited | :agreed | :finished
      and db.slots.row(id) is some(taken)
      and taken.round_id == slot.round_id
      and (has_either or taken.start == slot.start))
}

spec fn fits(db: State, round_id: Text, round: Round, booking: Booking) -> Bool {
  slot = Slot { round_id, start: booking.start }
  every id: Text {
    not is_in_the_way(db, id, booking.first_id, booking.second_id, slot, round.plan_at(slot.start))
  }
}

spec fn has_room(db: State, id: Text) -> Bool {
  db.interviews.row(id) is some(made) and db.slots.row(id) is some(slot) and every other: Text {
    other == id or not is_in_the_way(db, other, made.first.id, made.second.id, slot, made.plan)
  }
}

// The other new interviews have other slots and other people, so none of them gets in the way.
proof fn still_fits(
  before: State,
  after: State,
  round_id: Text,
  round: Round,
  bookings: [Booking],
  ids: [Text],
  at: Int,
) {
  require ids.size == bookings.size and 0 <= at < ids.size and are_apart(bookings)
  require every i in 0..ids.size { is_made(before, after, ids[i], round_id, round, bookings[i]) }
  require every id: Text { ids.has(id) or is_untouched(before, after, id) }
  require fits(before, round_id, round, bookings[at])
  claim has_room(after, ids[at])

  booking = bookings[at]
  prove every id: Text {
    id == ids[at]
      or is_untouched(before, after, id)
      or (after.slots.row(id)?.start != booking.start
        and after.interviews.row(id) is some(other)
        and not other.has_guest(booking.first_id)
        and not other.has_guest(booking.second_id))
  } by {
    if ids.find(id) is some(i) and i != at {
      prove is_made(before, after, id, round_id, round, bookings[i])
      prove bookings[i].start != booking.start
        and not bookings[i].has_guest(booking.first_id)
        and not bookings[i].has_guest(booking.second_id)
    }
  }
}

// Whether the interview that has this id is new, and is the one that `booking` asked for.
spec fn is_made(
  before: State,
  after: State,
  id: Text,
  round_id: Text,
  round: Round,
  booking: Booking,
) -> Bool {
  before.interviews.row(id) is none
    and before.slots.row(id) is none
    and after.slots.row(id) == Slot { round_id, start: booking.start }
    and after.interviews.row(id) is some(made)
    and made.first == Guest { id: booking.first_id }
    and made.second == Guest { id: booking.second_id }
    and made.plan == Plan { starts_at: booking.start, place: round.place, minutes: round.minutes }
    and made.stage is :invited
}

spec fn is_untouched(before: State, after: State, id: Text) -> Bool {
  after.interviews.row(id) == before.interviews.row(id)
    and after.slots.row(id) == before.slots.row(id)
}

fn Booking.has_guest(self, id: Str) -> Bool { @first_id == id or @second_id == id }

fn are_apart(bookings: [Booking]) -> Bool {
  claim result == (every i in 0..bookings.size {
    every j in 0..i {
      bookings[i].start != bookings[j].start
        and not bookings[j].has_guest(bookings[i].first_id)
        and not bookings[j].has_guest(bookings[i].second_id)
    }
  })

  for i, one in bookings {
    if bookings[..i].any(other => {
      other.start == one.start or other.has_guest(one.first_id) or other.has_guest(one.second_id)
    }) {
      return false
    }
  }

  true
}

fn refusal(planner: Planner, db: State, staff: Staff, now: Moment, booking: Booking) -> Text? {
  spec plan = planner.round.plan_at(booking.start)
  claim (result is none)
    == (planner.round.slots.has(booking.start)
      and booking.start >= now
      and not (planner.round_id is some(round_id)
        and (db.is_filled(Slot { round_id, start: booking.start }) or db.is_in_use(round_id, plan)))
      and planner.pair_refusal(db, staff, booking.first_id, booking.second_id) is none
      and every id in [booking.first_id, booking.second_id] {
        planner.person_refusal(db, staff, id) is none and db.clash(id, plan) is none
      })

  Booking { start, first_id, second_id } = booking
  if not planner.round.slots.has(start) { return "The round has no such slot." }
  if start < now { return "Their slot has passed." }
  if planner.is_filled(db, start) { return "Their slot has been filled." }
  if planner.is_in_use(db, start) {
    return "Their slot is in use, since another of this round's interviews overlaps it."
  }

  if planner.pair_refusal(db, staff, first_id, second_id) is some(reason) { return reason }
  if planner.person_refusal(db, staff, first_id) is some(reason) { return reason }
  if planner.person_refusal(db, staff, second_id) is some(reason) { return reason }
  refusals.clash_refusal(db, staff, first_id, second_id, planner.round.plan_at(start))
}

// The message names the pairs. Each one's reason follows, under its position in `bookings`, so that
// the page can show it with their time and any addresses.
fn explained(db: State, bookings: [Booking], reasons: [Text?]) -> CallError {
  var pairs = List<Text>(), problems = List<CallError>()
  for i, booking in bookings {
    reason = reasons[i] else continue
    pairs.push("{name_of(db, booking.first_id)} & {name_of(db, booking.second_id)}")
    problems.push(calls.invalid(reason, field: "bookings[{i}]"))
  }

  summary = calls.invalid("Nothing was sent, because of {pairs.join(", ")}.")
  calls.invalid_fields([summary] + problems)
}
