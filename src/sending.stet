// Sends a proposal, which makes all of its invitations or none.
import calls { CallError }
import server/backend { Staff, Tx }
import ../share/round { Round }
import ./access
import ./account { name_of }
import ./interview { Interview }
import ./planning { Planner, Settings, Target }
import ./state { SavedRound, Slot, State }

// A pair who were shown in the slot that begins at `start`.
pub data Booking { start: Moment, first_id: Text, second_id: Text }

// Each pair is checked, and the proposal isn't made again, since a change in the ranking's order
// mustn't stop it. Returns the round's id.
export mutation send(
  staff: Staff,
  edit db: State,
  edit tx: Tx,
  target: Target,
  settings: Settings,
  bookings: List<Booking>,
) -> Text {
  planner = Planner(db, staff, target, settings)
  if bookings.is_empty() { fail calls.invalid("There are no pairs to invite.") }
  if not are_apart(bookings) {
    fail calls.invalid("A slot or a volunteer is in there twice.")
  }

  reasons = bookings.map(booking => refusal(planner, db, staff, tx.now, booking))
  if reasons.any(reason => reason is not none) { fail explained(db, bookings, reasons) }
  planning.check_new(target, tx.now)

  round_id = planner.round_id else tx.new_id()
  if target is :new(round) {
    db.rounds.insert(round_id, SavedRound { round, sent_at: tx.now })
  }

  for booking in bookings {
    id = tx.new_id()
    db.interviews.insert(id, booking.invitation(planner.round))
    db.slots.insert(id, Slot { round_id, start: booking.start })
  }

  round_id
}

fn Booking.invitation(self, round: Round) -> Interview {
  Interview(@first_id, @second_id, round.plan_at(@start))
}

fn Booking.has_guest(self, id: Str) -> Bool { @first_id == id or @second_id == id }

fn are_apart(bookings: [Booking]) -> Bool {
  for i, one in bookings {
    if bookings[..i].any(other => {
      other.start == one.start or other.has_guest(one.first_id) or other.has_guest(one.second_id)
    }) {
      return false
    }
  }

  true
}

fn refusal(planner: Planner, db: State, staff: Staff, now: Moment, booking: Booking) -> Text? {
  Booking { start, first_id, second_id } = booking
  if not planner.round.slots.has(start) { return "The round has no such slot." }
  if start < now { return "Their slot has passed." }
  if planner.is_filled(db, start) { return "Their slot has been filled." }
  if planner.pair_refusal(db, staff, first_id, second_id) is some(reason) { return reason }
  if planner.person_refusal(db, staff, first_id) is some(reason) { return reason }
  if planner.person_refusal(db, staff, second_id) is some(reason) { return reason }
  access.clash_refusal(db, staff, first_id, second_id, planner.round.plan_at(start))
}

// The message names the pairs. Each one's reason follows, under its position in `bookings`, so that
// the page can show it with their time and any addresses.
fn explained(db: State, bookings: [Booking], reasons: [Text?]) -> CallError {
  var pairs = List<Text>(), problems = List<CallError>()
  for i, booking in bookings {
    reason = reasons[i] else continue
    pairs.push("{name_of(db, booking.first_id)} & {name_of(db, booking.second_id)}")
    problems.push(calls.invalid(reason, field: "bookings[{i}]"))
  }

  summary = calls.invalid("Nothing was sent, because of {pairs.join(", ")}.")
  calls.invalid_fields([summary] + problems)
}
