// Pushes a round back when one of its interviews is running late.
import calls { Seen }
import server/backend { Now, Staff, Tx }
import ../share/delay { Delay }
import ../share/plan { Plan }
import ./access
import ./interview { Interview }
import ./interviews { Summary }
import ./knock_on { Move, Turn }
import ./state { State }

// `refusal` says why this move can't be made, which stops them all.
pub data ListedMove { move: Move, summary: Summary, refusal: Text? }

// The moves that delaying this interview would take, with its own first.
export query list_moves(
  staff: Staff,
  db: State,
  now: Now,
  id: Text,
  delay: Delay,
) -> List<ListedMove> {
  moves_for(db, staff, id, delay).map(move => ListedMove {
    move,
    summary: Summary(db, move.id, access.interview(db, staff, move.id)),
    refusal: refusal(db, staff, now, move),
  })
}

// `seen` has only the moves' interviews and times, so an acceptance doesn't stop them.
export mutation push_back(
  staff: Staff,
  edit db: State,
  edit tx: Tx,
  id: Text,
  delay: Delay,
  seen: Seen<List<Move>>,
) {
  moves = moves_for(db, staff, id, delay)
  seen.check_unchanged(moves, "The moves have changed since they were listed.")
  for move in moves {
    if refusal(db, staff, tx.now, move) is some(reason) { fail calls.invalid(reason) }
  }

  for move in moves {
    saved = access.interview(db, staff, move.id)
    db.interviews.put(move.id, Interview {
      ..saved,
      plan: Plan { ..saved.plan, starts_at: move.to },
    })
  }
}

fn moves_for(db: State, staff: Staff, id: Text, delay: Delay) -> List<Move> {
  late = access.interview(db, staff, id)
  late.check_open()
  if late.plan.starts_at is none {
    fail calls.invalid("This interview has no time to put back.")
  }

  turns = turns_in(db, staff, access.slot_of(db, staff, id).round_id)
  knock_on.moves(knock_on.queue_from(turns, id), delay)
}

fn turns_in(db: State, staff: Staff, round_id: Text) -> List<Turn> {
  access.slots_in(db, staff, round_id).filter_map(((id, slot)) => {
    saved = access.interview(db, staff, id)
    if not saved.stage.is_open() { return none }
    Turn { id, start: try saved.plan.starts_at, minutes: saved.plan.minutes, slot: slot.start }
  })
}

// Nobody has two open interviews in a round, so whatever clashes with a move isn't moving itself.
fn refusal(db: State, staff: Staff, now: Moment, move: Move) -> Text? {
  saved = access.interview(db, staff, move.id)
  if move.to < now { return "The new start has already passed." }

  // A sum of times stops at the last one that a Moment can hold.
  length = 1m * saved.plan.minutes
  if (move.to + length) - move.to != length { return "The new start is too far in the future." }

  plan = Plan { ..saved.plan, starts_at: move.to }
  access.clash_refusal(db, staff, saved.first.id, saved.second.id, plan, move.id)
}
