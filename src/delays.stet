// Pushes a round back when one of its interviews is running late.
import calls { Seen }
import server/backend { Now, Staff, Tx }
import ../share/delay { Delay }
import ../share/plan { Plan }
import ./access
import ./interview { Interview }
import ./interviews { Summary }
import ./knock_on { Move, Turn }
import ./refusals
import ./state { Slot, State }

// `refusal` says why this move can't be made, which stops them all.
pub data ListedMove { move: Move, summary: Summary, refusal: Text? }

// The moves that delaying this interview would take, with its own first.
export query list_moves(
  staff: Staff,
  db: State,
  now: Now,
  id: Text,
  delay: Delay,
) -> List<ListedMove> {
  // Until something changes, a list can be confirmed exactly if it shows no refusal.
  claim if succeeds {
    may_confirm(db, staff, now, id, delay, result.map(it => it.move))
      == (every listed in result { listed.refusal is none })
  }

  moves = moves_for(db, staff, id, delay)
  var listing = List<ListedMove>()
  for done, move in moves {
    invariant listing.size == done
    invariant every i in 0..done {
      listing[i].move == moves[i] and (listing[i].refusal is none) == may_make(db, now, moves[i])
    }

    summary = Summary(db, move.id, access.interview(db, staff, move.id))
    listing.push(ListedMove { move, summary, refusal: refusal(db, staff, now, move) })
  }

  prove listing.map(it => it.move) == moves
  listing
}

// `seen` has only the moves' interviews and times, so an acceptance doesn't stop them.
export mutation push_back(
  staff: Staff,
  edit db: State,
  edit tx: Tx,
  id: Text,
  delay: Delay,
  seen: Seen<List<Move>>,
) {
  claim succeeds == may_confirm(old db, staff, tx.now, id, delay, seen.value)

  // Every move that was seen is made, and nothing else changes.
  claim if succeeds {
    (every move in seen.value { is_made(old db, db, move) })
      and (every key: Text {
        db.interviews.row(key) == (old db).interviews.row(key)
          or any move in seen.value { move.id == key }
      })
      and identical(db, State { ..old db, interviews: db.interviews })
  }

  // Nobody is moved to an earlier time or into the past, or from outside the round.
  claim if succeeds {
    every move in seen.value {
      move.to > move.from
        and move.to >= tx.now
        and db.slots.row(move.id) is some(slot)
        and db.slots.row(id)?.round_id == slot.round_id
    }
  }

  // The proof of the rule about clashes rests on this.
  claim if succeeds {
    every move in seen.value { is_clear(db, move.id) }
  }

  moves = moves_for(db, staff, id, delay)
  seen.check_unchanged(moves, "The moves have changed since they were listed.")
  for done, move in moves {
    invariant every i in 0..done { may_make(db, tx.now, moves[i]) }

    if refusal(db, staff, tx.now, move) is some(reason) { fail calls.invalid(reason) }
  }

  for done, move in moves {
    invariant every i in 0..done { is_made(old db, db, moves[i]) }
    invariant every key: Text {
      db.interviews.row(key) == (old db).interviews.row(key)
        or any i in 0..done { moves[i].id == key }
    }

    saved = access.interview(db, staff, move.id)
    plan = Plan { ..saved.plan, starts_at: move.to }
    db.interviews.put(move.id, Interview { ..saved, plan })
  }

  prove every i in 0..moves.size { is_clear(db, moves[i].id) } by {
    stays_clear(old db, db, tx.now, moves, i)
  }
}

spec fn may_confirm(
  db: State,
  staff: Staff,
  now: Moment,
  id: Text,
  delay: Delay,
  seen: [Move],
) -> Bool {
  moves = moves_for(db, staff, id, delay) catch _ { return false }
  seen == moves and every move in moves { may_make(db, now, move) }
}

spec fn is_made(before: State, after: State, move: Move) -> Bool {
  before.interviews.row(move.id) is some(was)
    and was.stage is :invited | :agreed
    and was.plan.starts_at == move.from
    and after.interviews.row(move.id)
      == Interview { ..was, plan: Plan { ..was.plan, starts_at: move.to } }
}

// The last time that a Moment can hold, in about 18,000 years. A sum of times stops there, so an
// interview that would end later could be moved by less than was asked.
const last_moment_in_micros = 1 << 59

spec fn may_make(db: State, now: Moment, move: Move) -> Bool {
  db.interviews.row(move.id) is some(saved)
    and move.to >= now
    and move.to.micros() + saved.plan.minutes * 60_000_000 <= last_moment_in_micros
    and has_no_clash(db, move.id, saved, Plan { ..saved.plan, starts_at: move.to })
}

spec fn is_clear(db: State, id: Text) -> Bool {
  db.interviews.row(id) is some(moved) and has_no_clash(db, id, moved, moved.plan)
}

spec fn has_no_clash(db: State, id: Text, own: Interview, plan: Plan) -> Bool {
  every key: Text {
    if key != id and db.interviews.row(key) is some(other) and other.stage is :invited | :agreed {
      not (other.plan.overlaps(plan)
        and (other.has_guest(own.first.id) or other.has_guest(own.second.id)))
    }
  }
}

// Each move starts no sooner than those ahead of it now end.
spec fn are_in_turn(db: State, moves: [Move]) -> Bool {
  every i in 0..moves.size {
    every j in 0..i {
      db.interviews.row(moves[j].id) is some(ahead)
        and moves[i].to >= moves[j].to + 1m * ahead.plan.minutes
    }
  }
}

// A move was checked against the interviews that stay, and doesn't overlap the others that move.
proof fn stays_clear(before: State, after: State, now: Moment, moves: [Move], at: Int) {
  require 0 <= at < moves.size and are_in_turn(before, moves)
  require every move in moves { is_made(before, after, move) and may_make(before, now, move) }

  require every key: Text {
    after.interviews.row(key) == before.interviews.row(key) or any move in moves { move.id == key }
  }

  claim is_clear(after, moves[at].id)

  prove every i in 0..moves.size {
    i == at
      or (after.interviews.row(moves[i].id) is some(other)
        and after.interviews.row(moves[at].id) is some(moved)
        and not other.plan.overlaps(moved.plan))
  }
}

fn moves_for(db: State, staff: Staff, id: Text, delay: Delay) -> List<Move> {
  claim succeeds
    == (db.slots.row(id) is not none
      and db.interviews.row(id) is some(late)
      and late.stage is :invited | :agreed
      and late.plan.starts_at is not none)
  claim if succeeds {
    result.first() is some(first) and first.id == id and first.to == first.from + 1m * delay
  }

  claim if succeeds {
    result.all_distinct(move => move.id) and every move in result {
      db.interviews.row(move.id) is some(saved)
        and saved.stage is :invited | :agreed
        and saved.plan.starts_at == move.from
        and db.slots.row(move.id) is some(slot)
        and db.slots.row(id)?.round_id == slot.round_id
    }
  }

  claim if succeeds {
    every move in result[1..] { move.to > move.from }
  }

  claim if succeeds { are_in_turn(db, result) }

  late = access.interview(db, staff, id)
  late.check_open()
  if late.plan.starts_at is none {
    fail calls.invalid("This interview has no time to put back.")
  }

  slot = access.slot_of(db, staff, id) else fail calls.not_found("That interview isn't in a round.")
  turns = turns_in(db, staff, slot.round_id)
  knock_on.moves(knock_on.queue_from(turns, id), delay)
}

fn turns_in(db: State, staff: Staff, round_id: Text) -> List<Turn> {
  claim result.all_distinct(turn => turn.id)
  claim every turn: Turn {
    result.has(turn)
      == (db.slots.row(turn.id) == Slot { round_id, start: turn.slot }
        and db.interviews.row(turn.id) is some(saved)
        and saved.stage is :invited | :agreed
        and saved.plan.starts_at == turn.start
        and saved.plan.minutes == turn.minutes)
  }

  slots = access.slots_in(db, staff, round_id)
  turns = slots.filter_map(((id, slot)) => turn_of(db, id, slot))
  prove every id: Text {
    if db.slots.row(id) is some(slot) and slot.round_id == round_id {
      slots.has((id, slot)) and if turn_of(db, id, slot) is some(turn) { turns.has(turn) }
    }
  }

  turns
}

fn turn_of(db: State, id: Text, slot: Slot) -> Turn? {
  saved = try db.interviews.get(id)
  if not saved.stage.is_open() { return none }
  Turn { id, start: try saved.plan.starts_at, minutes: saved.plan.minutes, slot: slot.start }
}

// Nobody has two open interviews in a round, so whatever clashes with a move isn't moving itself.
fn refusal(db: State, staff: Staff, now: Moment, move: Move) -> Text? {
  claim (result is none) == may_make(db, now, move)

  saved = access.interview(db, staff, move.id) catch error { return error.message }
  if move.to < now { return "The new start has already passed." }

  // A sum of times stops at the last one that a Moment can hold.
  length = 1m * saved.plan.minutes
  if (move.to + length) - move.to != length { return "The new start is too far in the future." }

  plan = Plan { ..saved.plan, starts_at: move.to }
  refusals.clash_refusal(db, staff, saved.first.id, saved.second.id, plan, move.id)
}
