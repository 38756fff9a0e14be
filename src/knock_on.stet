// How a delay passes from one interview to those that follow it.
import ../share/delay { Delay }
import ../share/plan { Minutes }

// An open interview that has a time. `slot` is the start of the slot that it was made for.
pub data Turn { id: Text, start: Moment, minutes: Minutes, slot: Moment }

pub data Move { id: Text, from: Moment, to: Moment }

// The turn that has this id, and then those that follow it. It's empty if there's no such turn.
pub fn queue_from(turns: [Turn], id: Str) -> List<Turn> {
  claim result.is_empty() == (every turn in turns { turn.id != id })
  claim if result.first() is some(late) { late.id == id }
  claim every turn in result { turns.has(turn) }
  claim if turns.all_distinct(turn => turn.id) { result.all_distinct(turn => turn.id) }
  claim every i in 0..result.size {
    every j in 0..i { not is_before(result[i], result[j]) }
  }

  claim every turn in turns {
    if result.first() is some(late) and is_before(late, turn) { result.has(turn) }
  }

  ordered = turns.sorted_by(turn => (turn.start, turn.slot))
  first = ordered.find_where(turn => turn.id == id) else return []
  ordered[first..]
}

spec fn is_before(one: Turn, other: Turn) -> Bool {
  one.start < other.start or (one.start == other.start and one.slot < other.slot)
}

// Delays the first of the queue. The moves are in the queue's order.
pub fn moves(queue: [Turn], delay: Delay) -> List<Move> {
  claim result.size <= queue.size and result.is_empty() == queue.is_empty()
  claim every i in 0..result.size { is_move_of(queue, delay, result, i) }

  // It only stops at one that needn't move.
  claim if 0 < result.size < queue.size {
    queue[result.size].start >= due_at(queue, delay, result, result.size)
  }

  // Nobody is asked to come earlier, or before the pair ahead of them has finished.
  claim every move in result { move.to >= move.from }
  claim every i in 0..result.size {
    every j in 0..i { result[i].to >= result[j].to + 1m * queue[j].minutes }
  }

  var found = List<Move>()
  var free_at = (queue.first() else return []).start + 1m * delay
  for i, turn in queue {
    invariant found.size == i and free_at == due_at(queue, delay, found, i)
    invariant every j in 0..i { is_move_of(queue, delay, found, j) }
    invariant every j in 0..i { free_at >= found[j].to + 1m * queue[j].minutes }

    if i > 0 and turn.start >= free_at { break }
    found.push(Move { id: turn.id, from: turn.start, to: free_at })
    free_at += 1m * turn.minutes
  }

  found
}

// The first is due after its delay, and each of the others as the one before it now ends.
spec fn due_at(queue: [Turn], delay: Delay, made: [Move], i: Int) -> Moment {
  if i == 0 { queue[0].start + 1m * delay } else { made[i - 1].to + 1m * queue[i - 1].minutes }
}

spec fn is_move_of(queue: [Turn], delay: Delay, made: [Move], i: Int) -> Bool {
  made[i].id == queue[i].id
    and made[i].from == queue[i].start
    and made[i].to == due_at(queue, delay, made, i)
    and (i == 0 or made[i].from < made[i].to)
}
