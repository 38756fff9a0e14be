// How a delay passes from one interview to those that follow it.
import ../share/delay { Delay }
import ../share/plan { Minutes }

// An open interview that has a time. `slot` is the start of the slot that it was made for.
pub data Turn { id: Text, start: Moment, minutes: Minutes, slot: Moment }

pub data Move { id: Text, from: Moment, to: Moment }

// The turn that has this id, and then those that follow it. It's empty if there's no such turn.
pub fn queue_from(turns: [Turn], id: Str) -> List<Turn> {
  ordered = turns.sorted_by(turn => (turn.start, turn.slot))
  first = ordered.find_where(turn => turn.id == id) else return []
  ordered[first..]
}

// Delays the first of the queue. The moves are in the queue's order.
pub fn moves(queue: [Turn], delay: Delay) -> List<Move> {
  var found = List<Move>()
  var free_at = (queue.first() else return []).start + 1m * delay
  for i, turn in queue {
    if i > 0 and turn.start >= free_at { break }
    found.push(Move { id: turn.id, from: turn.start, to: free_at })
    free_at += 1m * turn.minutes
  }

  found
}
