// Fills a round's slots by going down the ranking. It only proposes, since each pair is checked
// again when it's sent.
import ./matching { Pair, Sheet, count_differences }

// `is_free` says, for each slot, whether they could be booked in it.
pub data Candidate { sheet: Sheet, is_free: List<Bool> }

// Returns each slot's pair. Each pair in turn takes the earliest empty slot in which both are free,
// unless it has fewer differences than `minimum`, has someone who is taken, or fails `may_pair`.
pub fn fill(
  people: [Candidate],
  slots: Size,
  minimum: Int,
  may_pair: fn(Size, Size) -> Bool,
) -> List<Pair?> {
  require every person in people { person.is_free.size == slots }

  counts = count_all(people)
  most = people.map(person => person.sheet.size).max() else 0
  var chosen = List<Pair?>.filled(slots, none), is_taken = List.filled(people.size, false)
  for differences in reverse max(minimum, 1)..=most {
    for first, row in counts {
      for offset, count in row {
        second = first + 1 + offset
        if count != differences or is_taken[first] or is_taken[second] { continue }
        slot = earliest_slot(chosen, people[first], people[second]) else continue
        if not may_pair(first, second) { continue }

        chosen[slot] = Pair { first, second, differences }
        (is_taken[first], is_taken[second]) = (true, true)
        if not chosen.has(none) { return chosen }
      }
    }
  }

  chosen
}

// Each person's differences with each later one. The walk may go to the end of the ranking, which
// is too large to sort, and too slow to count afresh for each number of differences.
fn count_all(people: [Candidate]) -> List<List<u32>> {
  List.filled_by(people.size, first => {
    people[first + 1..].map(other => u32(count_differences(people[first].sheet, other.sheet)))
  })
}

fn earliest_slot(chosen: [Pair?], a: Candidate, b: Candidate) -> Size? {
  for slot, pair in chosen {
    if pair is none and a.is_free[slot] and b.is_free[slot] { return slot }
  }

  none
}
