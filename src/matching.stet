// Which expressions count for a pair, and how pairs are ranked.
import ../share/wording { Answer }

// An answer is none if it hasn't been given.
pub fn counts_for_pair(a: Answer?, b: Answer?) -> Bool {
  claim result == (is_used(a) and is_used(b) and a != b)

  match (a, b) {
    (some(:means(one)), some(:means(other))) => one != other
    else => false
  }
}

spec fn is_used(answer: Answer?) -> Bool { answer is not none and answer != some(:not_used) }

// One volunteer's answers. Sheets that are compared have their expressions in the same order.
pub type Sheet = List<Answer?>

pub spec fn number_that_count(a: [Answer?], b: [Answer?]) -> Int {
  range_list(0, min(a.size, b.size)).count(i => counts_for_pair(a[i], b[i]))
}

pub fn count_differences(a: [Answer?], b: [Answer?]) -> Size {
  claim result == number_that_count(a, b)

  var count = 0
  for i in 0..min(a.size, b.size) {
    if counts_for_pair(a[i], b[i]) { count += 1 }
  }

  count
}

// `first` and `second` are positions in a list of sheets.
pub data Pair { first: Size, second: Size, differences: Size }

pub spec fn Pair.positions(self) -> (Int, Int) { (@first, @second) }

spec fn is_right(pair: Pair, sheets: [Sheet]) -> Bool {
  pair.first < pair.second < sheets.size
    and pair.differences == number_that_count(sheets[pair.first], sheets[pair.second])
}

pub spec fn belongs(pair: Pair, sheets: [Sheet]) -> Bool {
  is_right(pair, sheets) and pair.differences > 0
}

// Pairs that tie stay in the order of their sheets.
pub spec fn is_ahead(a: Pair, b: Pair) -> Bool {
  (-a.differences, a.first, a.second) < (-b.differences, b.first, b.second)
}

// The plain model of the ranking, for claims and tests. It holds every pair at once, so a request
// uses ranked_page.stet.
pub fn rank(sheets: [Sheet]) -> List<Pair> {
  claim every pair in result { is_right(pair, sheets) }
  claim result.all_distinct(Pair.positions)
  claim every i in 1..result.size { result[i - 1].differences >= result[i].differences }
  claim result.strictly_sorted(is_ahead)

  // Nobody is offered a talk about nothing, and no pair with something to discuss is overlooked.
  claim every pair in result { pair.differences > 0 }
  claim every pair: Pair {
    if belongs(pair, sheets) { result.has(pair) }
  }

  var pairs = List<Pair>()
  for first in 0..sheets.size {
    invariant pairs.all_distinct(Pair.positions)
    invariant every pair in pairs { belongs(pair, sheets) and pair.first < first }
    invariant every pair: Pair {
      if belongs(pair, sheets) and pair.first < first { pairs.has(pair) }
    }

    for second in first + 1..sheets.size {
      invariant pairs.all_distinct(Pair.positions)
      invariant every pair in pairs { belongs(pair, sheets) and pair.positions() < (first, second) }
      invariant every pair: Pair {
        if belongs(pair, sheets) and pair.positions() < (first, second) { pairs.has(pair) }
      }

      differences = count_differences(sheets[first], sheets[second])
      if differences > 0 { pairs.push(Pair { first, second, differences }) }
    }
  }

  pairs.sort_by(pair => (-pair.differences, pair.first, pair.second))
  pairs
}
