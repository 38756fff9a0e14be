// One page of the ranking. A few thousand volunteers make too many pairs to hold in memory, so this
// counts them in groups, and lists only the groups that are on the page.
import extra/data_table { Query, ServerPage }
import ./matching { Pair, Sheet, belongs, count_differences, is_ahead }

// For each word that's searched for, this says which volunteers have it in their names.
pub data Search { words: List<List<Bool>> = [] }

pub fn Search.finds(self, first: Size, second: Size) -> Bool {
  @words.all(has_it => has_it.get(first) == true or has_it.get(second) == true)
}

spec fn found_by(search: Search, ranked: [Pair]) -> List<Pair> {
  ranked.filter(pair => search.finds(pair.first, pair.second))
}

// A page that's past the end gives the last one.
pub spec fn asked_for(query: Query, pairs: [Pair]) -> [Pair] {
  if query.offset() < pairs.size {
    return cut(pairs, query.offset(), query.offset() + query.limit())
  }

  pairs[max(pairs.size - 1, 0) / query.limit() * query.limit()..]
}

// Pairs that tie share a place.
pub data Row { place: Int, pair: Pair }

// `pairs` and the places are those of the whole ranking, whatever is searched for.
pub data RankedPage { page: ServerPage<Row>, pairs: Int }

pub fn RankedPage.new(sheets: [Sheet], search: Search, query: Query) -> RankedPage {
  spec ranked = matching.rank(sheets)
  claim result.pairs == ranked.size and result.page.total == found_by(search, ranked).size
  claim result.page.rows.map(row => row.pair) == asked_for(query, found_by(search, ranked))
  claim every row in result.page.rows { belongs(row.pair, sheets) }
  claim every i in 1..result.page.rows.size {
    is_ahead(result.page.rows[i - 1].pair, result.page.rows[i].pair)
  }

  claim every row in result.page.rows {
    row.place == 1 + ranked.count(other => other.differences > row.pair.differences)
  }

  whole = groups_of(sheets, Search {})
  found = if search.words.is_empty() { copy whole } else { groups_of(sheets, search) }
  proof groups_make_ranking(sheets, Search {}, whole, ranked)
  proof groups_make_ranking(sheets, search, found, ranked)
  prove identical(found_by(Search {}, ranked), ranked)

  total = found.sum(group => group.size)
  last_page_start = max(total - 1, 0) / query.limit() * query.limit()
  from = if query.offset() < total { query.offset() } else { last_page_start }
  pairs = pairs_between(sheets, search, found, from, from + query.limit())
  proof groups_list_in_order(sheets, search, found)
  prove pairs.strictly_sorted(is_ahead)
  rows = pairs.map(pair => Row { place: place_of(sheets, whole, pair), pair })
  RankedPage { page: ServerPage { rows, total, query }, pairs: whole.sum(group => group.size) }
}

// The pairs that have the same first volunteer and the same count, and so are neighbors in the
// ranking. `size` is how many of them the search finds.
data Group { first: Size, differences: Size, size: Size }

spec fn Group.order(self) -> (Int, Int) { (-@differences, @first) }

spec fn Group.covers(self, pair: Pair) -> Bool {
  pair.first == @first and pair.differences == @differences
}

spec fn is_found(pair: Pair, sheets: [Sheet], search: Search) -> Bool {
  belongs(pair, sheets) and search.finds(pair.first, pair.second)
}

fn pairs_from(sheets: [Sheet], search: Search, first: Size) -> List<Pair> {
  claim every pair: Pair {
    result.has(pair) == (pair.first == first and is_found(pair, sheets, search))
  }

  claim result.strictly_sorted((a, b) => a.second < b.second)

  var pairs = List<Pair>()
  for second in first + 1..sheets.size {
    invariant pairs.strictly_sorted((a, b) => a.second < b.second)
    invariant every pair: Pair {
      pairs.has(pair)
        == (pair.first == first and pair.second < second and is_found(pair, sheets, search))
    }

    if not search.finds(first, second) { continue }
    differences = count_differences(sheets[first], sheets[second])
    if differences > 0 { pairs.push(Pair { first, second, differences }) }
  }

  pairs
}

fn pairs_in(sheets: [Sheet], search: Search, group: Group) -> List<Pair> {
  pairs_from(sheets, search, group.first).filter(pair => pair.differences == group.differences)
}

spec fn listed(sheets: [Sheet], search: Search, groups: [Group]) -> List<Pair> {
  groups.flat_map(group => pairs_in(sheets, search, group))
}

spec fn have_true_sizes(groups: [Group], sheets: [Sheet], search: Search) -> Bool {
  every group in groups { group.size == pairs_in(sheets, search, group).size }
}

spec fn are_in_order(groups: [Group]) -> Bool {
  groups.strictly_sorted((a, b) => a.order() < b.order())
}

spec fn are_complete(groups: [Group], sheets: [Sheet], search: Search) -> Bool {
  every pair: Pair {
    if is_found(pair, sheets, search) {
      any group in groups { group.covers(pair) }
    }
  }
}

fn groups_of(sheets: [Sheet], search: Search) -> List<Group> {
  claim have_true_sizes(result, sheets, search)
  claim are_in_order(result)
  claim are_complete(result, sheets, search)

  var groups = List<Group>()
  for first, sheet in sheets {
    invariant have_true_sizes(groups, sheets, search) and groups.all_distinct(Group.order)
    invariant every group in groups { group.first < first }
    invariant every pair: Pair {
      if is_found(pair, sheets, search) and pair.first < first {
        any group in groups { group.covers(pair) }
      }
    }

    pairs = pairs_from(sheets, search, first)
    for differences in 1..=sheet.size {
      invariant have_true_sizes(groups, sheets, search) and groups.all_distinct(Group.order)
      invariant every group in groups { (group.first, group.differences) < (first, differences) }
      invariant every pair: Pair {
        if is_found(pair, sheets, search)
            and (pair.first, pair.differences) < (first, differences) {
          any group in groups { group.covers(pair) }
        }
      }

      size = pairs.count(pair => pair.differences == differences)
      groups.push(Group { first, differences, size })
    }
  }

  groups.sort_by(group => (-group.differences, group.first))
  groups
}

fn pairs_between(
  sheets: [Sheet],
  search: Search,
  groups: [Group],
  from: Size,
  to: Int,
) -> List<Pair> {
  proved require have_true_sizes(groups, sheets, search) and from <= to
  claim result == cut(listed(sheets, search, groups), from, to)

  var pairs = List<Pair>(), start = 0
  for done, group in groups {
    invariant start == listed(sheets, search, groups[..done]).size
    invariant pairs == cut(listed(sheets, search, groups[..done]), from, to)

    (low, high) = (max(from - start, 0), min(to - start, group.size))
    if low < high { pairs.extend(pairs_in(sheets, search, group)[low..high]) }
    start += group.size
  }

  pairs
}

spec fn cut(pairs: [Pair], from: Int, to: Int) -> [Pair] {
  pairs[min(from, pairs.size)..min(to, pairs.size)]
}

fn place_of(sheets: [Sheet], groups: [Group], pair: Pair) -> Int {
  proved require have_true_sizes(groups, sheets, Search {})
  claim result
    == 1 + listed(sheets, Search {}, groups).count(other => other.differences > pair.differences)

  1 + groups.sum(group => if group.differences > pair.differences { group.size } else { 0 })
}

proof fn groups_list_in_order(sheets: [Sheet], search: Search, groups: [Group]) {
  require are_in_order(groups)
  claim listed(sheets, search, groups).strictly_sorted(is_ahead)
  claim every pair: Pair {
    listed(sheets, search, groups).has(pair)
      == (is_found(pair, sheets, search) and any group in groups { group.covers(pair) })
  }

  if groups.size > 0 {
    groups_list_in_order(sheets, search, groups[..groups.size - 1])
  }
}

proof fn sizes_add_up(sheets: [Sheet], search: Search, groups: [Group]) {
  require have_true_sizes(groups, sheets, search)
  claim groups.sum(group => group.size) == listed(sheets, search, groups).size

  if groups.size > 0 { sizes_add_up(sheets, search, groups[..groups.size - 1]) }
}

proof fn groups_make_ranking(sheets: [Sheet], search: Search, groups: [Group], ranked: [Pair]) {
  require ranked.strictly_sorted(is_ahead)
  require every pair: Pair { ranked.has(pair) == belongs(pair, sheets) }
  require have_true_sizes(groups, sheets, search)
  require are_in_order(groups) and are_complete(groups, sheets, search)
  claim identical(listed(sheets, search, groups), found_by(search, ranked))
  claim groups.sum(group => group.size) == found_by(search, ranked).size

  sizes_add_up(sheets, search, groups)
  groups_list_in_order(sheets, search, groups)
  prove every pair: Pair {
    listed(sheets, search, groups).has(pair) == is_found(pair, sheets, search)
  }

  same_members_sorted(listed(sheets, search, groups), found_by(search, ranked), is_ahead)
}
