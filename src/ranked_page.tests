import ./helpers/samples { Code, decoded }

type Small = Int where -1 <= it <= 6

// Each person has three answers, and their name has or lacks each of two words.
data Person { answers: (Code, Code, Code), has_words: (Bool, Bool) }

test "a page is what a table would cut from the whole ranking" (
  people: List<Person>,
  page: Small,
  page_size: Small,
) {
  sheets = people.map(it => [it.answers.0, it.answers.1, it.answers.2].map(decoded))
  words = [people.map(it => it.has_words.0), people.map(it => it.has_words.1)][..each(0..=2)]
  ranked = matching.rank(sheets)
  query = Query { page, page_size }
  expected =
    query.page_of(ranked.filter(pair => words.all(has => has[pair.first] or has[pair.second])))

  shown = RankedPage(sheets, Search { words }, query)
  expect shown.page.rows.map(row => row.pair) == expected.rows
  expect shown.page.total == expected.total and shown.pairs == ranked.size
  for row in shown.page.rows {
    expect ranked.find_where(it => it.differences == row.pair.differences) == row.place - 1
  }
}
