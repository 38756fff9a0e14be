import ./helpers/samples { Code, decoded }

test "an expression counts only when both use it and their meanings differ" {
  expect counts_for_pair(:means(1), :means(2))
  expect not counts_for_pair(:means(1), :means(1))
  expect not counts_for_pair(:means(1), :not_used) and not counts_for_pair(:not_used, :means(1))
  expect not counts_for_pair(:means(1), none) and not counts_for_pair(none, :not_used)
}

test "the pair with most differences is first, and ties keep their order" {
  sheets: [Sheet] = [
    [:means(1), :means(1), :not_used],
    [:means(1), :means(2), :means(1)],
    [:means(2), none, :means(2)],
    [:not_used, none, :not_used],
  ]

  expect rank(sheets).map(pair => (pair.first, pair.second, pair.differences))
    == [(1, 2, 2), (0, 1, 1), (0, 2, 1)]
  expect rank([]).is_empty() and rank(sheets[..1]).is_empty()
}

test "the ranking matches a plain model" (people: List<(Code, Code, Code)>) {
  codes = people.map(((a, b, c)) => [a, b, c])
  var expected = List<Pair>()
  for differences in reverse 1..=3 {
    for first, a in codes {
      for second, b in codes {
        found = [0, 1, 2].count(i => a[i] > 1 and b[i] > 1 and a[i] != b[i])
        if first < second and found == differences {
          expected.push(Pair { first, second, differences })
        }
      }
    }
  }

  expect rank(codes.map(sheet => sheet.map(decoded))) == expected
}
