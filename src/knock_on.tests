import ./helpers/samples { friday, move_text }

fn turn(id: Str, start: Str, slot: Str, minutes: Minutes = 45) -> Turn {
  Turn { id, start: friday(start), minutes, slot: friday(slot) }
}

fn delayed(turns: [Turn], id: Str, delay: Delay) -> List<Text> {
  moves(queue_from(turns, id), delay).map(move => move_text(move.id, move))
}

test "a delay passes on until a gap absorbs it" {
  turns = [turn("c", "12:00", "12:00"), turn("a", "10:00", "10:00"), turn("b", "10:45", "10:45")]
  expect delayed(turns, "a", 30) == ["a 10:00 10:30", "b 10:45 11:15"]
  expect delayed(turns, "a", 31) == ["a 10:00 10:31", "b 10:45 11:16", "c 12:00 12:01"]
  expect delayed(turns, "c", 1) == ["c 12:00 12:01"]
  expect delayed(turns, "d", 15).is_empty() and delayed([], "a", 15).is_empty()
}

test "of two that start together, the one with the later slot follows" {
  turns = [turn("a", "10:00", "10:45", 20), turn("b", "10:00", "10:00")]
  expect delayed(turns, "b", 5) == ["b 10:00 10:05", "a 10:00 10:50"]
  expect delayed(turns, "a", 5) == ["a 10:00 10:05"]
}

test "an overlap after the first that needn't move is left alone" {
  turns = [turn("a", "10:00", "10:00"), turn("b", "11:00", "10:45"), turn("c", "11:10", "12:00")]
  expect delayed(turns, "a", 15) == ["a 10:00 10:15"]
}

type Small = Int where 0 <= it <= 12

// The model works in minutes, and finds each next interview by looking through them all.
test "the moves are those that the rule gives, one interview at a time" (
  drawn: List<(Small, Small)>,
  late: Small,
  delay: Delay,
) {
  if late >= drawn.size { return }
  (starts, lengths) = (drawn.map(it => it.0 * 30), drawn.map(it => 5 + it.1 * 5))
  var expected: List<(Int, Int)> = [(late, starts[late] + delay)]
  loop {
    (previous, moved_to) = expected[expected.size - 1]
    var next: Int? = none
    for i, start in starts {
      follows = start > starts[previous] or (start == starts[previous] and i > previous)
      if follows and (next is none or next is some(best) and start < starts[best]) { next = i }
    }

    index = next else break
    if starts[index] >= moved_to + lengths[previous] { break }
    expected.push((index, moved_to + lengths[previous]))
  }

  dawn = friday("06:00")
  turns = List.filled_by(drawn.size, i => Turn {
    id: "{i}",
    start: dawn + 1m * starts[i],
    minutes: lengths[i],
    slot: dawn + 1h * i,
  })

  expect moves(queue_from(turns.reversed(), "{late}"), delay)
    == expected.map(((i, to)) => Move { id: "{i}", from: turns[i].start, to: dawn + 1m * to })
}
