import random
import tasks
import ../share/wording { Answer }
import ./helpers/samples { Code, decoded }

// Each person has three answers, and is or isn't free in each of four slots.
data Person { answers: (Code, Code, Code), is_free: (Bool, Bool, Bool, Bool) }

type Small = Int where -1 <= it <= 4

test "slots are filled as by walking the whole ranking" (
  people: List<Person>,
  minimum: Small,
  barred: List<(Small, Small)>,
) {
  sheets = people.map(it => [it.answers.0, it.answers.1, it.answers.2].map(decoded))
  slots = each(0, 1, 4)
  free = people.map(it => [it.is_free.0, it.is_free.1, it.is_free.2, it.is_free.3])

  var expected = List<Pair?>.filled(slots, none), taken = List<Int>()
  for pair in matching.rank(sheets) {
    Pair { first, second, differences } = pair
    if differences < minimum or barred.any(it => it.0 == first and it.1 == second) { continue }
    if taken.has(first) or taken.has(second) { continue }
    for slot in 0..slots {
      if expected[slot] is none and free[first][slot] and free[second][slot] {
        expected[slot] = pair
        taken.extend([first, second])
        break
      }
    }
  }

  candidates =
    List.filled_by(people.size, i => Candidate { sheet: sheets[i], is_free: free[i][..slots] })
  expect fill(candidates, slots, minimum, (a, b) => not barred.any(it => it.0 == a and it.1 == b))
    == expected
}

test "a walk to the end of the ranking takes only a few bytes for each pair" {
  var rng = random.new(1)

  // Nobody is free in the last slot, so it's never filled.
  people = List.filled_by(400, _ => Candidate {
    sheet: List.filled_by(4, _ => some(Answer.means(rng.below(3)))),
    is_free: [true, true, false],
  })

  limits = tasks.Limits { memory: 400 * 400 / 2 * 8 }
  chosen = tasks.isolated(limits: limits, () => fill(people, 3, 1, (_, _) => true))
  expect chosen.map(pair => pair?.differences) == [4, 4, none]
}
