// The ranking of pairs, for researchers.
import fields
import text_search
import extra/data_table { Query, ServerPage }
import server/backend { Staff }
import ../share/plan { Stage }
import ./access { Respondent }
import ./matching { Pair }
import ./state { State }

// Pairs that tie share a place. `stage` is that of their latest interview.
pub data RankedPair {
  place: Int,
  first: Named,
  second: Named,
  differences: Int,
  phrases: List<Text>,
  stage: Stage? = none,
}

pub RankedPair is fields.Fields

pub data Named { id: Text, name: Text }

pub Named is fields.Fields

// The totals are for the whole study, whatever is searched for.
pub data Ranking { page: ServerPage<RankedPair>, expressions: Int, volunteers: Int, pairs: Int }

export query ranking(staff: Staff, db: State, query: Query) -> Ranking {
  people = access.respondents(db, staff)
  phrases = db.current_expressions().map(((_, expression)) => Text(expression.wording.phrase))
  ranked = matching.rank(people.map(person => person.sheet))
  words = query.search_words()
  found =
    query.page_of(ranked.filter(pair => has_names(people[pair.first], people[pair.second], words)))
  var rows = found.rows.map(pair => described(pair, place_of(pair, ranked), people, phrases))
  for edit row in rows {
    row.stage = access.interviews_of_pair(db, staff, row.first.id, row.second.id).last()?.1.stage
  }

  Ranking {
    page: ServerPage { rows, total: found.total, query: found.query },
    expressions: phrases.size,
    volunteers: people.size,
    pairs: ranked.size,
  }
}

fn has_names(first: Respondent, second: Respondent, words: [Text]) -> Bool {
  words.all(
    word => text_search.contains(first.name, word) or text_search.contains(second.name, word)
  )
}

fn place_of(pair: Pair, ranked: [Pair]) -> Int {
  ranked.partition_point(other => other.differences > pair.differences) + 1
}

fn described(pair: Pair, place: Int, people: [Respondent], phrases: [Text]) -> RankedPair {
  (first, second) = (people[pair.first], people[pair.second])
  var differing = List<Text>()
  for i, phrase in phrases {
    if matching.counts_for_pair(first.sheet[i], second.sheet[i]) { differing.push(phrase) }
  }

  RankedPair {
    place,
    first: Named { id: first.id, name: first.name },
    second: Named { id: second.id, name: second.name },
    differences: pair.differences,
    phrases: differing,
  }
}
