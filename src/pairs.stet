// The ranking of pairs, for researchers.
import fields
import text_search
import extra/data_table { Query, ServerPage }
import server/backend { Staff }
import ../share/plan { Stage }
import ./access { Respondent }
import ./matching { Pair }
import ./ranked_page { RankedPage, Row, Search, asked_for }
import ./state { State }

// Pairs that tie share a place. `stage` is that of their latest interview.
pub data RankedPair {
  place: Int,
  first: Named,
  second: Named,
  differences: Int,
  phrases: List<Text>,
  stage: Stage? = none,
}

pub RankedPair is fields.Fields

pub data Named { id: Text, name: Text }

pub Named is fields.Fields

// The totals are for the whole study, whatever is searched for.
pub data Ranking { page: ServerPage<RankedPair>, expressions: Int, volunteers: Int, pairs: Int }

export query ranking(staff: Staff, db: State, query: Query) -> Ranking {
  spec whole = standings(db, staff)
  claim succeeds and result.pairs == whole.ranked.size
  claim if succeeds and query.search_words().is_empty() {
    result.page.rows.map(row => (row.first.id, row.second.id))
      == asked_for(query, whole.ranked).map(pair => whole.ids(pair))
  }

  claim if succeeds and db.is_valid() {
    every row in result.page.rows { is_right(row, db) }
  }

  claim if succeeds {
    every i in 1..result.page.rows.size {
      result.page.rows[i - 1].differences >= result.page.rows[i].differences
    }
  }

  people = access.respondents(db, staff)
  phrases = db.current_expressions().map(((_, expression)) => Text(expression.wording.phrase))
  found = page_of_pairs(people, query)
  rows = found.page.rows.map(row => {
    Row { place, pair } = row
    (first, second) = (people[pair.first], people[pair.second])
    RankedPair {
      place,
      first: Named { id: first.id, name: first.name },
      second: Named { id: second.id, name: second.name },
      differences: pair.differences,
      phrases: differing(phrases, first, second),
      stage: access.interviews_of_pair(db, staff, first.id, second.id).last()?.1.stage,
    }
  })

  Ranking {
    page: ServerPage { rows, total: found.page.total, query },
    expressions: phrases.size,
    volunteers: people.size,
    pairs: found.pairs,
  }
}

spec fn is_right(row: RankedPair, db: State) -> Bool {
  should_rank(db, row.first.id, row.second.id)
    and row.differences == db.number_differing(row.first.id, row.second.id)
}

spec fn should_rank(db: State, a: Str, b: Str) -> Bool {
  a != b and db.is_available(a) and db.is_available(b) and db.number_differing(a, b) > 0
}

// The whole ranking, before it's searched or cut into pages. Only claims use this.
data Standings { people: List<Respondent>, ranked: List<Pair> }

spec fn Standings.ids(self, pair: Pair) -> (Text, Text) {
  (@people[pair.first].id, @people[pair.second].id)
}

fn standings(db: State, staff: Staff) -> Standings {
  claim every pair in result.ranked { pair.first < pair.second < result.people.size }
  claim is_best_first(result.ranked)
  claim if db.is_valid() {
    every pair in result.ranked {
      should_rank(db, result.ids(pair).0, result.ids(pair).1)
        and pair.differences == db.number_differing(result.ids(pair).0, result.ids(pair).1)
    }
  }

  // No pair is left out, and none is listed twice, even the other way round.
  claim if db.is_valid() {
    every ids: (Text, Text) {
      if should_rank(db, ids.0, ids.1) {
        any pair in result.ranked { is_same_pair(result.ids(pair), ids) }
      }
    }
  }

  claim every i in 0..result.ranked.size {
    every j in 0..i {
      not is_same_pair(result.ids(result.ranked[i]), result.ids(result.ranked[j]))
    }
  }

  people = access.respondents(db, staff)
  ranked = matching.rank(people.map(person => person.sheet))

  // Any two who should be ranked are in `people`, and their positions give their Pair.
  spec whole = Standings { people, ranked }
  prove every ids: (Text, Text) {
    if db.is_valid() and should_rank(db, ids.0, ids.1) {
      any pair in ranked { is_same_pair(whole.ids(pair), ids) }
    }
  } by {
    differences = db.number_differing(ids.0, ids.1)
    prove differences == db.number_differing(ids.1, ids.0)
    if people.find_where(it => it.id == ids.0) is some(i)
        and people.find_where(it => it.id == ids.1) is some(j) {
      pair = Pair { first: min(i, j), second: max(i, j), differences }
      prove ranked.has(pair)
      prove is_same_pair(whole.ids(pair), ids)
    }
  }

  Standings { people, ranked }
}

spec fn is_same_pair(a: (Text, Text), b: (Text, Text)) -> Bool { a == b or a == (b.1, b.0) }

spec fn is_best_first(pairs: [Pair]) -> Bool {
  every i in 0..pairs.size {
    every j in 0..i { pairs[j].differences >= pairs[i].differences }
  }
}

fn page_of_pairs(people: [Respondent], query: Query) -> RankedPage {
  words =
    query.search_words().map(word => people.map(person => text_search.contains(person.name, word)))
  RankedPage(people.map(person => person.sheet), Search { words }, query)
}

fn differing(phrases: [Text], first: Respondent, second: Respondent) -> List<Text> {
  var found = List<Text>()
  for i, phrase in phrases {
    if matching.counts_for_pair(first.sheet[i], second.sheet[i]) { found.push(phrase) }
  }

  found
}
