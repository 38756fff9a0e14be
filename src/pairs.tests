import random
import tasks
import test_tabs { css }
import server/scenarios { becomes_true, wait }
import ../share/wording { Answer }
import ./expressions
import ./helpers/accounts { signed_in }
import ./helpers/study { Study }
import ./helpers/volunteers { choose, list_of, question_about }
import ./main { play }

with scenarios

test "pairs are ranked by their differences, and ties share a place" with test_tabs {
  play(() => {
    tab = Study().admin.open_tab("/")
    expect tab.texts(css("td strong")) == ["Bo & Cy", "Ann & Cy", "Ann & Bo", "Cy & Di", "Bo & Di"]
    expect tab.texts(css(".score")) == ["4", "3", "2", "2", "1"]
    expect tab.texts(css(".place")) == ["1", "2", "3", "3", "5"]
    expect tab.texts(css("tr:nth-child(4) .phrases .badge")) == ["salty", "extra"]
    expect tab.texts(css(".stats dd")) == ["4", "4", "5"]
  })
}

test "each ranked pair gets the list that the ranking showed" {
  play(() => {
    study = Study()
    rows = study.admin.send(Server.pairs.ranking(Query {})).page.rows
    expect rows.size == 5
    for row in rows {
      _ = study.agree(row.first.name, row.second.name)
      expect list_of(study.volunteer(row.first.name)) == row.phrases
      expect row.phrases.size == row.differences
    }
  })
}

test "a pair keeps its place in a search, and on a later page" with test_tabs {
  play(() => {
    admin = Study().admin
    tab = admin.open_tab("/pairs")
    tab.type(css("input[type=search]"), "di")
    wait(2s)
    expect tab.texts(css("td strong")) == ["Cy & Di", "Bo & Di"]
    expect tab.texts(css(".place")) == ["3", "5"]

    by_both = admin.send(Server.pairs.ranking(Query { search: "DI bo" })).page
    expect by_both.rows.map(pair => "{pair.first.name} {pair.second.name}") == ["Bo Di"]

    page = admin.send(Server.pairs.ranking(Query { page: 2, page_size: 3 })).page
    expect page.total == 5 and page.rows.map(pair => pair.place) == [3, 5]
  })
}

test "an open ranking follows new answers, and leaves out a retired expression" with test_tabs {
  play(() => {
    study = Study()
    tab = study.admin.open_tab("/pairs")
    study.admin.send(Server.expressions.set_retired(question_about(study.di, "salty").id, true))
    choose(study.cy, "bet", :not_used)
    expect becomes_true(15s, () => tab.texts(css(".score")) == ["2", "1", "1", "1"])
    expect tab.texts(css("td strong")) == ["Bo & Cy", "Ann & Bo", "Ann & Cy", "Cy & Di"]
    expect tab.texts(css(".stats dd")) == ["3", "4", "4"]
  })
}

test "an empty study says where to begin" with test_tabs {
  play(() => {
    expect signed_in("admin").open_tab("/").has_text(css(".empty"), "Begin by listing the slang")
  })
}

// Each answers four expressions at random.
fn crowd(size: Size) -> List<Respondent> {
  var rng = random.new(1)
  List.filled_by(size, number => Respondent {
    id: "{number}",
    name: "Person {number}",
    sheet: List.filled_by(4, _ => some(Answer.means(rng.below(3)))),
  })
}

test "any page of any search takes memory for each volunteer, and not for each pair" {
  set_time_limit(2m)
  people = crowd(each(300, 600))
  query = Query { search: each("", "person", "42"), page: each(1, 900, 1_000_000) }
  limits = tasks.Limits { memory: people.size * 2048 }
  expect tasks.isolated(limits: limits, () => page_of_pairs(people, query)).page.rows.size > 0
}
