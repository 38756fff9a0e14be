// What has been asked and answered, and the discussion list that a pair would get or has had.
part of state

// The expressions that aren't retired, with their ids, oldest first.
pub fn State.current_expressions(self) -> List<(Text, Expression)> {
  claim every id: Text {
    if @expressions.row(id) is some(expression) and not expression.is_retired {
      result.has((id, expression))
    }
  }

  claim result.all_distinct(((id, _)) => id)

  @expressions.all().to_list().filter(((_, expression)) => not expression.is_retired)
}

pub fn State.is_answered(self, expression_id: Text) -> Bool {
  claim result == (any id: Text { @answers.row((expression_id, id)) is not none })

  @answers.count_under(expression_id) > 0
}

// Whether a pair have ever both accepted an invitation, whatever became of it.
pub fn State.have_both_accepted(self, a: Str, b: Str) -> Bool {
  claim result == (any key: Text {
    @interviews.row(key) is some(saved)
      and saved.both_accepted()
      and ((saved.first.id == a and saved.second.id == b)
        or (saved.first.id == b and saved.second.id == a))
  })

  @interviews
    .all_with_key(it => it.pair, pair_key(a, b))
    .to_list()
    .any(((_, saved)) => saved.both_accepted())
}

// Data from before a pair had only one list may have a repeat invitation that's still waiting.
pub fn State.is_waiting_repeat(self, saved: Interview) -> Bool {
  saved.stage is :invited and @have_both_accepted(saved.first.id, saved.second.id)
}

// The expressions that count for a pair now. This reads both of their answers, and gives out
// neither.
pub fn State.topics_for(self, first_id: Str, second_id: Str) -> List<Topic> {
  claim every topic: Topic {
    result.has(topic)
      == (@expressions.row(topic.expression_id) is some(expression)
        and not expression.is_retired
        and topic.phrase == expression.wording.phrase
        and @differ_on(topic.expression_id, first_id, second_id))
  }

  claim result.all_distinct(topic => topic.expression_id)

  @current_expressions()
    .filter(((id, _)) => @differ_on(id, first_id, second_id))
    .map(((id, expression)) => Topic { expression_id: id, phrase: expression.wording.phrase })
}

// A volunteer's saved answer to each current expression.
pub spec fn State.sheet_of(self, id: Str) -> List<Answer?> {
  @current_expressions().map(((expression_id, _)) => @answer_of(expression_id, id))
}

pub spec fn State.number_differing(self, first_id: Str, second_id: Str) -> Int {
  matching.number_that_count(@sheet_of(first_id), @sheet_of(second_id))
}

// The ranking counts a pair's differences on their sheets, and their list is made from the tables.
pub proof fn count_is_size_of_list(db: State, first_id: Str, second_id: Str) {
  claim db.number_differing(first_id, second_id) == db.topics_for(first_id, second_id).size
}

pub fn State.differ_on(self, expression_id: Str, first_id: Str, second_id: Str) -> Bool {
  counts_for_pair(@answer_of(expression_id, first_id), @answer_of(expression_id, second_id))
}

fn State.answer_of(self, expression_id: Str, volunteer_id: Str) -> Answer? {
  claim every answer: Answer {
    (result == answer)
      == (@answers.row((expression_id, volunteer_id)) == Private(volunteer_id, answer))
  }

  stored = try @answers.get((expression_id, volunteer_id))
  stored.read(private_rows.read_as(volunteer_id))
}
