// Two volunteers' meanings side by side, for a researcher who is deciding whether to invite them.
import server/backend { Staff }
import ./access
import ./interviews { Summary }
import ./matching
import ./refusals
import ./state { State }

// An expression, and what each of a pair means by it.
pub data Usage { key expression_id: Text, phrase: Text, first: Text?, second: Text? }

// `refusal` says why they can't be invited, if they can't.
pub data Comparison {
  first_name: Text,
  second_name: Text,
  differing: List<Usage> = [],
  agreeing: List<Usage> = [],
  interviews: List<Summary>,
  refusal: Text?,
}

export query of_pair(staff: Staff, db: State, first_id: Text, second_id: Text) -> Comparison {
  var compared = Comparison {
    first_name: access.volunteer_name(db, staff, first_id),
    second_name: access.volunteer_name(db, staff, second_id),
    interviews: access.interviews_of_pair(db, staff, first_id, second_id)
      .map(((id, saved)) => Summary(db, id, saved)),
    refusal: refusals.invitation_refusal(db, staff, first_id, second_id),
  }

  for (expression_id, expression) in db.current_expressions() {
    first = access.answer(db, staff, expression_id, first_id)
    second = access.answer(db, staff, expression_id, second_id)
    usage = Usage {
      expression_id,
      phrase: expression.wording.phrase,
      first: expression.wording.meaning_of(first),
      second: expression.wording.meaning_of(second),
    }

    if matching.counts_for_pair(first, second) {
      compared.differing.push(usage)
    } else if first is some(:means(_)) and first == second {
      compared.agreeing.push(usage)
    }
  }

  compared
}
