// The rules that every change has to obey, whichever mutation, job or sign-up makes it. If one is
// broken, nothing is saved. Each `proved require` has `stet prove` show that no mutation breaks it.
part of state

pub State is saved_state.Stored {
  keeps_members = true
  keeps_jobs = true
  staff_role = Role.researcher.rank()  // An export that takes `Staff` is for researchers.

  fn rules(before: State, after: State, edit tx: saved_state.Tx) {
    // A new table won't compile until it's listed here.
    State { names, expressions, volunteers, answers } = after
    is_researcher = tx.role >= Role.researcher.rank()

    only_own_name = names.all_changes(before.names, (id, _, _) => id == tx.user_id)
    tx.guard_rule("only a researcher sets someone else's name", only_own_name or is_researcher)

    kept_expressions = tx.keeps_rule(
      "only a researcher lists or changes an expression",
      is_researcher or expressions.all_changes(before.expressions, (_, _, _) => false),
    )
    proved require kept_expressions

    kept_wording = tx.keeps_rule(
      "an expression that has been answered can only gain meanings",
      expressions.all_changes(before.expressions, (id, was, now) => {
        earlier = was else return true
        not before.is_answered(id)
          or (now is some(edited) and edited.wording.only_adds_to(earlier.wording))
      }),
    )
    proved require kept_wording

    kept_adults = tx.keeps_rule(
      "a volunteer declares for themselves that they're an adult",
      volunteers.all_changes(before.volunteers, (id, was, _) => {
        was is not none or (id == tx.user_id and not is_researcher)
      }),
    )
    proved require kept_adults

    kept_own_answers = tx.keeps_rule(
      "only you give your answers, and only as a volunteer",
      answers.all_changes(before.answers, (key, _, answer) => {
        key.1 == tx.user_id
          and (answer is none or (answer?.owner == tx.user_id and volunteers.has(tx.user_id)))
      }),
    )
    proved require kept_own_answers

    kept_offered = tx.keeps_rule(
      "an answer is one that its expression offers",
      answers.all_changes(before.answers, (key, _, stored) => {
        row = stored else return true
        answer = row.read(private_rows.read_as(row.owner)) else return false
        expressions.get(key.0) is some(expression) and expression.wording.offers(answer)
      }),
    )
    proved require kept_offered
  }
}
