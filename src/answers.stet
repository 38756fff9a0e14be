// A volunteer's own answers.
import calls { Seen }
import server/backend { User }
import server/private_rows { Private }
import ./access
import ./state { State }
import ../share/wording { Answer, Wording, why_answers_are_held }

pub data Question { key id: Text, wording: Wording, answer: Answer? }

export query questions(user: User, db: State) -> List<Question> {
  me = access.participant(db, user)
  access.asked_expressions(db, me).map(((id, expression)) => Question {
    id,
    wording: expression.wording,
    answer: access.read_own(me, db.answers.get((id, me.id))),
  })
}

// `seen` is the wording that they were shown, so that they can't choose a meaning that has been
// reworded since.
export mutation give(user: User, edit db: State, id: Text, seen: Seen<Wording>, answer: Answer) {
  claim succeeds
    == (db.volunteers.has(user.id)
      and not db.has_waiting_invitation(user.id)
      and db.expressions.row(id) is some(asked)
      and not asked.is_retired
      and asked.wording == seen.value
      and asked.wording.offers(answer))
  claim if succeeds { db.answers.row((id, user.id)) == Private(user.id, answer) }

  me = access.participant(db, user)
  if db.has_waiting_invitation(me.id) { fail calls.invalid(why_answers_are_held) }

  wording = access.asked_wording(db, me, id)
  seen.check_unchanged(wording, "This expression has just been edited. Please answer it again.")
  if not wording.offers(answer) {
    fail calls.invalid("That isn't one of this expression's meanings.")
  }

  db.answers.put((id, me.id), Private(me.id, answer))
}
