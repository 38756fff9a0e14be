// Taking part in the study.
import calls
import server/backend { Tx, User }
import ./access
import ./state { State, Volunteer }

export mutation enroll(edit db: State, edit tx: Tx, is_adult: Bool) {
  access.check_may_enroll(tx)
  if not is_adult {
    fail calls.invalid("You have to be 18 or older to take part.", field: "is_adult")
  }

  if db.volunteers.has(tx.user_id) { return }
  db.volunteers.insert(tx.user_id, Volunteer { declared_adult_at: tx.now })
}

// A break stops new invitations, and leaves the ones that they have.
export mutation set_on_break(user: User, edit db: State, is_on_break: Bool) {
  me = access.participant(db, user)
  _ = db.volunteers.update(me.id, volunteer => { volunteer.is_on_break = is_on_break })
}

// Erases their answers, and drops out of their open interviews. Lists that are fixed stay.
export mutation leave(user: User, edit db: State) {
  me = access.participant(db, user)
  for (id, saved) in access.own_interviews(db, me) {
    if saved.stage.is_open() { db.interviews.put(id, saved.declined_by(me.id)) }
  }

  for id in db.expressions.all().keys() { db.answers.remove((id, me.id)) }
  for key in db.agreed_answers.all().under(me.id).keys() { db.agreed_answers.remove(key) }
  db.volunteers.remove(me.id)
}
