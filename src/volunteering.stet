// Taking part in the study.
import calls
import server/backend { Tx }
import ./access
import ./state { State, Volunteer }

export mutation enroll(edit db: State, edit tx: Tx, is_adult: Bool) {
  access.check_may_enroll(tx)
  if not is_adult {
    fail calls.invalid("You have to be 18 or older to take part.", field: "is_adult")
  }

  if db.volunteers.has(tx.user_id) { return }
  db.volunteers.insert(tx.user_id, Volunteer { declared_adult_at: tx.now })
}
