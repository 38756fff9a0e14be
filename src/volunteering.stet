// Taking part in the study.
import calls
import server/backend { Tx, User }
import ./access { Participant }
import ./interview { Interview }
import ./state { State, Volunteer }

export mutation enroll(edit db: State, edit tx: Tx, is_adult: Bool) {
  claim if succeeds { is_adult and db.volunteers.has(tx.user_id) }

  access.check_may_enroll(tx)
  if not is_adult {
    fail calls.invalid("You have to be 18 or older to take part.", field: "is_adult")
  }

  if db.volunteers.has(tx.user_id) { return }
  db.volunteers.insert(tx.user_id, Volunteer { declared_adult_at: tx.now })
}

// A break stops new invitations, and leaves the ones that they have.
export mutation set_on_break(user: User, edit db: State, is_on_break: Bool) {
  claim succeeds == (old db).volunteers.has(user.id)
  claim if succeeds { db.is_available(user.id) == not is_on_break }

  me = access.participant(db, user)
  _ = db.volunteers.update(me.id, volunteer => { volunteer.is_on_break = is_on_break })
}

// Erases their answers, and drops out of their open interviews. Lists that are fixed stay.
export mutation leave(user: User, edit db: State) {
  claim succeeds == (old db).volunteers.has(user.id)
  claim if succeeds {
    not db.volunteers.has(user.id) and not db.has_open_interview(user.id)
  }

  // These three give each row exactly, so that secrecy.stet can compare two calls.
  claim every id: Text {
    id == user.id or db.volunteers.row(id) == (old db).volunteers.row(id)
  }

  claim if succeeds {
    every id: Text {
      db.interviews.row(id) == after_leaving((old db).interviews.row(id), user.id)
    }
  }

  claim if succeeds {
    every id: Text {
      db.answers.row((id, user.id))
        == if db.expressions.has(id) { none } else { (old db).answers.row((id, user.id)) }
    }
  }

  claim if (old db).is_valid() { db.is_valid() }

  me = access.participant(db, user)
  drop_out(edit db, me)
  erase(edit db, me.id)
}

spec fn after_leaving(saved: Interview?, id: Str) -> Interview? {
  if saved is some(own) and own.has_guest(id) and own.stage.is_open() {
    own.declined_by(id) catch _ { own }
  } else {
    saved
  }
}

// These two are inline, so that the proofs of the saved rules can follow their loops.
inline fn drop_out(edit db: State, me: Participant) {
  own = access.own_interviews(db, me)
  for done, (id, saved) in own {
    invariant every key: Text {
      db.interviews.row(key)?.both_accepted() == (old db).interviews.row(key)?.both_accepted()
    }

    invariant every key: Text {
      if db.interviews.row(key) is some(row) and row.has_guest(me.id) and row.stage.is_open() {
        own[done..].has((key, row))
      }
    }

    invariant every key: Text {
      db.interviews.row(key) == (old db).interviews.row(key)
        or db.interviews.row(key) == after_leaving((old db).interviews.row(key), me.id)
    }

    if saved.stage.is_open() { db.interviews.put(id, saved.declined_by(me.id)) }
  }
}

// All that's erased when a volunteer leaves, or is taken out.
pub inline fn erase(edit db: State, volunteer_id: Text) {
  listed = db.expressions.all().keys()
  for done, id in listed {
    invariant every erased in listed[..done] { db.answers.row((erased, volunteer_id)) is none }
    invariant every other: Text {
      db.expressions.has(other)
        or db.answers.row((other, volunteer_id)) == (old db).answers.row((other, volunteer_id))
    }

    db.answers.remove((id, volunteer_id))
  }

  _ = db.agreed_answers.remove_range(:under(volunteer_id))
  db.volunteers.remove(volunteer_id)
}
