// What a volunteer sees of their own interviews, and their replies. No answer is sent from here.
import calls { Seen }
import server/backend { Now, Tx, User }
import ../share/plan { Plan, Stage }
import ./access
import ./interview { Interview, Topic }
import ./interviews { NamedGuest }
import ./state { State }

pub data ListItem { phrase: Text, is_covered: Bool }

// `list` is empty until both have accepted. A repeat can't be accepted.
pub data Invitation {
  key id: Text,
  me: NamedGuest,
  partner: NamedGuest,
  plan: Plan,
  has_time_passed: Bool,
  is_repeat: Bool,
  stage: Stage,
  list: List<ListItem>,
}

// The newest is first.
export query mine(user: User, db: State, now: Now) -> List<Invitation> {
  claim succeeds == db.volunteers.has(user.id)

  // Other pairs' lists would help them to work out what their partner means.
  claim if succeeds {
    every shown in result {
      db.interviews.row(shown.id) is some(saved)
        and saved.has_guest(user.id)
        and shown.list.map(item => item.phrase) == saved.topics.map(topic => topic.phrase)
    }
  }

  claim if succeeds {
    every id: Text {
      if db.interviews.row(id)?.has_guest(user.id) == true {
        any shown in result { shown.id == id }
      }
    }
  }

  me = access.participant(db, user)
  access.own_interviews(db, me).reversed().map(((id, saved)) => shown_to(me.id, db, now, id, saved))
}

fn shown_to(guest_id: Str, db: State, now: Moment, id: Str, saved: Interview) -> Invitation {
  (me, partner) = saved.seen_by(guest_id)
  Invitation {
    id,
    me: NamedGuest(db, me),
    partner: NamedGuest(db, partner),
    plan: saved.plan,
    has_time_passed: saved.plan.has_passed(now),
    is_repeat: db.is_waiting_repeat(saved),
    stage: saved.stage,
    list: saved.topics.map(topic => ListItem {
      phrase: topic.phrase,
      is_covered: saved.covered.has(topic.expression_id),
    }),
  }
}

// `seen` is the time and place that they were shown, so that they can't accept others unread.
export mutation accept(user: User, edit db: State, edit tx: Tx, id: Text, seen: Seen<Plan>) {
  claim succeeds
    == (may_reply(old db, user, id)
      and (old db).interviews.row(id) is some(was)
      and (was.both_accepted()
        or (not (old db).have_both_accepted(was.first.id, was.second.id)
          and was.plan == seen.value
          and not was.plan.has_passed(tx.now))))
  claim if succeeds {
    db.interviews.row(id)?.seen_by(user.id).0.has_accepted == true
  }

  // The proofs of the rules about copies rest on this.
  claim if succeeds and state.makes_list((old db).interviews.row(id), db.interviews.row(id)) {
    db.interviews.row(id) is some(agreed)
      and db.has_copies_for(id, agreed)
      and every key: (Text, Text, Text) { is_kept_or_copied(old db, db, id, key) }
  } else {
    identical(db.agreed_answers, (old db).agreed_answers)
  }

  me = access.participant(db, user)
  saved = access.own_interview(db, me, id)
  saved.check_open()
  if saved.both_accepted() { return }

  if db.have_both_accepted(saved.first.id, saved.second.id) {
    fail calls.invalid("You've both accepted an earlier invitation, so this one can't be accepted.")
  }

  seen.check_unchanged(saved.plan, "The time or place has changed. Please look at it again.")
  if saved.plan.has_passed(tx.now) {
    fail calls.invalid("That time has passed. You can accept once a researcher has set a new one.")
  }

  accepted = saved.accepted_by(me.id, db.topics_for(saved.first.id, saved.second.id))
  copy_answers(edit db, accepted.first.id, id, accepted.topics)
  copy_answers(edit db, accepted.second.id, id, accepted.topics)
  prove db.has_copies_for(id, accepted)
  db.interviews.put(id, accepted)
}

// Either of them may change an answer later, and the researcher still needs the ones that made the
// list. The rows are copied without being opened.
inline fn copy_answers(edit db: State, guest_id: Text, id: Text, topics: [Topic]) {
  for done, topic in topics {
    invariant every key: (Text, Text, Text) { is_kept_or_copied(old db, db, id, key) }
    invariant done > 0 or identical(db.agreed_answers, (old db).agreed_answers)

    invariant every copied in topics[..done] {
      if db.answers.has((copied.expression_id, guest_id)) {
        db.agreed_answers.has((guest_id, id, copied.expression_id))
      }
    }

    if db.answers.get((topic.expression_id, guest_id)) is some(answer) {
      db.agreed_answers.put((guest_id, id, topic.expression_id), answer)
    }
  }
}

// Whether this row is as it was, or is now a true copy for the interview that has this id.
spec fn is_kept_or_copied(before: State, after: State, id: Text, key: (Text, Text, Text)) -> Bool {
  row = after.agreed_answers.row(key)
  row == before.agreed_answers.row(key)
    or (key.1 == id and row is not none and row == after.answers.row((key.2, key.0)))
}

// This also withdraws from an interview that they had accepted. That's final once it's agreed, and
// `seen` is the stage that they were shown, so that they can't do it unwarned.
export mutation decline(user: User, edit db: State, id: Text, seen: Seen<Stage>) {
  claim succeeds
    == (may_reply(old db, user, id) and (old db).interviews.row(id)?.stage == seen.value)
  claim if succeeds { db.interviews.row(id)?.stage == :declined }

  me = access.participant(db, user)
  saved = access.own_interview(db, me, id)
  declined = saved.declined_by(me.id)
  seen.check_unchanged(
    saved.stage,
    "You've both just accepted. Press again if you still want to withdraw.",
  )
  db.interviews.put(id, declined)
}

spec fn may_reply(db: State, user: User, id: Text) -> Bool {
  db.volunteers.has(user.id)
    and db.interviews.row(id) is some(saved)
    and saved.has_guest(user.id)
    and saved.stage.is_open()
}
