// What researchers see of interviews, and do with them.
import calls { Edit, Seen }
import fields
import server/backend { Staff, Tx }
import ../share/plan { Plan, Stage }
import ./access
import ./account { name_of }
import ./interview { Guest, Interview }
import ./refusals
import ./state { State }

pub data NamedGuest { name: Text, has_accepted: Bool, has_dropped_out: Bool }

pub data Summary {
  key id: Text,
  first: NamedGuest,
  second: NamedGuest,
  first_id: Text,
  second_id: Text,
  plan: Plan,
  stage: Stage,
  listed: Int,
  covered: Int,
}

pub Summary is fields.Fields

pub fn Summary.new(db: State, id: Str, saved: Interview) -> Summary {
  Summary {
    id,
    first: NamedGuest(db, saved.first),
    second: NamedGuest(db, saved.second),
    first_id: saved.first.id,
    second_id: saved.second.id,
    plan: saved.plan,
    stage: saved.stage,
    listed: saved.topics.size,
    covered: saved.covered.size,
  }
}

pub fn NamedGuest.new(db: State, guest: Guest) -> NamedGuest {
  Guest { id, has_accepted, has_dropped_out } = guest
  NamedGuest { name: name_of(db, id), has_accepted, has_dropped_out }
}

// The newest is first.
export query list(staff: Staff, db: State) -> List<Summary> {
  access.all_interviews(db, staff).reversed().map(((id, saved)) => Summary(db, id, saved))
}

export mutation invite(
  staff: Staff,
  edit db: State,
  edit tx: Tx,
  first_id: Text,
  second_id: Text,
  plan: Plan,
) -> Text {
  claim succeeds
    == (refusals.invitation_refusal(old db, staff, first_id, second_id) is none
      and not plan.has_passed(tx.now)
      and (old db).clash(first_id, plan) is none
      and (old db).clash(second_id, plan) is none)
  claim if succeeds {
    db.interviews.row(result) is some(saved)
      and saved.first.id == first_id
      and saved.second.id == second_id
      and saved.plan == plan
  }

  if refusals.invitation_refusal(db, staff, first_id, second_id) is some(reason) {
    fail calls.invalid(reason)
  }

  check_time(plan, tx.now)
  if refusals.clash_refusal(db, staff, first_id, second_id, plan) is some(reason) {
    fail calls.invalid(reason)
  }

  id = tx.new_id()
  db.interviews.insert(id, Interview(first_id, second_id, plan))
  id
}

// An acceptance stands, since it's to talk. Someone who can't make the new time can withdraw.
export mutation rearrange(
  staff: Staff,
  edit db: State,
  edit tx: Tx,
  id: Text,
  change: Edit<Plan>,
) -> Plan {
  saved = access.interview(db, staff, id)
  saved.check_open()
  plan = change.over(saved.plan)
  if plan.starts_at != saved.plan.starts_at { check_time(plan, tx.now) }

  // An overlap in older data doesn't stop a change of place.
  if not plan.has_same_times(saved.plan)
      and refusals.clash_refusal(db, staff, saved.first.id, saved.second.id, plan, id)
        is some(reason) {
    fail calls.invalid(reason)
  }

  db.interviews.put(id, Interview { ..saved, plan })
  plan
}

export mutation cancel(staff: Staff, edit db: State, id: Text, seen: Seen<Stage>) {
  saved = access.interview(db, staff, id)
  canceled = saved.canceled()
  seen.check_unchanged(
    saved.stage,
    "They've both just accepted. Press again if you still want to cancel.",
  )
  db.interviews.put(id, canceled)
}

export mutation finish(staff: Staff, edit db: State, edit tx: Tx, id: Text) {
  claim succeeds
    == ((old db).interviews.row(id) is some(was) and may_finish(old db, tx.now, id, was))

  // Only its stage changes, so its list, ticks and notes stay, and erased answers stay erased.
  claim if succeeds {
    (old db).interviews.row(id) is some(was)
      and db.interviews.row(id) == Interview { ..was, stage: :finished }
      and db.interviews.differs_only_at((old db).interviews, id)
      and identical(db, State { ..old db, interviews: db.interviews })
  }

  saved = access.interview(db, staff, id)
  finished = saved.finished()
  if saved.stage.is_called_off() {
    if saved.plan.starts_at is not none and not saved.plan.has_passed(tx.now) {
      fail calls.invalid(
        "This was called off, and its start hasn't passed, so it can't have been held."
      )
    }

    check_no_rival(db, staff, id, saved)
  }

  db.interviews.put(id, finished)
}

// Calling an interview off freed its slot and its pair, which its round may have used since.
fn check_no_rival(db: State, staff: Staff, id: Text, saved: Interview) {
  slot = access.slot_of(db, staff, id) else return
  if db.is_filled(slot, id) {
    fail calls.invalid("Its slot now has another open or finished interview.")
  }

  for guest_id in [saved.first.id, saved.second.id] {
    if db.is_booked_in(slot.round_id, guest_id, id) {
      name = name_of(db, guest_id)
      fail calls.invalid("{name} now has another open or finished interview in this round.")
    }
  }
}

spec fn may_finish(db: State, now: Moment, id: Text, saved: Interview) -> Bool {
  saved.both_accepted() and match saved.stage {
    :invited | :agreed => true
    :finished | :lapsed => false
    :declined | :canceled => (saved.plan.starts_at is none or saved.plan.has_passed(now))
      and not db.has_rival_in_round(id, saved)
  }
}

fn check_time(plan: Plan, now: Moment) {
  if plan.has_passed(now) {
    fail calls.invalid("That time has already passed.", field: "starts_at")
  }
}
