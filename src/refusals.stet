// Why a pair can't be invited, or can't talk at some time. The reasons tell of other people's
// interviews and answers, so it takes a `Staff` to ask for one.
import server/backend { Staff }
import ../share/plan { Plan }
import ./account { name_of }
import ./interview { Interview }
import ./state { State, pair_key }

// Returns why a pair can't be invited, or none if they can. The page is told this too, so it only
// offers what the server would allow.
pub fn invitation_refusal(db: State, _researcher: Staff, first_id: Str, second_id: Str) -> Text? {
  spec has_open_one = any id: Text {
    db.interviews.row(id) is some(saved)
      and saved.stage is :invited | :agreed
      and saved.has_guest(first_id)
      and saved.has_guest(second_id)
  }

  claim (result is none)
    == (first_id != second_id
      and not db.have_both_accepted(first_id, second_id)
      and db.is_available(first_id)
      and db.is_available(second_id)
      and not has_open_one
      and db.topics_for(first_id, second_id).size > 0)

  if first_id == second_id { return "It takes two different volunteers to make a pair." }
  if db.have_both_accepted(first_id, second_id) {
    return "They've both accepted an invitation, so they can't be invited together again. Another list could give away their meanings."
  }

  if not db.is_available(first_id) or not db.is_available(second_id) {
    return "One of them isn't open to invitations right now."
  }

  if db.interviews.count_by(it => it.open_pair, pair_key(first_id, second_id)) > 0 {
    return "They already have an open invitation or interview."
  }

  if db.topics_for(first_id, second_id).is_empty() {
    return "They don't use any expression differently, so there's nothing to discuss."
  }

  none
}

// Returns why a pair can't talk at this time, or none if they can. `own_id` is the interview that's
// being rearranged, if one is.
pub fn clash_refusal(
  db: State,
  _researcher: Staff,
  first_id: Text,
  second_id: Text,
  plan: Plan,
  own_id: Text? = none,
) -> Text? {
  claim (result is none)
    == (db.clash(first_id, plan, own_id) is none and db.clash(second_id, plan, own_id) is none)

  if db.clash(first_id, plan, own_id) is some(other) { return clash_text(db, first_id, other) }
  db.clash(second_id, plan, own_id).map(other => clash_text(db, second_id, other))
}

fn clash_text(db: State, volunteer_id: Str, other: Interview) -> Text {
  (name, partner) = (name_of(db, volunteer_id), name_of(db, other.seen_by(volunteer_id).1.id))
  "That would overlap {name}'s interview with {partner} ({other.plan.place.trim()})."
}
