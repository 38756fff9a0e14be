// What researchers see of the rounds that have been sent.
import fields
import server/backend { Now, Staff }
import ../share/plan { Minutes, Place }
import ../share/round { Round }
import ./access
import ./interviews { Summary }
import ./state { Slot, State }

// `starts_at` is that of the earliest slot.
pub data RoundSummary {
  key id: Text,
  sent_at: Moment,
  place: Place,
  minutes: Minutes,
  starts_at: Moment,
  slots: Int,
  filled: Int,
}

pub RoundSummary is fields.Fields

// The newest is first.
export query list(staff: Staff, db: State) -> List<RoundSummary> {
  access.all_rounds(db, staff).reversed().map(((id, saved)) => RoundSummary {
    id,
    sent_at: saved.sent_at,
    place: saved.round.place,
    minutes: saved.round.minutes,
    starts_at: saved.round.slots.sorted()[0],
    slots: saved.round.slots.size,
    filled: saved.round.slots.count(start => db.is_filled(Slot { round_id: id, start })),
  })
}

// `interviews` includes those that are off, and the oldest is first.
pub data RoundSlot { start: Moment, interviews: List<Summary>, is_filled: Bool, has_passed: Bool }

// The slots are in order of time.
pub data Timetable { round: Round, slots: List<RoundSlot> }

export query one(staff: Staff, db: State, now: Now, id: Text) -> Timetable {
  round = access.round(db, staff, id)
  slots = round.slots.sorted().map(start => {
    slot = Slot { round_id: id, start }
    RoundSlot {
      start,
      interviews: db.interview_ids_in(slot)
        .map(it => Summary(db, it, access.interview(db, staff, it))),
      is_filled: db.is_filled(slot),
      has_passed: start < now,
    }
  })

  Timetable { round, slots }
}
