// What researchers see of the rounds that have been sent.
import fields
import server/backend { Staff }
import ../share/plan { Minutes, Place }
import ./access
import ./state { Slot, State }

// `starts_at` is that of the earliest slot.
pub data RoundSummary {
  key id: Text,
  sent_at: Moment,
  place: Place,
  minutes: Minutes,
  starts_at: Moment,
  slots: Int,
  filled: Int,
}

pub RoundSummary is fields.Fields

// The newest is first.
export query list(staff: Staff, db: State) -> List<RoundSummary> {
  access.all_rounds(db, staff).reversed().map(((id, saved)) => RoundSummary {
    id,
    sent_at: saved.sent_at,
    place: saved.round.place,
    minutes: saved.round.minutes,
    starts_at: saved.round.slots.sorted()[0],
    slots: saved.round.slots.size,
    filled: saved.round.slots.count(start => db.is_filled(Slot { round_id: id, start })),
  })
}
