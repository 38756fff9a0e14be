// A round of interviews, which all begin with the same place and length.
import ./plan { Minutes, Place, Plan }

pub const most_slots = 50

// A slot is known by its start. They may be in any order.
pub type Slots = List<Moment> where 1 <= it.size <= most_slots, "Give from 1 to 50 slots."

pub data Round { place: Place, minutes: Minutes, slots: Slots }

pub fn Round.plan_at(self, slot: Moment) -> Plan {
  Plan { starts_at: slot, place: @place, minutes: @minutes }
}

// Returns why this round can't be started now, or none if it can.
pub fn Round.refusal(self, now: Moment) -> Text? {
  // The rules and the code both call this, so only this claim would notice a slip in it.
  claim (result is none) == (every i in 0..@slots.size {
    @slots[i] >= now and every j in 0..i { (@slots[i] - @slots[j]).abs() >= 1m * @minutes }
  })

  for i, slot in @slots {
    if slot < now { return "Slot {i + 1} has already passed." }
    for j, earlier in @slots[..i] {
      if @plan_at(earlier).overlaps(@plan_at(slot)) { return "Slots {j + 1} and {i + 1} overlap." }
    }
  }

  none
}
