// Which of a round's slots and volunteers are taken.
part of state

// The ids of a slot's interviews, including those that are off. The oldest is first.
pub fn State.interview_ids_in(self, slot: Slot) -> List<Text> {
  @slots.all_with_key(it => it.slot, (slot.round_id, slot.start)).keys()
}

// Whether a slot has an open or finished interview, apart from the one that has `own_id`.
pub fn State.is_filled(self, slot: Slot, own_id: Text? = none) -> Bool {
  claim result == (any key: Text {
    key != own_id
      and @slots.row(key) == slot
      and @interviews.row(key) is some(saved)
      and saved.stage is :invited | :agreed | :finished
  })

  @interview_ids_in(slot)
    .any(id => id != own_id and @interviews.get(id)?.stage.is_open_or_finished() == true)
}

// Whether a volunteer has an open or finished interview in a round, apart from the one that has
// `own_id`.
pub fn State.is_booked_in(self, round_id: Text, volunteer_id: Text, own_id: Text? = none) -> Bool {
  claim result == (any key: Text {
    key != own_id
      and @slots.row(key)?.round_id == round_id
      and @interviews.row(key) is some(saved)
      and (saved.first.id == volunteer_id or saved.second.id == volunteer_id)
      and saved.stage is :invited | :agreed | :finished
  })

  @interviews_of(volunteer_id).any(((id, saved)) => {
    id != own_id and saved.stage.is_open_or_finished() and @slots.get(id)?.round_id == round_id
  })
}

// Whether the slot of the interview that has this id, or either of its pair, has another open or
// finished interview in its round. This is for the rules and claims, and interviews.stet has a
// check of its own.
pub fn State.has_rival_in_round(self, id: Text, saved: Interview) -> Bool {
  slot = @slots.get(id) else return false
  @is_filled(slot, id)
    or @is_booked_in(slot.round_id, saved.first.id, id)
    or @is_booked_in(slot.round_id, saved.second.id, id)
}

// Whether one of a round's open interviews overlaps `plan`, wherever it's held and whichever slot
// it was made for.
pub fn State.is_in_use(self, round_id: Text, plan: Plan) -> Bool {
  claim result == (any key: Text {
    @slots.row(key)?.round_id == round_id
      and @interviews.row(key) is some(saved)
      and saved.stage is :invited | :agreed
      and saved.plan.overlaps(plan)
  })

  @slots
    .all_with_key(it => it.round, round_id)
    .keys()
    .any(id => @interviews.get(id)?.is_booked_during(plan) == true)
}

pub fn State.has_dropped_out_in(self, round_id: Text, volunteer_id: Text) -> Bool {
  claim result == (any key: Text {
    @slots.row(key)?.round_id == round_id
      and @interviews.row(key) is some(saved)
      and any guest in [saved.first, saved.second] {
        guest.id == volunteer_id and guest.has_dropped_out
      }
  })

  @interviews_of(volunteer_id).any(((id, saved)) => {
    saved.seen_by(volunteer_id).0.has_dropped_out and @slots.get(id)?.round_id == round_id
  })
}
