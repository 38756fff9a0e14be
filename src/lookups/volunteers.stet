// Where a volunteer stands: whether they can be invited, and the interviews that they have.
part of state

pub fn State.is_available(self, id: Str) -> Bool {
  claim result == (@volunteers.row(id)?.is_on_break == false)

  @volunteers.get(id) is some(volunteer) and not volunteer.is_on_break
}

// The oldest is first.
pub fn State.interviews_of(self, volunteer_id: Text) -> List<(Text, Interview)> {
  @interviews.all_with_key(it => it.guest, volunteer_id).to_list()
}

pub fn State.was_ever_invited(self, id: Text) -> Bool {
  claim result == (any key: Text {
    @interviews.row(key) is some(saved) and (saved.first.id == id or saved.second.id == id)
  })

  @interviews.count_by(it => it.guest, id) > 0
}

// Whether a volunteer has an invitation that's awaiting replies, even if only their partner's.
pub fn State.has_waiting_invitation(self, id: Text) -> Bool {
  claim result == (any key: Text {
    @interviews.row(key) is some(saved)
      and (saved.first.id == id or saved.second.id == id)
      and saved.stage is :invited
  })

  @interviews_of(id).any(((_, saved)) => saved.stage is :invited)
}

pub fn State.has_open_interview(self, id: Text) -> Bool {
  claim result == (any key: Text {
    @interviews.row(key) is some(saved)
      and (saved.first.id == id or saved.second.id == id)
      and saved.stage is :invited | :agreed
  })

  @interviews_of(id).any(((_, saved)) => saved.stage.is_open())
}

// An open interview of a volunteer's that overlaps `plan`, apart from the one that has `own_id`.
pub fn State.clash(self, volunteer_id: Text, plan: Plan, own_id: Text? = none) -> Interview? {
  claim (result is not none) == (any key: Text {
    key != own_id
      and @interviews.row(key) is some(saved)
      and (saved.first.id == volunteer_id or saved.second.id == volunteer_id)
      and saved.stage is :invited | :agreed
      and saved.plan.overlaps(plan)
  })

  @interviews_of(volunteer_id)
    .first_where(((id, saved)) => id != own_id and saved.is_booked_during(plan))?.1
}
