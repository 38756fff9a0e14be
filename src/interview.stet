// An interview, and each step that it can take from its invitation on.
import calls
import ../share/plan { Plan, Stage }

// Someone who withdraws after accepting has both accepted and dropped out.
pub data Guest { id: Text, has_accepted: Bool = false, has_dropped_out: Bool = false }

// An expression on a discussion list. The phrase is a copy, so nothing that happens to the
// expression can change the list.
pub data Topic { expression_id: Text, phrase: Text }

// `covered` has the ids of the expressions that a researcher has ticked off.
pub data Interview {
  first: Guest,
  second: Guest,
  plan: Plan,
  stage: Stage = :invited,
  topics: List<Topic> = [],
  covered: List<Text> = [],
}
  where first.id != second.id
    and (if first.has_accepted and second.has_accepted {
      stage != :invited
    } else {
      topics.is_empty()
    })
    and covered.all(id => topics.any(topic => topic.expression_id == id))

pub fn Interview.new(first_id: Str, second_id: Str, plan: Plan) -> Interview {
  require first_id != second_id

  Interview { first: Guest { id: first_id }, second: Guest { id: second_id }, plan }
}

pub fn Interview.has_guest(self, id: Str) -> Bool { @first.id == id or @second.id == id }

pub fn Interview.both_accepted(self) -> Bool {
  // The rules and the code both call this, so only this claim would notice a slip in it.
  claim result == (every guest in [@first, @second] { guest.has_accepted })

  @first.has_accepted and @second.has_accepted
}

pub fn Interview.has_dropout(self) -> Bool { @first.has_dropped_out or @second.has_dropped_out }

pub fn Interview.is_booked_during(self, plan: Plan) -> Bool {
  @stage.is_open() and @plan.overlaps(plan)
}

// Returns the guest who has this id, and then their partner.
pub fn Interview.seen_by(self, id: Str) -> (Guest, Guest) {
  if @first.id == id { (@first, @second) } else { (@second, @first) }
}

const already_held = "This interview has already been held."
const has_lapsed = "This invitation has lapsed, since nothing was left to discuss."

pub fn Interview.check_open(self) {
  match @stage {
    :invited | :agreed => {}
    :finished => fail calls.invalid(already_held)
    :declined => fail calls.invalid("This interview is off, since one of the pair has dropped out.")
    :canceled => fail calls.invalid("A researcher has canceled this interview.")
    :lapsed => fail calls.invalid(has_lapsed)
  }
}

// `topics` are the expressions that count for the pair now, and the second acceptance fixes them as
// the list. If there are none, as when one has been retired since, the invitation lapses.
pub fn Interview.accepted_by(self, id: Str, topics: List<Topic>) -> Interview {
  claim succeeds == @stage.is_open()
  claim if succeeds { result.covered == @covered }
  claim if @stage is :invited and @has_guest(id) and @seen_by(id).1.has_accepted {
    succeeds
      and result.first.has_accepted
      and result.second.has_accepted
      and result.topics == topics
  }

  @check_open()
  if @both_accepted() { return self }

  first = Guest { ..@first, has_accepted: @first.has_accepted or @first.id == id }
  second = Guest { ..@second, has_accepted: @second.has_accepted or @second.id == id }
  if not (first.has_accepted and second.has_accepted) { return Interview { ..self, first, second } }

  stage: Stage = if topics.is_empty() { :lapsed } else { :agreed }
  Interview { first, second, plan: @plan, stage, topics }
}

pub fn Interview.declined_by(self, id: Str) -> Interview {
  @check_open()
  Interview {
    ..self,
    first: if @first.id == id { Guest { ..@first, has_dropped_out: true } } else { @first },
    second: if @second.id == id { Guest { ..@second, has_dropped_out: true } } else { @second },
    stage: :declined,
  }
}

pub fn Interview.canceled(self) -> Interview {
  @check_open()
  Interview { ..self, stage: :canceled }
}

// One that's declined or canceled may have been held first, as when someone leaves the study just
// after their talk.
pub fn Interview.finished(self) -> Interview {
  match @stage {
    :invited | :agreed | :declined | :canceled if @both_accepted() => Interview {
      ..self,
      stage: :finished,
    }
    :invited | :agreed => fail calls.invalid("Both volunteers have to accept first.")
    :declined | :canceled =>
      fail calls.invalid("This was called off before both had accepted, so it can't be finished.")
    :finished => fail calls.invalid(already_held)
    :lapsed => fail calls.invalid(has_lapsed)
  }
}

// Ticks can be changed at any later stage, as when a researcher goes back over a recording.
pub fn Interview.with_tick(self, expression_id: Str, is_covered: Bool) -> Interview {
  claim succeeds == (any topic in @topics { topic.expression_id == expression_id })
  claim if succeeds {
    every id: Text {
      result.covered.has(id) == if id == expression_id { is_covered } else { @covered.has(id) }
    }
  }

  if not @topics.any(topic => topic.expression_id == expression_id) {
    fail calls.invalid("That expression isn't on this pair's discussion list.")
  }

  var covered = @covered.filter(id => id != expression_id)
  if is_covered { covered.push(expression_id) }
  Interview { ..self, covered }
}
