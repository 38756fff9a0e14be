// When, where and for how long an interview is held, and how far it has got.

pub type Place = Text
  where not it.is_blank() and it.char_count() <= 300,
    "Say where they'll talk, in up to 300 characters."

pub type Minutes = Int where 5 <= it <= 480, "Give a length of 5 to 480 whole minutes."

// Interviews that were saved with no length have this one too, so it mustn't change.
pub const usual_minutes = 60

// The time is none while it's still to be arranged.
pub data Plan { starts_at: Moment?, place: Place, minutes: Minutes = usual_minutes }

pub fn Plan.has_passed(self, now: Moment) -> Bool {
  claim result == ((@starts_at else now) < now)

  @starts_at is some(start) and start < now
}

// One may start as the other ends, and one with no time overlaps nothing.
pub fn Plan.overlaps(self, other: Plan) -> Bool {
  // The rules and the code both call this, so only this claim would notice a slip in it.
  claim result
    == (@starts_at is some(ours)
      and other.starts_at is some(theirs)
      and max(ours.micros(), theirs.micros())
        < min(ours.micros() + @minutes * 60_000_000, theirs.micros() + other.minutes * 60_000_000))

  (some(start), some(other_start)) = (@starts_at, other.starts_at) else return false
  other_start - start < 1m * @minutes and start - other_start < 1m * other.minutes
}

pub fn Plan.has_same_times(self, other: Plan) -> Bool {
  @starts_at == other.starts_at and @minutes == other.minutes
}

// An invitation lapses if both accept it when nothing counts for them any more.
pub type Stage = invited | agreed | finished | declined | canceled | lapsed

pub fn Stage.is_open(self) -> Bool { self is :invited | :agreed }

pub fn Stage.is_open_or_finished(self) -> Bool { self is :invited | :agreed | :finished }

pub fn Stage.is_called_off(self) -> Bool { self is :declined | :canceled }
