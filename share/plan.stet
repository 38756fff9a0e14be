// When, where and for how long an interview is held, and how far it has got.

pub type Place = Text
  where not it.is_blank() and it.char_count() <= 300,
    "Say where they'll talk, in up to 300 characters."

pub type Minutes = Int where 5 <= it <= 480, "Give a length of 5 to 480 whole minutes."

// Interviews that were saved with no length have this one too, so it mustn't change.
pub const usual_minutes = 60

// The time is none while it's still to be arranged.
pub data Plan { starts_at: Moment?, place: Place, minutes: Minutes = usual_minutes }

pub fn Plan.has_passed(self, now: Moment) -> Bool {
  claim result == ((@starts_at else now) < now)

  @starts_at is some(start) and start < now
}

// An invitation lapses if both accept it when nothing counts for them any more.
pub type Stage = invited | agreed | finished | declined | canceled | lapsed

pub fn Stage.is_open(self) -> Bool { self is :invited | :agreed }
