// Plain values for any test: wordings, times, plans, rounds and generated answers.
import time
import ../../share/plan { Minutes, Place, Plan }
import ../../share/round { Round, Slots }
import ../../share/wording { Answer, Meaning, Wording }
import ../knock_on { Move }
import ../planning { Settings, Target }

// The meanings get the ids 1, 2, 3 and so on.
pub fn worded(phrase: Str, meanings: [Str] = ["good", "bad", "odd"]) -> Wording {
  Wording {
    phrase,
    example: "",
    meanings: List.filled_by(meanings.size, i => Meaning { id: i + 1, text: meanings[i] }),
  }
}

pub fn meanings(ids: [Int]) -> List<Answer?> { ids.map(id => some(Answer.means(id))) }

// 0 is no answer, 1 is "I don't use it", and the rest are meanings.
pub type Code = Int where 0 <= it <= 4

pub fn decoded(code: Code) -> Answer? {
  match code {
    0 => none
    1 => :not_used
    else => :means(code)
  }
}

// A time such as "09:30", on the Friday after a scene starts.
pub fn friday(clock: Str) -> Moment {
  time.parse("2027-03-05T{clock}:00Z") else panic("that isn't a time")
}

// The reverse of `friday`, for a moment on any day.
pub fn clock_of(moment: Moment) -> Text { "{moment}"[11..16] }

pub const in_room_four = Plan { starts_at: none, place: "Room 4" }

pub fn booked(clock: Str, minutes: Minutes = 60, place: Place = "Room 4") -> Plan {
  Plan { starts_at: friday(clock), place, minutes }
}

pub fn round_at(clocks: [Str]) -> Round {
  slots = Slots.of(clocks.map(friday)) else panic("that's too few or too many")
  Round { place: "Room 4", minutes: 45, slots }
}

pub fn the_round() -> Target { :new(round_at(["10:00", "10:45", "11:30"])) }

pub const anyone = Settings { first_timers_only: false }

// A move as in "Ann 10:00 10:15".
pub fn move_text(name: Str, move: Move) -> Text {
  "{name} {clock_of(move.from)} {clock_of(move.to)}"
}
