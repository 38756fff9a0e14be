// How late an interview is running, in minutes.

pub type Delay = Int where 1 <= it <= 240, "Give a delay of 1 to 240 whole minutes."

pub const usual_delay = 15
