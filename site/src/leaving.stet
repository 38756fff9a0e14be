// The warnings that a volunteer's own screen and the People screen both give.

// What someone is told before a volunteer leaves or is taken out. `whose` is "Your" or "Their".
pub fn what_leaving_erases(whose: Str) -> Text {
  "{whose} answers leave the study at once. They can remain in the server's files for a day, and stay in backups and downloads already made. {whose} name, past discussion lists and the researchers' notes stay."
}

// For the steps that call off all of someone's open interviews.
pub const calling_off_is_final = "Calling off an interview that both have accepted is final: that pair can't be invited together again. A researcher can rearrange it instead."
