// The mail that volunteers get about their interviews.
import server/scenarios { checkpoint, last_as_reply, wait }

// Returns each mail that `step` sends to any of the six, in order of name, as in
// "Ann: Your interview is off."
pub fn mail_from(step: fn()) -> List<Text> {
  wait(20s)  // so that earlier steps' mail has gone
  since = checkpoint()
  step()
  wait(20s)
  var mail = List<Text>()
  for name in ["Ann", "Bo", "Cy", "Di", "Ed", "Fay"] {
    sent = since.outgoing_calls("MAIL {name}@example.com")
    for i in 0..sent.size {
      mail.push("{name}: {last_as_reply(sent[..i + 1]).body.lines()[0]}")
    }
  }

  mail
}

// What `mail_from` returns if each of these people is told `news` once.
pub fn told(names: [Str], news: Str) -> List<Text> { names.map(name => "{name}: {news}") }

pub const you_are_invited = "You're invited to talk about slang."
pub const it_is_rearranged = "Your interview has a new time or place."
