// The mail that volunteers get about their interviews.
import server/scenarios { checkpoint, last_as_reply, wait }

// Returns the first line of the mail that `step` sends to Ann and to Bo, or "" for none.
pub fn mail_from(step: fn()) -> List<Text> {
  since = checkpoint()
  step()
  wait(20s)
  ["Ann", "Bo"].map(name => {
    sent = since.outgoing_calls("MAIL {name}@example.com")
    expect sent.size <= 1
    if sent.is_empty() { "" } else { Text(last_as_reply(sent).body.lines()[0]) }
  })
}

// Returns how many mails `step` sends to each of the six.
pub fn mails_from(step: fn()) -> List<Int> {
  wait(20s)
  since = checkpoint()
  step()
  wait(20s)
  ["Ann", "Bo", "Cy", "Di", "Ed", "Fay"].map(
    name => Int(since.outgoing_calls("MAIL {name}@example.com").size)
  )
}
