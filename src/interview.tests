import ./helpers/samples { in_room_four }

fn topics_about(phrases: [Str]) -> List<Topic> {
  phrases.map(phrase => Topic { expression_id: phrase, phrase })
}

fn invitation() -> Interview { Interview("ann", "bo", in_room_four) }

test "the list is made at the second acceptance, and not by one person accepting twice" {
  (early, late) = (topics_about(["salty"]), topics_about(["bet", "dead"]))
  halfway = invitation().accepted_by("bo", early).accepted_by("bo", early)
  expect halfway.stage is :invited and halfway.topics.is_empty()
  agreed = halfway.accepted_by("ann", late)
  expect agreed.stage is :agreed and agreed.topics == late
  expect agreed.accepted_by(each("ann", "bo"), early) == agreed
}

test "an invitation lapses for good if nothing is left to discuss" {
  lapsed = invitation().accepted_by("ann", []).accepted_by("bo", [])
  expect lapsed.stage is :lapsed
  expect lapsed.accepted_by("bo", topics_about(["salty"])) fails e and e.message.contains("lapsed")
}

test "an invitation that's declined or canceled can't be accepted" {
  expect invitation().declined_by("ann").accepted_by("bo", []) fails e
    and e.message.contains("dropped out")
  expect invitation().canceled().accepted_by("bo", []) fails e and e.message.contains("canceled")
}

test "nothing is ticked off or finished until both have accepted" {
  halfway = invitation().accepted_by("ann", topics_about(["salty"]))
  expect halfway.with_tick("salty", true) fails _
  expect halfway.finished() fails e and e.message.contains("have to accept first")
}

test "a tick counts once, and can be taken back after the interview" {
  topics = topics_about(["salty", "bet"])
  agreed = invitation().accepted_by("ann", topics).accepted_by("bo", topics)
  ticked = agreed.with_tick("bet", true).with_tick("salty", true).with_tick("salty", true)
  expect ticked.covered == ["bet", "salty"]
  expect ticked.finished().with_tick("bet", false).covered == ["salty"]
  expect ticked.with_tick("dead", true) fails e and e.message.contains("isn't on")
}
