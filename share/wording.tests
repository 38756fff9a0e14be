// The meanings get the ids 1, 2, 3 and so on.
pub fn worded(phrase: Str, meanings: [Str] = ["good", "bad", "odd"]) -> Wording {
  Wording {
    phrase,
    example: "",
    meanings: List.filled_by(meanings.size, i => Meaning { id: i + 1, text: meanings[i] }),
  }
}

test "a wording only adds to another if its phrase, example and meanings all stay" {
  earlier = worded("salty")
  expect worded("salty", ["good", "bad", "odd", "new"]).only_adds_to(earlier)
  expect not earlier.only_adds_to(worded("salty", ["good", "bad", "odd", "new"]))
  expect not worded("sweet").only_adds_to(earlier)
  expect not Wording { ..earlier, example: "Don't be salty." }.only_adds_to(earlier)
}
