// The meanings get the ids 1, 2, 3 and so on.
pub fn worded(phrase: Str, meanings: [Str] = ["good", "bad", "odd"]) -> Wording {
  Wording {
    phrase,
    example: "",
    meanings: List.filled_by(meanings.size, i => Meaning { id: i + 1, text: meanings[i] }),
  }
}
