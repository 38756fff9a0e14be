// An expression as it's put to volunteers. A form shows the message that follows each `where`.

pub type Phrase = Text
  where not it.is_blank() and it.char_count() <= 60, "Enter an expression of up to 60 characters."

pub type Example = Text where it.char_count() <= 200, "Keep the example to 200 characters."

pub type MeaningText = Text
  where not it.is_blank() and it.char_count() <= 120, "Enter a meaning of up to 120 characters."

pub data Meaning { key id: Int, text: MeaningText }

// With only two meanings, a volunteer who found the expression on their discussion list would know
// which one their partner had chosen.
pub type Meanings = List<Meaning> where 3 <= it.size <= 12, "Give from 3 to 12 meanings."

pub data Wording { phrase: Phrase, example: Example, meanings: Meanings }

pub fn Wording.has_distinct_ids(self) -> Bool {
  claim result == @meanings.all_distinct(meaning => meaning.id)

  for i, meaning in @meanings {
    if @meanings[..i].any(earlier => earlier.id == meaning.id) { return false }
  }

  true
}

// Whether every answer to the `earlier` wording still says what it did.
pub fn Wording.only_adds_to(self, earlier: Wording) -> Bool {
  claim result
    == (Wording { ..self, meanings: earlier.meanings } == earlier
      and every meaning in earlier.meanings { @meanings.has(meaning) })

  @phrase == earlier.phrase
    and @example == earlier.example
    and earlier.meanings.all(meaning => @meanings.has(meaning))
}

// What a volunteer says about an expression. `means` has a meaning's id.
pub type Answer = means(Int) | not_used

pub const why_answers_are_held = "Your answers are held while you have an invitation that's awaiting replies, since changing one could reveal what your partner means. You can answer again once each invitation has been accepted by you both, declined or canceled."

pub fn Wording.offers(self, answer: Answer) -> Bool {
  claim result == (answer is :not_used or any meaning in @meanings { answer == :means(meaning.id) })

  :means(id) = answer else return true
  @meanings.any(meaning => meaning.id == id)
}

// Returns none unless a meaning was chosen.
pub fn Wording.meaning_of(self, answer: Answer?) -> Text? {
  some(:means(id)) = answer else return none
  @meanings.first_where(meaning => meaning.id == id)?.text
}
