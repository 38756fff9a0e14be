// Comparing texts that people type.
import unicode

// Leaves out differences of case, of spacing and of how quotes curl, with the spaces that have no
// width and the marks that set the direction of text. Other unseen characters stay, since they tell
// one emoji from another.
pub fn plain_form(text: Str) -> Text {
  var seen = ""
  for character in text.chars {
    if is_zero_width_space(character) or is_direction_mark(character) { continue }
    seen.push_char(straightened(character))
  }

  unicode.words(unicode.name_key(seen)).join(" ")
}

table is_zero_width_space(character: Char) -> Bool {
  '\u{200b}' => true  // zero-width space
  '\u{2060}' => true  // word joiner
  '\u{feff}' => true  // zero-width no-break space, which is also the byte order mark
  else       => false
}

// These are all of Unicode's Bidi_Control.
table is_direction_mark(character: Char) -> Bool {
  '\u{61c}'               => true  // Arabic letter mark
  '\u{200e}'..='\u{200f}' => true  // left-to-right and right-to-left marks
  '\u{202a}'..='\u{202e}' => true  // embeddings and overrides, and the mark that ends one
  '\u{2066}'..='\u{2069}' => true  // isolates, and the mark that ends one
  else                    => false
}

table straightened(character: Char) -> Char {
  '\u{2018}'..='\u{201b}' => '\''  // left, right, low and reversed single quotes
  '\u{201c}'..='\u{201f}' => '"'   // the same four double quotes
  else                    => character
}
