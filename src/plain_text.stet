// Comparing texts that people type.
import unicode

// Leaves out differences of case, of spacing and of how quotes curl, with the spaces that have no
// width and the marks that set the direction of text. Other unseen characters stay, since they tell
// one emoji from another.
pub fn plain_form(text: Str) -> Text {
  var seen = ""
  for character in text.chars {
    match character {
      '\u{200b}' | '\u{2060}' | '\u{feff}' => {}
      '\u{61c}' | '\u{200e}' | '\u{200f}' | '\u{202a}'..='\u{202e}' | '\u{2066}'..='\u{2069}' => {}
      '\u{2018}'..='\u{201b}' => seen.push('\'')
      '\u{201c}'..='\u{201f}' => seen.push('"')
      else => seen.push_char(character)
    }
  }

  unicode.words(unicode.name_key(seen)).join(" ")
}
