// Comparing texts that people type.
import unicode

// Leaves out differences of case and spacing, including the spaces that have no width. Other unseen
// characters stay, since they tell one emoji from another.
pub fn plain_form(text: Str) -> Text {
  seen = text.replace("\u{200b}", "").replace("\u{2060}", "").replace("\u{feff}", "")
  unicode.words(unicode.name_key(seen)).join(" ")
}
