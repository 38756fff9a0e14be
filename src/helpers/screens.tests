// Reading what a screen says.
import test_tabs { BrowserTab, css }

// What each of a round's slots says, without its "Running late" button.
pub fn slot_texts(tab: BrowserTab) -> List<Text> {
  friday_texts(tab, ".timetable > li").map(text => text.replace(" Running late", ""))
}

// Each move that "Running late" lists.
pub fn move_texts(tab: BrowserTab) -> List<Text> { friday_texts(tab, "dialog li") }

// These leave out Friday's date, and any line breaks.
fn friday_texts(tab: BrowserTab, selector: Str) -> List<Text> {
  tab.texts(css(selector)).map(text => text.replace("Mar 5, 2027, ", "").words().list().join(" "))
}

// Whether this says all that taking someone out of the study does and doesn't erase.
pub fn tells_what_stays(text: Str) -> Bool {
  facts = [
    "answers leave the study at once",
    "remain in the server's files for a day",
    "stay in backups and downloads already made",
    "name, past discussion lists and the researchers' notes stay",
  ]
  facts.all(fact => text.contains(fact)) and not text.contains("for good")
}
