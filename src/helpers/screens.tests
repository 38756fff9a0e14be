// Reading what a screen says.
import test_tabs { BrowserTab, css }

// What each slot says, without its date, its "Running late" button or any line breaks.
pub fn slot_texts(tab: BrowserTab) -> List<Text> {
  tab.texts(css(".timetable > li")).map(
    text => text.replace("Mar 5, 2027, ", "").replace("Running late", "").words().list().join(" ")
  )
}

// Whether this says all that taking someone out of the study does and doesn't erase.
pub fn tells_what_stays(text: Str) -> Bool {
  facts = [
    "answers leave the study at once",
    "remain in the server's files for a day",
    "stay in backups and downloads already made",
    "name, past discussion lists and the researchers' notes stay",
  ]
  facts.all(fact => text.contains(fact)) and not text.contains("for good")
}
