// The researchers' list of expressions.
import calls { Edit, Seen }
import server/backend { Staff, Tx }
import ./access
import ./plain_text { plain_form }
import ./state { Expression, State }
import ../share/wording { Meaning, Wording }

pub data Entry { key id: Text, wording: Wording, is_retired: Bool }

// How many volunteers chose a meaning.
pub data Tally { meaning: Meaning, count: Int }

// `answered` includes those who don't use it.
pub data Results { entry: Entry, tallies: List<Tally>, not_used: Int, answered: Int }

fn Entry.new(id: Str, saved: Expression) -> Entry {
  Entry { id, wording: saved.wording, is_retired: saved.is_retired }
}

fn results(db: State, staff: Staff, entry: Entry) -> Results {
  given = access.answers_to(db, staff, entry.id)
  Results {
    entry,
    tallies: entry.wording.meanings.map(meaning => Tally {
      meaning,
      count: given.count(answer => answer == :means(meaning.id)),
    }),
    not_used: given.count(answer => answer is :not_used),
    answered: given.size,
  }
}

export query list(staff: Staff, db: State) -> List<Results> {
  access.all_expressions(db, staff).map(((id, saved)) => results(db, staff, Entry(id, saved)))
}

export query one(staff: Staff, db: State, id: Text) -> Results {
  results(db, staff, Entry(id, access.expression(db, staff, id)))
}

export mutation add(staff: Staff, edit db: State, edit tx: Tx, wording: Wording) -> Text {
  id = tx.new_id()
  check_wording(db, staff, id, wording, none)
  db.expressions.insert(id, Expression { wording })
  id
}

export mutation reword(staff: Staff, edit db: State, id: Text, change: Edit<Wording>) -> Wording {
  saved = access.expression(db, staff, id)
  wording = change.over(saved.wording)
  if db.is_answered(id) and not wording.only_adds_to(saved.wording) {
    fail calls.invalid("A volunteer has answered this, so you can only add meanings to it.")
  }

  check_wording(db, staff, id, wording, saved)
  db.expressions.put(id, Expression { ..saved, wording })
  wording
}

export mutation set_retired(staff: Staff, edit db: State, id: Text, is_retired: Bool) {
  saved = access.expression(db, staff, id)
  if not is_retired { check_wording(db, staff, id, saved.wording, saved) }
  db.expressions.put(id, Expression { ..saved, is_retired })
}

export mutation delete(staff: Staff, edit db: State, seen: Seen<Entry>) {
  id = seen.value.id
  seen.check_unchanged(Entry(id, access.expression(db, staff, id)))
  if db.is_answered(id) {
    fail calls.invalid("A volunteer has answered this, so it can be retired but not deleted.")
  }

  db.expressions.remove(id)
}

// `saved` is the expression as it stands, or none for a new one. Older data may have look-alikes,
// and an answered expression can't be reworded, so only new look-alikes are refused.
fn check_wording(db: State, staff: Staff, id: Str, wording: Wording, saved: Expression?) {
  claim if succeeds { wording.meanings.all_distinct(meaning => meaning.id) }

  if is_new_to_the_list(wording.phrase, saved) { check_unlisted(db, staff, id, wording.phrase) }
  for i, meaning in wording.meanings {
    earlier = wording.meanings[..i]
    repeats_an_id = earlier.any(other => other.id == meaning.id)
    if repeats_an_id or earlier.any(other => are_new_look_alikes(other, meaning, saved)) {
      fail calls.invalid("That meaning is listed twice.", field: "meanings[{i}].text")
    }
  }
}

// A retired expression isn't on the list, so restoring it is like adding it.
fn is_new_to_the_list(phrase: Str, saved: Expression?) -> Bool {
  expression = saved else return true
  expression.is_retired or expression.wording.phrase != phrase
}

// An expression that was listed twice would count twice.
fn check_unlisted(db: State, staff: Staff, id: Str, phrase: Str) {
  for (other_id, other) in access.all_expressions(db, staff) {
    if other_id != id and not other.is_retired and is_same(other.wording.phrase, phrase) {
      fail calls.invalid("“{other.wording.phrase}” is already on the list.", field: "phrase")
    }
  }
}

// Two people who chose these would seem to differ.
fn are_new_look_alikes(a: Meaning, b: Meaning, saved: Expression?) -> Bool {
  if not is_same(a.text, b.text) { return false }
  wording = saved?.wording else return true
  were_both_saved = wording.meanings.has(a) and wording.meanings.has(b)
  not were_both_saved
}

fn is_same(a: Str, b: Str) -> Bool { plain_form(a) == plain_form(b) }
