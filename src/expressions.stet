// The researchers' list of expressions.
import calls { Edit, Seen }
import server/backend { Staff, Tx }
import ./access
import ./plain_text { plain_form }
import ./state { Expression, State }
import ../share/wording { Meaning, Wording }

pub data Entry { key id: Text, wording: Wording, is_retired: Bool }

// How many volunteers chose a meaning.
pub data Tally { meaning: Meaning, count: Int }

// `answered` includes those who don't use it.
pub data Results { entry: Entry, tallies: List<Tally>, not_used: Int, answered: Int }

fn Entry.new(id: Str, saved: Expression) -> Entry {
  Entry { id, wording: saved.wording, is_retired: saved.is_retired }
}

fn results(db: State, staff: Staff, entry: Entry) -> Results {
  given = access.answers_to(db, staff, entry.id)
  Results {
    entry,
    tallies: entry.wording.meanings.map(meaning => Tally {
      meaning,
      count: given.count(answer => answer == :means(meaning.id)),
    }),
    not_used: given.count(answer => answer is :not_used),
    answered: given.size,
  }
}

export query list(staff: Staff, db: State) -> List<Results> {
  access.all_expressions(db, staff).map(((id, saved)) => results(db, staff, Entry(id, saved)))
}

export query one(staff: Staff, db: State, id: Text) -> Results {
  results(db, staff, Entry(id, access.expression(db, staff, id)))
}

export mutation add(staff: Staff, edit db: State, edit tx: Tx, wording: Wording) -> Text {
  id = tx.new_id()
  check_wording(db, staff, id, wording, none)
  db.expressions.insert(id, Expression { wording })
  id
}

export mutation reword(staff: Staff, edit db: State, id: Text, change: Edit<Wording>) -> Wording {
  saved = access.expression(db, staff, id)
  wording = change.over(saved.wording)
  if db.is_answered(id) and not wording.only_adds_to(saved.wording) {
    fail calls.invalid("A volunteer has answered this, so you can only add meanings to it.")
  }

  check_wording(db, staff, id, wording, saved)
  db.expressions.put(id, Expression { ..saved, wording })
  wording
}

export mutation set_retired(staff: Staff, edit db: State, id: Text, is_retired: Bool) {
  saved = access.expression(db, staff, id)
  if not is_retired { check_wording(db, staff, id, saved.wording, saved) }
  db.expressions.put(id, Expression { ..saved, is_retired })
}

export mutation delete(staff: Staff, edit db: State, seen: Seen<Entry>) {
  id = seen.value.id
  seen.check_unchanged(Entry(id, access.expression(db, staff, id)))
  if db.is_answered(id) {
    fail calls.invalid("A volunteer has answered this, so it can be retired but not deleted.")
  }

  db.expressions.remove(id)
}

// An expression that was listed twice would count twice, and two people who chose twin meanings
// would seem to differ. Twins in older data are let be, since an answered one can't be reworded.
fn check_wording(db: State, staff: Staff, id: Str, wording: Wording, saved: Expression?) {
  claim if succeeds { wording.meanings.all_distinct(meaning => meaning.id) }

  is_listed = saved is some(it) and not it.is_retired and it.wording.phrase == wording.phrase
  if not is_listed { check_unlisted(db, staff, id, wording.phrase) }

  kept: List<Meaning> = if saved is some(it) { it.wording.meanings } else { [] }
  for i, meaning in wording.meanings {
    if wording.meanings[..i].any(other => {
      other.id == meaning.id
        or (is_same(other.text, meaning.text) and not (kept.has(other) and kept.has(meaning)))
    }) {
      fail calls.invalid("That meaning is listed twice.", field: "meanings[{i}].text")
    }
  }
}

fn check_unlisted(db: State, staff: Staff, id: Str, phrase: Str) {
  for (other_id, other) in access.all_expressions(db, staff) {
    if other_id != id and not other.is_retired and is_same(other.wording.phrase, phrase) {
      fail calls.invalid("“{other.wording.phrase}” is already on the list.", field: "phrase")
    }
  }
}

fn is_same(a: Str, b: Str) -> Bool { plain_form(a) == plain_form(b) }
