// The researchers' list of expressions.
import calls
import unicode
import server/backend { Staff, Tx }
import ./access
import ./state { Expression, State }
import ../share/wording { Wording }

pub data Entry { key id: Text, wording: Wording, is_retired: Bool }

export query list(staff: Staff, db: State) -> List<Entry> {
  access.all_expressions(db, staff)
    .map(((id, saved)) => Entry { id, wording: saved.wording, is_retired: saved.is_retired })
}

export mutation add(staff: Staff, edit db: State, edit tx: Tx, wording: Wording) -> Text {
  id = tx.new_id()
  check_wording(db, staff, id, wording)
  db.expressions.insert(id, Expression { wording })
  id
}

// An expression that was listed twice would count twice, and two people who chose twin meanings
// would seem to differ.
fn check_wording(db: State, staff: Staff, id: Str, wording: Wording) {
  for (other_id, other) in access.all_expressions(db, staff) {
    if other_id != id and not other.is_retired and is_same(other.wording.phrase, wording.phrase) {
      fail calls.invalid("“{other.wording.phrase}” is already on the list.", field: "phrase")
    }
  }

  for i, meaning in wording.meanings {
    earlier = wording.meanings[..i]
    if earlier.any(other => other.id == meaning.id or is_same(other.text, meaning.text)) {
      fail calls.invalid("That meaning is listed twice.", field: "meanings[{i}].text")
    }
  }
}

fn is_same(a: Str, b: Str) -> Bool { plain_form(a) == plain_form(b) }

// Leaves out differences of case and spacing.
fn plain_form(text: Str) -> Text { unicode.name_key(text).words().list().join(" ") }
