// A pair's discussion list as a researcher sees it, with both meanings and a tick for each item.
import calls { Edit }
import server/backend { Now, Staff }
import server/private_rows { Private }
import ./access
import ./comparison { Usage }
import ./interview { Interview, Topic }
import ./interviews { Summary }
import ./state { State, researchers }

pub type Notes = state.Notes

pub data Item { usage: Usage, is_covered: Bool }

pub data Checklist {
  summary: Summary,
  items: List<Item>,
  notes: Notes,
  needs_new_time: Bool,
  is_repeat: Bool,
}

export query of_interview(staff: Staff, db: State, now: Now, id: Text) -> Checklist {
  saved = access.interview(db, staff, id)
  Checklist {
    summary: Summary(db, id, saved),
    items: items(db, staff, id, saved),
    notes: access.notes(db, staff, id),
    needs_new_time: saved.stage is :invited and saved.plan.has_passed(now),
    is_repeat: db.is_waiting_repeat(saved),
  }
}

pub fn items(db: State, staff: Staff, id: Str, saved: Interview) -> List<Item> {
  saved.topics.map(topic => item(db, staff, id, saved, topic))
}

fn item(db: State, staff: Staff, id: Str, saved: Interview, topic: Topic) -> Item {
  Topic { expression_id, phrase } = topic
  first = access.agreed_meaning(db, staff, saved.first.id, id, expression_id)
  second = access.agreed_meaning(db, staff, saved.second.id, id, expression_id)
  Item {
    usage: Usage { expression_id, phrase, first, second },
    is_covered: saved.covered.has(expression_id),
  }
}

pub data ItemKey { interview_id: Text, expression_id: Text }

export mutation set_covered(staff: Staff, edit db: State, item_key: ItemKey, is_covered: Bool) {
  claim succeeds
    == ((old db).interviews.row(item_key.interview_id) is some(was)
      and was.topics.any(topic => topic.expression_id == item_key.expression_id))
  claim if succeeds {
    db.interviews.row(item_key.interview_id)
      == (old db).interviews.row(item_key.interview_id)
        ?.with_tick(item_key.expression_id, is_covered)
  }

  saved = access.interview(db, staff, item_key.interview_id)
  db.interviews.put(item_key.interview_id, saved.with_tick(item_key.expression_id, is_covered))
}

export mutation save_notes(staff: Staff, edit db: State, id: Text, change: Edit<Notes>) -> Notes {
  _ = access.interview(db, staff, id)
  notes = change.over(access.notes(db, staff, id))
  db.notes.put(id, Private(researchers, notes))
  notes
}
