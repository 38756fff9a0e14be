// Saves what an earlier release could, and today's rules don't allow.
import server/members { PasswordHash }
import server/private_rows { Private }
import server/rules
import server/saved_state { Tx }
import server/scenarios { kill, run_command, start }
import server/store
import ../share/wording { Answer, worded }
import ./interview { Interview, Topic, in_room_four }
import ./state { Expression, Notes, UserName, Volunteer }

// The same tables as State, with no rules.
type Unruled {
  names: store.Table<Text, UserName> = store.Table(),
  expressions: store.Table<Text, Expression> = store.Table(),
  volunteers: store.Table<Text, Volunteer> = store.Table(),
  answers: store.Table<(Text, Text), Private<Answer>> = store.Table(),
  interviews: store.Table<Text, Interview> = store.Table(),
  agreed_answers: store.Table<(Text, Text, Text), Private<Answer>> = store.Table(),
  notes: store.Table<Text, Private<Notes>> = store.Table(),
}

Unruled is store.Tables

Unruled is saved_state.Stored {
  keeps_members = true
  keeps_jobs = true

  fn rules(_before: Unruled, _after: Unruled, edit _tx: Tx) {}
}

// Restarts the server on data in which Ann and Bo have had two lists, and Ann has accepted a third
// invitation.
pub fn start_on_repeats() {
  kill()
  expect run_command("DATA=older", program: "older").exit_code == 0
  start(["DATA=older"])
}

const database = saved_state.Database<Unruled>.new()

// A scene runs this as a program of its own.
pub fn run(_name: Str) -> u8 {
  save_repeats() catch _ { return 1 }
  0
}

fn save_repeats() {
  with saved_state.Store = database.open(state.store_options) {
    password = members.hash_password("a-password", database)
    database.change(rules.no_caller(), (db, tx) => {
      salty = Topic { expression_id: tx.new_id(), phrase: "salty" }
      db.expressions.insert(salty.expression_id, Expression { wording: worded("salty") })
      ann = add_volunteer(edit db, edit tx, "Ann", password)
      bo = add_volunteer(edit db, edit tx, "Bo", password)
      db.answers.insert((salty.expression_id, ann), Private(ann, Answer.means(1)))
      db.answers.insert((salty.expression_id, bo), Private(bo, Answer.means(2)))

      halfway = Interview(ann, bo, in_room_four).accepted_by(ann, [])
      held = halfway.accepted_by(bo, [salty]).finished()
      for saved in [held, held, halfway] { db.interviews.insert(tx.new_id(), saved) }
    })
  }
}

fn add_volunteer(edit db: Unruled, edit tx: Tx, name: UserName, password: PasswordHash) -> Text {
  id = members.add_account(edit tx, "{name}@example.com", password, database).id
  db.names.insert(id, name)
  db.volunteers.insert(id, Volunteer { declared_adult_at: tx.now })
  id
}
