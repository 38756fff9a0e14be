// Saves what an earlier release could, and today's rules don't allow.
import server/members { PasswordHash }
import server/private_rows { Private }
import server/rules
import server/saved_state { Tx }
import server/scenarios { anonymous, kill, run_command, start }
import server/store
import ../../share/plan { Place, Stage }
import ../../share/wording { Answer }
import ../interview { Guest, Interview, Topic }
import ../state { Expression, Notes, UserName, Volunteer }
import ./accounts { signed_in }
import ./samples { booked, in_room_four, worded }
import ./study { Study }

// An interview as it was saved before it had a length.
data OlderPlan { starts_at: Moment?, place: Place }

data OlderInterview {
  first: Guest,
  second: Guest,
  plan: OlderPlan,
  stage: Stage = :invited,
  topics: List<Topic> = [],
  covered: List<Text> = [],
}

fn without_length(saved: Interview) -> OlderInterview {
  Interview { first, second, plan, stage, topics, covered } = saved
  older_plan = OlderPlan { starts_at: plan.starts_at, place: plan.place }
  OlderInterview { first, second, plan: older_plan, stage, topics, covered }
}

// The tables that State had then, with no rules.
type Unruled {
  names: store.Table<Text, UserName> = store.Table(),
  expressions: store.Table<Text, Expression> = store.Table(),
  volunteers: store.Table<Text, Volunteer> = store.Table(),
  answers: store.Table<(Text, Text), Private<Answer>> = store.Table(),
  interviews: store.Table<Text, OlderInterview> = store.Table(),
  agreed_answers: store.Table<(Text, Text, Text), Private<Answer>> = store.Table(),
  notes: store.Table<Text, Private<Notes>> = store.Table(),
}

Unruled is store.Tables

Unruled is saved_state.Stored {
  keeps_members = true
  keeps_jobs = true

  fn rules(_before: Unruled, _after: Unruled, edit _tx: Tx) {}
}

// Restarts the server on data in which Ann and Bo have had two lists, and Ann has accepted a third
// invitation.
pub fn start_on_repeats() { start_on("repeats") }

// Restarts the server on data in which Ann is invited to talk with both Bo and Cy at 10:00.
pub fn start_on_overlaps() -> Study {
  start_on("overlaps")
  Study {
    admin: signed_in("admin"),
    ann: signed_in("Ann"),
    bo: signed_in("Bo"),
    cy: signed_in("Cy"),
    di: anonymous(),
    ed: anonymous(),
    fay: anonymous(),
  }
}

// Restarts the server on data that also has both spellings of "it's giving", and a "bet" with both
// spellings of "it's fine".
pub fn start_on_look_alikes() { start_on("look-alikes") }

fn start_on(name: Str) {
  kill()
  expect run_command("DATA=older", program: name).exit_code == 0
  start(["DATA=older"])
}

const database = saved_state.Database<Unruled>.new()

// A scene runs this as a program of its own.
pub fn run(name: Str) -> u8 {
  save(name) catch _ { return 1 }
  0
}

fn save(name: Str) {
  with saved_state.Store = database.open(state.store_options) {
    password = members.hash_password("a-password", database)
    database.change(rules.no_caller(), (db, tx) => {
      salty = Topic { expression_id: tx.new_id(), phrase: "salty" }
      db.expressions.insert(salty.expression_id, Expression { wording: worded("salty") })
      ann = add_volunteer(edit db, edit tx, "Ann", password)
      bo = add_volunteer(edit db, edit tx, "Bo", password)
      db.answers.insert((salty.expression_id, ann), Private(ann, Answer.means(1)))
      db.answers.insert((salty.expression_id, bo), Private(bo, Answer.means(2)))

      if name == "look-alikes" {
        twins = worded("bet", ["it's fine", "it’s fine", "no"])
        for wording in [worded("it's giving"), worded("it’s giving"), twins] {
          db.expressions.insert(tx.new_id(), Expression { wording })
        }

        return
      }

      interviews: List<Interview> = if name == "repeats" {
        halfway = Interview(ann, bo, in_room_four).accepted_by(ann, [])
        held = halfway.accepted_by(bo, [salty]).finished()
        [held, held, halfway]
      } else {
        cy = add_volunteer(edit db, edit tx, "Cy", password)
        db.answers.insert((salty.expression_id, cy), Private(cy, Answer.means(3)))
        [Interview(ann, bo, booked("10:00")), Interview(ann, cy, booked("10:00"))]
      }

      for saved in interviews { db.interviews.insert(tx.new_id(), without_length(saved)) }
    })
  }
}

fn add_volunteer(edit db: Unruled, edit tx: Tx, name: UserName, password: PasswordHash) -> Text {
  id = members.add_account(edit tx, "{name}@example.com", password, database).id
  db.names.insert(id, name)
  db.volunteers.insert(id, Volunteer { declared_adult_at: tx.now })
  id
}
