// What the server saves. Rows are held in memory, and each change is synced to a log on disk before
// the reply is sent. rules.stet has what every change has to obey.
//
// lookups/ has the questions that are asked of the tables. If the rules and the code both call one,
// a slip in it would fool them both. So each of those has a claim that gives its answer from the
// rows themselves, and a new one needs that too.
part rules, lookups/lists, lookups/rounds, lookups/volunteers

import server/members
import server/private_rows { Private }
import server/saved_state { Tx }
import server/store
import ./interview { Guest, Interview, Topic }
import ./interview_mail
import ./matching { counts_for_pair }
import ./roles { Role }
import ../share/plan { Plan }
import ../share/round { Round }
import ../share/wording { Answer, Wording }

pub type UserName = Text
  where not it.is_blank() and it.char_count() <= 100, "Enter a name of up to 100 characters."

pub type Notes = Text where it.char_count() <= 20_000, "Keep the notes to 20,000 characters."

// A retired expression keeps its answers, but isn't asked about and counts for no pair.
pub data Expression { wording: Wording, is_retired: Bool = false }

// A volunteer who is taking a break isn't ranked or invited.
pub data Volunteer { declared_adult_at: Moment, is_on_break: Bool = false }

pub data InterviewIndexes {
  guest: store.Index<Text>,
  pair: store.Index<(Text, Text)>,
  open_pair: store.Index<(Text, Text)>,
}

pub InterviewIndexes is store.Indexes<Text, Interview> {
  fn add_keys(edit self, _id: Text, saved: Interview) {
    @guest.add(saved.first.id)
    @guest.add(saved.second.id)
    @pair.add(pair_key(saved.first.id, saved.second.id))

    // A pair has at most one open invitation or interview.
    if saved.stage.is_open() {
      @open_pair.add_unique(pair_key(saved.first.id, saved.second.id))
    }
  }
}

// This is the same whichever of the two is named first.
pub fn pair_key(a: Str, b: Str) -> (Text, Text) {
  if a < b { (a, b) } else { (b, a) }
}

// A round is saved by its first sending.
pub data SavedRound { round: Round, sent_at: Moment }

// A slot of a saved round.
pub data Slot { round_id: Text, start: Moment }

pub data SlotIndexes { round: store.Index<Text>, slot: store.Index<(Text, Moment)> }

pub SlotIndexes is store.Indexes<Text, Slot> {
  fn add_keys(edit self, _interview_id: Text, slot: Slot) {
    @round.add(slot.round_id)
    @slot.add((slot.round_id, slot.start))
  }
}

pub type State {
  // By user id. Show these to others, and not email addresses.
  pub names: store.Table<Text, UserName> = store.Table(),
  pub expressions: store.Table<Text, Expression> = store.Table(),  // by id, oldest first
  pub volunteers: store.Table<Text, Volunteer> = store.Table(),    // by user id

  // By expression and volunteer. Each belongs to the volunteer who gave it.
  pub answers: store.Table<(Text, Text), Private<Answer>> = store.Table(),

  // By id, oldest first.
  pub interviews: store.Table<Text, Interview, store.InMemory, InterviewIndexes> = store.Table(),

  // The answers that each list was made from, by volunteer, interview and expression.
  pub agreed_answers: store.Table<(Text, Text, Text), Private<Answer>> = store.Table(),

  // The researchers' notes, by interview.
  pub notes: store.Table<Text, Private<Notes>> = store.Table(),
  pub rounds: store.Table<Text, SavedRound> = store.Table(),  // by id, oldest first

  // By interview, for those that a round made. It's apart from the interviews, so that secrecy.stet
  // counts it as a secret.
  pub slots: store.Table<Text, Slot, store.InMemory, SlotIndexes> = store.Table(),
}

pub State is store.Tables

// The owner of the private rows that are no volunteer's. No account has this id.
pub const researchers = "researchers"

pub const database = saved_state.Database<State>.new()

// Users sign in with an email address that they've shown is theirs. Their session is in a cookie.
pub const store_options: saved_state.Options = saved_state.Options {
  members: members.Options {
    token_transport: :cookie,
    names: :confirmed_emails,
    top_role: Role.admin.rank(),  // so that an admin who leaves can be removed by another
  },
}
