// What the server saves. Rows are held in memory, and each change is synced to a log on disk before
// the reply is sent. rules.stet has what every change has to obey.
part rules

import server/members
import server/private_rows { Private }
import server/saved_state { Tx }
import server/store
import ./interview { Guest, Interview, Topic }
import ./interview_mail
import ./matching { counts_for_pair }
import ./roles { Role }
import ../share/plan { Plan }
import ../share/round { Round }
import ../share/wording { Answer, Wording }

pub type UserName = Text
  where not it.is_blank() and it.char_count() <= 100, "Enter a name of up to 100 characters."

pub type Notes = Text where it.char_count() <= 20_000, "Keep the notes to 20,000 characters."

// A retired expression keeps its answers, but isn't asked about and counts for no pair.
pub data Expression { wording: Wording, is_retired: Bool = false }

// A volunteer who is taking a break isn't ranked or invited.
pub data Volunteer { declared_adult_at: Moment, is_on_break: Bool = false }

pub data InterviewIndexes {
  guest: store.Index<Text>,
  pair: store.Index<(Text, Text)>,
  open_pair: store.Index<(Text, Text)>,
}

pub InterviewIndexes is store.Indexes<Text, Interview> {
  fn add_keys(edit self, _id: Text, saved: Interview) {
    @guest.add(saved.first.id)
    @guest.add(saved.second.id)
    @pair.add(pair_key(saved.first.id, saved.second.id))

    // A pair has at most one open invitation or interview.
    if saved.stage.is_open() {
      @open_pair.add_unique(pair_key(saved.first.id, saved.second.id))
    }
  }
}

// This is the same whichever of the two is named first.
pub fn pair_key(a: Str, b: Str) -> (Text, Text) {
  if a < b { (a, b) } else { (b, a) }
}

// A round is saved by its first sending.
pub data SavedRound { round: Round, sent_at: Moment }

// A slot of a saved round.
pub data Slot { round_id: Text, start: Moment }

pub data SlotIndexes { round: store.Index<Text>, slot: store.Index<(Text, Moment)> }

pub SlotIndexes is store.Indexes<Text, Slot> {
  fn add_keys(edit self, _interview_id: Text, slot: Slot) {
    @round.add(slot.round_id)
    @slot.add((slot.round_id, slot.start))
  }
}

pub type State {
  // By user id. Show these to others, and not email addresses.
  pub names: store.Table<Text, UserName> = store.Table(),
  pub expressions: store.Table<Text, Expression> = store.Table(),  // by id, oldest first
  pub volunteers: store.Table<Text, Volunteer> = store.Table(),    // by user id

  // By expression and volunteer. Each belongs to the volunteer who gave it.
  pub answers: store.Table<(Text, Text), Private<Answer>> = store.Table(),

  // By id, oldest first.
  pub interviews: store.Table<Text, Interview, store.InMemory, InterviewIndexes> = store.Table(),

  // The answers that each list was made from, by volunteer, interview and expression.
  pub agreed_answers: store.Table<(Text, Text, Text), Private<Answer>> = store.Table(),

  // The researchers' notes, by interview.
  pub notes: store.Table<Text, Private<Notes>> = store.Table(),
  pub rounds: store.Table<Text, SavedRound> = store.Table(),  // by id, oldest first

  // By interview, for those that a round made. It's apart from the interviews, so that secrecy.stet
  // counts it as a secret.
  pub slots: store.Table<Text, Slot, store.InMemory, SlotIndexes> = store.Table(),
}

pub State is store.Tables

// The owner of the private rows that are no volunteer's. No account has this id.
pub const researchers = "researchers"

pub const database = saved_state.Database<State>.new()

// Users sign in with an email address that they've shown is theirs. Their session is in a cookie.
pub const store_options: saved_state.Options = saved_state.Options {
  members: members.Options {
    token_transport: :cookie,
    names: :confirmed_emails,
    top_role: Role.admin.rank(),  // so that an admin who leaves can be removed by another
  },
}

// The expressions that aren't retired, with their ids, oldest first.
pub fn State.current_expressions(self) -> List<(Text, Expression)> {
  claim every id: Text {
    if @expressions.row(id) is some(expression) and not expression.is_retired {
      result.has((id, expression))
    }
  }

  claim result.all_distinct(((id, _)) => id)

  @expressions.all().to_list().filter(((_, expression)) => not expression.is_retired)
}

// The rules and the code both call these five, so only their claims would notice a slip in them.
pub fn State.is_answered(self, expression_id: Text) -> Bool {
  claim result == (any id: Text { @answers.row((expression_id, id)) is not none })

  @answers.count_under(expression_id) > 0
}

pub fn State.is_available(self, id: Str) -> Bool {
  claim result == (@volunteers.row(id)?.is_on_break == false)

  @volunteers.get(id) is some(volunteer) and not volunteer.is_on_break
}

pub fn State.was_ever_invited(self, id: Text) -> Bool {
  claim result == (any key: Text {
    @interviews.row(key) is some(saved) and (saved.first.id == id or saved.second.id == id)
  })

  @interviews.count_by(it => it.guest, id) > 0
}

// Whether a volunteer has an invitation that's awaiting replies, even if only their partner's.
pub fn State.has_waiting_invitation(self, id: Text) -> Bool {
  claim result == (any key: Text {
    @interviews.row(key) is some(saved)
      and (saved.first.id == id or saved.second.id == id)
      and saved.stage is :invited
  })

  @interviews_of(id).any(((_, saved)) => saved.stage is :invited)
}

// Whether a pair have ever both accepted an invitation, whatever became of it.
pub fn State.have_both_accepted(self, a: Str, b: Str) -> Bool {
  claim result == (any key: Text {
    @interviews.row(key) is some(saved)
      and saved.both_accepted()
      and ((saved.first.id == a and saved.second.id == b)
        or (saved.first.id == b and saved.second.id == a))
  })

  @interviews
    .all_with_key(it => it.pair, pair_key(a, b))
    .to_list()
    .any(((_, saved)) => saved.both_accepted())
}

// An open interview of a volunteer's that overlaps `plan`, apart from the one that has `own_id`.
pub fn State.clash(self, volunteer_id: Text, plan: Plan, own_id: Text? = none) -> Interview? {
  claim (result is not none) == (any key: Text {
    key != own_id
      and @interviews.row(key) is some(saved)
      and (saved.first.id == volunteer_id or saved.second.id == volunteer_id)
      and saved.stage is :invited | :agreed
      and saved.plan.overlaps(plan)
  })

  @interviews_of(volunteer_id)
    .first_where(((id, saved)) => id != own_id and saved.is_booked_during(plan))?.1
}

// The oldest is first.
pub fn State.interviews_of(self, volunteer_id: Text) -> List<(Text, Interview)> {
  @interviews.all_with_key(it => it.guest, volunteer_id).to_list()
}

// The ids of a slot's interviews, including those that are off. The oldest is first.
pub fn State.interview_ids_in(self, slot: Slot) -> List<Text> {
  @slots.all_with_key(it => it.slot, (slot.round_id, slot.start)).keys()
}

// Whether a slot has an open or finished interview, apart from the one that has `own_id`.
pub fn State.is_filled(self, slot: Slot, own_id: Text? = none) -> Bool {
  claim result == (any key: Text {
    key != own_id
      and @slots.row(key) == slot
      and @interviews.row(key) is some(saved)
      and saved.stage is :invited | :agreed | :finished
  })

  @interview_ids_in(slot)
    .any(id => id != own_id and @interviews.get(id)?.stage.is_open_or_finished() == true)
}

// The same, for a volunteer in a round.
pub fn State.is_booked_in(self, round_id: Text, volunteer_id: Text, own_id: Text? = none) -> Bool {
  claim result == (any key: Text {
    key != own_id
      and @slots.row(key)?.round_id == round_id
      and @interviews.row(key) is some(saved)
      and (saved.first.id == volunteer_id or saved.second.id == volunteer_id)
      and saved.stage is :invited | :agreed | :finished
  })

  @interviews_of(volunteer_id).any(((id, saved)) => {
    id != own_id and saved.stage.is_open_or_finished() and @slots.get(id)?.round_id == round_id
  })
}

// Whether the slot of the interview that has this id, or either of its pair, has another open or
// finished interview in its round.
pub fn State.has_rival_in_round(self, id: Text, saved: Interview) -> Bool {
  slot = @slots.get(id) else return false
  @is_filled(slot, id)
    or @is_booked_in(slot.round_id, saved.first.id, id)
    or @is_booked_in(slot.round_id, saved.second.id, id)
}

// Whether one of a round's open interviews overlaps `plan`, wherever it's held and whichever slot
// it was made for.
pub fn State.is_in_use(self, round_id: Text, plan: Plan) -> Bool {
  claim result == (any key: Text {
    @slots.row(key)?.round_id == round_id
      and @interviews.row(key) is some(saved)
      and saved.stage is :invited | :agreed
      and saved.plan.overlaps(plan)
  })

  @slots
    .all_with_key(it => it.round, round_id)
    .keys()
    .any(id => @interviews.get(id)?.is_booked_during(plan) == true)
}

pub fn State.has_dropped_out_in(self, round_id: Text, volunteer_id: Text) -> Bool {
  claim result == (any key: Text {
    @slots.row(key)?.round_id == round_id
      and @interviews.row(key) is some(saved)
      and any guest in [saved.first, saved.second] {
        guest.id == volunteer_id and guest.has_dropped_out
      }
  })

  @interviews_of(volunteer_id).any(((id, saved)) => {
    saved.seen_by(volunteer_id).0.has_dropped_out and @slots.get(id)?.round_id == round_id
  })
}

// Data from before a pair had only one list may have a repeat invitation that's still waiting.
pub fn State.is_waiting_repeat(self, saved: Interview) -> Bool {
  saved.stage is :invited and @have_both_accepted(saved.first.id, saved.second.id)
}

// The expressions that count for a pair now. This reads both of their answers, and gives out
// neither.
pub fn State.topics_for(self, first_id: Str, second_id: Str) -> List<Topic> {
  claim every topic: Topic {
    result.has(topic)
      == (@expressions.row(topic.expression_id) is some(expression)
        and not expression.is_retired
        and topic.phrase == expression.wording.phrase
        and @differ_on(topic.expression_id, first_id, second_id))
  }

  claim result.all_distinct(topic => topic.expression_id)

  @current_expressions()
    .filter(((id, _)) => @differ_on(id, first_id, second_id))
    .map(((id, expression)) => Topic { expression_id: id, phrase: expression.wording.phrase })
}

// A volunteer's saved answer to each current expression.
pub spec fn State.sheet_of(self, id: Str) -> List<Answer?> {
  @current_expressions().map(((expression_id, _)) => @answer_of(expression_id, id))
}

pub spec fn State.number_differing(self, first_id: Str, second_id: Str) -> Int {
  matching.number_that_count(@sheet_of(first_id), @sheet_of(second_id))
}

// The ranking counts a pair's differences on their sheets, and their list is made from the tables.
pub proof fn count_is_size_of_list(db: State, first_id: Str, second_id: Str) {
  claim db.number_differing(first_id, second_id) == db.topics_for(first_id, second_id).size
}

pub fn State.differ_on(self, expression_id: Str, first_id: Str, second_id: Str) -> Bool {
  counts_for_pair(@answer_of(expression_id, first_id), @answer_of(expression_id, second_id))
}

fn State.answer_of(self, expression_id: Str, volunteer_id: Str) -> Answer? {
  claim every answer: Answer {
    (result == answer)
      == (@answers.row((expression_id, volunteer_id)) == Private(volunteer_id, answer))
  }

  stored = try @answers.get((expression_id, volunteer_id))
  stored.read(private_rows.read_as(volunteer_id))
}
