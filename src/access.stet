// Who may see and do what. A call about the study needs a `Staff`, which the server only supplies
// for a researcher or an admin, or a `Participant`, which only this file makes.
//
// A call gets from here the expression, interview or round that its caller names, and any answer or
// note that it shows. It may then read the tables or State's lookups for whatever else it has to
// check or count. Who may change whose account is in people.stet.
import calls
import extra/text_order
import server/backend { Staff, Tx, User }
import server/private_rows { Private }
import ./account { name_of }
import ./interview { Interview }
import ./matching { Sheet }
import ./roles { Role }
import ./state { Expression, Notes, SavedRound, Slot, State, pair_key }
import ../share/round { Round }
import ../share/wording { Answer, Wording }

// ## Keeping the roles apart

pub fn check_may_enroll(tx: Tx) {
  // They may have been given a role since this request began.
  saved_role = tx.members.get(tx.user_id)?.role else 0
  if max(tx.role, saved_role) >= Role.researcher.rank() {
    fail calls.forbidden("Researchers see everyone's answers, so they can't take part.")
  }
}

pub fn check_may_have_role(db: State, id: Text, role: Role) {
  claim succeeds == (role is :volunteer or not (db.volunteers.has(id) or db.was_ever_invited(id)))

  if role is :volunteer { return }
  if db.was_ever_invited(id) {
    fail calls.invalid("They've been invited to talk, so they mustn't see their partner's answers.")
  }

  if db.volunteers.has(id) {
    fail calls.invalid("They have to leave the study before they can be a researcher.")
  }
}

pub fn check_may_take_out(db: State, tx: Tx, id: Str) {
  roles.check_at_least(tx.role, :admin)
  if tx.members.get(id)?.disabled != true {
    fail calls.invalid("Only someone whose account is disabled can be taken out of the study.")
  }

  if not db.volunteers.has(id) {
    fail calls.invalid("That person isn't taking part in the study.")
  }
}

// ## Volunteers

// A caller who has declared that they're an adult. Only this module can make one.
pub check Participant { pub readonly id: Text }

pub fn participant(db: State, user: User) -> Participant {
  claim succeeds == db.volunteers.has(user.id)
  claim if succeeds { result.id == user.id }

  if not db.volunteers.has(user.id) {
    fail calls.forbidden("This is for volunteers who have declared that they're 18 or older.")
  }

  Participant { id: user.id }
}

// Returns none if the row is missing, or is someone else's.
pub fn read_own<T: Copy + Owned>(me: Participant, stored: Private<T>?) -> T? {
  claim if result is not none { stored?.owner == me.id }

  (try stored).read(private_rows.read_as(me.id))
}

pub fn asked_expressions(db: State, _me: Participant) -> List<(Text, Expression)> {
  db.current_expressions()
}

pub fn asked_wording(db: State, _me: Participant, id: Str) -> Wording {
  if db.expressions.get(id) is some(expression) and not expression.is_retired {
    return expression.wording
  }

  fail calls.not_found("The researchers are no longer asking about that expression.")
}

// The oldest is first.
pub fn own_interviews(db: State, me: Participant) -> List<(Text, Interview)> {
  claim every (id, saved) in result { db.interviews.row(id) == saved and saved.has_guest(me.id) }
  claim every id: Text {
    if db.interviews.row(id) is some(saved) and saved.has_guest(me.id) { result.has((id, saved)) }
  }

  db.interviews_of(me.id)
}

pub fn own_interview(db: State, me: Participant, id: Str) -> Interview {
  claim if succeeds { result.has_guest(me.id) }

  if db.interviews.get(id) is some(saved) and saved.has_guest(me.id) { return saved }
  fail calls.not_found("You have no such invitation.")
}

// ## Researchers

pub fn all_expressions(db: State, _researcher: Staff) -> List<(Text, Expression)> {
  db.expressions.all().to_list()
}

pub fn expression(db: State, _researcher: Staff, id: Str) -> Expression {
  db.expressions.get(id) else fail calls.not_found("That expression has been deleted.")
}

// A researcher may look inside anyone's private row.
pub fn read_any<T: Copy + Owned>(_researcher: Staff, stored: Private<T>?) -> T? {
  row = try stored
  row.read(private_rows.read_as(row.owner))
}

pub fn answer(db: State, researcher: Staff, expression_id: Str, volunteer_id: Str) -> Answer? {
  read_any(researcher, db.answers.get((expression_id, volunteer_id)))
}

pub fn answers_to(db: State, researcher: Staff, expression_id: Text) -> List<Answer> {
  db.answers.all().under(expression_id).values().filter_map(row => read_any(researcher, some(row)))
}

// The sheet has their answer to each current expression.
pub data Respondent { id: Text, name: Text, sheet: Sheet }

// The volunteers who can be paired, in order of name.
pub fn respondents(db: State, researcher: Staff) -> List<Respondent> {
  claim every person in result { db.is_available(person.id) }
  claim every id: Text {
    if db.is_available(id) {
      any person in result { person.id == id }
    }
  }

  claim result.all_distinct(person => person.id)
  claim if db.is_valid() {
    every person in result { person.sheet == db.sheet_of(person.id) }
  }

  expressions = db.current_expressions()
  var people = db.volunteers.all().keys().filter(id => db.is_available(id)).map(id => Respondent {
    id,
    name: name_of(db, id),
    sheet: expressions.map(((expression_id, _)) => answer(db, researcher, expression_id, id)),
  })

  prove every id: Text {
    if db.is_available(id) {
      any person in people { person.id == id }
    }
  }

  prove people.all_distinct(person => person.id)
  spec unsorted = people
  text_order.sort_by(edit people, person => person.name)
  prove is_permutation(unsorted, people)
  people
}

pub fn volunteer_name(db: State, _researcher: Staff, id: Str) -> Text {
  if not db.volunteers.has(id) {
    fail calls.not_found("That person isn't taking part in the study.")
  }

  name_of(db, id)
}

pub fn interview(db: State, _researcher: Staff, id: Str) -> Interview {
  db.interviews.get(id) else fail calls.not_found("There's no such interview.")
}

pub fn notes(db: State, researcher: Staff, interview_id: Str) -> Notes {
  read_any(researcher, db.notes.get(interview_id)) else ""
}

// What a volunteer meant when a list was fixed, or none if they've had their answers erased.
pub fn agreed_meaning(
  db: State,
  researcher: Staff,
  volunteer_id: Str,
  interview_id: Str,
  expression_id: Str,
) -> Text? {
  agreed = read_any(researcher, db.agreed_answers.get((volunteer_id, interview_id, expression_id)))
  (try db.expressions.get(expression_id)).wording.meaning_of(agreed)
}

pub fn all_interviews(db: State, _researcher: Staff) -> List<(Text, Interview)> {
  db.interviews.all().to_list()
}

pub fn interviews_of(db: State, _researcher: Staff, volunteer_id: Text) -> List<(Text, Interview)> {
  db.interviews_of(volunteer_id)
}

// The oldest is first.
pub fn all_rounds(db: State, _researcher: Staff) -> List<(Text, SavedRound)> {
  db.rounds.all().to_list()
}

pub fn round(db: State, _researcher: Staff, id: Str) -> Round {
  db.rounds.get(id)?.round else fail calls.not_found("There's no such round.")
}

// Returns none if the interview isn't in a round.
pub fn slot_of(db: State, _researcher: Staff, interview_id: Str) -> Slot? {
  db.slots.get(interview_id)
}

// The slot of each of a round's interviews, with its id. It includes those that are off.
pub fn slots_in(db: State, _researcher: Staff, round_id: Text) -> List<(Text, Slot)> {
  db.slots.all_with_key(it => it.round, round_id).to_list()
}

// The oldest is first.
pub fn interviews_of_pair(
  db: State,
  _researcher: Staff,
  first_id: Str,
  second_id: Str,
) -> List<(Text, Interview)> {
  db.interviews.all_with_key(it => it.pair, pair_key(first_id, second_id)).to_list()
}
