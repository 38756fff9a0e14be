// The studies that scenes start from, and what a researcher does in one.
import calls { Edit, ExportCall, Seen }
import server/scenarios { TestClient, anonymous }
import ../../share/plan { Plan, Stage }
import ../../share/wording { Answer }
import ../checklist { ItemKey }
import ../expressions
import ../interviews { Summary }
import ../planning { Settings, Target }
import ../rounds
import ../sending { Booking }
import ./accounts { enrolled, id_of, signed_in }
import ./inboxes { mail_from }
import ./samples { anyone, clock_of, friday, in_room_four, meanings, the_round, worded }
import ./volunteers { accept_newest, decline_newest, fill_in, question_about }

// Anyone who isn't in a study is a visitor, so their calls are refused.
pub data Study {
  admin: TestClient,
  ann: TestClient,
  bo: TestClient,
  cy: TestClient,
  di: TestClient,
  ed: TestClient,
  fay: TestClient,
}

// Each number is a meaning, - is "I don't use it", and a gap is no answer.
//
//          salty  bet  dead  extra
//     Ann    1     1    1      -
//     Bo     2     2    1      1
//     Cy     3     3    2      2
//     Di     1     -           1
pub fn Study.new() -> Study {
  admin = list_expressions(4)

  // They join out of order, so that their ids don't sort as their names do.
  di = answered("Di", [:means(1), :not_used, none, :means(1)])
  bo = answered("Bo", [:means(2), :means(2), :means(1), :means(1)])
  ann = answered("Ann", [:means(1), :means(1), :means(1), :not_used])
  cy = answered("Cy", [:means(3), :means(3), :means(2), :means(2)])
  Study { admin, ann, bo, cy, di, ed: anonymous(), fay: anonymous() }
}

// A smaller study, which has only salty, bet and dead, and in which Di has answered nothing.
pub fn Study.of_three_words() -> Study {
  admin = list_expressions(3)
  bo = answered("Bo", meanings([2, 1, 3]))
  ann = answered("Ann", meanings([1, 1, 1]))
  cy = answered("Cy", meanings([3, 2, 1]))
  Study { admin, ann, bo, cy, di: enrolled("Di"), ed: anonymous(), fay: anonymous() }
}

// A study for planning rounds.
//
//          salty  bet  dead  extra
//     Ann    1     1    1      1
//     Bo     2     2    2      2
//     Cy     3     3    3      1
//     Di     1     1    2      3
//     Ed     2     2    -      1
//     Fay    1     -    -      -
pub fn Study.of_six() -> Study {
  admin = list_expressions(4)
  fay = answered("Fay", [:means(1), :not_used, :not_used, :not_used])
  di = answered("Di", meanings([1, 1, 2, 3]))
  bo = answered("Bo", meanings([2, 2, 2, 2]))
  ed = answered("Ed", [:means(2), :means(2), :not_used, :means(1)])
  ann = answered("Ann", meanings([1, 1, 1, 1]))
  cy = answered("Cy", meanings([3, 3, 3, 1]))
  Study { admin, ann, bo, cy, di, ed, fay }
}

// Lists the first few of salty, bet, dead and extra. Returns the admin who listed them.
pub fn list_expressions(count: Size) -> TestClient {
  admin = signed_in("admin")
  wordings = [
    worded("salty", ["bitter", "crude", "pricey"]),
    worded("bet", ["okay", "I doubt it", "watch me"]),
    worded("dead", ["hilarious", "deserted", "exhausted"]),
    worded("extra", ["dramatic", "excellent", "unwanted"]),
  ]
  for wording in wordings[..count] { _ = admin.send(Server.expressions.add(wording)) }
  admin
}

fn answered(name: Str, sheet: [Answer?]) -> TestClient {
  volunteer = enrolled(name)
  fill_in(volunteer, sheet)
  volunteer
}

pub fn Study.volunteer(self, name: Str) -> TestClient {
  match name {
    "Ann" => @ann
    "Bo" => @bo
    "Cy" => @cy
    "Di" => @di
    "Ed" => @ed
    "Fay" => @fay
    else => panic("that isn't one of the six")
  }
}

pub fn Study.id(self, name: Str) -> Text { id_of(@admin, name) }

// Returns the interview's id.
pub fn Study.invite(self, first: Str, second: Str, plan: Plan = in_room_four) -> Text {
  @admin.send(Server.interviews.invite(@id(first), @id(second), plan))
}

// Invites a pair, who both accept. Returns the interview's id.
pub fn Study.agree(self, first: Str, second: Str) -> Text {
  id = @invite(first, second)
  accept_newest(@volunteer(first))
  accept_newest(@volunteer(second))
  id
}

pub fn Study.rearrange(self, id: Str, plan: Plan) {
  saved = @admin.send(Server.checklist.of_interview(id)).summary.plan
  _ = @admin.send(Server.interviews.rearrange(id, Edit.of(saved, plan)))
}

// `seen` is the stage that the researcher's screen shows.
pub fn Study.cancel(self, id: Str, seen: Stage) {
  @admin.send(Server.interviews.cancel(id, Seen.of(seen)))
}

// Returns the call that would tick off this expression.
pub fn Study.ticking(self, interview_id: Str, phrase: Str) -> ExportCall<()> {
  item_key = ItemKey { interview_id, expression_id: question_about(@di, phrase).id }
  Server.checklist.set_covered(item_key, true)
}

// In the order that they were made.
pub fn Study.interviews(self) -> List<Summary> { @admin.send(Server.interviews.list()).reversed() }

// The lines of a file such as "answers.csv", beginning with its heading.
pub fn Study.download(self, file: Str) -> List<Text> {
  @admin.get("/downloads/{file}").body.lines().map(line => Text(line))
}

// Runs `step` while these expressions are retired. An invitation lapses if its second acceptance
// comes then, and the pair differ on no others.
pub fn Study.while_retired(self, phrases: [Str], step: fn()) {
  listed = @admin.send(Server.expressions.list()).filter(it => phrases.has(it.entry.wording.phrase))
  for it in listed {
    @admin.send(Server.expressions.set_retired(it.entry.id, true))
  }

  step()
  for it in listed {
    @admin.send(Server.expressions.set_retired(it.entry.id, false))
  }
}

// Returns why the admin's call is refused, and then any reasons for each pair. It first sees that
// no interview or round has changed, and that nobody was mailed.
pub fn Study.refused<T: Owned>(self, call: ExportCall<T>) -> List<Text> {
  var messages = List<Text>()
  (listed, sent) = (@admin.send(Server.interviews.list()), @admin.send(Server.rounds.list()))
  mail = mail_from(() => {
    _ = @admin.send(call) catch e {
      messages = [e.message] + (e.others else []).map(problem => problem.message)
      return
    }
  })

  expect mail.is_empty() and @admin.send(Server.interviews.list()) == listed
  expect @admin.send(Server.rounds.list()) == sent
  messages
}

// ## Rounds

// Each slot of a proposal, as in "10:00 Ann & Bo 4".
pub fn Study.proposed(self, settings: Settings, target: Target = the_round()) -> List<Text> {
  @admin.send(Server.planning.propose(target, settings)).map(slot => {
    use = match slot.use {
      :proposed(pair) => "{pair.first.name} & {pair.second.name} {pair.differences}"
      :empty => "empty"
      :filled => "filled"
      :passed => "passed"
      :in_use => "in use"
    }

    "{clock_of(slot.start)} {use}"
  })
}

// Proposes now, and returns the call that would send that.
pub fn Study.prepared(self, settings: Settings, target: Target = the_round()) -> ExportCall<Text> {
  bookings = @admin.send(Server.planning.propose(target, settings)).filter_map(slot => {
    :proposed(pair) = slot.use else return none
    Booking { start: slot.start, first_id: pair.first.id, second_id: pair.second.id }
  })

  Server.sending.send(target, settings, bookings)
}

pub fn Study.booking(self, clock: Str, first: Str, second: Str) -> Booking {
  Booking { start: friday(clock), first_id: @id(first), second_id: @id(second) }
}

// Returns the call that would put this pair in a saved round's slot, whoever would be proposed.
pub fn Study.filling(
  self,
  round_id: Text,
  clock: Str,
  first: Str,
  second: Str,
) -> ExportCall<Text> {
  Server.sending.send(:saved(round_id), anyone, [@booking(clock, first, second)])
}

// Sends the round with a minimum of 2. Cy and Di accept, and Bo declines. Returns its id.
pub fn Study.round_that_bo_declines(self) -> Text {
  id = @admin.send(@prepared(Settings { minimum: 2 }))
  accept_newest(@cy)
  accept_newest(@di)
  decline_newest(@bo)
  id
}
