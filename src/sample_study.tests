// A small study for the scenes to start from. Each number is a meaning, - is "I don't use it", and
// a gap is no answer.
//
//          salty  bet  dead  extra
//     Ann    1     1    1      -
//     Bo     2     2    1      1
//     Cy     3     3    2      2
//     Di     1     -           1
import calls { Edit }
import server/scenarios { TestClient }
import ../share/plan { Plan }
import ../share/wording { Answer }
import ./checklist
import ./expressions
import ./helpers/accounts { enrolled, id_of, signed_in }
import ./helpers/samples { in_room_four, meanings, worded }
import ./helpers/volunteers { accept_newest, fill_in }
import ./interviews

pub data Study {
  admin: TestClient,
  ann: TestClient,
  bo: TestClient,
  cy: TestClient,
  di: TestClient,
}

pub fn Study.new() -> Study {
  admin = list_expressions(4)

  // They join out of order, so that their ids don't sort as their names do.
  di = answered("Di", [:means(1), :not_used, none, :means(1)])
  bo = answered("Bo", [:means(2), :means(2), :means(1), :means(1)])
  ann = answered("Ann", [:means(1), :means(1), :means(1), :not_used])
  cy = answered("Cy", [:means(3), :means(3), :means(2), :means(2)])
  Study { admin, ann, bo, cy, di }
}

// A smaller study, which has only salty, bet and dead, and in which Di has answered nothing.
pub fn Study.of_three_words() -> Study {
  admin = list_expressions(3)
  bo = answered("Bo", meanings([2, 1, 3]))
  ann = answered("Ann", meanings([1, 1, 1]))
  cy = answered("Cy", meanings([3, 2, 1]))
  Study { admin, ann, bo, cy, di: enrolled("Di") }
}

// A study for planning rounds. Ed and Fay are `signed_in("Ed")` and `signed_in("Fay")`.
//
//          salty  bet  dead  extra
//     Ann    1     1    1      1
//     Bo     2     2    2      2
//     Cy     3     3    3      1
//     Di     1     1    2      3
//     Ed     2     2    -      1
//     Fay    1     -    -      -
pub fn Study.of_six() -> Study {
  admin = list_expressions(4)
  _ = answered("Fay", [:means(1), :not_used, :not_used, :not_used])
  di = answered("Di", meanings([1, 1, 2, 3]))
  bo = answered("Bo", meanings([2, 2, 2, 2]))
  _ = answered("Ed", [:means(2), :means(2), :not_used, :means(1)])
  ann = answered("Ann", meanings([1, 1, 1, 1]))
  cy = answered("Cy", meanings([3, 3, 3, 1]))
  Study { admin, ann, bo, cy, di }
}

// Returns the admin who listed them.
fn list_expressions(count: Size) -> TestClient {
  admin = signed_in("admin")
  wordings = [
    worded("salty", ["bitter", "crude", "pricey"]),
    worded("bet", ["okay", "I doubt it", "watch me"]),
    worded("dead", ["hilarious", "deserted", "exhausted"]),
    worded("extra", ["dramatic", "excellent", "unwanted"]),
  ]
  for wording in wordings[..count] { _ = admin.send(Server.expressions.add(wording)) }
  admin
}

fn answered(name: Str, sheet: [Answer?]) -> TestClient {
  volunteer = enrolled(name)
  fill_in(volunteer, sheet)
  volunteer
}

pub fn Study.id(self, name: Str) -> Text { id_of(@admin, name) }

// Returns the interview's id.
pub fn Study.invite(self, first: Str, second: Str, plan: Plan = in_room_four) -> Text {
  @admin.send(Server.interviews.invite(@id(first), @id(second), plan))
}

pub fn Study.rearrange(self, id: Str, plan: Plan) {
  saved = @admin.send(Server.checklist.of_interview(id)).summary.plan
  _ = @admin.send(Server.interviews.rearrange(id, Edit.of(saved, plan)))
}

// Runs `step` while these expressions are retired. An invitation lapses if its second acceptance
// comes then, and the pair differ on no others.
pub fn Study.while_retired(self, phrases: [Str], step: fn()) {
  listed = @admin.send(Server.expressions.list()).filter(it => phrases.has(it.entry.wording.phrase))
  for it in listed {
    @admin.send(Server.expressions.set_retired(it.entry.id, true))
  }

  step()
  for it in listed {
    @admin.send(Server.expressions.set_retired(it.entry.id, false))
  }
}

// Their list is salty, bet and dead. Returns the interview's id.
pub fn Study.agree_ann_and_cy(self) -> Text {
  id = @invite("Ann", "Cy")
  accept_newest(@ann)
  accept_newest(@cy)
  id
}

// Returns the interview's id.
pub fn Study.agree_ann_and_bo(self) -> Text {
  id = @invite("Ann", "Bo")
  accept_newest(@ann)
  accept_newest(@bo)
  id
}
