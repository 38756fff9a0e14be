// The study's data as spreadsheets, for researchers. Volunteers go by their ids and not their
// names.
import csv
import server/backend { Staff }
import server/http { Request }
import server/sheets
import server/verbs { Verbs }
import ./access
import ./checklist
import ./state { database, State }

pub fn add_routes(edit router: backend.Router) {
  router.read("GET /downloads/answers.csv", (staff: Staff, request: Request) => {
    database.read(request, db => sheets.download("answers.csv", answers_sheet(db, staff)))
  })

  router.read("GET /downloads/interviews.csv", (staff: Staff, request: Request) => {
    database.read(request, db => sheets.download("interviews.csv", interviews_sheet(db, staff)))
  })
}

fn answers_sheet(db: State, staff: Staff) -> csv.Writer {
  var sheet = csv.Writer.for_people(',', [:words, :words, :words, :words])
  sheet.write_row(["volunteer", "expression", "uses it", "meaning", "retired"])
  for (id, expression) in access.all_expressions(db, staff) {
    for volunteer_id in db.volunteers.all().keys() {
      answer = access.answer(db, staff, id, volunteer_id) else continue
      sheet.write_row([
        volunteer_id,
        expression.wording.phrase,
        yes_or_no(answer is not :not_used),
        expression.wording.meaning_of(answer) else "",
        yes_or_no(expression.is_retired),
      ])
    }
  }

  sheet
}

// There's a row for each expression on each discussion list.
fn interviews_sheet(db: State, staff: Staff) -> csv.Writer {
  var sheet = csv.Writer.for_people(',', [:words, :words, :words, :words, :words, :words, :words])
  sheet.write_row([
    "interview", "status", "expression", "first volunteer", "first meaning", "second volunteer",
    "second meaning", "covered",
  ])
  for (id, saved) in access.all_interviews(db, staff) {
    for item in checklist.items(db, staff, id, saved) {
      sheet.write_row([
        id,
        saved.stage.name,
        item.usage.phrase,
        saved.first.id,
        item.usage.first else "",
        saved.second.id,
        item.usage.second else "",
        yes_or_no(item.is_covered),
      ])
    }
  }

  sheet
}

fn yes_or_no(is_so: Bool) -> Text {
  if is_so { "yes" } else { "no" }
}
