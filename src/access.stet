// Who may see and do what. Queries and mutations get their rows from these functions, and don't
// test the caller themselves. The server only supplies a `Staff` for a researcher or an admin.
import calls
import server/backend { Staff, Tx }
import ./roles { Role }
import ./state { Expression, State }

// ## Volunteers

pub fn check_may_enroll(tx: Tx) {
  if tx.role >= Role.researcher.rank() {
    fail calls.forbidden("Researchers see everyone's answers, so they can't take part.")
  }
}

// ## Researchers

pub fn all_expressions(db: State, _researcher: Staff) -> List<(Text, Expression)> {
  db.expressions.all().to_list()
}
