// Who may see and do what. Queries and mutations get their rows from these functions, and don't
// test the caller themselves. The server only supplies a `Staff` for a researcher or an admin.
import server/backend { Staff }
import ./state { Expression, State }

// ## Researchers

pub fn all_expressions(db: State, _researcher: Staff) -> List<(Text, Expression)> {
  db.expressions.all().to_list()
}
