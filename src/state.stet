// What the server saves. Rows are held in memory, and each change is synced to a log on disk before
// the reply is sent. rules.stet has what every change has to obey.
part rules

import server/members
import server/private_rows { Private }
import server/saved_state
import server/store
import ./roles { Role }
import ../share/wording { Answer, Wording }

pub type UserName = Text
  where not it.is_blank() and it.char_count() <= 100, "Enter a name of up to 100 characters."

// A retired expression keeps its answers, but isn't asked about and counts for no pair.
pub data Expression { wording: Wording, is_retired: Bool = false }

pub data Volunteer { declared_adult_at: Moment }

pub type State {
  // By user id. Show these to others, and not email addresses.
  pub names: store.Table<Text, UserName> = store.Table(),
  pub expressions: store.Table<Text, Expression> = store.Table(),  // by id, oldest first
  pub volunteers: store.Table<Text, Volunteer> = store.Table(),    // by user id

  // By expression and volunteer. Each belongs to the volunteer who gave it.
  pub answers: store.Table<(Text, Text), Private<Answer>> = store.Table(),
}

pub State is store.Tables

pub const database = saved_state.Database<State>.new()

// Users sign in with an email address that they've shown is theirs. Their session is in a cookie.
pub const store_options: saved_state.Options = saved_state.Options {
  members: members.Options {
    token_transport: :cookie,
    names: :confirmed_emails,
    top_role: Role.admin.rank(),  // so that an admin who leaves can be removed by another
  },
}

// The expressions that aren't retired, with their ids, oldest first.
pub fn State.current_expressions(self) -> List<(Text, Expression)> {
  @expressions.all().to_list().filter(((_, expression)) => not expression.is_retired)
}

pub fn State.is_answered(self, expression_id: Text) -> Bool {
  @answers.count_under(expression_id) > 0
}
