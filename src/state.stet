// What the server saves. Rows are held in memory, and each change is synced to a log on disk before
// the reply is sent. rules.stet has what every change has to obey.
part rules

import server/members
import server/saved_state
import server/store
import ./roles { Role }
import ./wording { Wording }

pub type UserName = Text
  where not it.is_blank() and it.char_count() <= 100, "Enter a name of up to 100 characters."

// A retired expression keeps its answers, but isn't asked about and counts for no pair.
pub data Expression { wording: Wording, is_retired: Bool = false }

pub data Volunteer { declared_adult_at: Moment }

pub type State {
  // By user id. Show these to others, and not email addresses.
  pub names: store.Table<Text, UserName> = store.Table(),
  pub expressions: store.Table<Text, Expression> = store.Table(),  // by id, oldest first
  pub volunteers: store.Table<Text, Volunteer> = store.Table(),    // by user id
}

pub State is store.Tables

pub const database = saved_state.Database<State>.new()

// Users sign in with an email address that they've shown is theirs. Their session is in a cookie.
pub const store_options: saved_state.Options = saved_state.Options {
  members: members.Options {
    token_transport: :cookie,
    names: :confirmed_emails,
    top_role: Role.admin.rank(),  // so that an admin who leaves can be removed by another
  },
}
