// Proofs that what a volunteer reads doesn't depend on anyone else's answers. Each reads, changes
// a secret, and reads again. Nothing calls them.
import server/backend { Now, User }
import server/private_rows { Private }
import ../share/wording { Answer }
import ./answers
import ./invitations
import ./matching { counts_for_pair }
import ./state { State }

// A refusal could give a secret away too.
type Outcome<T, E> = replied(T) | refused(E)

fn outcome<T, E>(query: fn() -> T fails E) -> Outcome<T, E> {
  :replied(query() catch refusal { return :refused(refusal) })
}

pub fn questions_hide_answers(
  edit db: State,
  user: User,
  expression_id: Text,
  other_id: Text,
  answer: Answer,
) -> ProofOnly<Bool> fails nothing {
  claim result

  if other_id == user.id { return proof_only(true) }
  before = outcome(() => answers.questions(user, db))
  db.answers.put((expression_id, other_id), Private(other_id, answer))
  after = outcome(() => answers.questions(user, db))
  proof_only(identical(before, after))
}

pub fn invitations_hide_answers(
  edit db: State,
  user: User,
  now: Now,
  key: (Text, Text, Text),
  answer: Answer,
) -> ProofOnly<Bool> fails nothing {
  claim result

  (volunteer_id, _, expression_id) = key
  before = outcome(() => invitations.mine(user, db, now))
  db.answers.put((expression_id, volunteer_id), Private(volunteer_id, answer))
  db.agreed_answers.put(key, Private(volunteer_id, answer))
  after = outcome(() => invitations.mine(user, db, now))
  proof_only(identical(before, after))
}

// A list can't tell you which of the other meanings your partner chose.
pub proof fn other_meanings_look_alike(mine: Int, theirs: Int, another: Int) {
  claim if theirs != mine and another != mine {
    counts_for_pair(:means(mine), :means(theirs)) == counts_for_pair(:means(mine), :means(another))
  }
}
