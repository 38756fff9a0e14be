// Proofs that a volunteer's calls give away no secret. Each makes a call in two worlds, which may
// differ in any number of other people's answers, copies of answers and researchers' notes, whether
// those are added, changed or removed. Nothing calls them.
//
// Add each new export here, if a volunteer can call it and it takes the State.
import calls { Seen }
import server/backend { Now, Tx, User }
import ../share/plan { Plan, Stage }
import ../share/wording { Answer, Wording }
import ./account
import ./answers
import ./interview { Interview }
import ./invitations
import ./matching { counts_for_pair }
import ./state { State }
import ./volunteering

// A table that isn't listed here counts as a secret.
spec fn share_open_tables(one: State, other: State) -> Bool {
  identical(one.names, other.names)
    and identical(one.expressions, other.expressions)
    and identical(one.volunteers, other.volunteers)
    and identical(one.interviews, other.interviews)
}

spec fn share_own_answers(one: State, other: State, user: User) -> Bool {
  every id: Text {
    identical(one.answers.row((id, user.id)), other.answers.row((id, user.id)))
  }
}

// A refusal could give a secret away too.
type Outcome<T, E> = replied(T) | refused(E)

fn outcome<T, E>(call: fn() -> T fails E) -> Outcome<T, E> {
  :replied(call() catch refusal { return :refused(refusal) })
}

// ## Queries

pub fn account_keeps_secrets(one: State, other: State, user: User) -> ProofOnly<Bool>
    fails nothing {
  proved require share_open_tables(one, other)
  claim result

  here = outcome(() => account.me(user, one))
  there = outcome(() => account.me(user, other))
  proof_only(identical(here, there))
}

pub fn questions_keep_secrets(one: State, other: State, user: User) -> ProofOnly<Bool>
    fails nothing {
  proved require share_open_tables(one, other) and share_own_answers(one, other, user)
  claim result

  here = outcome(() => answers.questions(user, one))
  there = outcome(() => answers.questions(user, other))
  proof_only(identical(here, there))
}

// Their own answers may differ too, so they learn nothing by changing those.
pub fn invitations_keep_secrets(one: State, other: State, user: User, now: Now) -> ProofOnly<Bool>
    fails nothing {
  proved require share_open_tables(one, other)
  claim result

  here = outcome(() => invitations.mine(user, one, now))
  there = outcome(() => invitations.mine(user, other, now))
  proof_only(identical(here, there))
}

// ## Mutations

pub type Write =
  | enroll(is_adult: Bool)
  | set_on_break(is_on_break: Bool)
  | leave
  | give(id: Text, seen: Seen<Wording>, answer: Answer)
  | decline(id: Text, seen: Seen<Stage>)

inline fn send(user: User, edit db: State, edit tx: Tx, write: Write) {
  match write {
    :enroll(is_adult) => volunteering.enroll(edit db, edit tx, is_adult)
    :set_on_break(is_on_break) => volunteering.set_on_break(user, edit db, is_on_break)
    :leave => volunteering.leave(user, edit db)
    :give(id, seen, answer) => answers.give(user, edit db, id, seen, answer)
    :decline(id, seen) => invitations.decline(user, edit db, id, seen)
  }
}

// A write gets the same reply in both worlds, and saves no secret where a query could find it.
pub fn writes_keep_secrets(
  edit one: State,
  edit other: State,
  edit tx: Tx,
  user: User,
  write: Write,
) -> ProofOnly<Bool> fails nothing {
  proved require share_open_tables(one, other) and share_own_answers(one, other, user)
  claim result

  here = outcome(() => send(user, edit one, edit tx, write))
  there = outcome(() => send(user, edit other, edit tx, write))
  proof_only(
    identical(here, there) and share_open_rows(one, other) and share_own_answers(one, other, user)
  )
}

// The same goes for accepting, which reads the partner's answers, except that the second acceptance
// may depend on which expressions count for the pair.
pub fn accepting_keeps_secrets(
  edit one: State,
  edit other: State,
  edit tx: Tx,
  user: User,
  id: Text,
  seen: Seen<Plan>,
) -> ProofOnly<Bool> fails nothing {
  proved require share_open_tables(one, other) and share_own_answers(one, other, user)
  proved require if one.interviews.row(id) is some(saved) and waits_only_for(saved, user) {
    have_same_differences(one, other, saved)
  }

  claim result

  proof if one.interviews.row(id) is some(saved) { same_list(one, other, saved) }
  here = outcome(() => invitations.accept(user, edit one, edit tx, id, seen))
  there = outcome(() => invitations.accept(user, edit other, edit tx, id, seen))
  proof_only(
    identical(here, there) and share_open_rows(one, other) and share_own_answers(one, other, user)
  )
}

spec fn waits_only_for(saved: Interview, user: User) -> Bool {
  saved.stage is :invited | :agreed
    and not saved.both_accepted()
    and ((saved.first.id == user.id and saved.second.has_accepted)
      or (saved.second.id == user.id and saved.first.has_accepted))
}

spec fn have_same_differences(one: State, other: State, saved: Interview) -> Bool {
  every id: Text {
    if one.expressions.row(id)?.is_retired == false {
      one.differ_on(id, saved.first.id, saved.second.id)
        == other.differ_on(id, saved.first.id, saved.second.id)
    }
  }
}

proof fn same_list(one: State, other: State, saved: Interview) {
  claim if share_open_tables(one, other) and have_same_differences(one, other, saved) {
    identical(
      one.topics_for(saved.first.id, saved.second.id),
      other.topics_for(saved.first.id, saved.second.id),
    )
  }

  if have_same_differences(one, other, saved) {
    filter_same(
      one.current_expressions(),
      ((id, _)) => one.differ_on(id, saved.first.id, saved.second.id),
      ((id, _)) => other.differ_on(id, saved.first.id, saved.second.id),
    )
  }
}

// A proof only knows an edited table by its rows, so it can't show that two are identical.
spec fn share_open_rows(one: State, other: State) -> Bool {
  every id: Text {
    one.names.row(id) == other.names.row(id)
      and one.expressions.row(id) == other.expressions.row(id)
      and one.volunteers.row(id) == other.volunteers.row(id)
      and one.interviews.row(id) == other.interviews.row(id)
  }
}

// So a list can't tell you which of the other meanings your partner chose.
pub proof fn other_meanings_look_alike(mine: Int, theirs: Int, another: Int) {
  claim if theirs != mine and another != mine {
    counts_for_pair(:means(mine), :means(theirs)) == counts_for_pair(:means(mine), :means(another))
  }
}
