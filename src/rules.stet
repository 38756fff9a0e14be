// The rules that every change has to obey, whichever mutation, job or sign-up makes it. If one is
// broken, nothing is saved. Each `proved require` has `stet prove` show that no mutation breaks it.
part of state

pub State is saved_state.Stored {
  keeps_members = true
  keeps_jobs = true
  staff_role = Role.researcher.rank()  // An export that takes `Staff` is for researchers.

  // Mail is queued here, so that no mutation can forget it.
  fn add_to_change(before: State, edit after: State, edit tx: Tx) {
    _ = after.interviews.all_changes(before.interviews, (_, was, now) => {
      if now is some(changed) { interview_mail.announce(edit tx, was, changed) }
      true
    })
  }

  // The helpers are inline, since the prover can't follow a mutation's loops into other functions.
  fn rules(before: State, after: State, edit tx: Tx) {
    // A new table won't compile until it's listed here.
    State {
      names,
      notes,
      expressions: _,
      volunteers: _,
      answers: _,
      interviews: _,
      agreed_answers: _,
      rounds: _,
      slots: _,
    } = after

    only_own_name = names.all_changes(before.names, (id, _, _) => id == tx.user_id)
    tx.guard_rule("only a researcher sets someone else's name", only_own_name or is_researcher(tx))

    expression_rules(before, after, edit tx)
    role_rules(before, after, edit tx)
    volunteer_rules(before, after, edit tx)
    answer_rules(before, after, edit tx)
    invitation_rules(before, after, edit tx)
    clash_rules(before, after, edit tx)
    round_rules(before, after, edit tx)
    list_rules(before, after, edit tx)
    progress_rules(before, after, edit tx)
    copy_rules(before, after, edit tx)

    kept_notes = tx.keeps_rule(
      "only researchers write notes, and only for themselves",
      notes.all_changes(
        before.notes,
        (_, _, now) => is_researcher(tx) and now?.owner == researchers,
      ),
    )
    proved require kept_notes
  }

  // These are true of all the rows, so a release also tests them on the data that it starts with.
  fn invariants(before: State, after: State, edit checks: saved_state.Checks) {
    State { expressions, volunteers, answers, .. } = after

    kept_sources = checks.keeps_rule(
      "an answer is an enrolled volunteer's, to a listed expression",
      answers.all_changes(before.answers, (key, _, now) => {
        now is none or (expressions.has(key.0) and volunteers.has(key.1) and now?.owner == key.1)
      }),
    )
    proved require kept_sources

    // A start has no answers before it, so that rule is all that its proof needs.
    prove if checks.have_passed() and before.answers.size() == 0 { after.is_valid() }

    kept_answered = checks.keeps_rule(
      "an expression outlasts its answers",
      expressions.all_changes(before.expressions, (id, _, now) => {
        now is not none or not after.is_answered(id)
      }),
    )
    proved require kept_answered

    kept_answers_erased = checks.keeps_rule(
      "leaving erases all of a volunteer's answers",
      volunteers.all_changes(before.volunteers, (id, _, now) => {
        now is not none or expressions.all().keys().all(asked => not answers.has((asked, id)))
      }),
    )
    proved require kept_answers_erased

    proved require if before.is_valid() and checks.have_passed() { after.is_valid() }
  }
}

// No answer is kept for someone who has left or never enrolled, or under another's name.
pub spec fn State.is_valid(self) -> Bool {
  every key: (Text, Text) {
    if @answers.row(key) is some(answer) {
      @expressions.row(key.0) is not none
        and @volunteers.row(key.1) is not none
        and answer.owner == key.1
    }
  }
}

pub proof fn new_state_is_valid() { claim State {}.is_valid() }

fn is_researcher(tx: Tx) -> Bool { tx.role >= Role.researcher.rank() }

// The one exception to the rules that only you take yourself out, and that only you erase your
// answers.
fn is_taken_out(after: State, tx: Tx, id: Text) -> Bool {
  tx.role >= Role.admin.rank()
    and tx.members.get(id)?.disabled == true
    and not after.volunteers.has(id)
}

inline fn expression_rules(before: State, after: State, edit tx: Tx) {
  kept_expressions = tx.keeps_rule(
    "only a researcher lists or changes an expression",
    is_researcher(tx) or after.expressions.all_changes(before.expressions, (_, _, _) => false),
  )
  proved require kept_expressions

  kept_wording = tx.keeps_rule(
    "an expression that has been answered can only gain meanings",
    after.expressions.all_changes(before.expressions, (id, was, now) => {
      earlier = was else return true
      not before.is_answered(id)
        or (now is some(edited) and edited.wording.only_adds_to(earlier.wording))
    }),
  )
  proved require kept_wording

  // An answer has only a meaning's id, so a second meaning with that id would reword it.
  kept_meaning_ids = tx.keeps_rule(
    "each of an expression's meanings has its own id",
    after.expressions.all_new_values(
      before.expressions,
      expression => expression.wording,
      wording => wording.has_distinct_ids(),
    ),
  )
  proved require kept_meaning_ids
}

// A researcher sees every answer, so these are what keep a partner's meanings secret.
inline fn role_rules(before: State, after: State, edit tx: Tx) {
  kept_out = tx.keeps_rule(
    "someone whose saved role is a researcher's doesn't enroll",
    after.volunteers.all_changes(before.volunteers, (id, was, _) => {
      was is not none or (tx.members.get(id)?.role else 0) < Role.researcher.rank()
    }),
  )
  proved require kept_out

  // The prover doesn't know that `new_roles` starts out empty, so these two are only guarded here.
  // They're proved of people.give_role.
  promoted = tx.members.new_roles().filter(given => given.role >= Role.researcher.rank())
  tx.guard_rule(
    "someone who is a volunteer, or has been invited to talk, isn't made a researcher",
    promoted.all(
      given => not after.volunteers.has(given.id) and not after.was_ever_invited(given.id)
    ),
  )
  tx.guard_rule(
    "only an admin makes someone a researcher",
    promoted.is_empty() or tx.role >= Role.admin.rank(),
  )
}

inline fn volunteer_rules(before: State, after: State, edit tx: Tx) {
  kept_adults = tx.keeps_rule(
    "a volunteer declares for themselves that they're an adult",
    after.volunteers.all_changes(before.volunteers, (id, was, _) => {
      was is not none or (id == tx.user_id and not is_researcher(tx))
    }),
  )
  proved require kept_adults

  // A researcher puts someone on a break by disabling their account.
  kept_standing = tx.keeps_rule(
    "only you end your break or take yourself out of the study",
    after.volunteers.all_changes(before.volunteers, (id, was, now) => {
      earlier = was else return true
      id == tx.user_id
        or (is_researcher(tx) and now == Volunteer { ..earlier, is_on_break: true })
        or is_taken_out(after, tx, id)
    }),
  )
  proved require kept_standing

  kept_called_off = tx.keeps_rule(
    "leaving calls off a volunteer's open interviews",
    after.volunteers.all_changes(before.volunteers, (id, _, now) => {
      now is not none or not after.has_open_interview(id)
    }),
  )
  proved require kept_called_off

  kept_copies_erased = tx.keeps_rule(
    "leaving erases the copies of a volunteer's answers",
    after.volunteers.all_changes(before.volunteers, (id, _, now) => {
      now is not none or after.agreed_answers.count_under(id) == 0
    }),
  )
  proved require kept_copies_erased
}

inline fn answer_rules(before: State, after: State, edit tx: Tx) {
  kept_own_answers = tx.keeps_rule(
    "only you give your answers, and only as a volunteer",
    after.answers.all_changes(before.answers, (key, _, answer) => {
      if answer is none { return key.1 == tx.user_id or is_taken_out(after, tx, key.1) }
      key.1 == tx.user_id and answer?.owner == tx.user_id and after.volunteers.has(tx.user_id)
    }),
  )
  proved require kept_own_answers

  kept_offered = tx.keeps_rule(
    "an answer is one that its expression offers",
    after.answers.all_changes(before.answers, (key, _, stored) => {
      if stored is none { return true }
      answer = after.answer_of(key.0, key.1) else return false
      after.expressions.get(key.0) is some(expression) and expression.wording.offers(answer)
    }),
  )
  proved require kept_offered

  // An invitation shows that the pair differ. With another answer, their list or its lapse could
  // show how. Erasing is left to the next rule.
  kept_held = tx.keeps_rule(
    "no answer is given or changed while its owner has an invitation that's awaiting replies",
    after.answers.all_changes(before.answers, (key, _, now) => {
      now is none
        or not (before.has_waiting_invitation(key.1) or after.has_waiting_invitation(key.1))
    }),
  )
  proved require kept_held

  kept_until_leaving = tx.keeps_rule(
    "answers and their copies are kept until their owner leaves or is taken out",
    after.answers.all_changes(
      before.answers,
      (key, _, now) => now is not none or not after.volunteers.has(key.1),
    )
      and after.agreed_answers.all_changes(
        before.agreed_answers,
        (key, _, now) => now is not none or not after.volunteers.has(key.0),
      ),
  )
  proved require kept_until_leaving
}

inline fn invitation_rules(before: State, after: State, edit tx: Tx) {
  kept_invitations = tx.keeps_rule(
    "only a researcher invites, and only volunteers who are available",
    after.interviews.all_changes(before.interviews, (_, was, now) => {
      (none, some(new)) = (was, now) else return true
      is_researcher(tx) and before.is_available(new.first.id) and before.is_available(new.second.id)
    }),
  )
  proved require kept_invitations

  kept_apart = tx.keeps_rule(
    "a pair who have both accepted are never invited again",
    after.interviews.all_changes(before.interviews, (_, was, now) => {
      (none, some(new)) = (was, now) else return true
      not before.have_both_accepted(new.first.id, new.second.id)
    }),
  )
  proved require kept_apart

  kept_replies = tx.keeps_rule(
    "nobody accepts or declines for someone else",
    after.interviews.all_changes(before.interviews, (_, was, now) => {
      new = now else return true
      is_own_reply(was?.first, new.first, tx.user_id)
        and is_own_reply(was?.second, new.second, tx.user_id)
    }),
  )
  proved require kept_replies
}

// A guest starts with no reply, is never replaced, and is the only one who can reply.
fn is_own_reply(was: Guest?, now: Guest, user_id: Str) -> Bool {
  earlier = was else Guest { id: now.id }
  now == earlier or (now.id == earlier.id and now.id == user_id)
}

// This isn't an invariant, since older data may have overlaps.
inline fn clash_rules(before: State, after: State, edit tx: Tx) {
  kept_clear = tx.keeps_rule(
    "no invitation, and no new time or length, double-books a volunteer",
    after.interviews.all_changes(before.interviews, (id, was, now) => {
      new = now else return true
      is_as_booked = was is some(earlier)
        and (earlier.plan.starts_at, earlier.plan.minutes) == (new.plan.starts_at, new.plan.minutes)
      is_as_booked
        or (after.clash(new.first.id, new.plan, id) is none
          and after.clash(new.second.id, new.plan, id) is none)
    }),
  )
  proved require kept_clear
}

inline fn round_rules(before: State, after: State, edit tx: Tx) {
  now = tx.now
  kept_rounds = tx.keeps_rule(
    "only a researcher saves a round, whose slots are apart, haven't passed and never change",
    after.rounds.all_changes(before.rounds, (_, was, saved) => {
      (none, some(new)) = (was, saved) else return false
      is_researcher(tx) and new.round.refusal(now) is none
    }),
  )
  proved require kept_rounds

  kept_slots = tx.keeps_rule(
    "an interview gets a round's slot as it's made, and keeps it",
    after.slots.all_changes(before.slots, (id, was, saved) => {
      (none, some(slot)) = (was, saved) else return false
      round = after.rounds.get(slot.round_id)?.round else return false
      round.slots.has(slot.start)
        and not before.interviews.has(id)
        and after.interviews.get(id)?.plan == round.plan_at(slot.start)
    }),
  )
  proved require kept_slots

  // Only a new interview could break this, or one that's finished after it was off, since none is
  // reopened, and a guest is never replaced.
  kept_one_each = tx.keeps_rule(
    "a round has at most one open or finished interview for each slot and each volunteer",
    after.slots.all_changes(before.slots, (id, _, _) => {
      new = after.interviews.get(id) else return true
      not after.has_rival_in_round(id, new)
    })
      and after.interviews.all_changes(before.interviews, (id, was, saved) => {
        (some(earlier), some(new)) = (was, saved) else return true
        not (is_finished_after_all(earlier, new) and after.has_rival_in_round(id, new))
      }),
  )
  proved require kept_one_each

  // Those that are made together can't overlap each other, since each has a slot of its own.
  kept_free = tx.keeps_rule(
    "nobody is put in a slot that one of its round's open interviews overlaps",
    after.slots.all_changes(before.slots, (id, _, saved) => {
      (some(slot), some(new)) = (saved, after.interviews.get(id)) else return true
      not before.is_in_use(slot.round_id, new.plan)
    }),
  )
  proved require kept_free
}

inline fn list_rules(before: State, after: State, edit tx: Tx) {
  kept_right_list = tx.keeps_rule(
    "a list has just the expressions that counted when both had accepted",
    after.interviews.all_changes(before.interviews, (_, was, now) => {
      new = now else return true
      if not new.both_accepted() { return new.topics.is_empty() }
      if was is some(earlier) and earlier.both_accepted() { return true }
      new.topics == before.topics_for(new.first.id, new.second.id)
    }),
  )
  proved require kept_right_list

  kept_fixed_list = tx.keeps_rule(
    "once both have accepted, the list never changes",
    after.interviews.all_changes(before.interviews, (_, was, now) => {
      earlier = was else return true
      not earlier.both_accepted()
        or (now is some(new) and new.both_accepted() and new.topics == earlier.topics)
    }),
  )
  proved require kept_fixed_list

  // Someone who changed their answers between two lists could work out their partner's, and a lapse
  // is an empty list. This isn't an invariant, since older data may have repeats.
  kept_one_list = tx.keeps_rule(
    "a pair gets one list at most, and none after a lapse",
    after.interviews.all_changes(before.interviews, (_, was, now) => {
      new = now else return true
      not makes_list(was, now) or not before.have_both_accepted(new.first.id, new.second.id)
    }),
  )
  proved require kept_one_list
}

inline fn progress_rules(before: State, after: State, edit tx: Tx) {
  kept_interviews = tx.keeps_rule(
    "an invitation or interview is never deleted",
    after.interviews.all_changes(before.interviews, (_, _, now) => now is not none),
  )
  proved require kept_interviews

  kept_closed = tx.keeps_rule(
    "once an interview is over or off, only its ticks change, unless it's finished after all",
    after.interviews.all_changes(before.interviews, (_, was, now) => {
      (some(earlier), some(new)) = (was, now) else return true
      earlier.stage is :invited | :agreed
        or ((new.stage == earlier.stage or is_finished_after_all(earlier, new))
          and new.plan == earlier.plan
          and new.first == earlier.first
          and new.second == earlier.second)
    }),
  )
  proved require kept_closed

  changed_at = tx.now
  kept_started = tx.keeps_rule(
    "an interview that's off is only finished once its start has passed, or if it has none",
    after.interviews.all_changes(before.interviews, (_, was, now) => {
      (some(earlier), some(new)) = (was, now) else return true
      start = earlier.plan.starts_at else return true
      not is_finished_after_all(earlier, new) or start < changed_at
    }),
  )
  proved require kept_started

  kept_plans = tx.keeps_rule(
    "only a researcher rearranges an interview",
    is_researcher(tx)
      or after.interviews.all_changes(before.interviews, (_, was, now) => was?.plan == now?.plan),
  )
  proved require kept_plans

  kept_ticks = tx.keeps_rule(
    "only a researcher ticks off an expression",
    is_researcher(tx)
      or after.interviews.all_changes(
        before.interviews,
        (_, was, now) => was?.covered == now?.covered,
      ),
  )
  proved require kept_ticks

  kept_stages = tx.keeps_rule(
    "a stage follows from the pair's replies, unless a researcher cancels or finishes",
    after.interviews.all_changes(before.interviews, (_, was, now) => {
      new = now else return true
      earlier = was else return new.stage is :invited
      is_proper_step(earlier, new, is_researcher(tx))
    }),
  )
  proved require kept_stages
}

fn is_finished_after_all(was: Interview, now: Interview) -> Bool {
  was.stage is :declined | :canceled and now.stage is :finished
}

fn is_proper_step(was: Interview, now: Interview, by_researcher: Bool) -> Bool {
  if now.stage is :declined { return has_dropout(now) or was.stage is :declined }
  if has_dropout(now) and not has_dropout(was) { return false }
  if now.both_accepted() and not was.both_accepted() {
    return if now.topics.is_empty() { now.stage is :lapsed } else { now.stage is :agreed }
  }

  if now.stage == was.stage { return true }
  by_researcher and (now.stage is :canceled or (now.stage is :finished and was.both_accepted()))
}

fn has_dropout(saved: Interview) -> Bool {
  saved.first.has_dropped_out or saved.second.has_dropped_out
}

inline fn copy_rules(before: State, after: State, edit tx: Tx) {
  tx.guard_rule(
    "a copy of an answer is never replaced",
    after.agreed_answers.all_changes(
      before.agreed_answers,
      (_, was, now) => was is none or now is none,
    ),
  )

  kept_true_copies = tx.keeps_rule(
    "the answers behind a list are true copies, made with it, which only their owner can erase",
    after.agreed_answers.all_changes(before.agreed_answers, (key, _, now) => {
      if now is none { return key.0 == tx.user_id or is_taken_out(after, tx, key.0) }
      now == after.answers.get((key.2, key.0))
        and makes_list(before.interviews.get(key.1), after.interviews.get(key.1))
    }),
  )
  proved require kept_true_copies

  kept_all_copies = tx.keeps_rule(
    "each item on a new list gets a copy of both answers",
    after.interviews.all_changes(before.interviews, (id, was, now) => {
      new = now else return true
      not makes_list(was, now) or after.has_copies_for(id, new)
    }),
  )
  proved require kept_all_copies
}

pub fn makes_list(was: Interview?, now: Interview?) -> Bool {
  now?.both_accepted() == true and was?.both_accepted() != true
}

pub fn State.has_copies_for(self, id: Text, saved: Interview) -> Bool {
  saved.topics.all(topic => {
    @agreed_answers.has((saved.first.id, id, topic.expression_id))
      and @agreed_answers.has((saved.second.id, id, topic.expression_id))
  })
}
