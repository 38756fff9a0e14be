// These tests break each rule in rules.stet on purpose. The mutations never do, so nothing else
// would notice if a rule were weakened or removed.
import ../share/plan { Plan, Stage }
import ../share/wording { Meaning }
import ./helpers/samples { booked, friday, in_room_four, round_at, worded }

// Rae is the researcher, and Ann, Bo and Cy are volunteers. Ann has accepted a talk with Bo, and
// has agreed on one with Cy. She has an earlier one with Cy at each of the closed stages. Eve is a
// volunteer who is on a break.
fn sample_state() -> State {
  var db = State {}
  db.expressions.insert("salty", Expression { wording: worded("salty") })
  for id in ["ann", "bo", "cy"] { enroll(edit db, id) }
  set_on_break(edit db, "eve", true)
  put_answer(edit db, "ann", :means(1))
  put_answer(edit db, "bo", :means(2))
  db.interviews.insert("halfway", halfway())
  db.interviews.insert("agreed", agreed())
  for saved in closed() { db.interviews.insert(saved.stage.name, saved) }
  db.agreed_answers.insert(("ann", "agreed", "salty"), Private("ann", Answer.means(1)))
  db
}

const salty = Topic { expression_id: "salty", phrase: "salty" }
const bet = Topic { expression_id: "bet", phrase: "bet" }

fn halfway() -> Interview { Interview("ann", "bo", in_room_four).accepted_by("ann", []) }

fn agreed() -> Interview {
  Interview("ann", "cy", in_room_four).accepted_by("ann", []).accepted_by("cy", [salty])
}

fn closed() -> List<Interview> {
  offered = Interview("ann", "cy", in_room_four).accepted_by("cy", [])
  [
    agreed().finished(),
    offered.canceled(),
    offered.declined_by("ann"),
    offered.accepted_by("ann", []),
  ]
}

fn put_answer(edit db: State, id: Str, answer: Answer) {
  db.answers.put(("salty", id), Private(id, answer))
}

fn enroll(edit db: State, id: Str) {
  db.volunteers.put(id, Volunteer { declared_adult_at: Moment.epoch() })
}

// Returns the rule that this edit by `user_id` would break, or "" if it's allowed.
fn broken_rule(user_id: Str, make_edit: fn(edit State)) -> Text {
  broken_from(sample_state(), user_id, make_edit)
}

fn broken_from(before: State, user_id: Str, make_edit: fn(edit State)) -> Text {
  role: Role = if user_id == "rae" { :researcher } else { :volunteer }
  var after = copy before, tx = saved_state.fake_tx(user_id, Moment.epoch(), role.rank())
  make_edit(edit after)
  rule_broken_by(before, after, edit tx)
}

fn rule_broken_by(before: State, after: State, edit tx: Tx) -> Text {
  saved_state.run_rules(before, after, edit tx)
  if tx.broken_rule is some(rule) { "{rule.text()}" } else { "" }
}

test "only a researcher sets someone else's name" {
  expect broken_rule(each("ann", "rae"), db => db.names.put("ann", "Ann")) == ""
  expect broken_rule("bo", db => db.names.put("ann", "Ann")).contains("someone else's name")
}

test "only a researcher lists or changes an expression" {
  expression = Expression { wording: worded("bet") }
  expect broken_rule("rae", db => db.expressions.put("bet", expression)) == ""
  expect broken_rule("ann", db => db.expressions.put("bet", expression))
    .contains("researcher lists")
}

test "a volunteer declares for themselves that they're an adult" {
  expect broken_rule("di", db => enroll(edit db, "di")) == ""
  expect broken_rule(each("ann", "rae"), db => enroll(edit db, "di")).contains("an adult")
  expect broken_rule("rae", db => enroll(edit db, "rae")).contains("an adult")
}

fn set_on_break(edit db: State, id: Str, is_on_break: Bool) {
  db.volunteers.put(id, Volunteer { declared_adult_at: Moment.epoch(), is_on_break })
}

test "no researcher or other volunteer ends your break or takes you out of the study" {
  rule = "only you end your break"
  expect broken_rule("eve", db => set_on_break(edit db, "eve", false)) == ""
  expect broken_rule(each("ann", "rae"), db => set_on_break(edit db, "eve", false)).contains(rule)
  expect broken_rule(each("bo", "rae"), db => set_on_break(edit db, "bo", true)) == ""
  expect broken_rule("ann", db => set_on_break(edit db, "bo", true)).contains(rule)
  expect broken_rule("eve", db => db.volunteers.remove("eve")) == ""
  expect broken_rule(each("ann", "rae"), db => db.volunteers.remove("eve")).contains(rule)
}

type Leftover = interview | answer | copied_answer

fn broken_by_leaving(leftover: Leftover?) -> Text {
  broken_rule("ann", db => {
    db.volunteers.remove("ann")
    db.interviews.put("halfway", halfway().declined_by("ann"))
    if leftover != :interview { db.interviews.put("agreed", agreed().declined_by("ann")) }
    if leftover != :answer { db.answers.remove(("salty", "ann")) }
    if leftover != :copied_answer { db.agreed_answers.remove(("ann", "agreed", "salty")) }
  })
}

test "someone who leaves has no open interview, answer or copy of one left" {
  expect broken_by_leaving(none) == ""
  expect broken_by_leaving(:interview).contains("calls off")
  expect broken_by_leaving(:answer).contains("erases all")
  expect broken_by_leaving(:copied_answer).contains("erases the copies")
}

test "only you give your answers, and only as a volunteer" {
  rule = "only you give your answers"
  expect broken_rule("cy", db => put_answer(edit db, "cy", :not_used)) == ""
  expect broken_rule(each("bo", "rae"), db => put_answer(edit db, "ann", :not_used)).contains(rule)
  expect broken_rule("bo", db => db.answers.remove(("salty", "ann"))).contains(rule)
  expect broken_rule("di", db => put_answer(edit db, "di", :not_used)).contains(rule)
  expect broken_rule("ann", db => db.answers.put(("salty", "ann"), Private("bo", Answer.not_used)))
    .contains(rule)
}

test "answers and their copies are kept until their owner leaves" {
  rule = "kept until their owner leaves"
  expect broken_rule("ann", db => db.answers.remove(("salty", "ann"))).contains(rule)
  expect broken_rule(each("ann", "cy"), db => db.agreed_answers.remove(("ann", "agreed", "salty")))
    .contains(rule)
}

test "an answer is one that its expression offers" {
  expect broken_rule("cy", db => put_answer(edit db, "cy", :means(3))) == ""
  expect broken_rule("cy", db => put_answer(edit db, "cy", :means(4))).contains("offers")
}

test "no answer is given or changed while its owner has an invitation that's awaiting replies" {
  var before = sample_state(), rule = "awaiting replies"
  (id, stage) = (each("ann", "bo"), each(Stage.all))
  before.interviews.put("halfway", Interview { ..halfway(), stage })
  if each(true, false) { before.answers.remove(("salty", id)) }
  broken = broken_from(before, id, db => put_answer(edit db, id, :means(3)))
  expect if stage is :invited { broken.contains(rule) } else { broken == "" }

  with_reply = broken_rule("bo", db => {
    put_answer(edit db, "bo", :means(3))
    db.interviews.put("halfway", halfway().declined_by("bo"))
  })

  expect with_reply.contains(rule)
}

test "an expression that has been answered can only gain meanings" {
  longer = Expression { wording: worded("salty", ["good", "bad", "odd", "new"]) }
  expect broken_rule("rae", db => db.expressions.put("salty", longer)) == ""
  swapped = Expression { wording: worded("salty", ["bad", "good", "odd"]) }
  expect broken_rule("rae", db => db.expressions.put("salty", swapped)).contains("only gain")
  expect broken_rule("rae", db => db.expressions.remove("salty")).contains("only gain")
}

test "an answer isn't reworded by a new meaning that takes its id" {
  salty_wording = worded("salty")
  meanings = [Meaning { id: 1, text: "new" }] + salty_wording.meanings
  shadowed = Expression { wording: Wording { ..salty_wording, meanings } }
  expect broken_rule("rae", db => db.expressions.put("salty", shadowed)).contains("its own id")
}

fn broken_by_saving(user_id: Str, id: Str, saved: Interview) -> Text {
  broken_rule(user_id, db => db.interviews.put(id, saved))
}

test "only a researcher invites, and only volunteers who are available" {
  expect broken_by_saving("rae", "new", Interview("bo", "cy", in_room_four)) == ""
  expect broken_by_saving("bo", "new", Interview("bo", "cy", in_room_four)).contains("invites")
  absent = each("di", "eve")
  expect broken_by_saving("rae", "new", Interview("bo", absent, in_room_four)).contains("invites")
  expect broken_by_saving("rae", "new", Interview(absent, "bo", in_room_four)).contains("invites")
}

// Replaces the halfway interview, and copies these volunteers' answers to what's on its list.
fn save_with_copies(edit db: State, saved: Interview, volunteer_ids: [Str]) {
  db.interviews.put("halfway", saved)
  for topic in saved.topics {
    for id in volunteer_ids {
      answer = db.answers.get((topic.expression_id, id)) else panic("they've answered")
      db.agreed_answers.put((id, "halfway", topic.expression_id), answer)
    }
  }
}

test "nobody accepts or declines for someone else" {
  replied = each(halfway().accepted_by("bo", [salty]), halfway().declined_by("bo"))
  expect broken_rule("bo", db => save_with_copies(edit db, replied, ["ann", "bo"])) == ""
  expect broken_by_saving(each("ann", "rae"), "halfway", replied).contains("for someone else")
  presumed = Interview("bo", "cy", in_room_four).accepted_by("bo", [])
  expect broken_by_saving("rae", "new", presumed).contains("for someone else")
}

test "a list has just the expressions that counted when both had accepted" {
  expect broken_by_saving("bo", "halfway", halfway().accepted_by("bo", [salty, bet]))
    .contains("just the")
  expect broken_by_saving("bo", "halfway", halfway().accepted_by("bo", [])).contains("just the")
}

test "once both have accepted, the list never changes" {
  longer = Interview { ..agreed(), topics: [salty, bet] }
  expect broken_by_saving(each("ann", "rae"), "agreed", longer).contains("never changes")
  expect broken_rule("rae", db => db.interviews.remove("agreed")).contains("never changes")
}

// Adds an earlier invitation of Ann and Bo, named in either order, and ended in each possible way.
// Returns whether both had accepted it.
fn add_past_of_ann_and_bo(edit db: State) -> Bool {
  (first, second) = each(("ann", "bo"), ("bo", "ann"))
  offered = Interview(first, second, in_room_four).accepted_by("bo", [])
  listed = offered.accepted_by("ann", [salty])
  (past, counts) = each(
    (offered.canceled(), false),
    (offered.declined_by("ann"), false),
    (offered.declined_by("bo"), false),
    (offered.accepted_by("ann", []), true),
    (listed.canceled(), true),
    (listed.declined_by("ann"), true),
    (listed.finished(), true),
  )
  db.interviews.insert("past", past)
  counts
}

test "a pair who have both accepted are never invited again" {
  var before = sample_state()
  before.interviews.remove("halfway")
  counts = add_past_of_ann_and_bo(edit before)
  broken = broken_from(before, "rae", db => {
    db.interviews.put("new", Interview("ann", "bo", in_room_four))
  })

  expect if counts { broken.contains("never invited again") } else { broken == "" }
}

test "a pair gets one list at most, and none after a lapse" {
  var before = sample_state()
  counts = add_past_of_ann_and_bo(edit before)
  accepted = halfway().accepted_by("bo", [salty])
  broken = broken_from(before, "bo", db => save_with_copies(edit db, accepted, ["ann", "bo"]))
  expect if counts { broken.contains("one list at most") } else { broken == "" }
}

test "only a researcher ticks off an expression" {
  expect broken_by_saving("rae", "agreed", agreed().with_tick("salty", true)) == ""
  expect broken_by_saving("ann", "agreed", agreed().with_tick("salty", true)).contains("ticks off")
}

test "an invitation or interview is never deleted" {
  id = each("halfway", "canceled", "declined")
  expect broken_rule(each("ann", "rae"), db => db.interviews.remove(id)).contains("never deleted")
}

const in_the_cafe = Plan { starts_at: none, place: "The cafe" }

// The one change of stage that's allowed, finishing it after all, has tests of its own.
test "an interview that's over or off isn't reopened, rearranged or replied to, but can be ticked" {
  (user_id, saved) = (each("ann", "rae"), closed()[each(0..4)])
  reopened = Interview { ..saved, stage: if saved.both_accepted() { :agreed } else { :invited } }
  moved = Interview { ..saved, plan: in_the_cafe }
  expect broken_by_saving(user_id, saved.stage.name, each(reopened, moved)).contains("over or off")

  first = Guest { ..saved.first, has_dropped_out: not saved.first.has_dropped_out }
  expect broken_by_saving("ann", saved.stage.name, Interview { ..saved, first })
    .contains("over or off")
  expect broken_by_saving("rae", "finished", agreed().finished().with_tick("salty", true)) == ""
}

// Saves `saved` under this id first.
fn broken_by_finishing(db: State, user_id: Str, id: Str, saved: Interview) -> Text {
  var before = copy db
  before.interviews.put(id, saved)
  broken_from(before, user_id, it => it.interviews.put(id, Interview { ..saved, stage: :finished }))
}

fn called_off(saved: Interview) -> Interview { each(saved.canceled(), saved.declined_by("ann")) }

test "only a researcher finishes an interview that's off, and only one that both accepted" {
  (db, rule) = (sample_state(), "a stage follows")
  expect broken_by_finishing(db, "rae", "agreed", called_off(agreed())) == ""
  expect broken_by_finishing(db, "ann", "agreed", called_off(agreed())).contains(rule)
  expect broken_by_finishing(db, "rae", "halfway", called_off(halfway())).contains(rule)
  expect broken_by_finishing(db, "rae", "lapsed", closed()[3]).contains("over or off")
}

test "an interview that's off is only finished once its start has passed" {
  starts_at = Moment.epoch() + each(-1s, 0s, 1s)
  off = called_off(Interview { ..agreed(), plan: Plan { ..in_room_four, starts_at } })
  broken = broken_by_finishing(sample_state(), "rae", "agreed", off)
  expect if starts_at < Moment.epoch() { broken == "" } else { broken.contains("start has passed") }
}

test "only a researcher rearranges an interview" {
  moved = Interview { ..agreed(), plan: in_the_cafe }
  expect broken_by_saving("rae", "agreed", moved) == ""
  expect broken_by_saving(each("ann", "bo"), "agreed", moved).contains("rearranges")
}

// Ann and Bo's interview is from 10:00 to 11:00.
fn broken_beside_ten(id: Str, saved: Interview) -> Text {
  var before = sample_state()
  enroll(edit before, "di")
  before.interviews.put("halfway", Interview { ..halfway(), plan: booked("10:00") })
  before.interviews.put("agreed", Interview { ..agreed(), plan: booked("09:00") })
  broken_from(before, "rae", db => db.interviews.put(id, saved))
}

test "no invitation, and no new time or length, double-books a volunteer" {
  (first, second) = each(("bo", "di"), ("di", "bo"))
  expect broken_beside_ten("new", Interview(first, second, booked("11:00"))) == ""
  expect broken_beside_ten("new", Interview(first, second, booked("10:59")))
    .contains("double-books")

  expect broken_beside_ten("agreed", Interview { ..agreed(), plan: booked("09:01", 59) }) == ""
  plan = each(booked("09:01"), booked("09:00", 61))
  expect broken_beside_ten("agreed", Interview { ..agreed(), plan }).contains("double-books")
}

test "only a researcher cancels or finishes, and an invitation that's still waiting isn't finished" {
  ended = each(agreed().canceled(), agreed().finished())
  expect broken_by_saving("rae", "agreed", ended) == ""
  expect broken_by_saving(each("ann", "bo"), "agreed", ended).contains("a stage follows")
  expect broken_by_saving("rae", "halfway", Interview { ..halfway(), stage: :finished })
    .contains("a stage follows")
}

test "an interview is only agreed, declined or lapsed if the pair's replies make it so" {
  (rule, stage) = ("a stage follows", each(Stage.agreed, :declined, :lapsed))
  expect broken_by_saving(each("ann", "rae"), "halfway", Interview { ..halfway(), stage })
    .contains(rule)
  expect broken_by_saving("rae", "new", Interview { ..Interview("bo", "cy", in_room_four), stage })
    .contains(rule)

  still_on = Interview { ..agreed().declined_by("ann"), stage: :agreed }
  expect broken_by_saving("ann", "agreed", still_on).contains(rule)
  lapsed_with_list = Interview { ..halfway().accepted_by("bo", [salty]), stage: :lapsed }
  expect broken_by_saving("bo", "halfway", lapsed_with_list).contains(rule)
}

test "the answers behind a list are true copies, which a researcher can't erase" {
  expect broken_rule("rae", db => db.agreed_answers.remove(("ann", "agreed", "salty")))
    .contains("kept until their owner leaves")
  var with_stray = sample_state()
  stray = ("di", "agreed", "salty")
  with_stray.agreed_answers.insert(stray, Private("di", Answer.means(1)))
  expect broken_from(with_stray, "rae", db => db.agreed_answers.remove(stray))
    .contains("true copies")
  forged = Private("bo", Answer.means(3))
  expect broken_rule("bo", db => db.agreed_answers.put(("bo", "halfway", "salty"), forged))
    .contains("true copies")
}

test "a copy is made with its list, of the answer that's saved, and is never replaced" {
  accepted = halfway().accepted_by("bo", [salty])
  with_forgery = broken_rule("bo", db => {
    save_with_copies(edit db, accepted, ["ann"])
    db.agreed_answers.put(("bo", "halfway", "salty"), Private("bo", Answer.means(3)))
  })

  expect with_forgery.contains("true copies")

  true_copy = Private("bo", Answer.means(2))
  expect broken_rule("bo", db => db.agreed_answers.put(("bo", "halfway", "salty"), true_copy))
    .contains("made with it")

  var settled = sample_state()
  settled.interviews.remove("halfway")
  with_update = broken_from(settled, "ann", db => {
    put_answer(edit db, "ann", :means(3))
    db.agreed_answers.put(("ann", "agreed", "salty"), Private("ann", Answer.means(3)))
  })

  expect with_update.contains("never replaced")
}

test "each item on a new list gets a copy of both answers" {
  (accepted, copied) = (halfway().accepted_by("bo", [salty]), each("ann", "bo"))
  expect broken_rule("bo", db => save_with_copies(edit db, accepted, [copied]))
    .contains("both answers")
}

test "only researchers write notes, and only for themselves" {
  note: Notes = "Lively."
  expect broken_rule("rae", db => db.notes.put("agreed", Private(researchers, note))) == ""
  expect broken_rule("ann", db => db.notes.put("agreed", Private(researchers, note)))
    .contains("notes")
  expect broken_rule("rae", db => db.notes.put("agreed", Private("ann", note))).contains("notes")
}

// ## Rounds

fn two_slots() -> Round { round_at(["10:45", "10:00"]) }

fn put_round(edit db: State, id: Str, round: Round) {
  db.rounds.put(id, SavedRound { round, sent_at: Moment.epoch() })
}

fn with_a_round() -> State {
  var db = sample_state()
  for id in ["di", "ed", "fay"] { enroll(edit db, id) }
  put_round(edit db, "round", two_slots())
  db
}

fn put_in_slot(edit db: State, id: Str, clock: Str, saved: Interview) {
  db.interviews.put(id, saved)
  db.slots.put(id, Slot { round_id: "round", start: friday(clock) })
}

fn invite_to_slot(edit db: State, first: Str, second: Str, clock: Str) {
  put_in_slot(edit db, "{first} {second}", clock, Interview(first, second, booked(clock, 45)))
}

test "only a researcher saves a round, whose slots are apart, haven't passed and never change" {
  rule = "only a researcher saves a round"
  expect broken_rule("rae", db => put_round(edit db, "new", two_slots())) == ""
  expect broken_rule("ann", db => put_round(edit db, "new", two_slots())).contains(rule)
  unsound =
    each(round_at(["10:44", "10:00"]), Round { ..two_slots(), slots: [Moment.epoch() - 1s] })
  expect broken_rule("rae", db => put_round(edit db, "new", unsound)).contains(rule)
  expect broken_from(with_a_round(), "rae", db => put_round(edit db, "round", round_at(["10:00"])))
    .contains(rule)
  expect broken_from(with_a_round(), "rae", db => db.rounds.remove("round")).contains(rule)
}

test "an interview gets a round's slot as it's made, and keeps it" {
  var before = with_a_round(), rule = "as it's made, and keeps it"
  expect broken_from(before, "rae", db => invite_to_slot(edit db, "bo", "di", "10:00")) == ""
  expect broken_from(before, "rae", db => invite_to_slot(edit db, "bo", "di", "10:15"))
    .contains(rule)
  expect broken_rule("rae", db => invite_to_slot(edit db, "bo", "cy", "10:00")).contains(rule)
  elsewhen = Interview("bo", "di", booked("10:45", 45))
  expect broken_from(before, "rae", db => put_in_slot(edit db, "new", "10:00", elsewhen))
    .contains(rule)
  moved = Interview { ..halfway(), plan: booked("10:00", 45) }
  expect broken_from(before, "rae", db => put_in_slot(edit db, "halfway", "10:00", moved))
    .contains(rule)

  invite_to_slot(edit before, "bo", "di", "10:00")
  expect broken_from(before, "rae", db => db.interviews.put("bo di", elsewhen)) == ""
  expect broken_from(before, "rae", db => put_in_slot(edit db, "bo di", "10:45", elsewhen))
    .contains(rule)
  expect broken_from(before, "rae", db => db.slots.remove("bo di")).contains(rule)
}

test "a round has at most one open or finished interview for each slot and each volunteer" {
  var before = with_a_round(), stage = each(Stage.all)
  put_in_slot(edit before, "earlier", "10:00", Interview {
    ..Interview("bo", "di", in_room_four),
    stage,
  })

  expect broken_from(before, "rae", db => invite_to_slot(edit db, "ed", "fay", "10:45")) == ""

  (first, second, clock) =
    each(("ed", "fay", "10:00"), ("bo", "ed", "10:45"), ("ed", "di", "10:45"))
  broken = broken_from(before, "rae", db => invite_to_slot(edit db, first, second, clock))
  expect if stage is :declined | :canceled | :lapsed {
    broken == ""
  } else {
    broken.contains("at most one")
  }

  expect broken_from(with_a_round(), "rae", db => {
    invite_to_slot(edit db, "bo", "di", "10:00")
    invite_to_slot(edit db, first, second, clock)
  }).contains("at most one")
}

test "finishing one that's off gives no slot or volunteer a second interview in its round" {
  var before = with_a_round(), stage = each(Stage.all)
  before.slots.put("agreed", Slot { round_id: "round", start: friday("10:00") })
  (first, second, clock, is_rival) = each(
    ("ed", "fay", "10:00", true),
    ("ann", "ed", "10:45", true),
    ("ed", "cy", "10:45", true),
    ("ed", "fay", "10:45", false),
  )
  put_in_slot(edit before, "other", clock, Interview {
    ..Interview(first, second, in_room_four),
    stage,
  })

  broken = broken_by_finishing(before, "rae", "agreed", called_off(agreed()))
  expect if is_rival and stage is :invited | :agreed | :finished {
    broken.contains("at most one")
  } else {
    broken == ""
  }
}

test "nobody is put in a slot that one of its round's open interviews overlaps" {
  var before = with_a_round(), stage = each(Stage.all), round_id = each("round", "another")
  (plan, overlaps) = each(
    (booked("10:00", 45), false),
    (booked("10:01", 45, "Room 5"), true),
    (booked("11:00", 5), true),
    (booked("09:00", 480), true),
    (booked("11:29", 45), true),
    (booked("11:30", 45), false),
    (in_room_four, false),
  )
  before.interviews.put("moved", Interview { ..Interview("bo", "di", plan), stage })
  before.slots.put("moved", Slot { round_id, start: friday("10:00") })
  broken = broken_from(before, "rae", db => invite_to_slot(edit db, "ed", "fay", "10:45"))
  expect if overlaps and round_id == "round" and stage is :invited | :agreed {
    broken.contains("open interviews overlaps")
  } else {
    broken == ""
  }
}

// ## Roles

// Adds an account, and returns its id.
fn add_with_role(edit tx: Tx, role: Role) -> Text {
  id = members.add_account(edit tx, "di@example.com", members.no_password(), database).id
  members.set_role(edit tx, id, role.rank(), members.allowed_by_app(), database)
  id
}

// `add_past` saves what the account had done before it was given the role.
fn broken_by_giving(giver: Role, role: Role, add_past: fn(edit State, Str)) -> Text {
  var db = sample_state(), tx = saved_state.fake_tx("rae", Moment.epoch(), giver.rank())
  add_past(edit db, add_with_role(edit tx, role))
  rule_broken_by(db, db, edit tx)
}

test "only an admin makes someone a researcher" {
  role = each(Role.researcher, :admin)
  expect broken_by_giving(:admin, role, (_, _) => {}) == ""
  expect broken_by_giving(:researcher, role, (_, _) => {}).contains("only an admin")
}

test "someone who is a volunteer, or has been invited to talk, isn't made a researcher" {
  (rule, role) = ("isn't made a researcher", each(Role.researcher, :admin))
  expect broken_by_giving(:admin, :volunteer, enroll) == ""
  expect broken_by_giving(:admin, role, enroll).contains(rule)

  was_first = each(true, false)
  once_invited = broken_by_giving(:admin, role, (db, id) => {
    (first, second) = if was_first { (id, "bo") } else { ("bo", id) }
    db.interviews.insert("old", Interview(first, second, in_room_four).canceled())
  })

  expect once_invited.contains(rule)
}

test "someone who was made a researcher after their request began doesn't enroll" {
  (before, role) = (sample_state(), each(Role.volunteer, :researcher))
  var after = copy before, tx = saved_state.fake_tx("", Moment.epoch())
  id = add_with_role(edit tx, role)
  saved_state.act_as(edit tx, id)
  enroll(edit after, id)
  broken = rule_broken_by(before, after, edit tx)
  expect if role is :volunteer { broken == "" } else { broken.contains("saved role") }
}

// ## Taking a volunteer out

// Di is a volunteer with an answer and a copy of it. `make_edit` is given her id.
fn broken_by_editing_di(role: Role, is_disabled: Bool, make_edit: fn(edit State, Str)) -> Text {
  var before = sample_state(), tx = saved_state.fake_tx("rae", Moment.epoch(), role.rank())
  id = add_with_role(edit tx, :volunteer)
  if is_disabled {
    members.disable(edit tx, id, members.allowed_by_app(), database)
  }

  enroll(edit before, id)
  put_answer(edit before, id, :means(1))
  before.agreed_answers.insert((id, "past", "salty"), Private(id, Answer.means(1)))
  var after = copy before
  make_edit(edit after, id)
  rule_broken_by(before, after, edit tx)
}

fn take_out(edit db: State, id: Str) {
  db.volunteers.remove(id)
  db.answers.remove(("salty", id))
  db.agreed_answers.remove((id, "past", "salty"))
}

test "only an admin takes someone else out, and only if they're disabled" {
  (role, is_disabled) = (each(Role.all), each(true, false))
  broken = broken_by_editing_di(role, is_disabled, take_out)
  expect if role is :admin and is_disabled {
    broken == ""
  } else {
    broken.contains("take yourself out")
  }
}

test "an admin can't change a disabled volunteer's answers, or erase just some" {
  expect broken_by_editing_di(:admin, true, (db, id) => put_answer(edit db, id, :means(2)))
    .contains("only you give")
  expect broken_by_editing_di(:admin, true, (db, id) => db.answers.remove(("salty", id)))
    .contains("only you give")
  expect broken_by_editing_di(
    :admin,
    true,
    (db, id) => db.agreed_answers.remove((id, "past", "salty")),
  ).contains("kept until")
  expect broken_by_editing_di(:admin, true, (db, id) => db.volunteers.remove(id)).contains("erases")
}

test "taking someone out erases nobody else's answer or copy" {
  is_copy = each(true, false)
  broken = broken_by_editing_di(:admin, true, (db, id) => {
    take_out(edit db, id)
    if is_copy {
      db.agreed_answers.remove(("ann", "agreed", "salty"))
    } else {
      db.answers.remove(("salty", "ann"))
    }
  })

  expect broken.contains(if is_copy { "kept until" } else { "only you give" })
}
