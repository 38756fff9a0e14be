import calls { Edit, ExportCall, Seen }
import server/access_test { Customer }
import server/request_search
import server/scenarios { TestClient, anonymous }
import server/two_worlds
import ./answers
import ./checklist { ItemKey }
import ./comparison
import ./delays
import ./expressions { Entry }
import ./helpers/accounts { enrolled, id_of, invited, joined, signed_in }
import ./helpers/morning { Morning, delaying }
import ./helpers/samples { anyone, friday, in_room_four, round_at, the_round, worded }
import ./helpers/study { Study }
import ./helpers/volunteers { accept_newest, answering, choose, newest_invitation, question_about }
import ./interviews
import ./main { play }
import ./people
import ./planning { Target }
import ./roles { Role }
import ./rounds
import ./sending { Booking }
import ./volunteering

// This finds each export by itself, and fails if a user can see or change what's another's, or use
// what's only for researchers.
test "each route keeps users apart" with scenarios {
  set_time_limit(5m)
  access_test.run(play_with_a_round, set_up_users, [
    :shared("/_calls/account/join"),
    :shared("/_calls/reset/*"),
  ])
}

test "no request breaks a rule" (seed: request_search.Seed) with scenarios {
  set_time_limit(5m)
  request_search.run(play_with_a_round, seed, set_up_users)
}

// ## Secrets
// Each of these plays a scene twice, changing only a secret, and fails if any route then sends an
// outsider something different.
test "only researchers can tell what a member's email address is, even a namesake's"
    with scenarios {
  set_time_limit(5m)
  two_worlds.run(play, worlds => {
    (admin, (bo, bo_id)) = (signed_in("admin"), invited("bo"))
    _ = worlds.secretly_either(
      owner: admin,
      outsiders: [bo, anonymous()],
      () => admin.post_call(Server.people.invite("Bo", "ann@example.com", :volunteer)),
      () => admin.post_call(Server.people.invite("Bo", "amy@example.com", :volunteer)),
    )
    ask_about_pairs([bo, anonymous()], bo_id, id_of(admin, "admin"))
    wording = worded("salty")
    id = admin.send(Server.expressions.add(wording))
    bo.send(Server.volunteering.enroll(true))
    for outsider in [bo, anonymous()] {
      _ = outsider.post_call(Server.answers.give(id, Seen.of(wording), :means(1)))
      _ = outsider.post_call(Server.expressions.reword(id, Edit.of(wording, worded("sweet"))))
      _ = outsider.post_call(Server.expressions.delete(Seen.of(Entry {
        id,
        wording,
        is_retired: false,
      })))

      _ = outsider.post_call(Server.people.take_out(bo_id))
      _ = outsider.post_call(Server.interviews.invite(bo_id, id_of(admin, "admin"), in_room_four))
    }
  })
}

// These have too many inputs for two_worlds to try them all.
fn ask_about_pairs(outsiders: [TestClient], first_id: Text, second_id: Text) {
  for outsider in outsiders {
    _ = outsider.post_call(Server.planning.propose(the_round(), anyone))
    _ = outsider.post_call(Server.comparison.of_pair(first_id, second_id))
  }
}

// two_worlds can't make up a mailed code, so this gives it a real one to try.
fn use_a_mailed_link() { _ = invited("eve") }

test "no volunteer can tell which other meaning Cy chose, even with the list" with scenarios {
  set_time_limit(5m)
  two_worlds.run(play, worlds => {
    study = Study()
    _ = worlds.secretly_either(
      owner: study.cy,
      outsiders: [study.ann, study.bo, anonymous()],
      () => study.cy.post_call(answering(study.cy, "salty", :means(2))),
      () => study.cy.post_call(answering(study.cy, "salty", :means(3))),
    )
    ask_about_pairs([study.ann, study.bo, anonymous()], study.id("Ann"), study.id("Cy"))
    _ = study.agree("Ann", "Cy")
    for meaning in 1..=3 {
      choose(study.ann, "salty", :means(meaning))
      accept_newest(study.ann)
    }

    use_a_mailed_link()
  })
}

test "until both accept, Ann can't change her answer, and trying tells her nothing of Cy's"
    with scenarios {
  set_time_limit(5m)
  two_worlds.run(play, worlds => {
    study = Study()
    _ = worlds.secretly(
      owner: study.cy,
      outsiders: [study.ann],
      () => study.cy.post_call(answering(study.cy, "salty", :not_used)),
    )
    _ = study.invite("Ann", "Cy")
    ask_about_pairs([study.ann], study.id("Ann"), study.id("Cy"))
    for meaning in 1..=3 {
      expect study.ann.post_call(answering(study.ann, "salty", :means(meaning))).contains("held")
      accept_newest(study.ann)
    }

    use_a_mailed_link()
  })
}

test "Fay, who uses one expression, can't tell which other meaning Ed chose" with scenarios {
  set_time_limit(5m)
  two_worlds.run(play, worlds => {
    study = Study.of_six()
    _ = worlds.secretly_either(
      owner: study.ed,
      outsiders: [study.fay],
      () => study.ed.post_call(answering(study.ed, "salty", :means(2))),
      () => study.ed.post_call(answering(study.ed, "salty", :means(3))),
    )
    _ = study.invite("Ed", "Fay")
    ask_about_pairs([study.fay], study.id("Ed"), study.id("Fay"))
    accept_newest(study.ed)
    _ = study.fay.post_call(answering(study.fay, "salty", :means(2)))
    accept_newest(study.fay)
    choose(study.fay, "salty", :means(2))
    use_a_mailed_link()
  })
}

test "a pair can't tell that a researcher has written notes about them" with scenarios {
  set_time_limit(5m)
  two_worlds.run(play, worlds => {
    study = Study()
    saving = Server.checklist.save_notes(study.agree("Ann", "Cy"), Edit.of("", "Lively."))
    _ = worlds.secretly(
      owner: study.admin,
      outsiders: [study.ann, study.cy],
      () => study.admin.post_call(saving),
    )
    ask_about_pairs([study.ann, study.cy], study.id("Ann"), study.id("Cy"))
    deleting =
      Server.expressions.delete(Seen.of(study.admin.send(Server.expressions.list())[0].entry))
    for outsider in [study.ann, study.cy] {
      _ = outsider.post_call(deleting)
      _ = outsider.post_call(Server.people.take_out(study.id("Cy")))
    }

    use_a_mailed_link()
  })
}

test "a volunteer can tell nothing of their round but their own invitation" with scenarios {
  set_time_limit(5m)
  two_worlds.run(play, worlds => {
    study = Study()
    ours = study.booking("10:00", "Ann", "Bo")
    theirs = study.booking("10:45", "Cy", "Di")
    smaller = Target.new(round_at(["10:00", "14:00"]))
    _ = worlds.secretly_either(
      owner: study.admin,
      outsiders: [study.ann],
      () => study.admin.post_call(Server.sending.send(the_round(), anyone, [ours, theirs])),
      () => study.admin.post_call(Server.sending.send(smaller, anyone, [ours])),
    )
    ask_about_pairs([study.ann], study.id("Ann"), study.id("Cy"))
    entry = study.admin.send(Server.expressions.list())[0].entry
    item_key = ItemKey { interview_id: newest_invitation(study.ann).id, expression_id: entry.id }
    _ = study.ann.post_call(Server.checklist.set_covered(item_key, true))
    _ = study.ann.post_call(Server.expressions.delete(Seen.of(entry)))
    _ = study.ann.post_call(Server.people.take_out(study.id("Cy")))
    _ = study.ann.post_call(Server.delays.push_back(item_key.interview_id, 15, Seen.of([])))
    accept_newest(study.ann)
    use_a_mailed_link()
  })
}

test "a volunteer who is moved can't tell who ran late, or who else has moved" with scenarios {
  set_time_limit(5m)
  two_worlds.run(play, worlds => {
    morning = Morning()
    study = copy morning.study
    (theirs, own) =
      (morning.confirmation(morning.ann_bo, 15), morning.confirmation(morning.cy_di, 15))
    _ = worlds.secretly_either(
      owner: study.admin,
      outsiders: [study.cy],
      () => study.admin.post_call(theirs),
      () => study.admin.post_call(own),
    )
    ask_about_pairs([study.cy], study.id("Ann"), study.id("Cy"))
    _ = study.cy.post_call(Server.delays.list_moves(morning.cy_di, 15))
    _ = study.cy.post_call(own)
    entry = study.admin.send(Server.expressions.list())[0].entry
    _ = study.cy.post_call(Server.expressions.delete(Seen.of(entry)))
    _ = study.cy.post_call(Server.people.take_out(study.id("Ann")))
    use_a_mailed_link()
  })
}

// ## The set-up for the test of each route, and for the search for bad requests

// Every volunteer is asked about the same expressions, so this one is neither user's. The round is
// sent here, since the test can only have everyone try a sending that comes last in the set-up.
fn play_with_a_round(scene: fn()) {
  play(() => {
    admin = signed_in("admin")
    _ = admin.send(Server.expressions.add(worded("salty")))
    choose(enrolled("slow"), "salty", :means(1))
    choose(enrolled("tardy"), "salty", :means(2))
    booking = Booking {
      start: friday("10:00"),
      first_id: id_of(admin, "slow"),
      second_id: id_of(admin, "tardy"),
    }

    _ = admin.send(Server.sending.send(the_round(), anyone, [booking]))
    scene()
  })
}

// List what a lower role may use after `except`, so that a route that's added later is refused too.
const only_for_admins = """
  /_calls/people/* except /_calls/people/list /_calls/people/invite /_calls/people/withdraw
  /_calls/people/set_disabled /_calls/people/namesakes
  """

// This is called for each of two users, on one server. If the test can't make an export work, it
// prints a line to add here, and a release waits for that.
fn set_up_users(name: Str) -> Customer {
  (user, signed_out, admin) = (enrolled(name), joined("old-{name}"), signed_in("admin"))
  expect signed_out.post("/_calls/sign_out", "").status() == 204
  ((clerk, _), (leaver, leaver_id)) =
    (invited("clerk-{name}", :researcher), invited("left-{name}", :researcher))
  (former, partner) = (enrolled("former-{name}"), enrolled("partner-{name}"))
  reword_and_delete(admin, name)
  manage_invitees(admin, name)
  _ = disabled_volunteer(admin, "barred-{name}")  // for the search to take out
  minor_id = disabled_volunteer(admin, "minor-{name}")
  pair_up(admin, user, former, partner, name)
  admin.send(Server.people.take_out(minor_id))
  Customer {
    people: [user, former, partner],
    staff: [copy admin, copy clerk],  // They may see every user's data.
    staff_only: [
      "/_calls/people/*", "/_calls/expressions/*", "/_calls/pairs/*", "/_calls/comparison/*",
      "/_calls/interviews/*", "/_calls/checklist/*", "/_calls/planning/*", "/_calls/rounds/*",
      "/_calls/sending/*", "/_calls/delays/*", "/downloads/*",
    ],
    refused: [(signed_out, "/_calls/account/me"), (clerk, only_for_admins)],
    leavers: [(leaver, admin.new_call(Server.people.set_disabled(leaver_id, true)))],
  }
}

// Gives a volunteer a former partner, who has talked with them, and a new one, who has accepted.
fn pair_up(
  admin: TestClient,
  volunteer: TestClient,
  former: TestClient,
  partner: TestClient,
  name: Str,
) {
  // The test's own requests may have retired the expression before this user comes.
  if not partner.send(Server.answers.questions()).any(it => it.wording.phrase == "salty") {
    _ = admin.send(Server.expressions.add(worded("salty")))
  }

  choose(volunteer, "salty", :not_used)
  choose(volunteer, "salty", :means(1))
  choose(former, "salty", :means(2))
  choose(partner, "salty", :means(3))
  (id, former_id, partner_id) =
    (id_of(admin, name), id_of(admin, "former-{name}"), id_of(admin, "partner-{name}"))
  interview_id = admin.send(Server.interviews.invite(id, former_id, in_room_four))
  accept_newest(former)
  accept_newest(volunteer)
  _ = admin.send(Server.interviews.invite(id, partner_id, in_room_four))
  accept_newest(partner)
  item_key = ItemKey { interview_id, expression_id: question_about(partner, "salty").id }
  admin.send(Server.checklist.set_covered(item_key, true))

  choose(enrolled("new-{name}"), "salty", :means(2))
  booking = Booking {
    start: friday("10:00"),
    first_id: partner_id,
    second_id: id_of(admin, "new-{name}"),
  }

  _ = admin.send(Server.planning.propose(the_round(), anyone))
  pushing_back = delay_of_first_round(admin)

  // These only work once, so they come last, where the test has everyone else try them first.
  admin.send(Server.interviews.finish(interview_id))
  _ = admin.send(Server.interviews.invite(former_id, partner_id, in_room_four))
  _ = admin.send(Server.sending.send(the_round(), anyone, [booking]))
  admin.send(pushing_back)
}

// Lists the moves, and returns the call that would confirm them.
fn delay_of_first_round(admin: TestClient) -> ExportCall<()> {
  round_id = copy admin.send(Server.rounds.list()).reversed()[0].id
  _ = admin.send(Server.planning.propose(:saved(round_id), anyone))
  id = copy admin.send(Server.rounds.one(round_id)).slots[0].interviews[0].id
  delaying(admin, id, 15)
}

// Returns their id.
fn disabled_volunteer(admin: TestClient, name: Str) -> Text {
  _ = enrolled(name)
  id = id_of(admin, name)
  admin.send(Server.people.set_disabled(id, true))
  id
}

fn reword_and_delete(admin: TestClient, name: Str) {
  (mistaken, mended) = (worded("tpyo-{name}"), worded("typo-{name}"))
  id = admin.send(Server.expressions.add(mistaken))
  _ = admin.send(Server.expressions.reword(id, Edit.of(mistaken, mended)))
  admin.send(Server.expressions.delete(Seen.of(admin.send(Server.expressions.one(id)).entry)))
}

// Invites two people. One is withdrawn, and the other is given each role in turn.
fn manage_invitees(admin: TestClient, name: Str) {
  for invitee in ["withdrawn-{name}", "spare-{name}"] {
    admin.send(Server.people.invite(invitee, "{invitee}@example.com", :volunteer))
  }

  admin.send(Server.people.withdraw(id_of(admin, "withdrawn-{name}")))
  id = id_of(admin, "spare-{name}")
  for role in [Role.researcher, :admin, :volunteer] { admin.send(Server.people.set_role(id, role)) }
}
