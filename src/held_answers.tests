// A volunteer's answers are held while they have an invitation that's awaiting replies.
import calls { Seen }
import tasks
import test_tabs { css }
import server/scenarios { TestClient, becomes_true, wait }
import ../share/wording { why_answers_are_held }
import ./answers
import ./expressions
import ./helpers/samples { in_room_four, worded }
import ./helpers/study { Study }
import ./helpers/volunteers {
  accept_newest, answering, choose, decline_newest, list_of, newest_invitation, question_about,
}
import ./interviews
import ./invitations
import ./main { play }
import ./people
import ./volunteering

with scenarios

test "Fay gets the same list whichever other meaning Ed chose, since she can't try one of them" {
  play(() => {
    study = Study.of_six()
    choose(study.ed, "salty", :means(each(2, 3)))
    _ = study.invite("Ed", "Fay")
    accept_newest(study.ed)
    expect choose(study.fay, "salty", :means(2)) fails e and e.message == why_answers_are_held
    accept_newest(study.fay)
    expect list_of(study.fay) == ["salty"]
  })
}

fn expect_held(volunteer: TestClient, phrase: Str) {
  before = volunteer.send(Server.answers.questions())
  expect choose(volunteer, phrase, :means(3)) fails e and e.message == why_answers_are_held
  expect volunteer.send(Server.answers.questions()) == before
}

test "a pair's answers are held until both have accepted, and nobody else's are" {
  play(() => {
    study = Study.of_six()
    _ = study.invite("Ed", "Fay")
    accept_newest(study.ed)
    _ = study.admin.send(Server.expressions.add(worded("mid")))
    for phrase in ["salty", "bet", "mid"] {
      expect_held(study.fay, phrase)
      expect_held(study.ed, phrase)
      choose(study.ann, phrase, :means(3))
    }

    accept_newest(study.fay)
    for guest in [study.ed, study.fay] { choose(guest, "salty", :means(3)) }
    expect list_of(study.ed) == ["salty"] and list_of(study.fay) == ["salty"]
  })
}

test "answers are held until the last invitation is settled, however that happens" {
  play(() => {
    study = Study.of_six()
    with_bo = study.invite("Bo", "Fay")
    _ = study.invite("Ed", "Fay")
    decline_newest(study.fay)
    choose(study.ed, "salty", :means(3))
    expect_held(study.fay, "bet")
    match each("canceled", "lapsed", "left", "disabled") {
      "canceled" => study.cancel(with_bo, :invited)
      "lapsed" => {
        study.fay.send(Server.invitations.accept(with_bo, Seen.of(in_room_four)))
        study.while_retired(["salty"], () => accept_newest(study.bo))
        expect newest_invitation(study.bo).stage is :lapsed
      }
      "left" => study.bo.send(Server.volunteering.leave())
      else => study.admin.send(Server.people.set_disabled(study.id("Bo"), true))
    }

    choose(study.fay, "bet", :means(3))
  })
}

test "someone whose answers are held can take a break, which doesn't free them, or leave" {
  play(() => {
    study = Study.of_six()
    _ = study.invite("Ed", "Fay")
    study.fay.send(Server.volunteering.set_on_break(true))
    expect_held(study.fay, "salty")
    study.fay.send(Server.volunteering.leave())
    study.fay.send(Server.volunteering.enroll(true))
    expect question_about(study.fay, "salty").answer is none
    choose(study.fay, "salty", :means(2))
    expect accept_newest(study.fay) fails e and e.message.contains("dropped out")
  })
}

test "the page shows held answers and says why, and one that's out of date is refused"
    with test_tabs {
  play(() => {
    study = Study.of_six()
    tab = study.fay.open_tab("/my-words")
    expect not tab.screen().contains("held")
    tab.set_network(:late_request(2s))
    tab.click("crude")
    _ = study.invite("Ed", "Fay")
    wait(10s)
    tab.set_network(:ok)
    expect tab.has_text(css("#notices"), why_answers_are_held)
    for _ in 0..2 {
      expect tab.is_checked("bitter") and tab.is_checked("I don't use “bet”")
      expect tab.is_disabled("crude") and tab.is_disabled("I don't use “salty”")
      expect tab.has_text(css("main > .alert"), why_answers_are_held)
      tab.reload()
    }

    decline_newest(study.ed)
    expect becomes_true(15s, () => not tab.screen().contains("held"))
    tab.click("crude")
    expect question_about(study.fay, "salty").answer == :means(2)
  })
}

test "of an invitation and an answer that would leave it nothing to discuss, just one is made" {
  play(() => {
    study = Study.of_six()
    requests = [
      study.admin.new_call(Server.interviews.invite(study.id("Ed"), study.id("Fay"), in_room_four)),
      study.fay.new_call(answering(study.fay, "salty", :means(2))),
    ]
    replies = simulate(only: [], () => tasks.map_index(2, i => requests[i].send()))
    is_invited = not study.fay.send(Server.invitations.mine()).is_empty()
    expect replies.map(reply => reply.status()) == if is_invited { [200, 400] } else { [400, 200] }
    expect question_about(study.fay, "salty").answer == :means(if is_invited { 1 } else { 2 })
  })
}
