import tasks
import server/scenarios { wait }
import ./helpers/accounts { invited }
import ./helpers/inboxes { mail_from, told, you_are_invited }
import ./helpers/samples { anyone, booked, friday, round_at, the_round }
import ./helpers/study { Study }
import ./helpers/volunteers { accept_newest, choose, decline_newest, list_of }
import ./interviews
import ./main { play }
import ./rounds
import ./volunteering

with scenarios

fn expect_the_three_pairs(study: Study) {
  listed = study.interviews()
  expect listed.map(it => "{it.first.name} & {it.second.name}")
    == ["Ann & Bo", "Cy & Di", "Ed & Fay"]
  expect listed.map(it => it.plan) == ["10:00", "10:45", "11:30"].map(clock => booked(clock, 45))
  expect study.admin.send(Server.rounds.list()).map(it => (it.slots, it.filled)) == [(3, 3)]
}

test "sending makes one round of ordinary invitations, and sending it again adds nothing" {
  play(() => {
    study = Study.of_six()
    (call, from_another_tab) =
      (study.prepared(Settings {}), study.prepared(each(Settings {}, anyone)))
    expect mail_from(() => { _ = study.admin.send(call) })
      == told(["Ann", "Bo", "Cy", "Di", "Ed", "Fay"], you_are_invited)
    expect study.refused(from_another_tab)[0]
      == "Nothing was sent, because of Ann & Bo, Cy & Di, Ed & Fay."
    expect_the_three_pairs(study)

    accept_newest(study.ann)
    accept_newest(study.bo)
    expect list_of(study.ann) == ["salty", "bet", "dead", "extra"]
    expect list_of(study.bo) == list_of(study.ann)
  })
}

test "nothing is sent if someone has just taken a break" {
  play(() => {
    study = Study.of_six()
    call = study.prepared(Settings {})
    study.di.send(Server.volunteering.set_on_break(true))
    expect study.refused(call) == [
      "Nothing was sent, because of Cy & Di.",
      "One of them isn't open to invitations right now.",
    ]
    expect study.proposed(Settings {}) == ["10:00 Ann & Bo 4", "10:45 Cy & Ed 2", "11:30 empty"]
  })
}

test "a change in the ranking's order doesn't stop a sending, unless it passes the minimum" {
  play(() => {
    study = Study.of_six()
    (call, demanding) = (study.prepared(Settings {}), study.prepared(Settings { minimum: 4 }))
    choose(study.bo, "salty", :means(1))
    expect study.proposed(Settings {})[0] == "10:00 Bo & Cy 4"
    expect study.refused(demanding)[1..] == ["They have fewer than 4 differences."]
    _ = study.admin.send(call)
    expect_the_three_pairs(study)
  })
}

test "nothing is sent if a pair would now be skipped, or would clash" {
  play(() => {
    study = Study.of_six()
    (call, lenient) = (study.prepared(Settings {}), study.prepared(anyone))
    id = study.invite("Bo", "Cy", booked("09:00", 61))
    expect study.refused(call)[1..] == [
      "Bo has an open or finished interview, so isn't a first-timer.",
      "Cy has an open or finished interview, so isn't a first-timer.",
    ]
    expect study.refused(lenient)[1..] == ["That would overlap Bo's interview with Cy (Room 4)."]

    study.cancel(id, :invited)
    _ = study.invite("Di", "Cy")
    decline_newest(study.di)
    expect study.refused(call)[1..]
      == ["One of them has dropped out of an invitation with the other."]
  })
}

test "a new round isn't sent once a slot has passed, even an empty one" {
  play(() => {
    study = Study.of_six()
    soon = Clock.now() + 1h
    target = Target.new(Round { ..round_at(["10:00"]), slots: [soon, friday("10:00")] })
    call = study.prepared(Settings {}, target)
    later_only = study.booking("10:00", "Cy", "Di")
    wait(61m)
    expect study.refused(call)
      == ["Nothing was sent, because of Ann & Bo.", "Their slot has passed."]
    expect study.refused(Server.sending.send(target, Settings {}, [later_only]))
      == ["Slot 1 has already passed."]
  })
}

test "what no proposal could show isn't sent" {
  play(() => {
    study = Study.of_six()
    (ann, bo, cy, di) = (study.id("Ann"), study.id("Bo"), study.id("Cy"), study.id("Di"))
    (best, next) = (study.booking("10:00", "Ann", "Bo"), study.booking("10:45", "Cy", "Di"))
    usual = Settings {}
    expect study.refused(study.prepared(Settings { minimum: 5 }))
      == ["There are no pairs to invite."]
    cases: List<(Booking, Settings, Text)> = [
      (Booking { ..next, start: best.start }, usual, "twice"),
      (Booking { ..next, first_id: bo }, usual, "twice"),
      (Booking { ..next, second_id: ann }, usual, "twice"),
      (Booking { ..next, second_id: cy }, usual, "two different"),
      (Booking { ..next, start: friday("10:50") }, usual, "no such slot"),
      (next, Settings { struck_people: [di] }, "Di has been struck out"),
      (next, Settings { struck_pairs: [(di, cy)] }, "They've been struck out"),
    ]
    for (booking, settings, reason) in cases {
      messages = study.refused(Server.sending.send(the_round(), settings, [best, booking]))
      expect messages.any(message => message.contains(reason))
    }

    expect study.refused(Server.sending.send(:new(round_at(["10:00", "10:44"])), usual, [best]))
      == ["Slots 1 and 2 overlap."]
    expect study.refused(Server.sending.send(:saved("unknown"), usual, [best]))
      == ["There's no such round."]
  })
}

test "of a sending and an invitation that clash and come at once, just one is made" {
  play(() => {
    (study, rae) = (Study.of_six(), invited("rae", :researcher).0)
    by_hand = Server.interviews.invite(study.id("Bo"), study.id("Fay"), booked("12:00"))
    requests = [study.admin.new_call(study.prepared(anyone)), rae.new_call(by_hand)]
    replies = simulate(only: [], () => tasks.map_index(2, i => requests[i].send()))
    expect replies.count(reply => reply.contains("would overlap Fay")) == 1
    made =
      (study.admin.send(Server.rounds.list()).size, study.admin.send(Server.interviews.list()).size)
    expect made == if replies[0].status() == 200 { (1, 3) } else { (0, 1) }
  })
}

test "a sending makes all of its invitations or none, even if the server crashes" {
  play(() => {
    study = Study.of_six()
    call = study.prepared(Settings {})
    reply = simulate(() => study.admin.post_call(call))
    if reply.end is not :status(200) and study.admin.send(Server.rounds.list()).is_empty() {
      expect study.admin.send(Server.interviews.list()).is_empty()
      _ = study.admin.send(call)
    }

    expect_the_three_pairs(study)
  })
}
