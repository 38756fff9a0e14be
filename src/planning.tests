import json
import server/scenarios
import ./helpers/accounts { signed_in }
import ./helpers/inboxes { mail_from }
import ./helpers/samples { anyone, booked, friday, round_at, the_round }
import ./helpers/study { Study }
import ./helpers/volunteers { decline_newest }
import ./interviews
import ./main { play }

with scenarios

test "the best pairs get the earliest slots, and nothing is saved or mailed" {
  play(() => {
    study = Study.of_six()
    target = each(the_round(), Target.new(round_at(["11:30", "10:45", "10:00"])))
    mail = mail_from(() => {
      expect study.proposed(Settings {}, target)
        == ["10:00 Ann & Bo 4", "10:45 Cy & Di 4", "11:30 Ed & Fay 1"]
    })

    expect mail.is_empty() and study.admin.send(Server.interviews.list()).is_empty()
  })
}

test "pairs under the minimum, and those who are struck out, are skipped" {
  play(() => {
    study = Study.of_six()
    (ann, bo) = (study.id("Ann"), study.id("Bo"))
    for minimum in [2, 4] {
      expect study.proposed(Settings { minimum })
        == ["10:00 Ann & Bo 4", "10:45 Cy & Di 4", "11:30 empty"]
    }

    expect study.proposed(Settings { minimum: 5 }) == ["10:00 empty", "10:45 empty", "11:30 empty"]
    expect study.proposed(Settings { struck_people: [bo] })
      == ["10:00 Cy & Di 4", "10:45 Ann & Ed 2", "11:30 empty"]
    for pair in [(ann, bo), (bo, ann)] {
      expect study.proposed(Settings { struck_pairs: [pair] })
        == ["10:00 Bo & Cy 4", "10:45 Di & Ed 3", "11:30 empty"]
    }
  })
}

test "a round has 1 to 50 slots, which don't overlap and haven't passed" {
  play(() => {
    study = Study.of_six()
    expect study.proposed(Settings {}, :new(round_at(["10:44", "12:00", "10:00"]))) fails e
      and e.message == "Slots 1 and 3 overlap."
    expect study.proposed(Settings {}, :new(round_at(["10:00", "10:00"]))) fails e
      and e.message == "Slots 1 and 2 overlap."
    stale = Round { ..round_at(["10:00"]), slots: [friday("10:00"), Clock.now() - 24h] }
    expect study.proposed(Settings {}, :new(stale)) fails e
      and e.message == "Slot 2 has already passed."

    for count in [0, 1, 50, 51] {
      slots = json.encode(List.filled_by(count, i => "{friday("10:00") + 45m * i}"))
      round = `{"place": "Room 4", "minutes": 45, "slots": ` + slots + "}"
      body = `{"settings": {}, "target": {"new": ` + round + "}}"
      reply = study.admin.post("/_calls/planning/propose", body)
      expect reply.status() == if 1 <= count <= 50 { 200 } else { 400 }
    }
  })
}

test "someone with an interview is skipped, or else given a slot that doesn't clash" {
  play(() => {
    study = Study.of_six()
    _ = study.invite("Ann", "Ed", booked("09:30"))
    expect study.proposed(Settings {}) == ["10:00 Bo & Cy 4", "10:45 empty", "11:30 empty"]
    expect study.proposed(anyone) == ["10:00 Cy & Di 4", "10:45 Ann & Bo 4", "11:30 Ed & Fay 1"]
  })
}

test "a pair who have talked or dropped out are skipped, but not one that was canceled" {
  play(() => {
    study = Study.of_six()
    study.admin.send(Server.interviews.finish(study.agree("Ann", "Bo")))
    _ = study.invite("Bo", "Cy")
    decline_newest(each(study.cy, study.bo))
    study.cancel(study.invite("Cy", "Di"), :invited)
    expect study.proposed(Settings {}) == ["10:00 Cy & Di 4", "10:45 Ed & Fay 1", "11:30 empty"]
    expect study.proposed(anyone) == ["10:00 Cy & Di 4", "10:45 Ann & Ed 2", "11:30 Bo & Fay 1"]
  })
}

test "a study with no volunteers has only empty slots" {
  play(() => {
    slots = signed_in("admin").send(Server.planning.propose(the_round(), Settings {}))
    expect slots.map(slot => slot.use) == [:empty, :empty, :empty]
  })
}
