import tasks
import test_tabs { css }
import server/scenarios { kill, start, wait }
import ./helpers/accounts { invited }
import ./helpers/samples { anyone, booked, friday, meanings, round_at, the_round }
import ./helpers/screens { slot_texts }
import ./helpers/study { Study }
import ./helpers/volunteers { accept_newest, decline_newest, fill_in, newest_invitation }
import ./interviews
import ./invitations
import ./main { play }
import ./planning { Settings }
import ./volunteering

with scenarios

test "a round is listed, shows its slots, and is the same after a restart" with test_tabs {
  play(() => {
    study = Study.of_six()
    tab = study.admin.open_tab("/pairs")
    tab.click("Rounds")
    expect tab.is_visible("No round has been sent yet.")
    id = study.admin.send(study.prepared(Settings {}, :new(round_at(["11:30", "10:45", "10:00"]))))
    sent = study.admin.send(Server.rounds.one(id))
    _ = study.admin.send(study.prepared(anyone, :new(round_at(["08:00"]))))
    kill()
    start([])
    expect study.admin.send(Server.rounds.one(id)) == sent

    tab.reload()
    expect tab.texts(css("td strong")) == ["Mar 5, 2027, 8:00 AM", "Mar 5, 2027, 10:00 AM"]
    expect tab.has_text(css("tbody tr:nth-child(2)"), "3 of 3")
    tab.click("Mar 5, 2027, 10:00 AM")
    expect tab.is_visible("Room 4 · 45 minutes each")
    expect slot_texts(tab) == [
      "10:00 AM Ann & Bo Awaiting replies",
      "10:45 AM Cy & Di Awaiting replies",
      "11:30 AM Ed & Fay Awaiting replies",
    ]
    tab.click("Cy & Di")
    expect tab.address() == "/interviews/{newest_invitation(study.di).id}"
  })
}

test "a volunteer is shown only their own invitation, and can't plan or read a round"
    with test_tabs {
  play(() => {
    study = Study.of_six()
    sending = study.prepared(Settings {})
    expect study.ann.send(sending) fails e and e.kind is :forbidden
    id = study.admin.send(sending)

    tab = study.ann.open_tab("/my-interviews")
    expect tab.is_visible("You & Bo") and not tab.is_visible("Rounds")
    expect tab.texts(css(".plan span")) == ["Mar 5, 2027, 10:00 AM · 45 minutes", "Room 4"]
    mine = study.ann.post_call(Server.invitations.mine())
    for secret in [id, "salty", "differences", "10:45", "11:30", "Cy", "Fay"] {
      expect not mine.contains(secret)
    }

    expect study.ann.send(Server.planning.propose(the_round(), anyone)) fails e
      and e.kind is :forbidden
    expect study.ann.send(Server.planning.propose(:saved(id), anyone)) fails e
      and e.kind is :forbidden
    expect study.ann.send(Server.rounds.list()) fails e and e.kind is :forbidden
    expect study.ann.send(Server.rounds.one(id)) fails e and e.kind is :forbidden
  })
}

test "an empty slot is filled once, and a rearranged interview keeps its slot" with test_tabs {
  play(() => {
    study = Study.of_six()
    (id, settings) = (study.round_that_bo_declines(), each(Settings {}, anyone))
    expect study.proposed(settings, :saved(id))
      == ["10:00 Ann & Ed 2", "10:45 filled", "11:30 empty"]

    researchers = [study.admin, invited("rae", :researcher).0]
    filling = study.prepared(settings, :saved(id))
    replies = simulate(only: [], () => tasks.map_index(2, i => researchers[i].post_call(filling)))
    expect replies.count(reply => reply.status() == 200) == 1
    expect replies.count(reply => reply.contains("slot has been filled")) == 1

    study.rearrange(newest_invitation(study.cy).id, booked("15:00", 45))
    expect study.proposed(anyone, :saved(id)) == ["10:00 filled", "10:45 filled", "11:30 empty"]
    expect slot_texts(study.admin.open_tab("/rounds/{id}")) == [
      "10:00 AM Ann & Bo Declined Ann & Ed Awaiting replies",
      "10:45 AM Cy & Di Rearranged: 3:00 PM · 45 minutes · Room 4 Ready to talk",
      "11:30 AM Empty",
    ]
  })
}

test "nobody is booked twice in a round, or again after dropping out of it" {
  play(() => {
    study = Study.of_six()
    id = study.round_that_bo_declines()
    expect study.refused(study.filling(id, "11:30", "Cy", "Fay"))[1..]
      == ["Cy already has an interview in this round."]
    expect study.refused(study.filling(id, "11:30", "Fay", "Bo"))[1..]
      == ["Bo has dropped out of this round."]

    // Another round may have them.
    expect study.proposed(anyone, :new(round_at(["14:00"]))) == ["14:00 Bo & Cy 4"]
  })
}

test "someone who withdraws or leaves has dropped out of a round, and a lapse isn't that" {
  play(() => {
    study = Study.of_six()
    id = study.admin.send(study.prepared(Settings {}))
    accept_newest(study.bo)
    decline_newest(study.bo)
    study.di.send(Server.volunteering.leave())
    study.di.send(Server.volunteering.enroll(true))
    fill_in(study.di, meanings([1, 1, 2, 3]))
    accept_newest(study.ed)
    study.while_retired(["salty"], () => accept_newest(study.fay))
    fill_in(study.fay, meanings([2]))
    expect newest_invitation(study.ed).stage is :lapsed
    expect study.proposed(Settings {}, :saved(id))
      == ["10:00 Ann & Cy 3", "10:45 empty", "11:30 empty"]
    expect study.proposed(Settings { struck_people: [study.id("Cy")] }, :saved(id))[0]
      == "10:00 Ann & Ed 2"
  })
}

test "a finished interview fills its slot, a canceled one doesn't, and a slot that has passed is left" {
  play(() => {
    study = Study.of_six()
    soon = Clock.now() + 1h
    round = Round { ..round_at(["10:00"]), slots: [soon, friday("10:00"), friday("10:45")] }
    id = study.admin.send(study.prepared(Settings {}, :new(round)))
    accept_newest(study.cy)
    accept_newest(study.di)
    study.admin.send(Server.interviews.finish(newest_invitation(study.cy).id))
    for volunteer in [study.ann, study.ed] {
      study.cancel(newest_invitation(volunteer).id, :invited)
    }

    in_time = study.prepared(anyone, :saved(id))
    wait(61m)
    expect study.refused(in_time)
      == ["Nothing was sent, because of Ann & Bo.", "Their slot has passed."]
    expect study.proposed(anyone, :saved(id)).map(it => Text(it[6..]))
      == ["passed", "filled", "Ann & Bo 4"]
    _ = study.admin.send(study.prepared(anyone, :saved(id)))
    expect study.admin.send(Server.rounds.list()).map(it => it.filled) == [2]
  })
}
