// A slot can't be filled while one of its round's open interviews overlaps it.
import tasks
import test_tabs { css }
import server/scenarios { wait }
import ./helpers/accounts { invited }
import ./helpers/morning { Morning, wait_until }
import ./helpers/samples { anyone, booked, in_room_four, round_at }
import ./helpers/screens { slot_texts }
import ./helpers/volunteers { accept_newest, decline_newest }
import ./interviews
import ./main { play }
import ./planning { Settings, Target }
import ./volunteering

with scenarios

// Ann & Bo still have 10:00, and the slots at 10:45 and 12:00 are empty.
fn morning_with_empty_slots() -> Morning {
  morning = Morning()
  decline_newest(morning.study.di)
  morning.study.cancel(morning.ed_fay, :invited)
  morning
}

test "filling doesn't send Cy & Ed to the room that Ann & Bo have been delayed in" {
  play(() => {
    morning = morning_with_empty_slots()
    morning.study.admin.send(morning.confirmation(morning.ann_bo, 30))
    _ = morning.study.admin.send(morning.study.prepared(Settings {}, :saved(morning.round_id)))
    expect morning.study.interviews().filter(it => it.stage.is_open()).map(it => it.plan)
      == [booked("10:30", 45), booked("12:00", 45)]
  })
}

test "a proposal shows the slots that are in use, and one may start as another interview ends" {
  play(() => {
    morning = morning_with_empty_slots()
    (delay, second, third) = each(
      (30, "in use", "Cy & Ed 2"),
      (75, "in use", "Cy & Ed 2"),
      (76, "in use", "in use"),
      (90, "Cy & Ed 2", "in use"),
    )
    morning.study.admin.send(morning.confirmation(morning.ann_bo, delay))
    expect morning.study.proposed(Settings {}, :saved(morning.round_id))
      == ["10:00 filled", "10:45 {second}", "12:00 {third}"]

    sending = morning.study.prepared(Settings {}, :saved(morning.round_id))
    if delay == 76 {
      expect morning.study.refused(sending) == ["There are no pairs to invite."]
    } else {
      _ = morning.study.admin.send(sending)
    }
  })
}

test "an interview that's finished, has no time or isn't in the round leaves a slot free" {
  play(() => {
    morning = morning_with_empty_slots()
    study = copy morning.study
    study.rearrange(morning.ann_bo, booked("10:30", 45))
    accept_newest(study.bo)
    match each("finished", "no time", "by hand", "another round") {
      "finished" => study.admin.send(Server.interviews.finish(morning.ann_bo))
      "no time" => study.rearrange(morning.ann_bo, in_room_four)
      elsewhere => {
        study.rearrange(morning.ann_bo, booked("10:00", 45))
        if elsewhere == "by hand" {
          _ = study.invite("Bo", "Di", booked("10:45"))
        } else {
          settings = Settings { ..anyone, struck_people: [study.id("Cy"), study.id("Ed")] }
          _ = study.admin.send(study.prepared(settings, :new(round_at(["10:45"]))))
        }
      }
    }

    expect study.proposed(Settings {}, :saved(morning.round_id))[1] == "10:45 Cy & Ed 2"
    _ = study.admin.send(study.prepared(Settings {}, :saved(morning.round_id)))
  })
}

const in_use = "Their slot is in use, since another of this round's interviews overlaps it."

test "a sending is refused while its slot is in use, even in another room" {
  play(() => {
    morning = morning_with_empty_slots()
    study = copy morning.study
    sending = study.prepared(Settings {}, :saved(morning.round_id))
    study.rearrange(morning.ann_bo, booked("10:30", 45, "Room 5"))
    expect study.refused(sending) == ["Nothing was sent, because of Cy & Ed.", in_use]

    study.cancel(morning.ann_bo, :invited)
    _ = study.admin.send(sending)
    expect morning.study.interviews()[3].plan == booked("10:45", 45)
  })
}

test "a pair is given one reason: a slot that has passed, then one in use, and only then a break" {
  play(() => {
    morning = Morning()
    (study, target) = (copy morning.study, Target.saved(morning.round_id))
    study.cancel(morning.ann_bo, :invited)
    expect study.proposed(Settings {}, target)[0] == "10:00 Ann & Bo 4"
    sending = study.prepared(Settings {}, target)
    study.rearrange(morning.cy_di, booked("10:30", 45))
    study.ann.send(Server.volunteering.set_on_break(true))
    expect study.refused(sending)[1..] == [in_use]
    expect study.proposed(Settings {}, target)[0] == "10:00 in use"

    wait_until("10:01")
    expect study.refused(sending)[1..] == ["Their slot has passed."]
    expect study.proposed(Settings {}, target)[0] == "10:00 passed"
  })
}

test "the page says which pair's slot is in use, and then proposes another" with test_tabs {
  play(() => {
    morning = morning_with_empty_slots()
    tab = morning.study.admin.open_tab("/rounds/{morning.round_id}")
    tab.click("Fill empty slots")
    wait(1s)
    morning.study.rearrange(morning.ann_bo, booked("10:30", 45, "Room 5"))
    tab.click("Send 1 invitation")
    tab.click("Send")
    expect tab.texts(css(".objection")) == ["Cy & Ed, Mar 5, 2027, 10:45 AM: {in_use}"]

    tab.click("Propose again")
    wait(1s)
    expect slot_texts(tab) == [
      "10:00 AM Already filled",
      "10:45 AM In use: another of this round's interviews overlaps it",
      "12:00 PM Cy & Ed 2 differences Strike out",
    ]
  })
}

test "of a sending and a delay over its slot that come at once, just one is made" {
  play(() => {
    morning = morning_with_empty_slots()
    (study, rae) = (copy morning.study, invited("rae", :researcher).0)
    requests = [
      study.admin.new_call(study.prepared(Settings {}, :saved(morning.round_id))),
      rae.new_call(morning.confirmation(morning.ann_bo, 30)),
    ]
    replies = simulate(only: [], () => tasks.map_index(2, i => requests[i].send()))
    is_sent = replies[0].status() == 200
    expect is_sent or replies[0].contains("is in use")
    expect morning.study.interviews().filter(it => it.stage.is_open()).map(it => it.plan)
      == if is_sent { [booked("10:00", 45), booked("10:45", 45)] } else { [booked("10:30", 45)] }
  })
}
