// Nobody is booked for two interviews at once.
import calls { Edit, Seen }
import tasks
import test_tabs { css }
import server/scenarios
import ../share/plan { Stage }
import ./helpers/accounts { invited }
import ./helpers/inboxes { it_is_rearranged, mail_from, told }
import ./helpers/older_data { start_on_overlaps }
import ./helpers/samples { booked, in_room_four }
import ./helpers/study { Study }
import ./helpers/volunteers { accept_newest, decline_newest }
import ./interviews
import ./invitations
import ./main { play }

with scenarios

const ann_with_bo = "That would overlap Ann's interview with Bo (Room 4)."

test "an invitation, a new time or a new length is refused if it would double-book someone" {
  play(() => {
    study = Study.of_six()
    with_bo = study.invite("Ann", "Bo", booked("10:00"))
    for plan in [booked("10:59"), booked("09:30", 31), booked("10:20", 5), booked("08:00", 480)] {
      expect study.invite("Ann", "Cy", plan) fails e and e.message == ann_with_bo
      expect study.invite("Cy", "Ann", plan) fails e and e.message == ann_with_bo
    }

    _ = study.invite("Ann", "Cy", booked("11:00"))
    expect study.rearrange(with_bo, booked("10:00", 61)) fails e
      and e.message.contains("Ann's interview with Cy")
    expect mail_from(() => study.rearrange(with_bo, booked("10:00", 30)))
      == told(["Ann", "Bo"], it_is_rearranged)

    with_di = study.invite("Ann", "Di", in_room_four)
    expect study.rearrange(with_di, booked("10:00")) fails e and e.message == ann_with_bo
    decline_newest(study.bo)
    study.rearrange(with_di, booked("10:00"))
  })
}

test "one interview may end as another starts, and other people may have the same place" {
  play(() => {
    study = Study.of_six()
    _ = study.invite("Ann", "Bo", booked("10:00"))
    _ = study.invite("Bo", "Cy", booked("09:30", 30))
    _ = study.invite("Di", "Ed", booked("10:00"))
    expect study.invite("Fay", "Bo", booked("10:30")) fails e
      and e.message.contains("Bo's interview with Ann")
  })
}

test "an agreed interview clashes until it's finished or canceled" {
  play(() => {
    study = Study.of_six()
    id = study.invite("Ann", "Bo", booked("10:00"))
    accept_newest(study.ann)
    accept_newest(study.bo)
    expect study.invite("Ann", "Cy", booked("10:00")) fails e and e.message == ann_with_bo
    study.admin.send(
      each(Server.interviews.finish(id), Server.interviews.cancel(id, Seen.of(Stage.agreed)))
    )
    _ = study.invite("Ann", "Cy", booked("10:00"))
  })
}

test "the form says whose interview is in the way, and keeps what was typed" with test_tabs {
  play(() => {
    study = Study.of_six()
    _ = study.invite("Ann", "Bo", booked("10:00"))
    tab = study.admin.open_tab("/pairs/{study.id("Ann")}/{study.id("Cy")}")
    tab.type("Where", "Room 5")
    tab.type("When (optional)", "2027-03-05T10:59")
    tab.click("Send the invitation")
    expect tab.has_text(css("form"), ann_with_bo) and tab.value("Where") == "Room 5"
  })
}

test "of two researchers who book someone for the same time at once, one succeeds" {
  play(() => {
    study = Study.of_six()
    researchers = [study.admin, invited("rae", :researcher).0]
    (cy, ed, fay, plan) = (study.id("Cy"), study.id("Ed"), study.id("Fay"), booked("16:00"))
    moving = Server.interviews.rearrange(study.invite("Di", "Ed"), Edit.of(in_room_four, plan))
    bookings = [
      study.admin.new_call(Server.interviews.invite(ed, cy, plan)),
      each(
        researchers[1].new_call(Server.interviews.invite(ed, fay, plan)),
        researchers[1].new_call(moving),
      ),
    ]
    replies = simulate(only: [], () => tasks.map_index(2, i => bookings[i].send()))
    expect replies.count(reply => reply.status() == 200) == 1
    expect replies.count(reply => reply.contains("would overlap Ed")) == 1
    expect study.admin.send(Server.interviews.list()).count(it => it.plan == plan) == 1
  })
}

test "overlaps in older data can be accepted or change place, but a new time has to be clear"
    with test_tabs {
  play(() => {
    study = start_on_overlaps()
    tab = study.ann.open_tab("/my-interviews")
    expect tab.texts(css(".plan span")).count(it => it == "Mar 5, 2027, 10:00 AM · 60 minutes") == 2

    [with_cy, with_bo] = study.ann.send(Server.invitations.mine()) else panic("she has two")
    for it in [with_cy, with_bo] {
      study.ann.send(Server.invitations.accept(it.id, Seen.of(it.plan)))
      study.rearrange(it.id, booked("10:00", place: "Room 5"))
    }

    accept_newest(study.cy)
    for plan in [booked("10:30"), booked("10:00", 30)] {
      expect study.rearrange(with_cy.id, plan) fails e
        and e.message.contains("Ann's interview with Bo (Room 5)")
    }

    study.rearrange(with_cy.id, booked("11:00"))
  })
}
