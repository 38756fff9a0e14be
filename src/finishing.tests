// Marking an interview as finished after it has been called off.
import calls { Edit }
import tasks
import test_tabs { css }
import server/scenarios { kill, start }
import ../share/plan { Stage }
import ./checklist
import ./helpers/accounts { invited }
import ./helpers/inboxes { mail_from }
import ./helpers/morning { Morning, wait_until }
import ./helpers/samples { booked, round_at }
import ./helpers/study { Study }
import ./helpers/volunteers { accept_newest, decline_newest, newest_invitation }
import ./interviews
import ./invitations
import ./main { play }
import ./people
import ./planning { Settings }
import ./rounds
import ./sending
import ./volunteering

with scenarios

fn morning_with_ann_and_bo_agreed() -> Morning {
  morning = Morning()
  accept_newest(morning.study.bo)
  morning
}

test "an interview that was held can be marked as finished after Bo has left the study" {
  play(() => {
    morning = morning_with_ann_and_bo_agreed()
    wait_until("11:00")
    morning.study.bo.send(Server.volunteering.leave())
    morning.study.admin.send(Server.interviews.finish(morning.ann_bo))
    expect newest_invitation(morning.study.ann).stage is :finished
  })
}

type WayOff = leaving | withdrawing | disabling | canceling

test "finishing one that's off counts everywhere, mails nobody, and keeps its list, ticks and notes"
    with test_tabs {
  play(() => {
    (morning, way) = (morning_with_ann_and_bo_agreed(), each(WayOff.all))
    (study, id) = (copy morning.study, copy morning.ann_bo)
    (ann, bo) = (study.id("Ann"), study.id("Bo"))
    wait_until("11:00")
    for phrase in ["salty", "bet"] { study.admin.send(study.ticking(id, phrase)) }

    _ = study.admin.send(Server.checklist.save_notes(id, Edit.of("", "Lively.")))
    match way {
      :leaving => study.bo.send(Server.volunteering.leave())
      :withdrawing => decline_newest(study.bo)
      :disabling => study.admin.send(Server.people.set_disabled(bo, true))
      :canceling => study.cancel(id, :agreed)
    }

    tab = study.admin.open_tab("/interviews/{id}")
    tab.click("Mark as finished")
    expect tab.has_text(css("dialog"), "only finish it if they did talk")
    expect newest_invitation(study.ann).stage.is_called_off()
    expect mail_from(() => tab.click("Yes, finish")).is_empty()

    his = if way is :leaving {
      ["", "", "", ""]
    } else {
      ["crude", "I doubt it", "deserted", "excellent"]
    }

    for _ in 0..2 {
      expect tab.texts(css(".stage")) == ["Finished"] and not tab.is_visible("Mark as finished")
      expect tab.is_visible("2 of 4 covered") and tab.value("Notes") == "Lively."
      rows = study.download("interviews.csv")
      expect rows.filter(row => row.starts_with(id)) == [
        "{id},finished,salty,{ann},bitter,{bo},{his[0]},yes",
        "{id},finished,bet,{ann},okay,{bo},{his[1]},yes",
        "{id},finished,dead,{ann},hilarious,{bo},{his[2]},no",
        "{id},finished,extra,{ann},dramatic,{bo},{his[3]},no",
      ]
      expect study.ann.open_tab("/my-interviews").is_visible("Thank you for taking part.")
      expect study.admin.send(Server.rounds.one(morning.round_id)).slots[0].is_filled

      booking = study.booking("15:00", "Ann", "Cy")
      sending = Server.sending.send(:new(round_at(["15:00"])), Settings {}, [booking])
      expect study.refused(sending)[1]
        == "Ann has an open or finished interview, so isn't a first-timer."
      kill()
      start([])
      tab.reload()
    }
  })
}

test "the screen of one that's finished after Cy has left says that he withdrew" with test_tabs {
  play(() => {
    study = Study.of_six()
    id = study.agree("Ann", "Cy")
    study.cy.send(Server.volunteering.leave())
    tab = study.admin.open_tab("/interviews/{id}")
    tab.click("Mark as finished")
    tab.click("Yes, finish")
    expect tab.texts(css("h1")) == ["Ann & Cy"] and tab.texts(css(".stage")) == ["Finished"]
    expect tab.texts(css(".status")) == ["Accepted", "Withdrew"]
    expect tab.texts(css(".voice span"))
      == ["bitter", "(erased)", "okay", "(erased)", "hilarious", "(erased)"]
  })
}

test "one that's off isn't finished before its start, by a volunteer, or twice" with test_tabs {
  play(() => {
    morning = morning_with_ann_and_bo_agreed()
    (study, finishing) = (copy morning.study, Server.interviews.finish(morning.ann_bo))
    wait_until("09:00")
    decline_newest(study.bo)
    wait_until("09:30")
    tab = study.admin.open_tab("/interviews/{morning.ann_bo}")
    tab.click("Mark as finished")
    tab.click("Yes, finish")
    expect tab.screen().contains("its start hasn't passed")
    expect tab.texts(css(".stage")) == ["Declined"]
    tab.close()

    wait_until("11:00")
    expect study.ann.send(finishing) fails e and e.kind is :forbidden
    study.admin.send(finishing)
    expect study.refused(finishing) == ["This interview has already been held."]
  })
}

test "one with no time is finished at once, unless it lapsed or wasn't accepted by both"
    with test_tabs {
  play(() => {
    study = Study.of_six()
    held = study.agree("Ann", "Bo")
    decline_newest(study.bo)
    study.admin.send(Server.interviews.finish(held))

    lapsed = study.invite("Bo", "Fay")
    accept_newest(study.bo)
    study.while_retired(["salty"], () => accept_newest(study.fay))
    halfway = study.invite("Ann", "Cy", booked("10:00"))
    accept_newest(study.ann)
    decline_newest(each(study.ann, study.cy))
    wait_until("11:00")
    for (id, why) in [
      (lapsed, "This invitation has lapsed, since nothing was left to discuss."),
      (halfway, "This was called off before both had accepted, so it can't be finished."),
    ] {
      expect study.refused(Server.interviews.finish(id)) == [why]
      expect not study.admin.open_tab("/interviews/{id}").is_visible("Mark as finished")
    }
  })
}

// Bo has withdrawn from his talk with Ann, and Ed & Fay are canceled.
fn morning_with_two_off() -> Morning {
  morning = morning_with_ann_and_bo_agreed()
  decline_newest(morning.study.bo)
  morning.study.cancel(morning.ed_fay, :invited)
  morning
}

test "one that's off isn't finished while its slot or either of its pair has another in its round" {
  play(() => {
    morning = morning_with_two_off()
    study = copy morning.study
    (clock, partner, why) = each(
      ("10:00", "Fay", "Its slot now has another open or finished interview."),
      ("12:00", "Ann", "Ann now has another open or finished interview in this round."),
    )
    _ = study.admin.send(study.filling(morning.round_id, clock, "Ed", partner))
    _ = study.invite("Bo", "Di", booked("14:00"))  // This isn't in the round, so it doesn't count.
    wait_until("11:00")
    expect study.refused(Server.interviews.finish(morning.ann_bo)) == [why]

    decline_newest(study.ed)
    study.admin.send(Server.interviews.finish(morning.ann_bo))
  })
}

test "of finishing Ann's interview and giving her another slot at once, just one is done" {
  play(() => {
    morning = morning_with_two_off()
    (study, rae) = (copy morning.study, invited("rae", :researcher).0)
    wait_until("11:00")
    requests = [
      study.admin.new_call(Server.interviews.finish(morning.ann_bo)),
      rae.new_call(study.filling(morning.round_id, "12:00", "Ann", "Ed")),
    ]
    replies = simulate(only: [], () => tasks.map_index(2, i => requests[i].send()))
    expect replies.map(reply => reply.status()).sorted() == [200, 400]
    expect study.ann.send(Server.invitations.mine()).map(it => it.stage)
      == if replies[0].status() == 200 { [Stage.finished] } else { [Stage.invited, :declined] }
  })
}
