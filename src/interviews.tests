import tasks
import test_tabs { BrowserTab, css }
import extra/data_table { Query }
import server/scenarios { kill, start, wait }
import ./helpers/accounts { invited }
import ./helpers/samples { in_room_four, meanings }
import ./helpers/study { Study }
import ./helpers/volunteers {
  accept_newest, choose, decline_newest, fill_in, list_of, newest_invitation,
}
import ./invitations
import ./main { play }
import ./pairs
import ./volunteering

with scenarios

test "a researcher compares a pair, and invites them" with test_tabs {
  play(() => {
    tab = Study().admin.open_tab("/pairs")
    tab.click("Ann & Bo")
    expect tab.is_visible("They use 2 expressions differently.")
    expect tab.texts(css(".usage .phrase")) == ["salty", "bet"]
    expect tab.texts(css(".voice small")) == ["Ann", "Bo", "Ann", "Bo"]
    expect tab.texts(css(".voice span")) == ["bitter", "crude", "okay", "I doubt it"]
    expect tab.texts(css(".list strong")) == ["dead"]

    tab.type("Where", "Room 4")
    tab.type("When (optional)", "2027-02-26T14:00")
    tab.click("Send the invitation")
    expect tab.is_visible("That time has already passed.")
    tab.type("When (optional)", "2027-03-05T14:00")
    tab.click("Send the invitation")

    tab.visit("/interviews")
    expect tab.texts(css("td strong")) == ["Ann & Bo"] and tab.has_text(css("tbody"), "Mar 5, 2027")
    expect tab.texts(css(".stats dd")) == ["1", "0", "0"]
    tab.click("Pairs")
    expect tab.texts(css("tr:nth-child(3) .stage")) == ["Awaiting replies"]
      and tab.count(css(".stage")) == 1
    tab.click("Ann & Bo")
    expect not tab.is_visible("Send the invitation")
  })
}

test "a pair aren't said to agree on an expression that neither uses" with test_tabs {
  play(() => {
    study = Study()
    choose(study.bo, "extra", :not_used)
    tab = study.admin.open_tab("/pairs/{study.id("Ann")}/{study.id("Bo")}")
    expect tab.texts(css(".list strong")) == ["dead"]
  })
}

test "only two volunteers with something to discuss can be invited" {
  play(() => {
    study = Study()
    expect study.invite("Ann", "Di") fails e
      and e.message.contains("don't use any expression differently")
    expect study.invite("Ann", "Ann") fails e and e.message.contains("two different")
    expect study.invite("Ann", "admin") fails e and e.message.contains("isn't open to invitations")
  })
}

test "of two researchers who invite a pair at once, one is told that it's been done" {
  play(() => {
    study = Study()
    (ann, bo) = (study.id("Ann"), study.id("Bo"))
    researchers = [study.admin, invited("rae", :researcher).0]
    invitations = [
      Server.interviews.invite(ann, bo, in_room_four),
      Server.interviews.invite(bo, ann, in_room_four),
    ]
    replies =
      simulate(only: [], () => tasks.map_index(2, i => researchers[i].post_call(invitations[i])))
    expect replies.count(reply => reply.status() == 200) == 1
    expect replies.count(reply => reply.contains("already have an open")) == 1
  })
}

test "a pair is invited once, whatever the network does" with test_tabs {
  play(() => {
    study = Study()
    tab = study.admin.open_tab("/pairs/{study.id("Ann")}/{study.id("Bo")}")
    tab.type("Where", "Room 4")
    tab.set_network(each(:lost_request(1), :lost_reply(1), :repeat(5s)))
    tab.click("Send the invitation")
    wait(45s)
    expect study.admin.send(Server.interviews.list()).size == 1
    expect tab.address().starts_with("/interviews")
  })
}

test "a researcher gives a new time, which can't be accepted unread" with test_tabs {
  play(() => {
    study = Study()
    first_plan = Plan { starts_at: Clock.now() + 1h, place: "Room 4" }
    id = study.invite("Ann", "Bo", first_plan)
    accept_newest(study.ann)
    wait(2h)
    tab = study.admin.open_tab("/interviews/{id}")
    expect tab.has_text(css(".alert"), "The time has passed")
    tab.click("Rearrange")
    tab.type("When (optional)", "2027-02-26T14:00")
    tab.click("Save")
    expect tab.is_visible("That time has already passed.")
    tab.type("When (optional)", "2027-03-05T14:00")
    tab.click("Save")
    expect tab.has_text(css(".plan"), "Mar 5, 2027") and tab.count(css(".alert")) == 0

    expect study.bo.send(Server.invitations.accept(id, Seen.of(first_plan))) fails e
      and e.message.contains("time or place has changed")
    accept_newest(study.bo)
    expect list_of(study.ann) == ["salty", "bet"]
  })
}

test "an interview that's over can't be rearranged or canceled" {
  play(() => {
    study = Study()
    id = study.agree("Ann", "Cy")
    study.admin.send(Server.interviews.finish(id))
    moving =
      Server.interviews.rearrange(id, Edit.of(in_room_four, Plan { ..in_room_four, place: "Hall" }))
    expect study.admin.send(moving) fails e and e.message.contains("already been held")
    expect study.cancel(id, :finished) fails e and e.message.contains("already been held")
  })
}

// ## Lengths

test "an interview lasts an hour unless it's given a length, which is shown with its time"
    with test_tabs {
  play(() => {
    study = Study()
    tab = study.admin.open_tab("/pairs/{study.id("Ann")}/{study.id("Bo")}")
    expect tab.value("Length in minutes") == "60"
    tab.type("Where", "Room 4")
    tab.type("When (optional)", "2027-03-05T14:00")
    tab.type("Length in minutes", "5")
    tab.click("Send the invitation")
    expect tab.texts(css(".plan span"))[0] == "Mar 5, 2027, 2:00 PM · 5 minutes"
    stale_plan = newest_invitation(study.bo).plan

    tab.click("Rearrange")
    tab.type("Length in minutes", "480")
    tab.click("Save")
    tab.click("Interviews")
    for shown in [tab, study.ann.open_tab("/my-interviews")] {
      expect shown.screen().contains("Mar 5, 2027, 2:00 PM · 480 minutes")
    }

    accepting = Server.invitations.accept(newest_invitation(study.bo).id, Seen.of(stale_plan))
    expect study.bo.send(accepting) fails e and e.message.contains("has changed")

    _ = study.invite("Cy", "Di")
    expect study.di.open_tab("/my-interviews").is_visible("No time set · 60 minutes")
  })
}

test "a length is 5 to 480 whole minutes" with test_tabs {
  play(() => {
    study = Study()
    (ann, cy, length) = (study.id("Ann"), study.id("Cy"), each("4", "481", "30.5"))
    (tab, is_new) = (study.admin.open_tab("/pairs/{ann}/{cy}"), each(true, false))
    id = study.invite("Ann", "Bo")
    if not is_new {
      tab.visit("/interviews/{id}")
      tab.click("Rearrange")
    }

    tab.type("Where", "Room 5")
    tab.type("Length in minutes", length)
    tab.click(if is_new { "Send the invitation" } else { "Save" })
    expect tab.count(css(".field-error")) == 1
    expect length == "30.5" or tab.is_visible("Give a length of 5 to 480 whole minutes.")
    expect study.admin.send(Server.interviews.list()).map(it => it.plan) == [in_room_four]
  })
}

// ## One list for each pair

fn expect_ann_and_bo_refused(study: Study) {
  for (first, second) in [("Ann", "Bo"), ("Bo", "Ann")] {
    expect study.invite(first, second) fails e and e.message.contains("invited together again")
  }
}

fn warns_that_it_is_final(tab: BrowserTab) -> Bool {
  ["is final", "can't be invited together again", "researcher can rearrange it instead"].all(
    words => tab.has_text(css("dialog"), words)
  )
}

test "a pair who have had a list aren't invited again, even after leaving and rejoining"
    with test_tabs {
  play(() => {
    study = Study.of_three_words()
    _ = study.agree("Ann", "Bo")
    expect list_of(study.ann) == ["salty", "dead"]
    ann = study.ann.open_tab("/my-interviews")
    ann.click("Withdraw")
    expect warns_that_it_is_final(ann)
    ann.click("Call it off")
    choose(study.ann, "bet", :means(2))
    expect_ann_and_bo_refused(study)

    best = study.admin.send(Server.pairs.ranking(Query {})).page.rows[0]
    expect (best.first.name, best.second.name, best.differences) == ("Ann", "Bo", 3)
    tab = study.admin.open_tab("/pairs")
    tab.click("Ann & Bo")
    expect tab.has_text(css("aside"), "can't be invited together again")
    expect not tab.is_visible("Send the invitation")
    _ = study.invite("Ann", "Cy")

    study.ann.send(Server.volunteering.leave())
    study.ann.send(Server.volunteering.enroll(true))
    fill_in(study.ann, meanings([1, 1, 1]))
    expect_ann_and_bo_refused(study)
    kill()
    start([])
    expect_ann_and_bo_refused(study)
  })
}

test "a pair whose invitation has lapsed aren't invited again" {
  play(() => {
    study = Study.of_three_words()
    _ = study.invite("Ann", "Bo")
    accept_newest(study.bo)
    study.while_retired(["salty", "dead"], () => accept_newest(study.ann))
    expect newest_invitation(study.ann).stage is :lapsed
    expect_ann_and_bo_refused(study)
  })
}

test "an invitation that ended before both had accepted doesn't count" {
  play(() => {
    study = Study.of_three_words()
    _ = study.invite("Ann", "Bo")
    accept_newest(study.ann)
    decline_newest(study.bo)
    canceled = study.invite("Ann", "Bo")
    accept_newest(study.bo)
    study.cancel(canceled, :invited)
    _ = study.agree("Ann", "Bo")
    expect list_of(study.ann) == ["salty", "dead"] and list_of(study.bo) == ["salty", "dead"]
  })
}

table WayOut  | first_press: Str         | last_press: Str {
  withdrawing | "Withdraw"               | "Call it off"
  canceling   | "Cancel the interview"   | "Cancel it"
  leaving     | "Leave the study"        | "Erase and leave"
  disabling   | "Manage Ann@example.com" | "Disable"
}

fn screen_for(way: WayOut, study: Study, id: Str) -> BrowserTab {
  match way {
    :withdrawing => study.ann.open_tab("/my-interviews")
    :canceling => study.admin.open_tab("/interviews/{id}")
    :leaving => study.ann.open_tab("/account")
    :disabling => study.admin.open_tab("/people")
  }
}

test "however an agreed interview is called off, the page first says that it's final"
    with test_tabs {
  play(() => {
    (study, way) = (Study.of_three_words(), each(WayOut.all))
    tab = screen_for(way, study, study.agree("Ann", "Bo"))
    tab.click(way.first_press)
    expect warns_that_it_is_final(tab) and newest_invitation(study.bo).stage is :agreed
    tab.click(way.last_press)
    expect not newest_invitation(study.bo).stage.is_open()
  })
}

test "an interview that's agreed while someone is confirming isn't called off unwarned"
    with test_tabs {
  play(() => {
    (study, way) = (Study.of_three_words(), each(WayOut.withdrawing, :canceling))
    id = study.invite("Ann", "Bo")
    accept_newest(study.ann)
    tab = screen_for(way, study, id)
    tab.click(way.first_press)
    expect not tab.screen().contains("final")
    accept_newest(study.bo)
    wait(each(0s, 10s))  // so that the page has or hasn't heard of it
    tab.click(way.last_press)
    wait(2s)
    expect newest_invitation(study.bo).stage is :agreed

    tab.click(way.first_press)
    expect warns_that_it_is_final(tab)
    tab.click(way.last_press)
    expect not newest_invitation(study.bo).stage.is_open()
  })
}
