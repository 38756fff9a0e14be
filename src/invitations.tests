import tasks
import test_tabs { css }
import server/scenarios { becomes_true, kill, start, wait }
import ./expressions
import ./helpers/accounts { signed_in }
import ./helpers/older_data { start_on_repeats }
import ./helpers/samples { in_room_four, worded }
import ./helpers/study { Study }
import ./helpers/volunteers { accept_newest, choose, list_of, newest_invitation, question_about }
import ./main { play }
import ./volunteering

with scenarios

test "a pair get their list once both accept, with nobody's meanings" with test_tabs {
  play(() => {
    study = Study()
    _ = study.invite("Ann", "Bo")
    (ann, bo) = (study.ann.open_tab("/my-interviews"), study.bo.open_tab("/my-interviews"))
    expect ann.is_visible("You & Bo") and ann.texts(css("nav .badge")) == ["1"]
    ann.click("Accept")
    expect ann.is_visible("You've accepted. You'll get the list when Bo does too.")
    expect list_of(study.ann).is_empty() and list_of(study.bo).is_empty()
    expect ann.count(css("nav .badge")) == 0

    bo.click("Accept")
    expect bo.texts(css("ol li")) == ["salty", "bet"]
    expect becomes_true(15s, () => ann.texts(css("ol li")) == ["salty", "bet"])
    expect not ann.screen().contains("crude") and not bo.screen().contains("bitter")
  })
}

test "the list follows the expressions until the second acceptance, and then never changes" {
  play(() => {
    study = Study()
    choose(study.bo, "dead", :means(3))
    _ = study.invite("Ann", "Bo")
    accept_newest(study.ann)
    study.while_retired(["bet"], () => accept_newest(study.bo))
    expect list_of(study.ann) == ["salty", "dead"]

    _ = study.admin.send(Server.expressions.add(worded("mid")))
    choose(study.ann, "mid", :means(1))
    choose(study.bo, "mid", :means(2))
    choose(study.bo, "dead", :not_used)
    study.admin.send(Server.expressions.set_retired(question_about(study.bo, "salty").id, true))
    accept_newest(study.bo)
    kill()
    start([])
    expect list_of(study.ann) == ["salty", "dead"] and list_of(study.bo) == ["salty", "dead"]
  })
}

test "two who accept at once both get the list, even if the server crashes" {
  play(() => {
    study = Study()
    accepting = Server.invitations.accept(study.invite("Ann", "Bo"), Seen.of(in_room_four))
    guests = [study.ann, study.bo]
    replies = simulate(() => tasks.map_index(2, i => guests[i].post_call(accepting)))
    for i, reply in replies {
      if reply.end is not :status(200) { guests[i].send(accepting) }
    }

    expect guests.all(guest => list_of(guest) == ["salty", "bet"])
  })
}

test "an answer is held until an invitation lapses, and changing it then gives no second try" {
  play(() => {
    study = Study()
    _ = study.invite("Bo", "Di")
    accept_newest(study.di)
    expect choose(study.bo, "salty", :means(1)) fails e and e.message.contains("are held")
    study.while_retired(["salty"], () => accept_newest(study.bo))
    expect newest_invitation(study.bo).stage is :lapsed
    choose(study.bo, "salty", :means(3))
    expect accept_newest(study.bo) fails e and e.message.contains("has lapsed")
  })
}

test "someone who accepts just after their partner declines is told that it's off" with test_tabs {
  play(() => {
    study = Study()
    _ = study.invite("Ann", "Bo")
    (ann, bo) = (study.ann.open_tab("/my-interviews"), study.bo.open_tab("/my-interviews"))
    bo.set_network(:late_request(2s))
    bo.click("Accept")
    ann.click("Decline")
    ann.click("Call it off")
    expect ann.is_visible("You've dropped out of this interview.")
    expect becomes_true(10s, () => bo.screen().contains("one of the pair has dropped out"))
    expect bo.is_visible("Ann can't take part, so this interview is off.")
    expect list_of(study.bo).is_empty()
  })
}

test "an invitation whose time has passed can't be accepted" with test_tabs {
  play(() => {
    study = Study()
    _ = study.invite("Ann", "Bo", Plan { starts_at: Clock.now() + 1h, place: "Room 4" })
    wait(2h)
    expect accept_newest(study.ann) fails e and e.message.contains("That time has passed")
    tab = study.ann.open_tab("/my-interviews")
    expect tab.is_visible("Decline") and not tab.is_visible("Accept")
  })
}

test "a place is a link only if it's an https address and nothing else" with test_tabs {
  play(() => {
    study = Study.of_six()
    (place, is_link) = each(
      ("https://meet.example/abc", true),
      ("http://meet.example/abc", false),
      ("https://meet.example/abc or Room 4", false),
    )
    _ = study.invite("Ann", "Bo", Plan { starts_at: none, place })
    tab = study.ann.open_tab("/my-interviews")
    expect tab.is_visible(place) and tab.count(css(".plan a")) == if is_link { 1 } else { 0 }
    if is_link { expect tab.attribute(css(".plan a"), "href") == place }
  })
}

test "the badge counts invitations to reply to, and open ones come first, newest on top"
    with test_tabs {
  play(() => {
    study = Study.of_six()
    for partner in ["Bo", "Cy"] { _ = study.invite("Ann", partner) }
    tab = study.ann.open_tab("/my-interviews")
    expect tab.texts(css("nav .badge")) == ["2"]
    expect tab.texts(css("article h2")) == ["You & Cy", "You & Bo"]

    accept_newest(study.ann)
    study.cy.send(Server.volunteering.leave())
    tab.reload()
    expect tab.texts(css("nav .badge")) == ["1"]
    expect tab.texts(css("article h2")) == ["You & Bo", "You & Cy"]
    expect tab.texts(css(".stage")) == ["Awaiting replies", "Declined"]
  })
}

test "nobody else can see an invitation or reply to it" {
  play(() => {
    study = Study()
    id = study.invite("Ann", "Bo")
    expect study.cy.send(Server.invitations.mine()).is_empty()
    for reply in [
      Server.invitations.accept(id, Seen.of(in_room_four)),
      Server.invitations.decline(id, Seen.of(Stage.invited)),
    ] {
      expect study.cy.send(reply) fails e and e.kind is :not_found
      expect study.admin.send(reply) fails e and e.kind is :forbidden
    }
  })
}

test "repeat lists that were already saved stay, but a waiting repeat can't be accepted"
    with test_tabs {
  play(() => {
    start_on_repeats()
    (ann, bo) = (signed_in("Ann"), signed_in("Bo"))
    why = "accepted an earlier invitation, so this one can't be accepted"
    for guest in [ann, bo] {
      expect accept_newest(guest) fails e and e.message.contains(why)
      expect guest.send(Server.invitations.mine()).map(it => it.list.size) == [0, 1, 1]
    }

    id = newest_invitation(bo).id
    expect signed_in("admin").open_tab("/interviews/{id}").has_text(css(".empty"), why)
    tab = bo.open_tab("/my-interviews")
    expect tab.screen().contains(why) and not tab.is_visible("Accept")
    expect tab.count(css("nav .badge")) == 0
    tab.click("Decline")
    tab.click("Call it off")
    expect newest_invitation(ann).stage is :declined
  })
}
