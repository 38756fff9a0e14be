import tasks
import test_tabs { css }
import server/scenarios { wait }
import ./interview { in_room_four }
import ./main { play }
import ./people { invited }
import ./sample_study { Study }

with scenarios

test "a researcher compares a pair, and invites them" with test_tabs {
  play(() => {
    tab = Study().admin.open_tab("/pairs")
    tab.click("Ann & Bo")
    expect tab.is_visible("They use 2 expressions differently.")
    expect tab.texts(css(".usage .phrase")) == ["salty", "bet"]
    expect tab.texts(css(".voice small")) == ["Ann", "Bo", "Ann", "Bo"]
    expect tab.texts(css(".voice span")) == ["bitter", "crude", "okay", "I doubt it"]
    expect tab.texts(css(".list strong")) == ["dead"]

    tab.type("Where", "Room 4")
    tab.type("When (optional)", "2027-02-26T14:00")
    tab.click("Send the invitation")
    expect tab.is_visible("That time has already passed.")
    tab.type("When (optional)", "2027-03-05T14:00")
    tab.click("Send the invitation")

    tab.visit("/interviews")
    expect tab.texts(css("td strong")) == ["Ann & Bo"] and tab.has_text(css("tbody"), "Mar 5, 2027")
    expect tab.texts(css(".stats dd")) == ["1", "0", "0"]
    tab.click("Pairs")
    expect tab.texts(css("tr:nth-child(3) .stage")) == ["Awaiting replies"]
      and tab.count(css(".stage")) == 1
    tab.click("Ann & Bo")
    expect not tab.is_visible("Send the invitation")
  })
}

test "only two volunteers with something to discuss can be invited" {
  play(() => {
    study = Study()
    expect study.invite("Ann", "Di") fails e
      and e.message.contains("don't use any expression differently")
    expect study.invite("Ann", "Ann") fails e and e.message.contains("two different")
    expect study.invite("Ann", "admin") fails e and e.message.contains("isn't open to invitations")
  })
}

test "of two researchers who invite a pair at once, one is told that it's been done" {
  play(() => {
    study = Study()
    (ann, bo) = (study.id("Ann"), study.id("Bo"))
    researchers = [study.admin, invited("rae", :researcher).0]
    invitations = [
      Server.interviews.invite(ann, bo, in_room_four),
      Server.interviews.invite(bo, ann, in_room_four),
    ]
    replies =
      simulate(only: [], () => tasks.map_index(2, i => researchers[i].post_call(invitations[i])))
    expect replies.count(reply => reply.status() == 200) == 1
    expect replies.count(reply => reply.contains("already have an open")) == 1
  })
}

test "a pair is invited once, whatever the network does" with test_tabs {
  play(() => {
    study = Study()
    tab = study.admin.open_tab("/pairs/{study.id("Ann")}/{study.id("Bo")}")
    tab.type("Where", "Room 4")
    tab.set_network(each(:lost_request(1), :lost_reply(1), :repeat(5s)))
    tab.click("Send the invitation")
    wait(45s)
    expect study.admin.send(Server.interviews.list()).size == 1
    expect tab.address().starts_with("/interviews")
  })
}
