import test_tabs { css }
import server/scenarios { kill, start, wait }
import ./helpers/accounts { enrolled, joined, signed_in }
import ./helpers/samples { worded }
import ./helpers/study { list_expressions }
import ./helpers/volunteers { choose, question_about }
import ./main { play }

with scenarios

test "a volunteer answers, changes their mind, and finds it all there after a restart"
    with test_tabs {
  play(() => {
    tab = enrolled("ann").open_tab("/")
    expect tab.has_text(css(".empty"), "haven't listed any expressions yet")
    _ = list_expressions(2)
    tab.reload()
    expect tab.is_visible("0 of 2 answered")
    tab.click("bitter")
    tab.click("crude")
    expect tab.is_visible("1 of 2 answered") and tab.is_visible("Next: bet")
    tab.click("I don't use “bet”")

    kill()
    start([])
    tab.reload()
    expect tab.is_visible("2 of 2 answered")
    expect tab.is_checked("crude") and not tab.is_checked("bitter")
    expect tab.is_checked("I don't use “bet”")
    expect question_about(enrolled("bo"), "salty").answer is none
  })
}

test "a choice shows at once, and goes back if it can't be saved" with test_tabs {
  play(() => {
    _ = list_expressions(2)
    tab = enrolled("ann").open_tab("/my-words")
    tab.click("bitter")
    tab.set_network(:offline)
    tab.click("crude")
    expect tab.is_checked("crude")
    wait(1m)
    expect tab.is_checked("bitter") and tab.has_text(css("body"), "The server can't be reached")
  })
}

test "an answer has to be one of the meanings that were shown" {
  play(() => {
    _ = list_expressions(2)
    ann = enrolled("ann")
    expect choose(ann, "salty", :means(4)) fails e and e.message.contains("isn't one of")
    stale =
      Server.answers.give(question_about(ann, "salty").id, Seen.of(worded("salty")), :means(1))
    expect ann.send(stale) fails e and e.message.contains("has just been edited")
  })
}

test "someone who hasn't declared that they're an adult can't see the expressions or answer" {
  play(() => {
    _ = list_expressions(2)
    salty = question_about(enrolled("ann"), "salty")
    for outsider in [joined("kid"), signed_in("admin")] {
      expect outsider.send(Server.answers.questions()) fails e and e.kind is :forbidden
      expect outsider.send(Server.answers.give(salty.id, Seen.of(salty.wording), :not_used)) fails e
        and e.kind is :forbidden
    }
  })
}
