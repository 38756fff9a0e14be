import test_tabs { css, open_tab }
import extra/data_table { Query }
import server/scenarios
import ./account
import ./answers
import ./checklist
import ./helpers/accounts { join_by_form, signed_in }
import ./helpers/screens { tells_what_stays }
import ./helpers/study { Study }
import ./helpers/volunteers { list_of, newest_invitation, question_about }
import ./main { play }
import ./pairs

with scenarios

test "a newcomer takes part only once they've declared that they're an adult" with test_tabs {
  play(() => {
    tab = open_tab("/")
    join_by_form(tab, "ann")
    expect tab.address() == "/take-part"
    tab.click("Take part")
    expect tab.is_visible("You have to be 18 or older to take part.")
    expect not signed_in("ann").send(Server.account.me()).is_enrolled

    tab.click("I'm 18 or older")
    tab.click("Take part")
    expect signed_in("ann").send(Server.account.me()).is_enrolled
  })
}

test "a researcher can't take part" {
  play(() => {
    expect signed_in("admin").send(Server.volunteering.enroll(true)) fails e
      and e.kind is :forbidden
  })
}

test "a volunteer who is on a break isn't ranked or invited" with test_tabs {
  play(() => {
    study = Study()
    tab = study.cy.open_tab("/account")
    tab.click("Take a break")
    ranking = study.admin.send(Server.pairs.ranking(Query {}))
    expect ranking.volunteers == 3 and ranking.pairs == 2
    expect study.invite("Bo", "Cy") fails e and e.message.contains("isn't open to invitations")
    tab.click("My interviews")
    tab.click("Change that")
    tab.click("End my break")
    _ = study.invite("Bo", "Cy")
  })
}

test "leaving erases a volunteer's answers and nobody else's, and a fixed list stays"
    with test_tabs {
  play(() => {
    study = Study()
    id = study.agree("Ann", "Cy")
    tab = study.cy.open_tab("/account")
    tab.click("Leave the study")
    tab.click("Erase and leave")
    expect tab.address() == "/take-part" and not tab.screen().contains("This is for volunteers")

    expect newest_invitation(study.ann).stage is :declined
    expect list_of(study.ann) == ["salty", "bet", "dead"]
    items = study.admin.send(Server.checklist.of_interview(id)).items
    expect items[0].usage.first == "bitter" and items.all(item => item.usage.second is none)
    study.cy.send(Server.volunteering.enroll(true))
    expect question_about(study.cy, "salty").answer is none
    expect question_about(study.ann, "salty").answer == :means(1)
  })
}

test "before leaving, a volunteer is told what stays, and can back out" with test_tabs {
  play(() => {
    study = Study.of_three_words()
    tab = study.ann.open_tab("/account")
    tab.click("Leave the study")
    expect not tab.screen().contains("for good")
    expect tells_what_stays(tab.texts(css("dialog"))[0])
    tab.click("Cancel")
    expect study.ann.send(Server.answers.questions()).count(it => it.answer is not none) == 3
  })
}

test "at no step of leaving does the page speak of answers without saying what stays"
    with test_tabs {
  play(() => {
    tab = Study.of_three_words().ann.open_tab("/account")
    for press in ["Your account", "Leave the study", "Erase and leave"] {
      tab.click(press)
      for line in tab.screen().lines() {
        if line.contains("erased") or line.contains("our answers") { expect tells_what_stays(line) }
      }
    }
  })
}

// The page promises this.
expect state.store_options.erase_within <= 24h
