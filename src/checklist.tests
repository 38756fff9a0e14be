import calls { Seen }
import tasks
import test_tabs { BrowserTab, css }
import server/scenarios { TestClient, becomes_true, wait }
import ../share/plan { Stage }
import ./account
import ./helpers/accounts { invited, sign_in_by_form, signed_in }
import ./helpers/study { Study }
import ./helpers/volunteers { accept_newest, choose, decline_newest, newest_invitation }
import ./main { play }
import ./people

with scenarios

test "a researcher ticks off what was covered, and finishes the interview" with test_tabs {
  play(() => {
    study = Study()
    _ = study.agree("Ann", "Cy")
    tab = study.admin.open_tab("/interviews")
    tab.click("Ann & Cy")
    expect tab.is_visible("0 of 3 covered")
    for phrase in ["salty", "bet", "dead", "bet"] { tab.click(phrase) }
    expect tab.is_visible("2 of 3 covered")
    tab.click("Mark as finished")
    tab.click("Yes, finish")
    tab.reload()
    expect tab.is_checked("salty") and not tab.is_checked("bet")
    tab.click("Interviews")
    expect tab.has_text(css("tbody"), "2 of 3") and tab.texts(css(".stats dd")) == ["0", "0", "1"]

    cy = study.cy.open_tab("/my-interviews")
    expect cy.texts(css("ol li")).map(text => text.contains("Covered")) == [true, false, true]
    expect cy.is_visible("Thank you for taking part.") and not cy.is_visible("Withdraw")
    expect decline_newest(study.cy) fails e and e.message.contains("already been held")
  })
}

test "a checklist keeps the meanings that were held when it was fixed" with test_tabs {
  play(() => {
    study = Study()
    id = study.agree("Ann", "Cy")
    choose(study.cy, "salty", :means(1))
    accept_newest(study.cy)
    tab = study.admin.open_tab("/interviews/{id}")
    expect tab.texts(css(".voice span"))
      == ["bitter", "pricey", "okay", "watch me", "hilarious", "deserted"]
    tab.click("Hide meanings")
    expect not tab.screen().contains("bitter") and tab.is_visible("salty")
  })
}

test "hidden meanings don't come back when the page is reloaded" with test_tabs {
  play(() => {
    study = Study()
    tab = study.admin.open_tab("/interviews/{study.agree("Ann", "Cy")}")
    tab.click("Hide meanings")
    tab.reload()
    expect not tab.screen().contains("bitter") and tab.is_visible("salty")
    tab.click("Hide meanings")
    expect tab.is_visible("bitter")
  })
}

type Return = by_link | by_going_back | in_new_tab | after_signing_in

test "once they're hidden, no screen shows what a pair mean, however it's reached" with test_tabs {
  set_time_limit(3m)
  play(() => {
    study = Study()
    choose(study.cy, "dead", :means(1))
    interview = "/interviews/{study.agree("Ann", "Cy")}"
    screens = [interview, "/pairs/{study.id("Ann")}/{study.id("Cy")}", "/pairs", "/interviews"]
    var tab = study.admin.open_tab(interview)
    tab.click("Hide meanings")
    match each(Return.all) {
      :by_link => {
        tab.click("Pairs")
        tab.click("Ann & Cy")
      }
      :by_going_back => {
        tab.click("Hide meanings")
        tab.click("Pairs")
        tab.click("Ann & Cy")
        tab.click("Hide meanings")
        tab.back()
        tab.back()
      }
      :in_new_tab => tab = study.admin.open_tab("/account")
      :after_signing_in => {
        tab.click("Sign out")
        sign_in_by_form(tab, "admin", "a-password")
      }
    }

    // To be told that you agree is to be told what your partner chose.
    chosen = ["bitter", "pricey", "okay", "watch me", "hilarious", "They agree"]
    always(
      () => not chosen.any(meaning => tab.screen().contains(meaning)),
      () => {
        for address in screens {
          tab.visit(address)
          expect tab.screen().contains("Ann & Cy")
        }
      },
    )
  })
}

test "ticks that are made at once are all kept" {
  play(() => {
    study = Study()
    id = study.agree("Ann", "Cy")
    ticks = ["salty", "dead", "salty"].map(phrase => study.ticking(id, phrase))
    _ = simulate(only: [], () => tasks.map_index(3, i => study.admin.post_call(ticks[i])))
    list = study.admin.send(Server.checklist.of_interview(id))
    expect list.items.map(it => it.is_covered) == [true, false, true] and list.summary.covered == 2
  })
}

test "only a researcher ticks, and only what's on the list" {
  play(() => {
    study = Study()
    id = study.agree("Ann", "Cy")
    expect study.admin.send(study.ticking(id, "extra")) fails e
      and e.message.contains("isn't on this pair's discussion list")
    expect study.ann.send(study.ticking(id, "bet")) fails e and e.kind is :forbidden
    expect study.ann.send(Server.checklist.of_interview(id)) fails e and e.kind is :forbidden
  })
}

test "a researcher follows the replies, and can cancel and invite again" with test_tabs {
  play(() => {
    study = Study()
    id = study.invite("Ann", "Bo")
    accept_newest(study.bo)
    tab = study.admin.open_tab("/interviews/{id}")
    expect tab.texts(css(".status")) == ["No reply", "Accepted"]
    expect study.admin.send(Server.interviews.finish(id)) fails e
      and e.message.contains("accept first")
    tab.click("Cancel the interview")
    tab.click("Cancel it")
    expect accept_newest(study.ann) fails e and e.message.contains("has canceled")
    _ = study.invite("Ann", "Bo")
    expect not newest_invitation(study.bo).me.has_accepted
    tab.click("Pairs")
    expect tab.texts(css(".stage")) == ["Awaiting replies"]
  })
}

test "an interview isn't canceled from a screen that doesn't show that both have accepted" {
  play(() => {
    study = Study()
    canceling = Server.interviews.cancel(study.agree("Ann", "Cy"), Seen.of(Stage.invited))
    expect study.admin.send(canceling) fails e and e.code == "changed_elsewhere"
  })
}

test "one researcher's notes don't overwrite another's unseen" with test_tabs {
  play(() => {
    study = Study()
    id = study.agree("Ann", "Cy")
    tab = study.admin.open_tab("/interviews/{id}")
    tab.type("Notes", "Cy got salty from a sailor.")
    tab.click("Save notes")
    expect study.admin.send(Server.checklist.save_notes(id, Edit.of("", "Dull."))) fails e
      and e.code == "changed_elsewhere"
    expect study.admin.open_tab("/interviews/{id}", browser: "phone").value("Notes")
      == "Cy got salty from a sailor."
  })
}

// ## Hiding the notes

test "hiding the meanings hides the notes too, and loses nothing that was typed" with test_tabs {
  play(() => {
    (study, note) = (Study.of_three_words(), "Bo means bitter")
    id = study.agree("Ann", "Bo")
    tab = study.admin.open_tab("/interviews/{id}")
    tab.type("Notes", note)
    tab.click("Hide meanings")
    expect not tab.screen().contains(note) and tab.screen().contains("The notes are hidden")
    tab.click("Hide meanings")
    expect tab.screen().contains(note)
    tab.click("Save notes")
    expect study.admin.send(Server.checklist.of_interview(id)).notes == note

    tab.click("Hide meanings")
    tab.reload()
    expect not tab.screen().contains(note) and tab.screen().contains("The notes are hidden")
    tab.click("Hide meanings")
    expect tab.screen().contains(note)
  })
}

// Stet quotes a field's text in a notice if it can't put it back, or if two people's edits clash.
type Upset =
  | reload
  | reload_after_dialog
  | link_and_back
  | two_links
  | closed_tab
  | other_save
  | clash
  | failed_save
  | save_fails_elsewhere

test "whatever happens to unsaved notes, no text of them shows until the switch is off"
    with test_tabs {
  set_time_limit(3m)
  play(() => {
    study = Study.of_three_words()
    id = study.agree("Ann", "Bo")
    _ = study.admin.send(Server.checklist.save_notes(id, Edit.of("", "Secret one")))
    var tab = study.admin.open_tab("/interviews/{id}")
    tab.type("Notes", "Secret two")
    (upset, hides_first) = (each(Upset.all), each(true, false))
    if upset is :other_save | :clash {
      _ = study.admin.send(Server.checklist.save_notes(id, Edit.of("Secret one", "Secret three")))
    }

    if upset is :failed_save | :save_fails_elsewhere { tab.set_network(:offline) }
    if upset is :clash | :failed_save | :save_fails_elsewhere { tab.click("Save notes") }
    if hides_first { tab.click("Hide meanings") }
    match upset {
      :reload => tab.reload()
      :reload_after_dialog => {
        tab.click("Mark as finished")
        tab.click("Yes, finish")
        tab.reload()
      }
      :link_and_back => {
        tab.click("Interviews")
        tab.back()
      }
      :two_links => {
        tab.click("Interviews")
        expect not (hides_first and tab.screen().contains("Secret"))
        tab.click("Ann & Bo")
      }
      :closed_tab => {
        wait(2s)
        tab.close()
        tab = study.admin.open_tab("/interviews/{id}")
      }
      :other_save | :clash => {}
      :failed_save => wait(1m)
      :save_fails_elsewhere => {
        tab.click("Interviews")
        wait(1m)
        tab.set_network(:ok)
        tab.click("Interviews")
        expect not (hides_first and tab.screen().contains("Secret"))
        tab.click("Ann & Bo")
      }
    }

    wait(5s)
    if not hides_first { tab.click("Hide meanings") }
    expect not tab.screen().contains("Secret")
    tab.click("Hide meanings")
    expect tab.screen().contains("Secret two")
  })
}

test "hidden notes aren't quoted to a researcher who has just been made a volunteer"
    with test_tabs {
  play(() => {
    (study, (rae, rae_id)) = (Study.of_three_words(), invited("rae", :researcher))
    tab = rae.open_tab("/interviews/{study.agree("Ann", "Cy")}")
    tab.type("Notes", "Cy means pricey")
    tab.click("Hide meanings")
    study.admin.send(Server.people.set_role(rae_id, :volunteer))
    wait(20s)
    expect tab.screen().contains("You don't have permission")
    expect not tab.screen().contains("Cy means pricey")
  })
}

type Unsaved = typed | being_sent | failed | clashing

type Replacement =
  | demoted
  | disabled
  | password_changed
  | no_such_address
  | no_such_interview
  | visitors_screen
  | dialog_elsewhere

// Returns the tab of a researcher who has "Secret one" unsaved in some notes, and the switch on.
fn tab_with_hidden_notes(study: Study, researcher: TestClient, unsaved: Unsaved) -> BrowserTab {
  id = study.agree("Ann", "Cy")
  tab = researcher.open_tab("/interviews/{id}")
  tab.type("Notes", "Secret one")
  match unsaved {
    :typed => {}
    :being_sent => tab.set_network(:late_request(3s))
    :failed => tab.set_network(:offline)
    :clashing => _ = study.admin.send(Server.checklist.save_notes(id, Edit.of("", "Secret two")))
  }

  if unsaved is not :typed { tab.click("Save notes") }
  if unsaved is :failed { wait(1m) }
  tab.set_network(:ok)
  tab.click("Hide meanings")
  tab
}

test "whatever takes the screen's place, unsaved notes stay hidden while the switch is on"
    with test_tabs {
  set_time_limit(5m)
  play(() => {
    (study, (rae, rae_id)) = (Study.of_three_words(), invited("rae", :researcher))
    tab = tab_with_hidden_notes(study, rae, each(Unsaved.all))
    always(
      () => not tab.screen().contains("Secret"),
      () => {
        match each(Replacement.all) {
          :demoted => study.admin.send(Server.people.set_role(rae_id, :volunteer))
          :disabled => study.admin.send(Server.people.set_disabled(rae_id, true))
          :password_changed =>
            signed_in("rae").send(Server.account.change_password("a-password", "another-password"))
          :no_such_address => tab.visit("/nowhere")
          :no_such_interview => tab.visit("/interviews/unknown")
          :visitors_screen => tab.visit("/forgot-password")
          :dialog_elsewhere => {
            tab.click("People")
            expect becomes_true(10s, () => tab.is_visible("Invite someone"))
            tab.click("Invite someone")
          }
        }

        wait(8s)
        if each(true, false) { tab.reload() }
        if tab.is_visible("Go to the start") {
          tab.click("Go to the start")
        } else {
          tab.visit("/")
        }

        wait(1s)
        tab.back()
        wait(1s)
      },
    )
  })
}

test "a hidden quote stays hidden on going back to a screen that has no frame" with test_tabs {
  play(() => {
    (study, (rae, rae_id)) = (Study.of_three_words(), invited("rae", :researcher))
    _ = study.agree("Ann", "Cy")
    tab = rae.open_tab("/nowhere")
    for link in ["Go to the start", "Interviews", "Ann & Cy"] { tab.click(link) }
    tab.type("Notes", "Secret one")
    tab.click("Hide meanings")
    study.admin.send(Server.people.set_role(rae_id, :volunteer))
    wait(8s)
    for _ in 0..3 { tab.back() }
    expect tab.address() == "/nowhere" and not tab.screen().contains("Secret")
    expect tab.screen().contains("A message about unsaved text is hidden")
  })
}

test "unsaved notes don't stay on the device after signing out" with test_tabs {
  play(() => {
    study = Study.of_three_words()
    address = "/interviews/{study.agree("Ann", "Bo")}"
    tab = study.admin.open_tab(address)
    tab.type("Notes", "Bo means bitter")
    wait(2s)
    tab.click("Sign out")
    sign_in_by_form(tab, "admin", "a-password")
    tab.visit(address)
    expect tab.value("Notes") == "" and not tab.screen().contains("Bo means")
  })
}
