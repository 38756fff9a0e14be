// The screens on which a researcher plans a round and sends it.
import test_tabs { BrowserTab, css }
import server/scenarios { wait }
import ./helpers/accounts { enrolled }
import ./helpers/samples { booked, meanings }
import ./helpers/screens { slot_texts }
import ./helpers/study { Study }
import ./helpers/volunteers { fill_in }
import ./interviews
import ./main { play }
import ./rounds
import ./volunteering

with scenarios, test_tabs

// Enters Room 4, with 45-minute slots at 10:00, 10:45 and 11:30.
fn planning_tab(study: Study) -> BrowserTab {
  tab = study.admin.open_tab("/rounds")
  tab.click("Plan a round")
  expect tab.value("Length in minutes") == "60"
  tab.type("Where", "Room 4")
  tab.type("Length in minutes", "45")
  tab.type("Slot 1", "2027-03-05T10:00")
  tab.click("Add the next slot")
  tab.click("Add the next slot")
  tab.click("Propose pairs")
  wait(1s)
  tab
}

// The proposal once it has been worked out, as in "10:00 AM Ann & Bo 4 differences".
fn proposal(tab: BrowserTab) -> List<Text> {
  wait(1s)
  slot_texts(tab).map(text => text.replace(" Strike out", ""))
}

fn send(tab: BrowserTab, button: Str) {
  tab.click(button)
  tab.click("Send")
}

const all_three: List<Text> = [
  "10:00 AM Ann & Bo 4 differences",
  "10:45 AM Cy & Di 4 differences",
  "11:30 AM Ed & Fay 1 difference",
]

test "a researcher plans a round and sends it, and a second tab adds nothing" {
  play(() => {
    study = Study.of_six()
    (tab, other) = (planning_tab(study), planning_tab(study))
    expect proposal(tab) == all_three
    expect not ["salty", "bitter", "crude"].any(word => tab.received_text().contains(word))
    tab.click("Send 3 invitations")
    expect study.admin.send(Server.interviews.list()).is_empty()
    tab.click("Send")
    expect slot_texts(tab)[2] == "11:30 AM Ed & Fay Awaiting replies"
    expect not tab.screen().contains("unsaved")

    expect proposal(other) == all_three
    send(other, "Send 3 invitations")
    expect other.count(css(".objection")) == 3
    expect study.admin.send(Server.interviews.list()).map(it => it.plan)
      == ["11:30", "10:45", "10:00"].map(clock => booked(clock, 45))
    expect study.admin.send(Server.rounds.list()).size == 1
  })
}

test "a round is sent once, whatever the network does" {
  play(() => {
    study = Study.of_six()
    tab = planning_tab(study)
    tab.set_network(each(:lost_request(1), :lost_reply(1), :repeat(5s)))
    send(tab, "Send 3 invitations")
    wait(45s)
    [round] = study.admin.send(Server.rounds.list()) else panic("there should be one")
    expect tab.address() == "/rounds/{round.id}" and round.filled == 3
  })
}

test "changing a setting or the round works it out again, and nothing stale can be sent" {
  play(() => {
    study = Study.of_six()
    tab = planning_tab(study)
    tab.type("Minimum differences", "2")
    expect tab.is_disabled("Send 3 invitations")
    expect proposal(tab) == all_three[..2] + ["11:30 AM Empty"]
    tab.type("Minimum differences", "5")
    expect proposal(tab) == ["10:00 AM Empty", "10:45 AM Empty", "11:30 AM Empty"]
    expect tab.is_disabled("Send 0 invitations")

    _ = study.invite("Ann", "Ed", booked("09:30"))
    tab.type("Minimum differences", "1")
    expect proposal(tab) == ["10:00 AM Bo & Cy 4 differences", "10:45 AM Empty", "11:30 AM Empty"]
    tab.click("First-timers only")
    expect proposal(tab)[..2]
      == ["10:00 AM Cy & Di 4 differences", "10:45 AM Ann & Bo 4 differences"]

    tab.click("Remove slot 1")
    tab.type("Where", "Room 5")
    expect proposal(tab) == ["10:45 AM Ann & Bo 4 differences", "11:30 AM Cy & Di 4 differences"]
    send(tab, "Send 2 invitations")
    expect tab.is_visible("Room 5 · 45 minutes each")
  })
}

test "striking out a person or a pair, or undoing that, works it out again" {
  play(() => {
    study = Study.of_six()
    tab = planning_tab(study)
    tab.click("Strike out Ann & Bo")
    tab.click("Bo")
    expect proposal(tab)
      == ["10:00 AM Cy & Di 4 differences", "10:45 AM Ann & Ed 2 differences", "11:30 AM Empty"]
    tab.click("Undo striking out Bo")
    expect proposal(tab) == all_three

    tab.click("Strike out Ann & Bo")
    tab.click("Just this pair")
    expect proposal(tab)
      == ["10:00 AM Bo & Cy 4 differences", "10:45 AM Di & Ed 3 differences", "11:30 AM Empty"]
    tab.click("Strike out Di & Ed")
    tab.click("Di")
    expect proposal(tab)[1] == "10:45 AM Ann & Ed 2 differences"
    expect tab.texts(css(".struck del")) == ["Ann & Bo", "Di"]

    // They outlast a refusal.
    study.cy.send(Server.volunteering.set_on_break(true))
    send(tab, "Send 2 invitations")
    tab.click("Propose again")
    expect proposal(tab)
      == ["10:00 AM Ann & Ed 2 differences", "10:45 AM Bo & Fay 1 difference", "11:30 AM Empty"]
  })
}

test "namesakes' addresses are shown wherever a round names them" {
  play(() => {
    study = Study.of_six()
    fill_in(enrolled("other_bo", "bo"), meanings([1]))
    (tab, bo) = (planning_tab(study), "Bo Bo@example.com")
    expect proposal(tab)[0] == "10:00 AM Ann & {bo} 4 differences"
    tab.click("Strike out Ann & {bo}")
    tab.click(bo)
    expect tab.texts(css(".struck del")) == [bo]
    tab.click("Undo striking out {bo}")
    wait(1s)

    study.bo.send(Server.volunteering.set_on_break(true))
    send(tab, "Send 3 invitations")
    expect tab.texts(css(".objection strong")) == ["Ann & {bo}"]
    study.bo.send(Server.volunteering.set_on_break(false))
    wait(1s)
    send(tab, "Send 3 invitations")
    expect tab.texts(css(".timetable a"))
      == ["Ann & {bo}", "Cy & Di", "bo other_bo@example.com & Ed"]
  })
}

test "a refused sending says which pair and why, and keeps what was entered" {
  play(() => {
    study = Study.of_six()
    tab = planning_tab(study)
    study.di.send(Server.volunteering.set_on_break(true))
    wait(10s)
    send(tab, "Send 3 invitations")
    expect tab.is_visible("Nothing was sent.")
    expect tab.texts(css(".objection"))
      == ["Cy & Di, Mar 5, 2027, 10:45 AM: One of them isn't open to invitations right now."]
    expect proposal(tab) == all_three and tab.value("Where") == "Room 4"
    expect tab.value("Length in minutes") == "45" and tab.value("Slot 3") == "2027-03-05T11:30"

    tab.click("Propose again")
    expect proposal(tab) == [all_three[0], "10:45 AM Cy & Ed 2 differences", "11:30 AM Empty"]
    expect tab.count(css(".alert")) == 0
  })
}

test "the form says what's wrong with its slots, and has from 1 to 50 of them" {
  play(() => {
    tab = planning_tab(Study.of_six())
    tab.type("Slot 2", "2027-03-05T10:44")
    expect proposal(tab).is_empty() and tab.is_visible("Slots 1 and 2 overlap.")
    tab.type("Slot 2", "2027-02-28T10:45")
    expect proposal(tab).is_empty() and tab.is_visible("Slot 2 has already passed.")
    tab.type("Slot 2", "")
    tab.click("Propose pairs")
    expect proposal(tab).is_empty() and tab.count(css(".field-error")) == 1

    // The next slot follows the latest, wherever that was entered.
    tab.type("Slot 2", "2027-03-05T14:00")
    tab.click("Add the next slot")
    expect tab.value("Slot 4") == "2027-03-05T14:45"
    for _ in 4..50 { tab.click("Add the next slot") }
    expect tab.is_disabled("Add the next slot") and proposal(tab).size == 50

    tab.click("Rounds")
    tab.click("Plan a round")
    expect tab.is_disabled("Remove slot 1")
  })
}

test "filling empty slots starts from the default settings each time" {
  play(() => {
    study = Study.of_six()
    address: Text = "/rounds/{study.round_that_bo_declines()}"
    (tab, other) = (study.admin.open_tab(address), study.admin.open_tab("{address}/fill"))
    at_first: List<Text> = [
      "10:00 AM Ann & Ed 2 differences",
      "10:45 AM Already filled",
      "11:30 AM Empty",
    ]
    tab.click("Fill empty slots")
    expect proposal(tab) == at_first
    tab.click("Strike out Ann & Ed")
    tab.click("Ann")
    expect proposal(tab)[0] == "10:00 AM Ed & Fay 1 difference"
    tab.type("Minimum differences", "2")
    tab.click("First-timers only")

    tab.click("Back to the round")
    tab.click("Fill empty slots")
    expect proposal(tab) == at_first
    expect tab.value("Minimum differences") == "1" and tab.is_checked("First-timers only")
    send(tab, "Send 1 invitation")
    expect slot_texts(tab)[0] == "10:00 AM Ann & Bo Declined Ann & Ed Awaiting replies"

    send(other, "Send 1 invitation")
    expect other.has_text(css(".objection"), "Their slot has been filled.")

    for open in [tab, other] { open.close() }
    wait(5 * 24h)
    later = study.admin.open_tab(address)
    expect slot_texts(later)[2] == "11:30 AM Empty, and has passed"
    expect not later.is_visible("Fill empty slots")
  })
}
