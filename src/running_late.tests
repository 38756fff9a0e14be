// The dialog in which a researcher pushes a round back.
import test_tabs { BrowserTab, css }
import server/scenarios { becomes_true, wait }
import ./helpers/accounts { enrolled }
import ./helpers/morning { Morning, wait_until }
import ./helpers/samples { booked, in_room_four }
import ./helpers/screens { move_texts, slot_texts }
import ./helpers/volunteers { accept_newest, decline_newest }
import ./interviews
import ./main { play }

with scenarios, test_tabs

fn round_tab(morning: Morning) -> BrowserTab {
  morning.study.admin.open_tab("/rounds/{morning.round_id}")
}

// Lists the moves for delaying Ann & Bo by the usual 15 minutes.
fn listing_tab(morning: Morning) -> BrowserTab {
  tab = round_tab(morning)
  tab.click("Running late: Ann & Bo")
  tab.click("List the moves")
  tab
}

fn offers_to_move(tab: BrowserTab) -> Bool { tab.screen().contains("Move ") }

const first_two: List<Text> = [
  "Ann & Bo 10:00 AM moves to 10:15 AM",
  "Cy & Di 10:45 AM moves to 11:00 AM",
]

test "a researcher lists the moves and confirms them, and the round shows the new starts" {
  play(() => {
    morning = Morning()
    tab = listing_tab(morning)
    expect tab.value("Delay in minutes") == "15"
      and move_texts(tab) == first_two
      and offers_to_move(tab)
    expect morning.starts() == ["10:00", "10:45", "12:00"]

    tab.set_network(each(:ok, :lost_reply(1)))
    tab.click("Move 2 interviews")
    expect becomes_true(20s, () => tab.count(css("dialog")) == 0)
    expect slot_texts(tab) == [
      "10:00 AM Ann & Bo Rearranged: 10:15 AM · 45 minutes · Room 4 Awaiting replies",
      "10:45 AM Cy & Di Rearranged: 11:00 AM · 45 minutes · Room 4 Ready to talk",
      "12:00 PM Ed & Fay Awaiting replies",
    ]
  })
}

test "a new delay takes the old list away, and canceling leaves nothing behind" {
  play(() => {
    morning = Morning()
    tab = listing_tab(morning)
    for delay in ["0", "241", "1.5", ""] {
      tab.type("Delay in minutes", delay)
      tab.click("List the moves")
      expect tab.attribute("Delay in minutes", "aria-invalid") == "true"
      expect move_texts(tab).is_empty() and not offers_to_move(tab)
    }

    tab.type("Delay in minutes", "31")
    tab.click("List the moves")
    expect move_texts(tab)[2] == "Ed & Fay 12:00 PM moves to 12:01 PM"
    tab.type("Delay in minutes", "30")
    expect move_texts(tab).is_empty() and not offers_to_move(tab)

    tab.click("Cancel")
    tab.click(each("Running late: Ann & Bo", "Running late: Cy & Di"))
    expect tab.value("Delay in minutes") == "15" and move_texts(tab).is_empty()
    expect not tab.screen().contains("unsaved")
    expect morning.starts() == ["10:00", "10:45", "12:00"]
  })
}

test "only an open interview that has a time has the button" {
  play(() => {
    morning = Morning()
    expect round_tab(morning).count(css("button", text: "Running late")) == 3
    match each("withdrawn", "finished", "no time") {
      "withdrawn" => decline_newest(morning.study.di)
      "finished" => morning.study.admin.send(Server.interviews.finish(morning.cy_di))
      else => morning.study.rearrange(morning.cy_di, in_room_four)
    }

    tab = round_tab(morning)
    expect tab.count(css("button", text: "Running late")) == 2
    expect not tab.is_visible("Running late: Cy & Di")
  })
}

test "if Di withdraws, confirming moves nothing, and the page shows the new list" {
  play(() => {
    morning = Morning()
    tab = listing_tab(morning)
    decline_newest(morning.study.di)
    wait(15s)
    expect move_texts(tab) == first_two
    tab.click("Move 2 interviews")
    expect tab.is_visible("Nothing was moved. The moves have changed since they were listed.")
    expect tab.screen().lines().count(line => line.contains("have changed")) == 1
    expect move_texts(tab) == first_two[..1] and morning.starts() == ["10:00", "10:45", "12:00"]
    tab.click("Move 1 interview")
    expect morning.starts() == ["10:15", "10:45", "12:00"]
  })
}

test "if Bo accepts, confirming still works" {
  play(() => {
    morning = Morning()
    tab = listing_tab(morning)
    accept_newest(morning.study.bo)
    wait(15s)
    tab.click("Move 2 interviews")
    expect morning.starts() == ["10:15", "11:00", "12:00"]
  })
}

test "if the late interview is itself off, the page says so and lists nothing" {
  play(() => {
    morning = Morning()
    tab = listing_tab(morning)
    decline_newest(morning.study.bo)
    wait(15s)
    tab.click("Move 2 interviews")
    expect tab.has_text(css("dialog"), "Nothing was moved. This interview is off")
    expect move_texts(tab).is_empty() and morning.starts() == ["10:00", "10:45", "12:00"]
  })
}

test "a move that can't be made says why, and there's no confirming the rest" {
  play(() => {
    morning = Morning()
    wait_until("10:20")
    _ = morning.study.invite("Bo", "Di", booked("11:30", 15))
    tab = listing_tab(morning)
    expect move_texts(tab) == [
      "{first_two[0]} The new start has already passed.",
      "{first_two[1]} That would overlap Di's interview with Bo (Room 4).",
    ]
    expect tab.is_disabled("Move 2 interviews")
  })
}

test "a confirmation whose fate isn't known keeps its list, and isn't made twice" {
  play(() => {
    morning = Morning()
    tab = listing_tab(morning)
    tab.set_network(:lost_reply(1000))
    tab.click("Move 2 interviews")
    wait(2m)
    tab.set_network(:ok)
    expect move_texts(tab) == first_two and not tab.screen().contains("Nothing was moved")
    tab.click("Move 2 interviews")
    wait(20s)
    expect morning.starts() == ["10:15", "11:00", "12:00"]
  })
}

test "the list has namesakes' addresses, and the date of a start on the next day" {
  play(() => {
    morning = Morning()
    _ = enrolled("other-ann", goes_by: "ann")
    morning.study.rearrange(morning.ann_bo, booked("23:50", 45))
    tab = round_tab(morning)
    tab.click("Running late: Ann Ann@example.com & Bo")
    tab.click("List the moves")
    expect move_texts(tab) == ["Ann Ann@example.com & Bo 11:50 PM moves to Mar 6, 2027, 12:05 AM"]
  })
}
