// The steps under "Trying it" in README.md, so change the two together.
import test_tabs { BrowserTab, css, open_tab }
import server/scenarios
import ./helpers/accounts { join_by_form, sign_in_by_form }
import ./main { play }

fn change_to(tab: BrowserTab, name: Str) {
  tab.click("Sign out")
  sign_in_by_form(tab, name, "a-password")
}

test "a newcomer gets from listing an expression to ticking it off, in one tab"
    with scenarios, test_tabs {
  set_time_limit(2m)
  play(() => {
    tab = open_tab("/")
    sign_in_by_form(tab, "admin", "a-password")
    tab.click("Add an expression")
    tab.type("Expression", "salty")
    for i, meaning in ["bitter", "crude", "pricey"] { tab.type("Meaning {i + 1}", meaning) }
    tab.click("Save")

    for (name, meaning) in [("Ann", "bitter"), ("Bo", "crude")] {
      tab.click("Sign out")
      join_by_form(tab, name)
      for press in ["I'm 18 or older", "Take part", meaning] { tab.click(press) }
    }

    change_to(tab, "admin")
    expect tab.texts(css(".score")) == ["1"]
    tab.click("Ann & Bo")
    tab.type("Where", "Room 4")
    tab.click("Send the invitation")

    for name in ["Ann", "Bo"] {
      change_to(tab, name)
      tab.click(css("nav a[href='/my-interviews']"))
      tab.click("Accept")
    }

    expect tab.texts(css("ol li")) == ["salty"]
    expect not ["bitter", "crude"].any(meaning => tab.screen().contains(meaning))

    change_to(tab, "admin")
    for press in ["Interviews", "Ann & Bo", "salty"] { tab.click(press) }
    expect tab.is_visible("1 of 1 covered")
    for press in ["Mark as finished", "Yes, finish"] { tab.click(press) }
    expect tab.texts(css(".stage")) == ["Finished"]
  })
}
