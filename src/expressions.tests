import test_tabs { css }
import server/scenarios { anonymous }
import ./account { joined, signed_in }
import ./main { play }
import ../share/wording { worded }

with scenarios

test "a researcher lists an expression, and is told of each mistake" with test_tabs {
  play(() => {
    tab = signed_in("admin").open_tab("/expressions")
    expect tab.has_text(css(".empty"), "There are no expressions yet.")
    tab.click("Add an expression")
    tab.type("Expression", "salty")
    tab.type("Meaning 1", "bitter")
    tab.type("Meaning 2", "crude")
    expect tab.is_disabled("Remove meaning 3")
    tab.click("Save")
    expect tab.is_visible("Enter a meaning of up to 120 characters.")

    tab.type("Meaning 3", " Bitter")
    tab.click("Save")
    expect tab.is_visible("That meaning is listed twice.")

    tab.click("Add a meaning")
    tab.type("Meaning 4", "pricey")
    tab.click("Remove meaning 3")
    tab.click("Save")
    expect tab.texts(css(".phrase")) == ["salty"]
    expect tab.texts(css("article li")) == ["bitter", "crude", "pricey"]
  })
}

test "an expression isn't listed twice, however it's typed" {
  play(() => {
    admin = signed_in("admin")
    _ = admin.send(Server.expressions.add(worded("no cap")))
    expect admin.send(Server.expressions.add(worded(" No  Cap"))) fails e
      and e.message == "“no cap” is already on the list."
  })
}

test "only a researcher sees the list or adds to it" {
  play(() => {
    ann = joined("ann")
    expect ann.send(Server.expressions.add(worded("bet"))) fails e and e.kind is :forbidden
    expect ann.send(Server.expressions.list()) fails e and e.kind is :forbidden
    expect anonymous().send(Server.expressions.list()) fails e and e.kind is :signed_out
  })
}
