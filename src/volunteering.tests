import test_tabs { open_tab }
import server/scenarios { TestClient }
import ./account { join_by_form, joined, signed_in }
import ./main { play }

with scenarios

// Returns someone who has made an account, and declared that they're an adult.
pub fn enrolled(name: Str) -> TestClient {
  client = joined(name)
  client.send(Server.volunteering.enroll(true))
  client
}

test "a newcomer takes part only once they've declared that they're an adult" with test_tabs {
  play(() => {
    tab = open_tab("/")
    join_by_form(tab, "ann")
    expect tab.address() == "/take-part"
    tab.click("Take part")
    expect tab.is_visible("You have to be 18 or older to take part.")
    expect not signed_in("ann").send(Server.account.me()).is_enrolled

    tab.click("I'm 18 or older")
    tab.click("Take part")
    expect signed_in("ann").send(Server.account.me()).is_enrolled
  })
}

test "a researcher can't take part" {
  play(() => {
    expect signed_in("admin").send(Server.volunteering.enroll(true)) fails e
      and e.kind is :forbidden
  })
}
