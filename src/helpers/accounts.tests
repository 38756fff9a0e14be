// The people in a scene, who each get a client or a tab by joining, being invited or signing in.
//
// `Server.FILE.NAME(…)` makes the call that the page would. A client's `send` sends it and returns
// the result, or fails as it would on the page. `post_call` returns the whole reply.
import test_tabs { BrowserTab }
import server/scenarios {
  Checkpoint, Reply, TestClient, anonymous, as_user, becomes_true, checkpoint, last_as_reply,
}
import ../../share/joining { anyone_may_join }
import ../account
import ../people
import ../reset
import ../roles { Role }
import ../volunteering

// The settings in `play` add an admin, who is `signed_in("admin")`.
pub fn signed_in(name: Str) -> TestClient {
  signing_in = Server.account.sign_in("{name}@example.com", "a-password")
  as_user(name).with_login(anonymous().post_call(signing_in))
}

// Returns someone who has made an account, and done nothing more.
pub fn joined(name: Str, goes_by: Text? = none) -> TestClient {
  if not anyone_may_join { return invited(name, goes_by: goes_by).0 }
  since = checkpoint()
  _ = post_join(name, none, goes_by)
  as_user(name).with_login(post_join(name, mailed_code(name, since), goes_by))
}

// Returns someone who has made an account, and declared that they're an adult.
pub fn enrolled(name: Str, goes_by: Text? = none) -> TestClient {
  client = joined(name, goes_by)
  client.send(Server.volunteering.enroll(true))
  client
}

// Returns someone whom the admin has invited, and their account's id.
pub fn invited(name: Str, role: Role = :volunteer, goes_by: Text? = none) -> (TestClient, Text) {
  (admin, since) = (signed_in("admin"), checkpoint())
  admin.send(Server.people.invite(goes_by else name, "{name}@example.com", role))
  anonymous().send(Server.reset.set_password(mailed_code(name, since), "a-password"))
  (signed_in(name), id_of(admin, name))
}

pub fn id_of(staff: TestClient, name: Str) -> Text {
  everyone = staff.send(Server.people.list())
  copy (everyone.first_where(it => it.email == "{name}@example.com") else panic("not listed")).id
}

// `name` makes their address, and is also their name unless they go by another.
pub fn post_join(name: Str, code: Text?, goes_by: Text? = none) -> Reply {
  anonymous()
    .post_call(Server.account.join(goes_by else name, "{name}@example.com", "a-password", code))
}

// Returns the code in the newest mail to them, which starts with that or with a link that ends in
// it.
pub fn mailed_code(name: Str, since: Checkpoint) -> Text {
  to_them: Text = "MAIL {name.lower_ascii()}@example.com"
  expect becomes_true(20s, () => not since.outgoing_calls(to_them).is_empty())
  line = copy last_as_reply(since.outgoing_calls(to_them)).body.lines()[0]
  Text(line.cut('#').1 else line)
}

pub fn join_by_form(tab: BrowserTab, name: Str) {
  if not anyone_may_join {
    _ = invited(name)
    return sign_in_by_form(tab, name, "a-password")
  }

  tab.click("Create an account")
  tab.type("Email", "{name}@example.com")
  tab.type("Name", name)
  tab.type("Password", "a-password")
  since = checkpoint()
  tab.click("Join")
  tab.type("Code", mailed_code(name, since))
  tab.click("Join")
}

pub fn sign_in_by_form(tab: BrowserTab, name: Str, password: Str) {
  tab.type("Email", "{name}@example.com")
  tab.type("Password", password)
  tab.click("Sign in")
}
