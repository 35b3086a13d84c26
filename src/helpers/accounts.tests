// Getting a client for someone. Everyone's address is NAME@example.com, and they share a password.
//
// `Server.FILE.NAME(…)` makes the call that the page would. A client's `send` sends it and returns
// the result, or fails as it would on the page. `post_call` returns the whole reply.
import test_tabs { BrowserTab }
import server/scenarios {
  Checkpoint, TestClient, anonymous, as_user, becomes_true, checkpoint, last_as_reply,
}
import ../account
import ../people
import ../reset
import ../roles { Role }

// The settings in `play` add an admin, who is `signed_in("admin")`.
pub fn signed_in(name: Str) -> TestClient {
  signing_in = Server.account.sign_in("{name}@example.com", "a-password")
  as_user(name).with_login(anonymous().post_call(signing_in))
}

pub fn sign_in_by_form(tab: BrowserTab, name: Str, password: Str) {
  tab.type("Email", "{name}@example.com")
  tab.type("Password", password)
  tab.click("Sign in")
}

// Returns someone who has accepted an invitation, and their account's id. The admin invites them
// under the name that's in their address, unless `by` or `called` says otherwise.
pub fn invited(
  name: Str,
  role: Role = :manager,
  chain_id: Text? = none,
  by: TestClient? = none,
  called: Str? = none,
) -> (TestClient, Text) {
  (staff, since) = (by else signed_in("admin"), checkpoint())
  staff.send(Server.people.invite(called else name, "{name}@example.com", role, chain_id))
  (accept_invitation(name, since), account_id(staff, name))
}

// Chooses a password by the link that was mailed, and signs in.
pub fn accept_invitation(name: Str, since: Checkpoint) -> TestClient {
  anonymous().send(Server.reset.set_password(mailed_code(name, since), "a-password"))
  signed_in(name)
}

// The code at the end of the link that their newest mail begins with.
pub fn mailed_code(name: Str, since: Checkpoint) -> Text {
  to_them: Text = "MAIL {name.lower_ascii()}@example.com"
  expect becomes_true(20s, () => not since.outgoing_calls(to_them).is_empty())
  link = copy last_as_reply(since.outgoing_calls(to_them)).body.lines()[0]
  Text(link.cut('#').1 else panic("the mail has no link"))
}

pub fn account_id(staff: TestClient, name: Str) -> Text {
  everyone = staff.send(Server.people.list())
  copy (everyone.first_where(it => it.email == "{name}@example.com") else panic("not listed")).id
}
