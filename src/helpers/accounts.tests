// People for a scene, and their invitations. Everyone's password is "a-password".
import server/scenarios {
  Checkpoint, TestClient, anonymous, as_user, becomes_true, checkpoint, last_as_reply,
}
import ../account
import ../people
import ../reset
import ../roles { Role }

// The first one, whom the settings in `play` add.
pub fn maintainer() -> TestClient { signed_in("admin") }

pub fn developer(name: Str) -> TestClient { invited(name).0 }

// Returns someone who has accepted the first maintainer's invitation, and their account's id.
pub fn invited(name: Str, role: Role = :developer, login: Str? = none) -> (TestClient, Text) {
  (admin, own_login) = (maintainer(), login else name)
  expect accepts(invite(admin, name, role: role, login: own_login))
  (signed_in(own_login), id_of(admin, own_login))
}

// Returns the code in the link that they're mailed. Their login is their name, unless it's given.
pub fn invite(sender: TestClient, name: Str, role: Role = :developer, login: Str? = none) -> Text {
  since = checkpoint()
  sender.send(Server.people.invite(name, address_of(login else name), role))
  mailed_code(login else name, since)
}

// Whether the link sets a password.
pub fn accepts(code: Str) -> Bool {
  status = anonymous().post_call(Server.reset.set_password(code, "a-password")).status()
  expect status is 200 | 400 | 403
  status == 200
}

// Returns the code in the newest mail to them, which starts with a link that ends in it.
pub fn mailed_code(login: Str, since: Checkpoint) -> Text {
  to_them: Text = "MAIL {address_of(login)}"
  expect becomes_true(20s, () => not since.outgoing_calls(to_them).is_empty())
  line = copy last_as_reply(since.outgoing_calls(to_them)).body.lines()[0]
  Text(line.cut('#').1 else line)
}

pub fn signed_in(login: Str) -> TestClient {
  signing_in = Server.account.sign_in(address_of(login), "a-password")
  as_user(login.lower_ascii()).with_login(anonymous().post_call(signing_in))
}

pub fn address_of(login: Str) -> Text { "{login.lower_ascii()}@example.com" }

pub fn id_of(staff: TestClient, login: Str) -> Text {
  everyone = staff.send(Server.people.list())
  copy (everyone.first_where(it => it.email == address_of(login)) else panic("not listed")).id
}

// Everyone's, sorted.
pub fn names(staff: TestClient) -> List<Text> {
  staff.send(Server.people.list()).map(it => Text(it.name)).sorted()
}
