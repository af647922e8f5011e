// An invitation lasts only while whoever sent it last is a maintainer who can sign in.
import server/scenarios { TestClient, anonymous, checkpoint }
import ./account { UserName, mailed_code }
import ./main { play }
import ./people { invited }
import ./reset
import ./roles { Role }

with scenarios

fn address_of(name: Str) -> Text { "{name.lower_ascii()}@example.com" }

// Returns the code in the link that they're mailed.
fn invite(sender: TestClient, name: UserName, role: Role = :developer) -> Text {
  since = checkpoint()
  sender.send(Server.people.invite(name, address_of(name), role))
  mailed_code(name, since)
}

// Whether the link sets a password.
fn accepts(code: Str) -> Bool {
  status = anonymous().post_call(Server.reset.set_password(code, "a-password")).status()
  expect status is 200 | 400 | 403
  status == 200
}

test "a maintainer who has been disabled or demoted can't get back in by inviting themselves" {
  play(() => {
    ((max, _), (eve, eve_id)) = (invited("Max", :maintainer), invited("Eve", :maintainer))
    code = invite(eve, "Evelyn", :maintainer)
    max.send(
      each(Server.people.set_disabled(eve_id, true), Server.people.set_role(eve_id, :developer))
    )
    expect not accepts(code)
  })
}
