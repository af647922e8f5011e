// Scenes get their users from `developer` and `maintainer`, and from people.tests.
import test_tabs { BrowserTab, open_tab }
import server/scenarios {
  Checkpoint, Reply, TestClient, anonymous, as_user, becomes_true, checkpoint, last_as_reply,
}
import ./libraries
import ./main { play }
import ./people { invited }

pub fn developer(name: Str) -> TestClient { invited(name).0 }

// The settings in `play` add this one.
pub fn maintainer() -> TestClient { signed_in("admin") }

// Returns the code in the newest mail to them, which starts with a link that ends in it.
pub fn mailed_code(name: Str, since: Checkpoint) -> Text {
  to_them: Text = "MAIL {name.lower_ascii()}@example.com"
  expect becomes_true(20s, () => not since.outgoing_calls(to_them).is_empty())
  line = copy last_as_reply(since.outgoing_calls(to_them)).body.lines()[0]
  Text(line.cut('#').1 else line)
}

pub fn signed_in(name: Str) -> TestClient {
  signing_in = Server.account.sign_in("{name}@example.com", "a-password")
  as_user(name).with_login(anonymous().post_call(signing_in))
}

pub fn sign_in_by_form(tab: BrowserTab, name: Str, password: Str) {
  tab.type("Email", "{name}@example.com")
  tab.type("Password", password)
  tab.click("Sign in")
}

test "signing in takes the right password, which its owner can change" with scenarios, test_tabs {
  play(() => {
    (_, tab) = (developer("ann"), open_tab("/"))
    sign_in_by_form(tab, "ann", "a-wrong-one")
    expect tab.is_visible("Those details don't match an account.")
    sign_in_by_form(tab, "ann", "a-password")
    tab.visit("/account")
    tab.type("Current password", "a-password")
    tab.type("New password", "another-password")
    tab.click("Change password")
    expect tab.is_visible("Your password has been changed.")
  })
}

test "a new name shows beside what that person has already done" with scenarios, test_tabs {
  play(() => {
    max = maintainer()
    _ = max.send(Server.libraries.add("react", none))
    tab = max.open_tab("/account")
    tab.type("Your name", "Max")
    tab.click("Change name")
    tab.click("History")
    expect tab.is_visible("Max listed react")
  })
}

test "nobody can take a teammate's name" with scenarios {
  play(() => {
    ann = developer("ann")
    expect ann.send(Server.account.rename(Edit.of("ann", "maintainer "))) fails e
      and e.kind is :invalid
    expect ann.send(Server.account.rename(Edit.of("ann", "Ann"))) == "Ann"
  })
}

test "the form for a new name says that it's taken" with scenarios, test_tabs {
  play(() => {
    tab = developer("ann").open_tab("/account")
    tab.type("Your name", "Maintainer")
    tab.click("Change name")
    expect tab.is_visible("Someone else on the team has that name.")
  })
}
