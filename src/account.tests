import test_tabs { open_tab }
import server/scenarios
import ./helpers/accounts { developer, maintainer }
import ./helpers/tabs { sign_in_by_form }
import ./libraries
import ./main { play }

test "signing in takes the right password, which its owner can change" with scenarios, test_tabs {
  play(() => {
    (_, tab) = (developer("ann"), open_tab("/"))
    sign_in_by_form(tab, "ann", "a-wrong-one")
    expect tab.is_visible("Those details don't match an account.")
    sign_in_by_form(tab, "ann", "a-password")
    tab.visit("/account")
    tab.type("Current password", "a-password")
    tab.type("New password", "another-password")
    tab.click("Change password")
    expect tab.is_visible("Your password has been changed.")
  })
}

test "a new name shows beside what that person has already done" with scenarios, test_tabs {
  play(() => {
    max = maintainer()
    _ = max.send(Server.libraries.add("react", none))
    tab = max.open_tab("/account")
    tab.type("Your name", "Max")
    tab.click("Change name")
    tab.click("History")
    expect tab.is_visible("Max listed react")
  })
}

test "nobody can take a teammate's name" with scenarios {
  play(() => {
    ann = developer("ann")
    expect ann.send(Server.account.rename(Edit.of("ann", "maintainer "))) fails e
      and e.kind is :invalid
    expect ann.send(Server.account.rename(Edit.of("ann", "Ann"))) == "Ann"
  })
}

test "the form for a new name says that it's taken" with scenarios, test_tabs {
  play(() => {
    tab = developer("ann").open_tab("/account")
    tab.type("Your name", "Maintainer")
    tab.click("Change name")
    expect tab.is_visible("Someone else on the team has that name.")
  })
}
