// The example under "Using it" in README.md, in its own words.
import test_tabs { css, open_tab }
import server/scenarios { checkpoint }
import ../helpers/accounts { mailed_code, maintainer }
import ../helpers/tabs { group, sign_in_by_form }
import ../main { play }

with scenarios, test_tabs

test "a newcomer can follow README.md from an invitation to a removal" {
  set_time_limit(2m)
  play(() => {
    (you, since) = (maintainer().open_tab("/people"), checkpoint())
    you.type("Their name", "Ann")
    you.type("Their email", "ann@example.com")
    you.click("Invite")
    ann = open_tab("/reset#{mailed_code("ann", since)}", browser: "private")
    ann.type("Password", "a-password")
    ann.click("Set password")
    ann.click("Sign in with it")
    sign_in_by_form(ann, "ann", "a-password")

    ann.click("Record a workaround")
    ann.type("What it does", "Delay the skeleton")
    ann.type("Where it is", "web/Skeleton.tsx")
    ann.click("New bug")
    ann.type(css("#bug-library"), "react")
    ann.type("What goes wrong", "Fallback flickers")
    ann.type("Fixed in version", "18.3")
    ann.click("Record bug")
    ann.click("Record workaround")
    expect ann.address() == "/workarounds/1"
    expect ann.texts(css(".verdict b")) == ["Needs an upgrade"]

    you.click("Planner")
    you.type("Version of react to try", "18.2")
    you.click("Record as in use")
    you.click("Record")
    expect you.texts(css("section[aria-label^=Upgrades] li"))
      == ["react 18.2 → 18.3 frees 1 Preview"]

    you.click("Preview react")
    expect you.is_visible("Frees 1 workaround")
    you.click("Record as in use")
    you.click("Record")
    expect group(you, "Ready to remove") == ["W-1"]

    ann.click("Overview")
    ann.click("Mark W-1 as removed")
    ann.click("Yes, it's removed")
    expect ann.is_visible("0 workarounds are in the code.")
  })
}
