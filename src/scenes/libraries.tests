import test_tabs { css }
import server/scenarios
import ../account { developer, maintainer }
import ../main { play }
import ./team { sample_team }

with scenarios, test_tabs

test "each library is shown with the bugs we still have, what they force, and its best upgrade" {
  play(() => {
    expect sample_team().ann.open_tab("/libraries").texts(css("tbody tr")) == [
      "date-fns 3.6.0 0 0 –",
      "pg 8.11.3 1 1 –",
      "playwright 1.44.1 1 1 –",
      "react 18.2.0 2 3 19.0.0 frees 2",
      "sharp not recorded 1 1 –",
      "vite 5.9.2 1 2 5.10.0 frees 1",
    ]
  })
}

test "a developer lists a library once, however it's spelled, and only a maintainer gives a version" {
  play(() => {
    tab = developer("ann").open_tab("/libraries")
    expect tab.is_visible("No libraries have been listed yet.")
      and not tab.is_visible("Change versions")
    for name in [" React ", "react"] {
      tab.click("List a library")
      tab.type("Name", name)
      tab.click("Add library")
    }

    expect tab.is_visible("That library is already listed.")
      and not tab.is_visible("Version in use")

    max = maintainer().open_tab("/libraries")
    max.click("List a library")
    max.type("Name", "axios")
    max.type("Version in use", "v1.7")
    max.click("Add library")
    expect max.texts(css("tbody tr")) == ["axios 1.7 0 0 –", "React not recorded 0 0 –"]
  })
}
