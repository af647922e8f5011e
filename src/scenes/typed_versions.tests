// A version is read from just what's in its field, however that got there.
import test_tabs { css }
import server/scenarios
import ../../share/version { version }
import ../account { maintainer }
import ../libraries { library_named }
import ../main { play }
import ../merging { add_react_bugs }
import ../workarounds { add_workaround }

with scenarios, test_tabs

const planner_field = "Version of react to try"
const mistake = "Enter a version number, such as 2.10.1 or 3.0.0-rc.1."

test "a space that's typed inside a version is a mistake, and one around it isn't" {
  play(() => {
    max = maintainer()
    _ = add_workaround(max, "Shim", [add_react_bugs(max).0])
    tab = max.open_tab("/planner")
    for slip in ["18 3", "18. 3"] {
      tab.type(planner_field, slip)
      for is_reloaded in [false, true] {
        if is_reloaded { tab.reload() }
        expect tab.is_visible(mistake) and tab.value(planner_field) == slip
        expect not tab.has_text(css(".outcome"), "W-1") and not tab.is_visible("Record as in use")
      }
    }

    tab.type(planner_field, " 18.3 ")
    expect tab.is_visible("Frees 1 workaround") and not tab.is_visible(mistake)
    expect tab.attribute("Try react 18.3", "aria-pressed") == "true"
    tab.click("Record as in use")
    tab.click("Record")
    expect library_named(max, "react").in_use == version("18.3")
  })
}
