import test_tabs { css }
import server/scenarios
import ../../share/helpers { version }
import ../../share/workaround { WorkaroundId }
import ../helpers/accounts { developer }
import ../helpers/records { library_named, remove, set_version }
import ../helpers/tabs { group }
import ../helpers/team { sample_team }
import ../main { play }
import ../workarounds

with scenarios, test_tabs

test "a preview shows what one upgrade frees, and what takes two, without changing anything" {
  play(() => {
    max = sample_team().max
    before = max.send(Server.workarounds.list())
    tab = max.open_tab("/planner")
    expect tab.texts(css(".suggestions button"))
      == ["8.12.0", "18.3.0 frees 1", "19.0.0 frees 2", "5.10.0 frees 1"]

    tab.click("Try react 18.3.0")
    expect tab.is_visible("Frees 1 workaround")
      and group(tab, "Would be ready to remove") == ["W-2"]
    expect group(tab, "Would still be needed") == ["W-9", "W-4"]
    expect tab.texts(css(".reason")) == [
      "vite: fixed in 5.10.0, but we'd have 5.9.2",
      "react: fixed in 19.0.0, but we'd have 18.3.0",
    ]

    tab.type("Version of vite to try", "5.10")
    tab.reload()
    expect tab.is_visible("Frees 3 workarounds")
      and group(tab, "Would be ready to remove") == ["W-9", "W-3", "W-2"]

    tab.click("Try every fix")
    expect group(tab, "Would be ready to remove") == ["W-9", "W-4", "W-3", "W-2"]
    expect group(tab, "Could stay removed") == ["W-6"]
      and group(tab, "Would still be needed").is_empty()
    expect max.send(Server.workarounds.list()) == before
  })
}

test "a maintainer is warned of what a downgrade brings back, and then records it" {
  play(() => {
    max = sample_team().max
    tab = max.open_tab("/planner")
    tab.type("Version of vite to try", "5.4")
    tab.type("Version of react to try", "18.0")
    expect tab.is_visible("Frees nothing") and tab.is_visible("vite 5.4 (downgrade)")
    expect group(tab, "Would be needed again") == ["W-8"]
      and group(tab, "Would no longer be ready") == ["W-1"]

    tab.click("Record as in use")
    expect tab.is_visible(
      "react 18.2.0 → 18.0, vite 5.9.2 → 5.4. 1 removed workaround will be needed again."
    )
    tab.click("Record")
    expect library_named(max, "vite").in_use == version("5.4")
    expect library_named(max, "react").in_use == version("18.0")
  })
}

test "nothing is recorded if the maintainer says no to the question" {
  play(() => {
    max = sample_team().max
    tab = max.open_tab("/planner?versions=1:19")
    tab.click("Record as in use")
    tab.click("Cancel")
    expect library_named(max, "react").in_use == version("18.2.0")
  })
}

test "the question counts the removed workarounds that come back, and not the ready ones" {
  play(() => {
    tab = sample_team().max.open_tab("/planner?versions=1:17")
    tab.click("Record as in use")
    expect tab.is_visible("react 18.2.0 → 17.")
  })
}

test "nothing can be recorded while a version is mistyped" {
  play(() => {
    tab = sample_team().max.open_tab("/planner?versions=1:19")
    tab.type("Version of vite to try", "5.x")
    expect tab.is_visible("Enter a version number, such as 2.10.1 or 3.0.0-rc.1.")
    expect tab.is_disabled("Record as in use")
  })
}

test "a version that changes while the question is open isn't overwritten" {
  play(() => {
    max = sample_team().max
    tab = max.open_tab("/planner?versions=1:18.3")
    tab.click("Record as in use")
    set_version(max, "react", "19")
    scenarios.wait(20s)
    tab.click("Record")
    expect tab.has_text(css("body"), "Someone has just changed react, so nothing was recorded.")
    expect library_named(max, "react").in_use == version("19")
  })
}

test "a removal while the question is open doesn't stop the downgrade, and is raised at once" {
  play(() => {
    team = sample_team()
    tab = team.max.open_tab("/planner?versions=1:17")
    tab.click("Record as in use")
    remove(team.ann, WorkaroundId(1))
    tab.click("Record")
    expect tab.address() == "/" and group(tab, "Needed again") == ["W-6", "W-1"]
  })
}

test "a developer can open a shared plan, but isn't offered to record it" {
  play(() => {
    tab = sample_team().ann.open_tab("/planner?versions=1:19+6:0.33.2+77:1")
    expect group(tab, "Would be ready to remove") == ["W-10", "W-4", "W-2"]
    expect not tab.is_visible("Record as in use")
  })
}

test "with no libraries, the planner says where they come from" {
  play(() => {
    expect developer("ann")
      .open_tab("/planner")
      .has_text(css("main"), "There are no libraries yet.")
  })
}
