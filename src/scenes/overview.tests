import test_tabs { css }
import server/scenarios { becomes_true }
import ../helpers/accounts { developer }
import ../helpers/records { set_version }
import ../helpers/tabs { group }
import ../helpers/team { sample_team }
import ../main { play }

with scenarios, test_tabs

test "the overview counts each standing, and lists what's back, what's ready and what to upgrade" {
  play(() => {
    tab = sample_team().ann.open_tab("/")
    expect tab.is_visible("8 workarounds are in the code.")
    expect tab.texts(css(".tally li")) == [
      "1 Needed again",
      "2 Ready to remove",
      "5 Needs an upgrade",
      "1 Waiting for a fix",
      "1 Removed",
    ]
    expect group(tab, "Needed again") == ["W-6"] and group(tab, "Ready to remove") == ["W-5", "W-1"]
    expect tab.texts(css(".reason")) == ["pg: fixed in 8.12.0, but we use 8.11.3"]
    expect tab.texts(css("section[aria-label^=Upgrades] li"))
      == ["react 18.2.0 → 19.0.0 frees 2 Preview", "vite 5.9.2 → 5.10.0 frees 1 Preview"]
    expect tab.has_text(css(".alert"), "No version is recorded for sharp, so")

    tab.click(css(".tally a", showing: "Waiting"))
    expect tab.texts(css("tbody .tag")) == ["W-7"]
  })
}

test "a suggested upgrade is previewed and recorded, and a developer removes what it freed" {
  play(() => {
    team = sample_team()
    (max, ann) = (team.max.open_tab("/"), team.ann.open_tab("/"))
    max.click("Preview react")
    max.click("Record as in use")
    max.click("Record")
    expect group(max, "Ready to remove") == ["W-5", "W-4", "W-2", "W-1"]
    expect max.texts(css("section[aria-label^=Upgrades] li"))
      == ["vite 5.9.2 → 5.10.0 frees 2 Preview"]

    expect becomes_true(15s, () => ann.is_visible("Mark W-4 as removed"))
    ann.click("Mark W-4 as removed")
    ann.click("Yes, it's removed")
    expect group(ann, "Ready to remove") == ["W-5", "W-2", "W-1"]
    expect ann.texts(css(".tally b")) == ["1", "3", "3", "1", "2"]
  })
}

test "every screen counts the workarounds that are needed again" {
  play(() => {
    team = sample_team()
    tab = team.ann.open_tab("/bugs")
    expect tab.texts(css("nav .badge")) == ["1"]
    set_version(team.max, "vite", "5.4.1-rc.2")
    expect becomes_true(15s, () => tab.texts(css("nav .badge")) == ["2"])
    set_version(team.max, "vite", "5.4.1")
    set_version(team.max, "pg", "9")
    expect becomes_true(15s, () => tab.count(css("nav .badge")) == 0)
  })
}

test "a new team is shown how to begin" {
  play(() => {
    expect developer("ann").open_tab("/").is_visible("Note each fix")
  })
}

test "Overview in the bar leads back to the overview" {
  play(() => {
    tab = developer("ann").open_tab("/bugs")
    tab.click("Overview")
    expect tab.address() == "/"
  })
}
