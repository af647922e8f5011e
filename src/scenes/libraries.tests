import calls { Seen }
import test_tabs { css }
import server/scenarios
import ../helpers/accounts { developer, maintainer }
import ../helpers/records { add_bug, add_react_bugs, add_workaround, library_named }
import ../helpers/team { sample_team }
import ../libraries
import ../main { play }

with scenarios, test_tabs

test "each library is shown with the bugs we still have, what they force, and its best upgrade" {
  play(() => {
    expect sample_team().ann.open_tab("/libraries").texts(css("tbody tr")) == [
      "date-fns 3.6.0 0 0 –",
      "pg 8.11.3 1 1 –",
      "playwright 1.44.1 1 1 –",
      "react 18.2.0 2 3 19.0.0 frees 2",
      "sharp not recorded 1 1 –",
      "vite 5.9.2 1 2 5.10.0 frees 1",
    ]
  })
}

test "a developer lists a library once, however it's spelled, and only a maintainer gives a version" {
  play(() => {
    tab = developer("ann").open_tab("/libraries")
    expect tab.is_visible("No libraries have been listed yet.")
      and not tab.is_visible("Change versions")
    for name in [" React ", "react"] {
      tab.click("List a library")
      tab.type("Name", name)
      tab.click("Add library")
    }

    expect tab.is_visible("That library is already listed.")
      and not tab.is_visible("Version in use")

    max = maintainer().open_tab("/libraries")
    max.click("List a library")
    max.type("Name", "axios")
    max.type("Version in use", "v1.7")
    max.click("Add library")
    expect max.texts(css("tbody tr")) == ["axios 1.7 0 0 –", "React not recorded 0 0 –"]
  })
}

// ## One library

test "a library's fixes are in the order of their versions, with ours marked among them" {
  play(() => {
    team = sample_team()
    _ = (
      add_bug(team.bo, "vite", "Slow start", "5.10"),
      add_bug(team.bo, "vite", "Stale cache", ""),
    )
    tab = team.ann.open_tab("/libraries/2")
    expect tab.texts(css(".ladder > li")) == [
      "5.4.1 Watcher misses renamed folders Edit",
      "We're here, on 5.9.2",
      "5.10 Upgrading frees 1 Slow start Edit CSS order differs between dev and build Edit",
      "No fix yet Stale cache Note fix",
    ]
    expect tab.texts(css("[aria-label='Its workarounds'] small"))
      == ["W-9 Needs an upgrade", "W-3 Needs an upgrade", "W-8 Removed"]
    expect not tab.is_visible("Rename")
  })
}

test "a maintainer records a library's first version from its screen" {
  play(() => {
    tab = sample_team().max.open_tab("/libraries/6")
    expect tab.texts(css(".ladder > li")) == ["0.33.2 HEIC photos lose their rotation Edit"]
    tab.type("Change the version", "0.33.10")
    tab.click("Preview it")
    tab.click("Record as in use")
    tab.click("Record")
    expect tab.is_visible("Mark W-10 as removed") and tab.count(css(".alert")) == 0
  })
}

test "a maintainer renames a library, and can delete it only while it has no bugs" {
  play(() => {
    max = maintainer()
    _ = max.send(Server.libraries.add("raect", none))
    tab = max.open_tab("/libraries/1")
    tab.click("Rename")
    tab.type("Name", "react")
    tab.click("Save")
    tab.click("Record a bug")
    tab.type("What goes wrong", "Flicker")
    tab.click("Record bug")
    expect tab.texts(css("h1")) == ["react"] and not tab.is_visible("Delete library")

    tab.click("Note the fix for Flicker")
    tab.click("Delete bug")
    tab.click("Delete")
    tab.click("Delete library")
    tab.click("Delete")
    expect tab.is_visible("No libraries have been listed yet.")
  })
}

test "a library's address says whether it has been deleted or was never listed" {
  play(() => {
    max = maintainer()
    _ = (add_react_bugs(max), max.send(Server.libraries.add("vite", none)))
    max.send(Server.libraries.delete(Seen.of(library_named(max, "vite"))))
    tab = max.open_tab("/libraries/2")
    expect tab.texts(css("h1")) == ["That library has been deleted."]
    for address in ["/libraries/3", "/libraries/0"] {
      tab.visit(address)
      expect tab.texts(css("h1")) == ["That library isn't in the register."]
    }
  })
}

test "each screen's link to an upgrade opens the planner with just that version" {
  play(() => {
    max = maintainer()
    _ = add_workaround(max, "Shim", [add_react_bugs(max).0])
    tab = max.open_tab("/")
    for (address, link) in [
      ("/", "Preview react"),
      ("/libraries", "18.3 frees 1"),
      ("/libraries/1", "Upgrading frees 1"),
      ("/workarounds/1", "Preview the upgrade"),
    ] {
      tab.visit(address)
      expect tab.attribute(link, "href") == "/planner?versions=1%3A18.3"
    }
  })
}
