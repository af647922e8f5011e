import test_tabs { css }
import server/scenarios
import ../helpers/accounts { developer }
import ../helpers/team { sample_team }
import ../main { play }

with scenarios, test_tabs

test "the table has every workaround, the most pressing first" {
  play(() => {
    tab = sample_team().ann.open_tab("/workarounds")
    expect tab.texts(css("tbody .tag"))
      == ["W-6", "W-5", "W-1", "W-10", "W-9", "W-4", "W-3", "W-2", "W-7", "W-8"]
    expect tab.texts(css("tbody .badge"))
      == ["Needed again", "Ready to remove", "Ready to remove"]
        + List.filled(5, Text("Needs an upgrade"))
        + ["Waiting for a fix", "Removed"]
    expect tab.has_text(css("tbody tr", showing: "W-9"), "react, vite")
  })
}

test "the table can be searched by file or library, and its address can filter it" {
  play(() => {
    tab = sample_team().ann.open_tab("/workarounds?search=web/ui")
    expect tab.texts(css("tbody .tag")) == ["W-4", "W-2"]
    tab.visit("/workarounds?search=vite")
    expect tab.texts(css("tbody .tag")) == ["W-9", "W-3", "W-8"]
    tab.visit("/workarounds?filter=standing:ready")
    expect tab.texts(css("tbody .tag")) == ["W-5", "W-1"]
  })
}

test "an empty table says so" {
  play(() => {
    expect developer("ann")
      .open_tab("/workarounds")
      .is_visible("No workarounds have been recorded yet.")
  })
}
