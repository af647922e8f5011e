import test_tabs { css }
import server/scenarios
import ../../share/workaround { Details, WorkaroundId }
import ../helpers/accounts { developer, maintainer }
import ../helpers/records { add_bug, add_react_bugs, add_workaround, note_fix, remove, set_version }
import ../helpers/team { sample_team }
import ../main { play }
import ../workarounds

with scenarios, test_tabs

test "a workaround's screen says which of its bugs are fixed, and shows its own history" {
  play(() => {
    team = sample_team()
    set_version(team.max, "react", "18.3")
    tab = team.bo.open_tab("/workarounds/4")
    expect tab.texts(css(".verdict")) == [
      "Needs an upgrade 1 of its 2 bugs isn't fixed for us, but every fix has been released. Preview the upgrade",
    ]
    expect tab.texts(css(".causes small"))
      == ["react: fixed in 18.3.0, and we use 18.3", "react: fixed in 19.0.0, but we use 18.3"]
    expect tab.texts(css(".timeline p")) == [
      "Max upgraded react from 18.2.0 to 18.3",
      "Bo recorded W-4 “Restore focus when a modal reopens”",
    ]
    expect tab.count(css(".timeline .badge")) == 0

    tab.click("Copy a marker for the code")
    expect tab.copied() == "WORKAROUND W-4: Restore focus when a modal reopens"
  })
}

test "one that's needed again says who removed it, where, and what brought it back" {
  play(() => {
    tab = sample_team().ann.open_tab("/workarounds/6")
    expect tab.texts(css(".verdict"))[0]
      .starts_with("Needed again Its bug isn't fixed for us any more.")
    expect tab.texts(css(".particulars"))[0].ends_with("by Bo Removed in PR #482")
    expect tab.texts(css(".timeline p"))[0] == "Max downgraded pg from 8.12.0 to 8.11.3"
    expect tab.texts(css(".timeline .badge")) == ["W-6 needed again"]
  })
}

test "a removed workaround says who recorded it and who removed it, and when" {
  play(() => {
    bo = sample_team().bo
    scenarios.wait(3h)
    remove(bo, WorkaroundId(1))
    details = bo.open_tab("/workarounds/1").texts(css(".particulars dd"))
    expect details[0].contains("9:00") and details[0].ends_with("by Ann")
    expect details[1].contains("12:00") and details[1].ends_with("by Bo")
  })
}

test "a workaround leads to a preview of the upgrades that would free it" {
  play(() => {
    tab = sample_team().ann.open_tab("/workarounds/9")
    tab.click("Preview the upgrade")
    expect tab.texts(css(".outcome .badge")) == ["react 18.3.0", "vite 5.10.0"]
    expect tab.is_visible("Frees 3 workarounds")
  })
}

test "noting a fix from a workaround's screen can make it ready" {
  play(() => {
    tab = sample_team().ann.open_tab("/workarounds/7")
    expect tab.texts(css(".causes small")) == ["playwright: no fix yet"]
    tab.click("Note the fix for WebKit ignores setInputFiles")
    tab.type("Fixed in version", "1.44.1")
    tab.click("Save")
    expect tab.texts(css(".verdict b")) == ["Ready to remove"]
    expect tab.texts(css(".timeline .badge")) == ["W-7 freed"]
  })
}

test "only its author is offered Delete, after which its address says that it has gone" {
  play(() => {
    team = sample_team()
    expect not team.bo.open_tab("/workarounds/3").is_visible("Delete record")
    tab = team.ann.open_tab("/workarounds/3", browser: "ann's")
    tab.click("Delete record")
    tab.click("Delete")
    expect tab.address() == "/workarounds" and tab.count(css("tbody tr")) == 9
    tab.visit("/workarounds/3")
    expect tab.is_visible("W-3 isn't in the register.")
  })
}

test "a bug's list of fixes is labeled, and a bug with no list has no label" {
  play(() => {
    team = sample_team()
    note_fix(team.bo, "Focus is lost when a portal remounts", "18.2.5 until 18.3; 19.0.0")
    tab = team.bo.open_tab("/workarounds/4")
    expect tab.texts(css(".causes .labeled-fixes")) == ["Fixes 18.2.5 until 18.3 19.0.0"]
  })
}

test "the heading over a workaround's code is its file, without the line" {
  play(() => {
    ann = developer("ann")
    bug_ids = [add_react_bugs(ann).0]
    details = Details { title: "Shim", location: "src/app.ts:40", bug_ids, code: "retry()" }
    _ = ann.send(Server.workarounds.add(details))
    expect ann.open_tab("/workarounds/1").is_visible(css("section *", text: "src/app.ts"))
  })
}

test "a library with two of a workaround's bugs is named once, and tried at the later fix" {
  play(() => {
    max = maintainer()
    _ = add_workaround(max, "Shim", [
      add_bug(max, "vite", "A", "6"),
      add_bug(max, "react", "B", "19"),
      add_bug(max, "vite", "C", "6.1"),
    ])
    set_version(max, "vite", "5.9")
    set_version(max, "react", "18.2")
    tab = max.open_tab("/workarounds")
    expect tab.texts(css("tbody td:nth-child(3)")) == ["vite, react"]
    tab.visit("/workarounds/1")
    tab.click("Preview the upgrade")
    expect tab.texts(css(".outcome .badge")) == ["react 19", "vite 6.1"]
    expect tab.is_visible("Frees 1 workaround")
  })
}
