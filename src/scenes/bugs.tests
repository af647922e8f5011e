import test_tabs { BrowserTab, css }
import server/scenarios { becomes_true, wait }
import ../../share/helpers { fixes_of }
import ../../share/register { BugId, Title }
import ../../share/workaround { WorkaroundId }
import ../helpers/accounts { developer }
import ../helpers/records {
  add_react_bugs, add_workaround, bug_titled, move_bug, note_fix, set_bugs,
}
import ../helpers/team { sample_team }
import ../main { play }

with scenarios, test_tabs

fn row_of(tab: BrowserTab, title: Str) -> Text {
  tab.texts(css("tbody tr", showing: title)).join("\n")
}

test "each bug is shown with its workarounds, our version and its fix" {
  play(() => {
    tab = sample_team().ann.open_tab("/bugs")
    expect tab.count(css("tbody tr")) == 9
    expect row_of(tab, "CSS order")
      == "CSS order differs between dev and build W-3 W-9 vite 5.9.2 5.10.0 Fix released Edit"
    expect row_of(tab, "parseISO").ends_with("W-5 date-fns 3.6.0 3.6 Fixed for us Edit")
    expect row_of(tab, "WebKit").ends_with("W-7 playwright 1.44.1 – No fix yet Note fix")
    expect row_of(tab, "HEIC").ends_with("W-10 sharp not recorded 0.33.2 Fix released Edit")
    expect tab.attribute("Issue for WebKit ignores setInputFiles", "href")
      == "https://issues.example/playwright/108"
  })
}

test "a developer records a bug, is told of their mistakes, and deletes it" {
  play(() => {
    tab = developer("ann").open_tab("/bugs")
    expect tab.is_visible("No bugs have been recorded yet.")
    tab.click("Record a bug")
    tab.type(css("#bug-library"), "react")
    tab.type("What goes wrong", "Flicker")
    tab.type("Link to the issue", "javascript:alert(1)")
    tab.type("Fixed in version", "next")
    tab.click("Record bug")
    expect tab.has_text(css("dialog"), "Enter a web address that starts with https://")
    expect tab.has_text(css("dialog"), "a version number, such as 2.10.1")

    tab.type("Link to the issue", "")
    tab.type("Fixed in version", "v19")
    tab.click("Record bug")
    expect row_of(tab, "Flicker") == "Flicker No workaround react not recorded 19 Fix released Edit"

    tab.click("Edit Flicker")
    tab.click("Delete bug")
    tab.click("Delete")
    expect tab.is_visible("No bugs have been recorded yet.")
  })
}

test "a noted fix shows on a teammate's screen" {
  play(() => {
    team = sample_team()
    (ann, bo) = (team.ann.open_tab("/bugs"), team.bo.open_tab("/workarounds"))
    ann.click("Note the fix for WebKit ignores setInputFiles")
    expect ann.is_focused("Fixed in version") and not ann.is_visible("Delete bug")
    ann.type("Fixed in version", "1.44")
    ann.click("Save")
    expect row_of(ann, "WebKit").ends_with("1.44.1 1.44 Fixed for us Edit")
    expect becomes_true(15s, () => row_of(bo, "W-7").contains("Ready to remove"))
  })
}

test "when two people note different fixes, the second is asked which to keep" {
  play(() => {
    team = sample_team()
    title = "WebKit ignores setInputFiles"
    tab = team.ann.open_tab("/bugs")
    tab.click("Note the fix for {title}")
    tab.type("Fixed in version", "1.44")
    note_fix(team.bo, title, "1.45")
    tab.click("Save")
    expect tab.has_text(css("dialog"), "The fixes changed to “1.45” while you were editing")
    expect bug_titled(team.bo, title).status() is :awaits_upgrade
  })
}

test "resting the pointer on a workaround's tag shows its title" {
  play(() => {
    tab = sample_team().ann.open_tab("/bugs")
    tab.hover("W-7")
    expect becomes_true(2s, () => tab.is_visible("Skip the upload test on WebKit"))
  })
}

test "a fix that's being typed stays if a teammate moves its bug to another library" {
  play(() => {
    team = sample_team()
    title: Title = "WebKit ignores setInputFiles"
    tab = team.bo.open_tab("/libraries/5")
    tab.click("Note the fix for {title}")
    tab.type("Fixed in version", "1.45")
    move_bug(team.ann, title, "react")
    wait(20s)
    expect tab.is_visible("Edit a bug") and tab.value("Fixed in version") == "1.45"
  })
}

test "on any screen, a bug's dialog outlasts every change but its deletion, and can then be saved" {
  set_time_limit(2m)
  (address, is_moved) = (each("/bugs", "/libraries/5", "/workarounds/7"), each(false, true))
  play(() => {
    team = sample_team()
    title: Title = "WebKit ignores setInputFiles"
    tab = team.bo.open_tab(address)
    tab.click("Note the fix for {title}")
    tab.type("Fixed in version", "1.45")
    if is_moved {
      move_bug(team.ann, title, "react")
    } else {
      set_bugs(team.ann, WorkaroundId(7), [BugId(1)])
    }

    wait(20s)
    expect tab.is_visible("Edit a bug")

    // A fix for one library mustn't be saved for another unseen, so that stops the first press.
    if is_moved {
      tab.click("Save")
      expect bug_titled(team.bo, title).fixes.is_empty()
      wait(1s)
    }

    tab.click("Save")
    expect bug_titled(team.bo, title).fixes == fixes_of("1.45") and tab.count(css("dialog")) == 0
  })
}

test "Delete bug is offered for just the bugs that no workaround has" {
  set_time_limit(2m)
  (address, title, is_offered) = each(
    ("/bugs", "C", true),
    ("/bugs", "A", false),
    ("/libraries/1", "C", true),
    ("/libraries/1", "A", false),
    ("/workarounds/1", "A", false),
  )
  play(() => {
    ann = developer("ann")
    _ = add_workaround(ann, "Shim", [add_react_bugs(ann).0])
    tab = ann.open_tab(address)
    tab.click("Edit {title}")
    expect tab.is_visible("Edit a bug") and tab.is_visible("Delete bug") == is_offered
  })
}

test "a workaround's screen doesn't offer Delete bug, even once the bug has been taken off it" {
  play(() => {
    ann = developer("ann")
    (a, b, _) = add_react_bugs(ann)
    id = add_workaround(ann, "Shim", [a])
    tab = ann.open_tab("/workarounds/1")
    tab.click("Edit A")
    set_bugs(ann, id, [b])
    expect becomes_true(15s, () => tab.texts(css(".causes b")) == ["B"])
    expect tab.is_visible("Edit a bug") and not tab.is_visible("Delete bug")
  })
}

test "a bug's dialog doesn't come back with a screen that was left while it was open" {
  play(() => {
    ann = developer("ann")
    _ = add_react_bugs(ann)
    tab = ann.open_tab("/")
    tab.click("Bugs")
    tab.click("Edit A")
    tab.back()
    tab.click("Bugs")
    expect tab.count(css("dialog")) == 0
  })
}
