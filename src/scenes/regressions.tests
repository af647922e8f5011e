// What the screens show when a fix has an end.
import test_tabs { css }
import server/scenarios { TestClient, becomes_true }
import ../../share/register { BugId }
import ../../share/workaround { WorkaroundId }
import ../helpers/accounts { developer, maintainer }
import ../helpers/records { add_bug, add_workaround, note_fix, remove, set_version, standing_of }
import ../helpers/tabs { group, type_fix }
import ../main { play }

with scenarios, test_tabs

// We use django 4.2.11, which has a backport of A's fix. W-1 has only A, and is removed.
fn rely_on_backport(max: TestClient) -> BugId {
  bug = add_bug(max, "django", "A", "4.2.11 until 5.0; 5.0.3")
  set_version(max, "django", "4.2.11")
  remove(max, add_workaround(max, "Shim", [bug]))
  bug
}

test "an upgrade past a backport's end brings its bug back, as a downgrade would" {
  play(() => {
    max = maintainer()
    ready = add_workaround(max, "Patch", [rely_on_backport(max)])
    removing = developer("ann").open_tab("/workarounds/2")
    removing.click("Mark W-2 as removed")

    tab = max.open_tab("/planner")
    tab.type("Version of django to try", "5.0.1")
    expect group(tab, "Would be needed again") == ["W-1"]
    expect group(tab, "Would no longer be ready") == ["W-2"]
    tab.click("Record as in use")
    expect tab.is_visible("django 4.2.11 → 5.0.1. 1 removed workaround will be needed again.")
    tab.click("Record")
    expect group(tab, "Needed again") == ["W-1"] and group(tab, "Ready to remove") == []
    expect tab.texts(css(".timeline .badge")) == ["W-1 needed again", "W-2 no longer ready"]

    removing.click("Yes, it's removed")
    expect removing.is_visible(
      "W-2 is still needed, so keep its code. “A” is fixed in django 5.0.3, but we use 5.0.1."
    )

    set_version(max, "django", "5.0.3")
    expect standing_of(max, WorkaroundId(1)) is :removed and standing_of(max, ready) is :ready
  })
}

test "each upgrade says what it brings back, and the overview suggests one that brings back none" {
  play(() => {
    max = maintainer()
    _ = rely_on_backport(max)
    _ = add_workaround(max, "Patch", [add_bug(max, "django", "B", "4.2.12 until 5.0; 5.0.1")])
    _ = add_workaround(max, "Hack", [add_bug(max, "django", "C", "5.0.1")])
    tab = max.open_tab("/planner")
    expect tab.texts(css(".suggestions button"))
      == ["4.2.12 frees 1", "5.0.1 frees 2 brings back 1", "5.0.3 frees 2"]
    tab.visit("/libraries/1")
    expect tab.texts(css(".ladder .row")) == [
      "4.2.12 Upgrading frees 1",
      "5.0.1 Upgrading frees 2, brings back 1",
      "5.0.3 Upgrading frees 2",
    ]

    suggested = css("section[aria-label^=Upgrades] li")
    tab.visit("/")
    expect tab.texts(suggested) == ["django 4.2.11 → 5.0.3 frees 2 Preview"]
    note_fix(max, "A", "4.2.11 until 5.0")
    tab.reload()
    expect tab.texts(suggested) == ["django 4.2.11 → 4.2.12 frees 1 Preview"]

    tab.visit("/planner")
    tab.click("Try every fix")
    expect tab.value("Version of django to try") == "5.0.1"
    expect tab.texts(css(".reason")) == ["django: back since 5.0, and we'd have 5.0.1"]
  })
}

test "a workaround's screen offers an upgrade only if one fixes all of its bugs at once" {
  play(() => {
    max = maintainer()
    _ = add_workaround(max, "Shim", [
      add_bug(max, "pg", "B", "2.0 until 3.0"),
      add_bug(max, "pg", "C", "3.1"),
    ])
    set_version(max, "pg", "2.5")
    tab = max.open_tab("/workarounds/1")
    expect tab.texts(css(".verdict"))
      == ["Waiting for a fix 1 of its 2 bugs isn't fixed for us, and no upgrade can free it yet."]

    note_fix(max, "B", "2.0 until 3.0; 3.4")
    tab.reload()
    expect tab.texts(css(".verdict b")) == ["Needs an upgrade"]
    tab.click("Preview the upgrade")
    expect tab.texts(css(".outcome .badge")) == ["pg 3.4"] and tab.is_visible("Frees 1 workaround")
  })
}

test "giving a fix an end raises a removed workaround, which then waits for a second fix" {
  play(() => {
    ann = developer("ann")
    id = add_workaround(ann, "Shim", [add_bug(ann, "vite", "Leak", "2.1")])
    set_version(maintainer(), "vite", "3.2")
    remove(ann, id)
    (tab, table) = (ann.open_tab("/workarounds/1"), maintainer().open_tab("/bugs"))
    shown = css(".verdict b, .causes small, .fixes li")
    tab.click("Edit Leak")
    tab.type("Missing again from", "3.0")
    tab.click("Save")
    expect tab.texts(shown)
      == ["Needed again", "vite: back since 3.0, and we use 3.2", "2.1 until 3.0"]
    expect tab.texts(css(".timeline li:first-child :is(p, .badge)"))
      == ["ann noted that vite 2.1 until 3.0 fixes “Leak”", "W-1 needed again"]
    expect becomes_true(
      15s,
      () => table.texts(css("tbody tr")) == ["Leak W-1 vite 3.2 2.1 until 3.0 No fix yet Note fix"],
    )

    tab.click("Mark W-1 as put back")
    expect tab.texts(css(".verdict b")) == ["Waiting for a fix"]
    expect remove(ann, id) fails e
      and e.message.ends_with("“Leak” is back since vite 3.0, and we use 3.2.")

    tab.click("Note the fix for Leak")
    expect tab.is_focused("Fixed in version, fix 2")
    type_fix(tab, 2, "3.4", "")
    tab.click("Save")
    expect tab.texts(shown)
      == ["Needs an upgrade", "vite: fixed in 3.4, but we use 3.2", "2.1 until 3.0", "3.4"]
    expect becomes_true(
      15s,
      () => table.texts(css("tbody tr"))
        == ["Leak W-1 vite 3.2 2.1 until 3.0 3.4 Fix released Edit"],
    )
  })
}

test "a library lists a bug under each of its fixes, and doesn't show an ended one as ours" {
  play(() => {
    max = maintainer()
    _ = add_bug(max, "django", "A", "4.2.11 until 5.0; 5.0.3")
    _ = add_bug(max, "django", "B", "5.0.3 until 5.1")
    _ = add_workaround(max, "Shim", [add_bug(max, "django", "C", "5.1 until 6; 6.2")])
    _ = add_bug(max, "django", "D", "6")
    set_version(max, "django", "5.1")
    tab = max.open_tab("/libraries/1")
    expect tab.texts(css(".ladder > li")) == [
      "4.2.11 A Missing again from 5.0 Edit",
      "5.0.3 B Missing again from 5.1 Note fix A Edit",
      "5.1 C Missing again from 6 Edit",
      "We're here, on 5.1",
      "6 Upgrading brings back 1 D Edit",
      "6.2 Preview C Edit",
      "No fix yet B Note fix",
    ]
    expect tab.texts(css(".reached h3")) == ["5.0.3", "5.1"]
    for (mark, titles) in [
      ("Fix has ended", "A B"), ("Fixed for us", "A C"), ("Fix released", "D C"),
    ] {
      expect tab.texts(css("[aria-label='{mark}'] + .titled > span")).join(" ") == titles
    }
  })
}
