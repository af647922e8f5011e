// Merging a bug that was recorded twice, from its dialog.
import test_tabs { BrowserTab, css }
import server/scenarios { TestClient, becomes_true, kill, start, wait }
import ../../share/helpers { one_in_each_line }
import ../../share/register { Title }
import ../bugs
import ../helpers/accounts { developer, maintainer }
import ../helpers/records {
  add_bug, add_react_bugs, add_workaround, bug_titled, causes, merge, note_fix, remove, set_version,
}
import ../main { play }

with scenarios, test_tabs

fn begin(tab: BrowserTab, duplicate: Str) {
  tab.click(css("[aria-label='Edit {duplicate}'], [aria-label='Note the fix for {duplicate}']"))
  tab.click("Merge into…")
}

fn pick(tab: BrowserTab, kept: Str) { tab.click(css(".merge [role=option]", text: kept)) }
fn choices(tab: BrowserTab) -> List<Text> { tab.texts(css(".merge [role=option]")) }
fn question(tab: BrowserTab) -> List<Text> { tab.texts(css(".merge :is(.card, p)")) }
fn cancel(tab: BrowserTab) { tab.click(css(".merge button", text: "Cancel")) }

fn open_question(client: TestClient, duplicate: Str, kept: Str) -> BrowserTab {
  tab = client.open_tab("/bugs")
  begin(tab, duplicate)
  pick(tab, kept)
  tab
}

test "after a merge, every screen has just the kept bug, and still does after a restart" {
  set_time_limit(2m)
  address = each("/bugs", "/libraries/1", "/workarounds/1")
  play(() => {
    ann = developer("ann")
    (a, b, _) = add_react_bugs(ann)
    _ = (add_workaround(ann, "Shim", [b]), add_workaround(ann, "Patch", [a]))
    tab = ann.open_tab("/workarounds/1")
    expect tab.texts(css(".verdict b")) == ["Waiting for a fix"]
    tab.visit(address)
    begin(tab, "B")
    pick(tab, "A")
    expect question(tab) == [
      "The duplicate, to delete B No fix yet",
      "The bug to keep A Fixes 18.3",
      "The duplicate has no fixes to drop.",
      "1 workaround will move to the kept bug.",
    ]
    tab.click("Merge")
    expect tab.count(css("dialog")) == 0
      and tab.count(css("[aria-label='Note the fix for B']")) == 0

    for is_restarted in [false, true] {
      if is_restarted {
        kill()
        start([])
      }

      tab.visit("/bugs")
      expect tab.texts(css("tbody .titled")) == ["A W-1 W-2", "C No workaround"]
      tab.visit("/libraries/1")
      expect tab.texts(css(".ladder .titled")) == ["C", "A"]
      for number, entries in [2, 1] {
        tab.visit("/workarounds/{number + 1}")
        expect tab.texts(css(".verdict b, .causes b")) == ["Needs an upgrade", "A"]
        expect tab.count(css(".timeline p")) == entries
      }

      tab.visit("/planner")
      expect tab.texts(css(".suggestions button")) == ["18.3 frees 2"]
    }
  })
}

test "a workaround that had both bugs counts as moved, and each one's screen shows the merge" {
  play(() => {
    ann = developer("ann")
    (a, b, c) = add_react_bugs(ann)
    _ = (add_workaround(ann, "Shim", [b, c, a]), add_workaround(ann, "Patch", [b, c]))
    tab = open_question(developer("bo"), "B", "A")
    expect tab.is_visible("2 workarounds will move to the kept bug.")
    tab.click("Merge")
    for (number, titles) in [(1, "C A"), (2, "A C")] {
      tab.visit("/workarounds/{number}")
      expect tab.texts(css(".causes b")).join(" ") == titles
      expect tab.texts(css(".timeline .whole")) == ["bo merged the react bug “B” into “A”"]
    }
  })
}

test "the question says that the duplicate's fix is dropped, and the history what that undid" {
  play(() => {
    ann = developer("ann")
    _ = add_workaround(ann, "Shim", [add_react_bugs(ann).0])
    set_version(maintainer(), "react", "18.3")
    tab = open_question(ann, "A", "B")
    expect question(tab)[..3] == [
      "The duplicate, to delete A Fixes 18.3",
      "The bug to keep B No fix yet",
      "The duplicate's fix, 18.3, will be dropped.",
    ]
    tab.click("Merge")
    expect bug_titled(ann, "B").fixes.is_empty()
    tab.visit("/workarounds/1")
    expect tab.texts(css(".verdict b")) == ["Waiting for a fix"]
    tab.visit("/history")
    expect tab.texts(css(".timeline li:first-child :is(p, .badge)"))
      == ["ann merged the react bug “A” into “B”", "W-1 no longer ready"]
  })
}

test "the choices are the library's other bugs, and canceling keeps what was typed" {
  play(() => {
    ann = developer("ann")
    _ = (add_react_bugs(ann), add_bug(ann, "vite", "V", ""))
    tab = ann.open_tab("/bugs")
    tab.click("Note the fix for V")
    tab.type("Fixed in version", "5")
    tab.click("Merge into…")
    expect choices(tab) == [] and tab.is_visible("There's no other bug in vite to merge it into.")
    tab.press("escape")
    expect tab.count(css("dialog")) == 1 and tab.value("Fixed in version") == "5"
    tab.click("Cancel")

    begin(tab, "B")
    expect choices(tab) == ["C", "A"]
    tab.type("The react bug to keep", "a")
    expect choices(tab) == ["A"]
    tab.press("enter")
    expect tab.is_visible("0 workarounds will move to the kept bug.")

    // A key that's pressed twice doesn't answer the question too.
    tab.press("enter")
    expect ann.send(Server.bugs.list()).size == 4
  })
}

test "a merge is refused once the kept bug's fix has changed, and accepted when it's begun again" {
  delay = each(0s, 20s)
  play(() => {
    ann = developer("ann")
    _ = add_workaround(ann, "Shim", [add_react_bugs(ann).1])
    tab = open_question(ann, "B", "A")
    note_fix(developer("bo"), "A", "18.4")
    wait(delay)
    tab.click("Merge")
    expect tab.has_text(css(".merge"), "Someone has edited “A”, so nothing was merged.")
    expect causes(ann) == ["B"]

    cancel(tab)
    tab.click("Merge into…")
    pick(tab, "A")
    expect question(tab)[1] == "The bug to keep A Fixes 18.4"
    tab.click("Merge")
    expect causes(ann) == ["A"]
  })
}

test "the question outlasts the deletion of either bug, and its refusal says so" {
  (gone, left) = each(("A", "B"), ("B", "A"))
  play(() => {
    ann = developer("ann")
    (a, b, _) = add_react_bugs(ann)
    _ = (add_workaround(ann, "Shim", [a]), add_workaround(ann, "Patch", [b]))
    tab = open_question(ann, "B", "A")
    merge(developer("bo"), gone, left)
    wait(20s)
    tab.click("Merge")
    expect tab.has_text(css(".merge"), "“{gone}” has been deleted, so nothing was merged.")
    expect causes(ann) == [left, left]
  })
}

test "the question follows a teammate's new workaround, and says when a removed one is in the way" {
  play(() => {
    (ann, bo) = (developer("ann"), developer("bo"))
    (_, _, c) = add_react_bugs(ann)
    tab = open_question(ann, "C", "A")
    id = add_workaround(bo, "Shim", [c])
    expect becomes_true(15s, () => tab.is_visible("1 workaround will move to the kept bug."))
    remove(bo, id)
    expect becomes_true(15s, () => tab.is_disabled("Merge"))
    expect question(tab)[3].starts_with("The duplicate is behind W-1, which has been removed.")
  })
}

test "a workaround's form that was open during a merge doesn't bring the duplicate back" {
  delay = each(0s, 20s)
  play(() => {
    ann = developer("ann")
    (_, b, c) = add_react_bugs(ann)
    _ = add_workaround(ann, "Shim", [b, c])
    tab = ann.open_tab("/workarounds/1/edit")
    tab.type("What it does", "Patch")
    merge(developer("bo"), "B", "A")
    wait(delay)

    // The first press tells them that the bugs have changed.
    tab.click("Save")
    wait(1s)
    tab.click("Save")
    expect tab.texts(css("h1, .causes b")) == ["Patch", "A", "C"]
  })
}

test "bugs with the longest summaries are merged on a phone, and nothing scrolls sideways" {
  set_time_limit(2m)
  play(() => {
    ann = developer("ann")
    (a, b) = (Title.of("A".repeat(160)) else never, Title.of("B".repeat(160)) else never)
    _ = add_bug(ann, "react", a, one_in_each_line(10).join(";"))
    _ = add_workaround(ann, "Shim", [add_bug(ann, "react", b, "1 until 2; 3")])
    tab = ann.open_tab("/workarounds/1")
    tab.resize(390, 800)
    begin(tab, b)
    expect not tab.overflows_horizontally(css("html, dialog, [role=listbox], [role=option]"))
    pick(tab, a)
    expect tab.is_visible("The duplicate's 2 fixes will be dropped.")
    expect not tab.overflows_horizontally(css("html, dialog, .merge .card"))
    tab.click("Merge")
    expect tab.texts(css(".causes .labeled-fixes")) == ["Fixes {one_in_each_line(10).join(" ")}"]
    expect not tab.overflows_horizontally(css("html, .causes, .fixes, .timeline"))
  })
}
