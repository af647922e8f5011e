// A workaround's form, or its draft, when one of its bugs is merged into another.
import test_tabs { BrowserTab, css }
import server/scenarios { becomes_true, kill, start, wait }
import ../bugs
import ../helpers/accounts { developer }
import ../helpers/records { add_react_bugs, add_workaround, causes, merge, seen_bug }
import ../helpers/tabs { begin_workaround, chips, click_just_before, pick_bug }
import ../main { play }

with scenarios, test_tabs

fn verdict(tab: BrowserTab) -> Text { tab.texts(css(".verdict b, .causes b")).join(", ") }

test "a draft has the kept bug in the duplicate's place, after any merges and a restart" {
  set_time_limit(2m)
  (chosen, merges, shown, status) = each(
    ("B C", "BA", "A C", "Needs an upgrade"),
    ("B C A", "BA", "C A", "Needs an upgrade"),
    ("B", "BA AC", "C", "Ready to remove"),
  )
  play(() => {
    (ann, bo) = (developer("ann"), developer("bo"))
    _ = add_react_bugs(ann)
    tab = begin_workaround(ann)
    for title in chosen.words() { pick_bug(tab, title) }
    tab.visit("/bugs")
    for pair in merges.words() { merge(bo, pair[..1], pair[1..]) }
    kill()
    start([])

    tab.visit("/workarounds/new")
    expect chips(tab).join(" ") == shown
    tab.click("Record workaround")
    expect causes(ann) == [shown] and tab.texts(css(".verdict b")) == [status]
  })
}

test "a draft is refused if its bug, or the one that it was merged into, has been deleted" {
  is_merged = each(false, true)
  play(() => {
    (ann, bo) = (developer("ann"), developer("bo"))
    _ = add_react_bugs(ann)
    tab = begin_workaround(ann)
    for title in ["B", "C"] { pick_bug(tab, title) }
    if is_merged { merge(bo, "B", "A") }
    bo.send(Server.bugs.delete(seen_bug(bo, if is_merged { "A" } else { "B" })))
    tab.reload()
    expect chips(tab) == ["A deleted bug", "C"]
    tab.click("Record workaround")
    expect tab.is_visible("One of those bugs has just been deleted. Take it off the list.")
    expect causes(ann) == []
  })
}

test "an open form is recorded with the kept bug, whether or not it has heard of the merge" {
  has_heard = each(false, true)
  play(() => {
    (ann, bo) = (developer("ann"), developer("bo"))
    _ = add_react_bugs(ann)
    tab = begin_workaround(ann)
    for title in ["B", "C"] { pick_bug(tab, title) }
    if has_heard {
      merge(bo, "B", "A")
      expect becomes_true(15s, () => chips(tab) == ["A", "C"])
      tab.click("Record workaround")
    } else {
      click_just_before(tab, "Record workaround", () => merge(bo, "B", "A"))
    }

    expect verdict(tab) == "Needs an upgrade, A, C"
  })
}

test "an edit keeps the bug that a merge has just given its workaround" {
  set_time_limit(2m)
  news = each("unheard", "heard", "reloaded")
  play(() => {
    (ann, bo) = (developer("ann"), developer("bo"))
    _ = add_workaround(ann, "Shim", [add_react_bugs(ann).1])
    tab = ann.open_tab("/workarounds/1/edit")
    pick_bug(tab, "C")
    if news == "unheard" {
      click_just_before(tab, "Save", () => merge(bo, "B", "A"))
    } else {
      merge(bo, "B", "A")
      if news == "reloaded" { tab.reload() } else { wait(20s) }
      expect chips(tab) == ["A", "C"]
      tab.click("Save")
    }

    // The merge has changed the saved list too, so she's asked.
    wait(1s)
    tab.click("Keep mine")
    tab.click("Save")
    expect verdict(tab) == "Needs an upgrade, A, C"
  })
}
