// Typing a bug's fixes.
import test_tabs { BrowserTab, css }
import server/scenarios { TestClient, wait }
import ../helpers/accounts { developer }
import ../helpers/records { add_bug, bug_titled, note_fix }
import ../helpers/tabs { type_fix }
import ../libraries
import ../main { play }

with scenarios, test_tabs

fn saved_fixes(client: TestClient) -> Text {
  bug_titled(client, "A").fixes.map(it => it.text()).join("; ")
}

fn open_editor(client: TestClient) -> BrowserTab {
  tab = client.open_tab("/bugs")
  tab.click(css("tbody button"))
  tab
}

test "a mistake is shown at its row and the typing stays, until the fixes are saved in order" {
  play(() => {
    ann = developer("ann")
    tab = ann.open_tab("/bugs")
    tab.click("Record a bug")
    tab.type(css("#bug-library"), "django")
    tab.type("What goes wrong", "A")
    type_fix(tab, 1, "5.0.3", "")
    tab.click("Add a fix")
    expect tab.is_focused("Fixed in version, fix 2")
    for (version, end, message) in [
      ("4.2.11", "", "The fixes 4.2.11 and 5.0.3 both cover 5.0.3. Give 4.2.11 an end."),
      ("", "5.0", "Enter the version that has this fix, or clear its end."),
      (
        "2.10",
        "2.9",
        "The fix 2.10 until 2.9 covers nothing, since its end isn't later than its version.",
      ),
    ] {
      type_fix(tab, 2, version, end)
      tab.click("Record bug")
      expect tab.texts(css(".fix-row:nth-child(2) .field-error")) == [message]
      expect tab.value("Fixed in version") == "5.0.3"
      expect tab.value("Fixed in version, fix 2") == version
        and tab.value("Missing again from, fix 2") == end
    }

    expect ann.send(Server.libraries.list()).is_empty()
    type_fix(tab, 2, "4.2.11", "5.0")
    tab.click("Add a fix")
    tab.click("Record bug")
    expect saved_fixes(ann) == "4.2.11 until 5.0; 5.0.3"
  })
}

test "an overlap can be mended in the other fix's row" {
  play(() => {
    ann = developer("ann")
    _ = add_bug(ann, "django", "A", "4.2.11")
    tab = open_editor(ann)
    tab.click("Add a fix")
    type_fix(tab, 2, "5.0.3", "")
    tab.click("Save")
    expect saved_fixes(ann) == "4.2.11"
    tab.type("Missing again from", "5.0")
    tab.click("Save")
    expect saved_fixes(ann) == "4.2.11 until 5.0; 5.0.3"
  })
}

test "one fix is taken back, even by a double click" {
  play(() => {
    ann = developer("ann")
    _ = add_bug(ann, "django", "A", "3.2 until 4; 4.2.11 until 5.0; 5.0.3")
    tab = open_editor(ann)
    tab.double_click("Take back fix 2")
    tab.click("Save")
    expect saved_fixes(ann) == "3.2 until 4; 5.0.3"
  })
}

test "when two people each add a fix, the second is told of the clash" {
  set_time_limit(2m)
  has_begun = each(false, true)
  play(() => {
    (ann, bo) = (developer("ann"), developer("bo"))
    _ = add_bug(ann, "django", "A", "4.2.11 until 5.0; 5.0.3")
    (first, second) = (open_editor(ann), open_editor(bo))
    if has_begun { second.click("Add a fix") }
    first.click("Add a fix")
    type_fix(first, 3, "3.2.20", "4.0")
    first.click("Save")
    wait(20s)

    // A list that hasn't been touched has followed the saved one, so there the new fix overlaps.
    if not has_begun { second.click("Add a fix") }
    type_fix(second, if has_begun { 3 } else { 4 }, "3.2.25", "4.0")
    second.click("Save")
    expect second.is_visible(
      if has_begun {
        "Keep mine"
      } else {
        "The fixes 3.2.20 until 4.0 and 3.2.25 until 4.0 both cover 3.2.25."
      }
    )
    expect second.is_visible(
      "The fixes changed to “3.2.20 until 4.0, 4.2.11 until 5.0, and 5.0.3” while you were editing."
    )
    expect saved_fixes(bo) == "3.2.20 until 4.0; 4.2.11 until 5.0; 5.0.3"
  })
}

test "changes to different fixes of one bug clash too, and one whole list is kept" {
  set_time_limit(2m)
  (choice, kept) =
    each(("Keep mine", "4.2.11 until 5.0; 5.0.4"), ("Use theirs", "4.2.12 until 5.0; 5.0.3"))
  play(() => {
    (ann, bo) = (developer("ann"), developer("bo"))
    _ = add_bug(ann, "django", "A", "4.2.11 until 5.0; 5.0.3")
    tab = open_editor(bo)
    type_fix(tab, 2, "5.0.4", "")
    note_fix(ann, "A", "4.2.12 until 5.0; 5.0.3")
    wait(each(0s, 20s))
    tab.click("Save")
    expect saved_fixes(bo) == "4.2.12 until 5.0; 5.0.3"
    wait(1s)
    tab.click(choice)
    tab.click("Save")
    expect saved_fixes(bo) == kept and tab.count(css("dialog")) == 0
  })
}

test "the blank row in a form that only changes the summary doesn't erase a teammate's fix" {
  play(() => {
    (ann, bo) = (developer("ann"), developer("bo"))
    _ = add_bug(ann, "django", "B", "")
    tab = open_editor(bo)
    tab.type("What goes wrong", "A")
    note_fix(ann, "B", "5.0.3")
    wait(20s)
    tab.click("Save")
    wait(1s)
    tab.click("Save")
    expect saved_fixes(bo) == "5.0.3"
  })
}
