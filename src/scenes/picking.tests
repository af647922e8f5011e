// "Bugs behind it", in the forms that record a workaround and edit one.
import test_tabs { BrowserTab, css }
import server/scenarios
import ../helpers/accounts { developer }
import ../helpers/records { add_bug, add_react_bugs, add_workaround, causes }
import ../helpers/tabs { begin_workaround, chips, pick_bug }
import ../main { play }

with scenarios, test_tabs

const search = "Bugs behind it"
const pick_or_clear = "Pick a bug from the list, or clear the search."

fn messages(tab: BrowserTab) -> List<Text> { tab.texts(css(".field-error, .form-error")) }

test "neither Enter nor the button records a workaround without the bug that's being searched for" {
  play(() => {
    ann = developer("ann")
    _ = add_react_bugs(ann)
    _ = (
      add_bug(ann, "react", "Ids repeat", "18.1"),
      add_bug(ann, "react", "Fallback flickers", ""),
    )
    tab = begin_workaround(ann)
    tab.type(search, "ids")
    tab.press("enter")
    tab.press("enter")
    expect causes(ann) == []

    tab.type(search, "flikers")
    tab.press("enter")
    expect causes(ann) == [] and tab.value(search) == "flikers"
    tab.click("Record workaround")
    expect causes(ann) == [] and tab.value(search) == "flikers"
    expect messages(tab) == [pick_or_clear]

    tab.type(search, "flickers")
    tab.press("enter")
    expect messages(tab) == [] and tab.value(search) == ""
    tab.click("Record workaround")
    expect tab.texts(css(".verdict b, .causes b"))
      == ["Waiting for a fix", "Ids repeat", "Fallback flickers"]
  })
}

test "Enter in another field doesn't save during a search either" {
  play(() => {
    ann = developer("ann")
    _ = add_react_bugs(ann)
    tab = begin_workaround(ann)
    pick_bug(tab, "C")
    tab.type(search, "zzz")
    tab.press_in("What it does", "enter")
    expect causes(ann) == [] and messages(tab) == [pick_or_clear]
  })
}

test "an edit isn't saved during a search, and a new bug clears the search and its message" {
  play(() => {
    ann = developer("ann")
    _ = add_workaround(ann, "Shim", [add_react_bugs(ann).2])
    tab = ann.open_tab("/workarounds/1/edit")
    tab.type(search, "zzz")
    tab.press("enter")
    expect tab.address() == "/workarounds/1/edit"
    tab.click("Save")
    expect tab.address() == "/workarounds/1/edit" and messages(tab) == [pick_or_clear]

    record_bug(tab, "D")
    expect messages(tab) == [] and tab.value(search) == ""
    tab.click("Save")
    expect tab.texts(css(".verdict b, .causes b")) == ["Waiting for a fix", "C", "D"]
  })
}

test "each way of adding a bug clears the search, and whichever message the field has" {
  set_time_limit(2m)
  (words, way) = (each("", "react: b"), each("keys", "click", "new bug"))
  play(() => {
    ann = developer("ann")
    _ = add_react_bugs(ann)
    tab = begin_workaround(ann)
    tab.type(search, words)
    tab.focus("Record workaround")
    tab.click("Record workaround")
    expect messages(tab) == [
      if words.is_empty() {
        "Choose the bugs that make it necessary, up to 50."
      } else {
        pick_or_clear
      },
    ]

    tab.press_in(search, "down")
    match way {
      "keys" => tab.press("enter")
      "click" => tab.click(css("[role=option]", text: "react: B"))
      else => record_bug(tab, "D")
    }

    expect tab.count(css(".chip")) == 1 and messages(tab) == [] and tab.value(search) == ""
  })
}

test "a search stays if New bug is canceled, and each new bug clears it" {
  play(() => {
    tab = begin_workaround(developer("ann"))
    for title in ["D", "E"] {
      tab.type(search, "zzz")
      tab.click("New bug")
      tab.click(css("dialog button", text: "Cancel"))
      expect tab.value(search) == "zzz" and tab.is_focused("New bug")
      record_bug(tab, title)
      expect tab.value(search) == "" and tab.is_focused("New bug")
    }

    expect chips(tab) == ["D", "E"] and tab.value("What it does") == "Shim"
  })
}

// It's in react, and has no fix.
fn record_bug(tab: BrowserTab, title: Str) {
  tab.click("New bug")
  tab.type(css("#bug-library"), "react")
  tab.type("What goes wrong", title)
  tab.click("Record bug")
}

// ## Whatever is typed and pressed

table Words | text: Str {
  nothing   | ""
  blank     | " "
  one_match | "react: b"
  several   | "react"
  no_match  | "zzz"
}

table Key       | name_of_key: Str {
  enter         | "enter"
  shift_enter   | "shift+enter"
  control_enter | "ctrl+enter"
  down          | "down"
  tab           | "tab"
}

type Gesture = search_for(Words) | press(Key) | click_match | go_elsewhere | new_bug | save
type Gestures = List<Gesture> where it.size <= 10

test "only the button saves, with every bug that's shown and no search left over" (
  is_edit: Bool,
  gestures: Gestures,
) {
  set_time_limit(5m)
  play(() => {
    ann = developer("ann")
    (_, _, c) = add_react_bugs(ann)
    if is_edit { _ = add_workaround(ann, "Shim", [c]) }
    tab = if is_edit { ann.open_tab("/workarounds/1/edit") } else { begin_workaround(ann) }
    (form_address, button) = (tab.address(), if is_edit { "Save" } else { "Record workaround" })
    var typed = ""
    for number, gesture in gestures + [Gesture.save] {
      before = chips(tab)
      match gesture {
        :search_for(words) => {
          tab.type(search, words.text)
          typed = words.text
        }
        :press(key) => tab.press_in(search, key.name_of_key)
        :click_match => if tab.is_visible(css("[role=option]")) {
          tab.click(css("[role=option]:first-child"))
        }
        :go_elsewhere => tab.focus("Where it is")
        :new_bug => record_bug(tab, "D{number}")
        :save => {
          // An open list may be over the button.
          tab.focus(button)
          tab.click(button)
          if typed.is_blank() and not before.is_empty() {
            expect tab.address() == "/workarounds/1" and causes(ann) == [before.join(" ")]
            return
          }

          expect typed.is_blank() or messages(tab).has(pick_or_clear)
        }
      }

      expect tab.address() == form_address
      if chips(tab) != before {
        typed = ""
        expect chips(tab)[..before.size] == before and messages(tab) == []
      }

      expect tab.value(search).trim() == typed.trim()
    }
  })
}
