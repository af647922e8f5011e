// "Bugs behind it", in the forms that record a workaround and edit one.
import test_tabs { BrowserTab, css }
import server/scenarios { TestClient }
import ../account { developer }
import ../bugs { add_bug }
import ../main { play }
import ../merging { add_react_bugs, causes }
import ../workarounds { add_workaround }

with scenarios, test_tabs

const search = "Bugs behind it"
const pick_or_clear = "Pick a bug from the list, or clear the search."

pub fn begin_workaround(client: TestClient) -> BrowserTab {
  tab = client.open_tab("/workarounds/new")
  tab.type("What it does", "Shim")
  tab.type("Where it is", "src/app.ts")
  tab
}

fn messages(tab: BrowserTab) -> List<Text> { tab.texts(css(".field-error, .form-error")) }

test "neither Enter nor the button records a workaround without the bug that's being searched for" {
  play(() => {
    ann = developer("ann")
    _ = add_react_bugs(ann)
    _ = (
      add_bug(ann, "react", "Ids repeat", "18.1"),
      add_bug(ann, "react", "Fallback flickers", ""),
    )
    tab = begin_workaround(ann)
    tab.type(search, "ids")
    tab.press("enter")
    tab.press("enter")
    expect causes(ann) == []

    tab.type(search, "flikers")
    tab.press("enter")
    expect causes(ann) == [] and tab.value(search) == "flikers"
    tab.click("Record workaround")
    expect causes(ann) == [] and tab.value(search) == "flikers"
    expect messages(tab) == [pick_or_clear]

    tab.type(search, "flickers")
    tab.press("enter")
    expect messages(tab) == [] and tab.value(search) == ""
    tab.click("Record workaround")
    expect tab.texts(css(".verdict b, .causes b"))
      == ["Waiting for a fix", "Ids repeat", "Fallback flickers"]
  })
}

test "an edit isn't saved during a search, and a new bug clears the search and its message" {
  play(() => {
    ann = developer("ann")
    _ = add_workaround(ann, "Shim", [add_react_bugs(ann).2])
    tab = ann.open_tab("/workarounds/1/edit")
    tab.type(search, "zzz")
    tab.press("enter")
    expect tab.address() == "/workarounds/1/edit"
    tab.click("Save")
    expect tab.address() == "/workarounds/1/edit" and messages(tab) == [pick_or_clear]

    record_bug(tab, "D")
    expect messages(tab) == [] and tab.value(search) == ""
    tab.click("Save")
    expect tab.texts(css(".verdict b, .causes b")) == ["Waiting for a fix", "C", "D"]
  })
}

// It's in react, and has no fix.
fn record_bug(tab: BrowserTab, title: Str) {
  tab.click("New bug")
  tab.type(css("#bug-library"), "react")
  tab.type("What goes wrong", title)
  tab.click("Record bug")
}
