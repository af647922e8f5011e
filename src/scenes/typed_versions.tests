// A version is read from just what's in its field, however that got there.
import test_tabs { BrowserTab, css }
import unicode
import server/scenarios
import ../../share/helpers { version }
import ../../share/version as version_type { Version }
import ../helpers/accounts { maintainer }
import ../helpers/records { add_react_bugs, add_workaround, bug_titled, library_named }
import ../libraries
import ../main { play }

with scenarios, test_tabs

const planner_field = "Version of react to try"
const mistake = "Enter a version number, such as 2.10.1 or 3.0.0-rc.1."

test "a space that's typed inside a version is a mistake, and one around it isn't" {
  play(() => {
    max = maintainer()
    _ = add_workaround(max, "Shim", [add_react_bugs(max).0])
    tab = max.open_tab("/planner")
    for slip in ["18 3", "18. 3"] {
      tab.type(planner_field, slip)
      for is_reloaded in [false, true] {
        if is_reloaded { tab.reload() }
        expect tab.is_visible(mistake) and tab.value(planner_field) == slip
        expect not tab.has_text(css(".outcome"), "W-1") and not tab.is_visible("Record as in use")
      }
    }

    tab.type(planner_field, " 18.3 ")
    expect tab.is_visible("Frees 1 workaround") and not tab.is_visible(mistake)
    expect tab.attribute("Try react 18.3", "aria-pressed") == "true"
    tab.click("Record as in use")
    tab.click("Record")
    expect library_named(max, "react").in_use == version("18.3")
  })
}

// Add any new field that takes a version.
type Place = planner | library_screen | new_library | fix

table Piece      | text: Str {
  number         | "19"
  digit          | "3"
  dot            | "."
  space          | " "
  no_break_space | "\u{a0}"
  prefix         | "v"
  label          | "-rc"
  underscore     | "_"
  colon          | ":"
  plus           | "+"
  escaped_digit  | "%33"
}

type Pieces = List<Piece> where 1 <= it.size <= 5

// The version that the app takes the text for, if any.
fn answer(place: Place, text: Str, is_pasted: Bool) -> Text? {
  max = maintainer()
  _ = add_react_bugs(max)
  (address, opener, field, button) = match place {
    :planner => ("/planner", "", planner_field, "")
    :library_screen => ("/libraries/1", "", "Change the version", "Preview it")
    :new_library => ("/libraries", "List a library", "Version in use", "Add library")
    :fix => ("/libraries/1", "Note the fix for B", "Fixed in version", "Save")
  }

  tab = max.open_tab(address)
  if not opener.is_empty() { tab.click(opener) }
  if place is :new_library { tab.type("Name", "vite") }
  if is_pasted { tab.paste(field, text) } else { tab.type(field, text) }
  expect tab.value(field) == text
  if not button.is_empty() { tab.click(button) }

  match place {
    :planner | :library_screen => {
      tab.reload()
      if place is :planner {
        expect tab.is_visible(mistake) == (not text.is_blank() and tried(tab) is none)
      }

      tried(tab)
    }
    :new_library => "{try max.send(Server.libraries.list()).get(1)?.in_use}"
    :fix => "{(try bug_titled(max, "B").fixes.first()).version}"
  }
}

fn tried(tab: BrowserTab) -> Text? {
  (try tab.texts(css(".outcome .row .badge")).first()).words().list()[1]
}

test "each field reads a version in the same way, typed or pasted" (
  place: Place,
  pieces: Pieces,
  is_pasted: Bool,
) {
  set_time_limit(2m)
  text = pieces.map(it => it.text).join("")
  play(() => {
    expect answer(place, text, is_pasted) == Version.read(unicode.trim(text)).map(it => "{it}")
  })
}
