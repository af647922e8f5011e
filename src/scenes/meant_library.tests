// Which library a bug goes into when the libraries change under its dialog.
import calls { Edit, Seen }
import test_tabs { BrowserTab, css }
import server/scenarios { TestClient, becomes_true, wait }
import ../../share/register { LibraryId, LibraryName }
import ../bugs
import ../helpers/accounts { developer, maintainer }
import ../helpers/records { add_bug, add_react_bugs, bug_titled, library_named, move_bug }
import ../helpers/tabs { click_just_before }
import ../libraries
import ../main { play }

with scenarios, test_tabs

fn pick_library(tab: BrowserTab, name: Str) {
  tab.type(css("#bug-library"), name[..2])
  tab.click(css("[role=option]", text: name))
}

fn rename(max: TestClient, id: LibraryId, name: LibraryName) {
  _ = max.send(Server.libraries.rename(id, Edit.of(max.send(Server.libraries.get(id)).name, name)))
}

fn library_names(client: TestClient) -> List<Text> {
  client.send(Server.libraries.list()).map(it => Text(it.name))
}

test "a bug goes into the library that was filled in or picked, whatever it's now called" {
  set_time_limit(2m)
  (address, is_name_reused) = (each("/libraries/1", "/bugs"), each(false, true))
  play(() => {
    (ann, max) = (developer("ann"), maintainer())
    _ = add_react_bugs(ann)
    tab = ann.open_tab(address)
    tab.click("Record a bug")
    if address == "/bugs" { pick_library(tab, "react") }
    tab.type("What goes wrong", "D")
    tab.type("Fixed in version", "18.0")
    rename(max, LibraryId(1), "react-dom")
    if is_name_reused { _ = max.send(Server.libraries.add("react", none)) }
    expect becomes_true(15s, () => tab.value(css("#bug-library")) == "react-dom")
    tab.click("Record bug")

    bug = bug_titled(ann, "D")
    expect bug.library.name == "react-dom" and bug.status() is :fixed
    expect library_names(ann) == if is_name_reused { ["react", "react-dom"] } else { ["react-dom"] }
  })
}

test "a library that's filled in is still the one that's meant if it's renamed before any typing" {
  play(() => {
    (ann, max) = (developer("ann"), maintainer())
    _ = add_react_bugs(ann)
    tab = ann.open_tab("/libraries/1")
    tab.click("Record a bug")
    rename(max, LibraryId(1), "react-dom")
    wait(20s)
    tab.type("What goes wrong", "D")
    click_just_before(tab, "Record bug", () => rename(max, LibraryId(1), "preact"))
    expect bug_titled(ann, "D").library.name == "preact" and library_names(ann) == ["preact"]
  })
}

test "a bug isn't saved if the library that was picked has been deleted, unless its name is then typed" {
  play(() => {
    (ann, max) = (developer("ann"), maintainer())
    _ = (add_react_bugs(ann), max.send(Server.libraries.add("vite", none)))
    tab = ann.open_tab("/bugs")
    tab.click("Record a bug")
    pick_library(tab, "vite")
    tab.type("What goes wrong", "D")
    max.send(Server.libraries.delete(Seen.of(library_named(max, "vite"))))
    tab.click("Record bug")
    expect library_names(ann) == ["react"] and ann.send(Server.bugs.list()).size == 3
    expect tab.texts(css(".field-error")) == [
      "vite has been deleted, so nothing was saved. Pick another library, or type a name to list it.",
    ]

    tab.type(css("#bug-library"), "vite")
    tab.focus("What goes wrong")
    tab.click("Record bug")
    expect bug_titled(ann, "D").library.name == "vite"
  })
}

test "a library that was picked in an edit gives way to a teammate's, if that's the answer" {
  (answer, library) = each(("Keep mine", "vite"), ("Use theirs", "pg"))
  play(() => {
    (ann, max) = (developer("ann"), maintainer())
    _ = (add_react_bugs(ann), max.send(Server.libraries.add("vite", none)))
    tab = ann.open_tab("/bugs")
    tab.click("Edit A")
    pick_library(tab, "vite")
    move_bug(max, "A", "pg")
    tab.click("Save")
    wait(1s)
    tab.click(answer)
    tab.click("Save")
    expect bug_titled(ann, "A").library.name == library and not tab.is_visible("Edit a bug")
  })
}

// ## Whatever happens to the libraries

type Name = react | vite | pg

// A position among the listed libraries, which wraps around.
type Pick = Int where 0 <= it <= 2
type Change = rename(Pick, Name) | add(Name) | delete(Pick)
type Changes = List<Change> where 1 <= it.size <= 4

// Those that the server refuses are left out.
fn make(max: TestClient, changes: [Change]) {
  for change in changes {
    listed = max.send(Server.libraries.list())
    _ = match change {
      :add(name) => max.post_call(Server.libraries.add(spelled(name), none))
      :rename(position, name) => {
        library = listed[position % listed.size]
        max.post_call(Server.libraries.rename(library.id, Edit.of(library.name, spelled(name))))
      }
      :delete(position) =>
        max.post_call(Server.libraries.delete(Seen.of(listed[position % listed.size])))
    }
  }
}

fn spelled(name: Name) -> LibraryName { LibraryName.of(name.name) else never }

type Way = filled_in | picked | typed | picked_then_typed
type Timing = before_the_summary | before_saving | during_saving

test "a bug goes into the library that was meant or nowhere, and only a typed name lists one" (
  is_edit: Bool,
  way: Way,
  changes: Changes,
  timing: Timing,
) {
  set_time_limit(2m)
  play(() => {
    (ann, max) = (developer("ann"), maintainer())
    (react, vite) =
      (max.send(Server.libraries.add("react", none)), max.send(Server.libraries.add("vite", none)))
    _ = add_bug(ann, "react", "A", "18.3")
    starts_in = if is_edit or way is not :filled_in { react } else { vite }
    tab = ann.open_tab(if is_edit { "/bugs" } else { "/libraries/{Int(starts_in)}" })
    tab.click(if is_edit { "Edit A" } else { "Record a bug" })
    if way is :picked | :picked_then_typed { pick_library(tab, "vite") }
    if way is :typed | :picked_then_typed { tab.type(css("#bug-library"), "vite") }

    var listed = max.send(Server.libraries.list())
    button = if is_edit { "Save" } else { "Record bug" }
    if timing is not :before_the_summary { tab.type("What goes wrong", "D") }
    if timing is :during_saving {
      click_just_before(tab, button, () => {
        make(max, changes)
        listed = max.send(Server.libraries.list())
      })
    } else {
      make(max, changes)
      listed = max.send(Server.libraries.list())
      wait(20s)
    }

    // An edit is stopped once if its bug's library has a new name.
    if tab.is_visible(button) { tab.type("What goes wrong", "D") }
    for _ in 0..2 {
      if tab.is_visible("Keep mine") { tab.click("Keep mine") }
      if tab.is_visible(button) { tab.click(button) }
      wait(1s)
    }

    saved_in = copy ann.send(Server.bugs.list()).first_where(it => it.title == "D")?.library
    if way is :typed | :picked_then_typed {
      expect saved_in?.name == "vite"
    } else {
      meant = if way is :picked { vite } else { starts_in }
      expect saved_in == listed.first_where(it => it.id == meant)
      expect max.send(Server.libraries.list()) == listed
      expect saved_in is not none or tab.screen().contains("has been deleted")
    }
  })
}
