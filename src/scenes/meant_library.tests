// Which library a bug goes into when the libraries change under its dialog.
import calls { Edit, Seen }
import test_tabs { BrowserTab, css }
import server/scenarios { TestClient }
import ../../share/register { LibraryId, LibraryName }
import ../account { developer, maintainer }
import ../bugs { bug_titled }
import ../libraries { library_named }
import ../main { play }
import ../merging { add_react_bugs }

with scenarios, test_tabs

fn pick_library(tab: BrowserTab, name: Str) {
  tab.type(css("#bug-library"), name[..2])
  tab.click(css("[role=option]", text: name))
}

fn rename(max: TestClient, id: LibraryId, name: LibraryName) {
  _ = max.send(Server.libraries.rename(id, Edit.of(max.send(Server.libraries.get(id)).name, name)))
}

fn library_names(client: TestClient) -> List<Text> {
  client.send(Server.libraries.list()).map(it => Text(it.name))
}

test "a bug goes into the library that was filled in or picked, whatever it's now called" {
  set_time_limit(2m)
  (address, is_name_reused) = (each("/libraries/1", "/bugs"), each(false, true))
  play(() => {
    (ann, max) = (developer("ann"), maintainer())
    _ = add_react_bugs(ann)
    tab = ann.open_tab(address)
    tab.click("Record a bug")
    if address == "/bugs" { pick_library(tab, "react") }
    tab.type("What goes wrong", "D")
    tab.type("Fixed in version", "18.0")
    rename(max, LibraryId(1), "react-dom")
    if is_name_reused { _ = max.send(Server.libraries.add("react", none)) }
    tab.click("Record bug")

    bug = bug_titled(ann, "D")
    expect bug.library.name == "react-dom" and bug.status() is :fixed
    expect library_names(ann) == if is_name_reused { ["react", "react-dom"] } else { ["react-dom"] }
  })
}

test "a bug isn't saved if the library that was picked has been deleted, unless its name is then typed" {
  play(() => {
    (ann, max) = (developer("ann"), maintainer())
    _ = (add_react_bugs(ann), max.send(Server.libraries.add("vite", none)))
    tab = ann.open_tab("/bugs")
    tab.click("Record a bug")
    pick_library(tab, "vite")
    tab.type("What goes wrong", "D")
    max.send(Server.libraries.delete(Seen.of(library_named(max, "vite"))))
    tab.click("Record bug")
    expect library_names(ann) == ["react"] and ann.send(Server.bugs.list()).size == 3
    expect tab.texts(css(".field-error")) == [
      "vite has been deleted, so nothing was saved. Pick another library, or type a name to list it.",
    ]

    tab.type(css("#bug-library"), "vite")
    tab.focus("What goes wrong")
    tab.click("Record bug")
    expect bug_titled(ann, "D").library.name == "vite"
  })
}
