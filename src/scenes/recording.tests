import test_tabs { BrowserTab, css }
import server/scenarios { wait }
import ../../share/register { BugId }
import ../../share/workaround { WorkaroundId }
import ../helpers/accounts { developer }
import ../helpers/records { add_react_bugs, add_workaround, remove }
import ../helpers/tabs { begin_workaround, chips, pick_bug }
import ../helpers/team { sample_team }
import ../main { play }
import ../workarounds

with scenarios, test_tabs

test "the first workaround is recorded along with its bug and its library" {
  play(() => {
    tab = developer("ann").open_tab("/workarounds")
    tab.click("Record a workaround")
    tab.type("What it does", "Retry uploads")
    tab.type("Where it is", "src/upload.ts:40")
    tab.type("Notes", "Delete the loop.")
    tab.type(css("#code"), "retry(upload)")
    tab.click("Record workaround")
    expect tab.has_text(css("form"), "Choose the bugs that make it necessary")

    tab.click("New bug")
    tab.type(css("#bug-library"), "axios")
    tab.type("What goes wrong", "Resets aren't retried")
    tab.click("Record bug")
    expect tab.texts(css(".chip")) == ["axios: Resets aren't retried ×"]
    tab.click("Record workaround")

    expect tab.address() == "/workarounds/1" and tab.texts(css("h1")) == ["Retry uploads"]
    expect tab.texts(css(".verdict b")) == ["Waiting for a fix"]
    expect tab.is_visible("Delete the loop.") and tab.has_text(css("main"), "retry(upload)")
  })
}

test "the search for a bug goes by each word, in its library or its summary, whatever its case" {
  play(() => {
    tab = begin_workaround(sample_team().ann)
    for (words, found) in [
      ("vite css", "vite: CSS order differs between dev and build"),
      ("portal", "react: Focus is lost when a portal remounts"),
    ] {
      tab.type("Bugs behind it", words)
      expect tab.texts(css("[role=option]")) == [found]
    }
  })
}

test "a workaround is recorded once, whatever the network does" {
  play(() => {
    ann = sample_team().ann
    tab = begin_workaround(ann)
    pick_bug(tab, "CSS order")
    tab.set_network(each(:lost_request(1), :lost_reply(1)))
    tab.click("Record workaround")
    wait(45s)
    expect tab.address() == "/workarounds/11" and ann.send(Server.workarounds.list()).size == 11
  })
}

test "adding an unfixed bug to a ready workaround holds it back" {
  play(() => {
    bo = sample_team().bo
    tab = bo.open_tab("/workarounds/1")
    tab.click("Edit")
    pick_bug(tab, "portal")
    tab.click("Save")
    expect tab.texts(css(".verdict b")) == ["Needs an upgrade"]
    expect bo.send(Server.workarounds.get(WorkaroundId(1))).details.bug_ids == [BugId(2), BugId(3)]
  })
}

test "an edit is refused, and what was typed stays, if the workaround was removed meanwhile" {
  play(() => {
    team = sample_team()
    tab = team.bo.open_tab("/workarounds/1/edit")
    tab.type("What it does", "Prefix ids")
    remove(team.ann, WorkaroundId(1))
    tab.click("Save")
    expect tab.is_visible("W-1 has been removed, so its record is locked until it's put back.")
    expect tab.value("What it does") == "Prefix ids"
  })
}

// ## Drafts

// What the form has, as in "Shim at src/app.ts for A B".
fn filled_in(tab: BrowserTab) -> Text {
  "{tab.value("What it does")} at {tab.value("Where it is")} for {chips(tab).join(" ")}"
}

const blank = " at  for "

test "a new workaround's draft outlasts a look at another screen, until it's canceled" {
  play(() => {
    ann = developer("ann")
    _ = add_react_bugs(ann)
    tab = begin_workaround(ann)
    pick_bug(tab, "C")
    tab.click("Bugs")
    tab.back()
    expect filled_in(tab) == "Shim at src/app.ts for C"
    tab.click("Cancel")
    expect tab.address() == "/workarounds"
    tab.click("Record a workaround")
    expect filled_in(tab) == blank
  })
}

test "each workaround's form has a draft of its own, until it's canceled" {
  play(() => {
    ann = developer("ann")
    (a, _, c) = add_react_bugs(ann)
    _ = (add_workaround(ann, "One", [a]), add_workaround(ann, "Two", [c]))
    tab = ann.open_tab("/workarounds/1/edit")
    tab.type("What it does", "Changed")
    pick_bug(tab, "B")
    tab.visit("/workarounds/2/edit")
    expect filled_in(tab) == "Two at src/app.ts for C"
    tab.visit("/workarounds/new")
    expect filled_in(tab) == blank
    tab.visit("/workarounds/1/edit")
    expect filled_in(tab) == "Changed at src/app.ts for A B"
    tab.click("Cancel")
    expect tab.address() == "/workarounds/1"
    tab.click("Edit")
    expect filled_in(tab) == "One at src/app.ts for A"
  })
}
