import test_tabs { css }
import server/scenarios { wait }
import ../../share/register { BugId }
import ../../share/workaround { WorkaroundId }
import ../helpers/accounts { developer }
import ../helpers/records { remove }
import ../helpers/tabs { begin_workaround, pick_bug }
import ../helpers/team { sample_team }
import ../main { play }
import ../workarounds

with scenarios, test_tabs

test "the first workaround is recorded along with its bug and its library" {
  play(() => {
    tab = developer("ann").open_tab("/workarounds")
    tab.click("Record a workaround")
    tab.type("What it does", "Retry uploads")
    tab.type("Where it is", "src/upload.ts:40")
    tab.type("Notes", "Delete the loop.")
    tab.type(css("#code"), "retry(upload)")
    tab.click("Record workaround")
    expect tab.has_text(css("form"), "Choose the bugs that make it necessary")

    tab.click("New bug")
    tab.type(css("#bug-library"), "axios")
    tab.type("What goes wrong", "Resets aren't retried")
    tab.click("Record bug")
    expect tab.texts(css(".chip")) == ["axios: Resets aren't retried ×"]
    tab.click("Record workaround")

    expect tab.address() == "/workarounds/1" and tab.texts(css("h1")) == ["Retry uploads"]
    expect tab.texts(css(".verdict b")) == ["Waiting for a fix"]
    expect tab.is_visible("Delete the loop.") and tab.has_text(css("main"), "retry(upload)")
  })
}

test "the search for a bug goes by each word, in its library or its summary, whatever its case" {
  play(() => {
    tab = begin_workaround(sample_team().ann)
    for (words, found) in [
      ("vite css", "vite: CSS order differs between dev and build"),
      ("portal", "react: Focus is lost when a portal remounts"),
    ] {
      tab.type("Bugs behind it", words)
      expect tab.texts(css("[role=option]")) == [found]
    }
  })
}

test "a workaround is recorded once, whatever the network does" {
  play(() => {
    ann = sample_team().ann
    tab = begin_workaround(ann)
    pick_bug(tab, "CSS order")
    tab.set_network(each(:lost_request(1), :lost_reply(1)))
    tab.click("Record workaround")
    wait(45s)
    expect tab.address() == "/workarounds/11" and ann.send(Server.workarounds.list()).size == 11
  })
}

test "adding an unfixed bug to a ready workaround holds it back" {
  play(() => {
    bo = sample_team().bo
    tab = bo.open_tab("/workarounds/1")
    tab.click("Edit")
    pick_bug(tab, "portal")
    tab.click("Save")
    expect tab.texts(css(".verdict b")) == ["Needs an upgrade"]
    expect bo.send(Server.workarounds.get(WorkaroundId(1))).details.bug_ids == [BugId(2), BugId(3)]
  })
}

test "an edit is refused, and what was typed stays, if the workaround was removed meanwhile" {
  play(() => {
    team = sample_team()
    tab = team.bo.open_tab("/workarounds/1/edit")
    tab.type("What it does", "Prefix ids")
    remove(team.ann, WorkaroundId(1))
    tab.click("Save")
    expect tab.is_visible("W-1 has been removed, so its record is locked until it's put back.")
    expect tab.value("What it does") == "Prefix ids"
  })
}
