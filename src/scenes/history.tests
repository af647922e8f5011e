import test_tabs { css }
import server/scenarios { wait }
import ../helpers/accounts { developer, maintainer }
import ../helpers/records { add_bug, add_workaround, move_to }
import ../helpers/team { sample_team }
import ../libraries
import ../main { play }

with scenarios, test_tabs

test "the history shows a change of several versions, with each workaround that it affected" {
  play(() => {
    max = sample_team().max
    max.send(Server.libraries.set_versions([
      move_to(max, "pg", "8.12"),
      move_to(max, "react", "18.0"),
      move_to(max, "vite", "6"),
    ]))
    wait(2h)
    tab = max.open_tab("/")
    tab.click("All history")
    expect tab.texts(css(".timeline li"))[0]
      == "Max upgraded pg from 8.11.3 to 8.12, downgraded react from 18.2.0 to 18.0, and upgraded vite from 5.9.2 to 6 2 hours ago W-1 no longer ready W-3 freed W-6 can stay out"
    tab.click("W-3 freed")
    expect tab.address() == "/workarounds/3"
  })
}

test "an entry that affects many workarounds shows six, and the rest when asked" {
  play(() => {
    max = maintainer()
    flicker = add_bug(max, "react", "Flicker", "19")
    for _ in 0..8 { _ = add_workaround(max, "Shim", [flicker]) }
    max.send(Server.libraries.set_versions([move_to(max, "react", "19")]))
    tab = max.open_tab("/history")
    expect tab.count(css(".timeline .badge")) == 6
    tab.click("2 more")
    expect tab.count(css(".timeline .badge")) == 8
  })
}

test "a long history is read a page at a time" {
  play(() => {
    ann = developer("ann")
    expect ann.open_tab("/history").is_visible("Nothing has happened yet.")
    for number in 1..=41 { _ = ann.send(Server.libraries.add("lib{number}", none)) }
    tab = ann.open_tab("/history")
    tab.click("Older")
    expect tab.texts(css(".timeline p")) == ["ann listed lib1"] and not tab.is_visible("Older")
  })
}
