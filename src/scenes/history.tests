import test_tabs { css }
import server/scenarios { wait }
import ../account { developer }
import ../libraries { move_to }
import ../main { play }
import ./team { sample_team }

with scenarios, test_tabs

test "the history shows a change of several versions, with each workaround that it affected" {
  play(() => {
    max = sample_team().max
    max.send(Server.libraries.set_versions([
      move_to(max, "pg", "8.12"),
      move_to(max, "react", "18.0"),
      move_to(max, "vite", "6"),
    ]))
    wait(2h)
    tab = max.open_tab("/")
    tab.click("All history")
    expect tab.texts(css(".timeline li"))[0]
      == "Max upgraded pg from 8.11.3 to 8.12, and downgraded react from 18.2.0 to 18.0, and upgraded vite from 5.9.2 to 6 2 hours ago W-6 can stay out W-3 freed W-1 no longer ready"
    tab.click("W-3 freed")
    expect tab.address() == "/workarounds/3"
  })
}

test "a long history is read a page at a time" {
  play(() => {
    ann = developer("ann")
    expect ann.open_tab("/history").is_visible("Nothing has happened yet.")
    for number in 1..=41 { _ = ann.send(Server.libraries.add("lib{number}", none)) }
    tab = ann.open_tab("/history")
    tab.click("Older")
    expect tab.texts(css(".timeline p")) == ["ann listed lib1"] and not tab.is_visible("Older")
  })
}
