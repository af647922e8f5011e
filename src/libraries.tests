import test_tabs { css }
import server/scenarios { anonymous }
import ./account { developer }
import ./main { play }

with scenarios

test "a library is listed once, however its name is spelled" with test_tabs {
  play(() => {
    tab = developer("ann").open_tab("/")
    for name in ["vite", " React ", "react"] {
      tab.type("Name", name)
      tab.click("Add library")
    }

    expect tab.is_visible("That library is already listed.")
    expect tab.texts(css("main li")) == ["React", "vite"]
  })
}

test "a visitor can't see or add libraries" {
  play(() => {
    expect anonymous().send(Server.libraries.list()) fails e and e.kind is :signed_out
    expect anonymous().send(Server.libraries.add("react")) fails e and e.kind is :signed_out
  })
}
