// Opens data folders that the built server left at earlier releases. The zeros that padded their
// journals are cut off.
import test_tabs { css }
import server/scenarios
import ../../share/helpers { one_in_each_line }
import ../../share/register { BugId }
import ../helpers/accounts { maintainer }
import ../helpers/records { add_workaround }
import ../helpers/tabs { type_fix }
import ../main { play_on }
import ../people

with scenarios, test_tabs

// At the last release in which a bug had one fix.
const one_fix = embed "one_fix/"

test "a register from before bugs had several fixes has the same statuses, fixes and history" {
  play_on(one_fix, () => {
    tab = maintainer().open_tab("/history")
    expect tab.texts(css(".timeline p")).reversed() == [
      "Maintainer listed react, at version 18.3",
      "Maintainer recorded the react bug “Flicker”, fixed in 18.3",
      "Maintainer recorded W-1 “Shim”",
      "Maintainer recorded the react bug “Leak”, fixed in 18.1.0",
      "Maintainer recorded W-2 “Shim”",
      "Maintainer recorded the react bug “Lost focus”, fixed in 19.0-rc.1",
      "Maintainer recorded W-3 “Shim”",
      "Maintainer recorded the react bug “Slow start”",
      "Maintainer recorded W-4 “Shim”",
      "Maintainer recorded the react bug “Wrong ids”, fixed in 17",
      "Maintainer recorded W-5 “Shim”",
      "Maintainer removed W-1 “Shim”",
      "Maintainer removed W-5 “Shim”",
      "Maintainer downgraded react from 18.3 to 18.2",
    ]
    expect tab.texts(css(".timeline .badge")) == ["W-1 needed again"]

    var shown = List<List<Text>>()
    for number in 1..=5 {
      tab.visit("/workarounds/{number}")
      shown.push(tab.texts(css(".verdict b, .causes small")))
    }

    expect shown == [
      ["Needed again", "react: fixed in 18.3, but we use 18.2"],
      ["Ready to remove", "react: fixed in 18.1.0, and we use 18.2"],
      ["Needs an upgrade", "react: fixed in 19.0-rc.1, but we use 18.2"],
      ["Waiting for a fix", "react: no fix yet"],
      ["Removed", "react: fixed in 17, and we use 18.2"],
    ]
  })
}

test "one of its bugs is given ten fixes on a phone, and nothing scrolls sideways" {
  set_time_limit(2m)
  play_on(one_fix, () => {
    tab = maintainer().open_tab("/workarounds/3")
    tab.resize(390, 800)
    tab.click("Edit Lost focus")
    for row in 1..=10 {
      if row > 1 { tab.click("Add a fix") }
      type_fix(tab, row, "{row}.1", "{row + 1}")
    }

    expect tab.is_disabled("Add a fix")
    expect not tab.overflows_horizontally(css("html, dialog, .fix-row"))
    tab.click("Save")
    expect tab.texts(css(".fixes li")) == one_in_each_line(10)
    expect not tab.overflows_horizontally(css("html, .causes, .fixes"))
  })
}

// At the last release that kept neither who sent an invitation nor what a bug was merged into. Eve,
// its first maintainer, invited Fay, recorded the react bugs A, B and C, and merged B into A.
const no_senders = embed "no_senders/"

test "an invitation from before senders were recorded stays, and has none until it's sent again" {
  play_on(no_senders, () => {
    max = maintainer()
    (tab, pending) = (max.open_tab("/people"), css(".titled", showing: "invited"))
    tab.click("Disable eve@example.com")
    expect tab.texts(pending) == ["Fay developer invited fay@example.com"]
    max.send(Server.people.invite("Fay", "fay@example.com", :developer))
    tab.reload()
    expect tab.texts(pending) == ["Fay developer invited fay@example.com Invited by Maintainer 2"]
  })
}

test "a bug that was merged before merges were kept is refused as a deleted one" {
  play_on(no_senders, () => {
    expect add_workaround(maintainer(), "Shim", [BugId(2), BugId(3)]) fails e
      and e.message == "One of those bugs has just been deleted. Take it off the list."
  })
}
