import test_tabs { BrowserTab, css }
import server/scenarios { becomes_true, wait }
import ../../share/workaround { WorkaroundId }
import ../helpers/records { remove, set_version, standing_of }
import ../helpers/team { sample_team }
import ../history
import ../main { play }

with scenarios, test_tabs

fn shows(tab: BrowserTab, standing: Str) -> Bool { tab.texts(css(".verdict b")) == [standing] }

test "a workaround is removed, raised again by a downgrade, and put back" {
  play(() => {
    team = sample_team()
    tab = team.bo.open_tab("/workarounds/1")
    tab.click("Mark W-1 as removed")
    tab.type("Commit or pull request", "PR #500")
    tab.click("Yes, it's removed")
    expect shows(tab, "Removed")
      and tab.is_visible("PR #500")
      and tab.count(css("a", text: "Edit")) == 0

    set_version(team.max, "react", "18.0.9")
    expect becomes_true(15s, () => shows(tab, "Needed again"))
    tab.click("Mark W-1 as put back")
    expect shows(tab, "Needs an upgrade") and not tab.is_visible("Mark W-1 as removed")
  })
}

test "the commit to revert can still be found after a workaround is marked as put back" {
  play(() => {
    tab = sample_team().ann.open_tab("/workarounds/6")
    tab.click("Mark W-6 as put back")
    expect shows(tab, "Needs an upgrade") and tab.has_text(css("main"), "PR #482")
  })
}

test "if a downgrade comes while the dialog is open, the removal is refused with the reason" {
  play(() => {
    team = sample_team()
    tab = team.bo.open_tab("/workarounds/5")
    tab.click("Mark W-5 as removed")
    set_version(team.max, "date-fns", "3.5.9")
    wait(each(0s, 20s))
    tab.click("Yes, it's removed")
    expect tab.is_visible(
      "W-5 is still needed, so keep its code. “parseISO drops the offset at a clock change” is fixed in date-fns 3.6, but we use 3.5.9."
    )
    expect standing_of(team.bo, WorkaroundId(5)) is :awaits_upgrade
  })
}

test "the second of two people to remove a workaround is told who was first" {
  play(() => {
    team = sample_team()
    tab = team.bo.open_tab("/workarounds/5")
    tab.click("Mark W-5 as removed")
    remove(team.ann, WorkaroundId(5))
    tab.click("Yes, it's removed")
    expect tab.is_visible("Ann has already marked W-5 as removed.")
  })
}

test "a removal whose reply is lost is saved once, and isn't reported as refused" {
  play(() => {
    bo = sample_team().bo
    tab = bo.open_tab("/workarounds/5")
    tab.click("Mark W-5 as removed")
    tab.set_network(:lost_reply(1))
    tab.click("Yes, it's removed")
    wait(45s)
    expect shows(tab, "Removed") and tab.count(css("dialog")) == 0
    expect bo.send(Server.history.of_workaround(WorkaroundId(5))).map(it => it.change.topic.name)
      == ["removal", "workaround"]
  })
}
