// A link whose address doesn't fit is drawn without one, and only panics once it's pressed.
import test_tabs { css }
import server/scenarios
import ../helpers/team { sample_team, screens }
import ../main { play }

with scenarios, test_tabs

test "every link on every screen has an address" {
  set_time_limit(2m)
  play(() => {
    tab = sample_team().max.open_tab("/")
    for address in screens {
      tab.visit(address)
      expect tab.texts(css("a:not([href])")) == []
    }
  })
}

test "each link in the bar opens its own screen, and is then the current one" {
  set_time_limit(2m)
  play(() => {
    tab = sample_team().max.open_tab("/account")
    var headings = List<Text>()
    for number in 1..=tab.count(css(".shell > header nav > a")) {
      link = css(".shell > header nav > a:nth-of-type({number})")
      tab.click(link)
      expect tab.texts(css(".shell > header nav > [aria-current]")) == tab.texts(link)
      headings.extend(tab.texts(css("h1")))
    }

    expect headings == [
      "What can go", "Workarounds", "Outside bugs", "Libraries", "Upgrade planner", "History",
      "People",
    ]
  })
}
