// What can be read and reached on a narrow screen.
import test_tabs { BrowserTab, css }
import server/scenarios { TestClient }
import ../../share/register { LibraryName, Title }
import ../helpers/accounts { developer, invited, maintainer }
import ../helpers/records { add_bug, add_workaround, note_fix, remove, set_version }
import ../helpers/team { screens }
import ../main { play }

with scenarios, test_tabs

fn open_on_phone(client: TestClient, address: Str) -> BrowserTab {
  tab = client.open_tab(address)
  tab.resize(390, 800)
  tab
}

test "a long library name doesn't hide a bug's fix or the version in use" {
  play(() => {
    max = maintainer()
    library = "@opentelemetry/instrumentation-express"
    _ = add_workaround(max, "Shim", [add_bug(max, library, "Spans leak", "0.41.1")])
    set_version(max, library, "0.40.0")
    expect not open_on_phone(max, "/workarounds/1").overflows_horizontally(css(".causes small"))
  })
}

test "the longest versions fit in a bug's fixes, and in what its form says of them" {
  play(() => {
    max = maintainer()
    (start, end) = ("1.{"123456789.".repeat(3)}12345678", "2.{"123456789.".repeat(3)}12345678")
    _ = add_workaround(max, "Shim", [add_bug(max, "pg", "Leak", "{start} until {end}")])
    tab = open_on_phone(max, "/workarounds/1")
    expect not tab.overflows_horizontally(css("html, .causes, .causes .titled, .fixes"))
    tab.click("Edit Leak")
    note_fix(max, "Leak", "{start} until {end}; 3")
    scenarios.wait(20s)
    tab.type("Fixed in version, fix 2", start)
    tab.click("Save")
    expect tab.count(css(".their-fixes, .field-error")) == 2
    expect not tab.overflows_horizontally(css("dialog, .fix-row, .their-fixes"))
  })
}

test "the history can be reached when there are no workarounds" {
  play(() => {
    max = maintainer()
    _ = add_bug(max, "react", "Flicker", "")
    tab = open_on_phone(max, "/")
    tab.click("All history")
    expect tab.is_visible("Maintainer recorded the react bug “Flicker”")
  })
}

test "a phone has a link to each screen that the side bar has" {
  set_time_limit(2m)
  (is_maintainer, has_workaround) = (each(false, true), each(false, true))
  play(() => {
    client = if is_maintainer { maintainer() } else { developer("ann") }
    if has_workaround {
      _ = add_workaround(client, "Shim", [add_bug(client, "pg", "Leak", "")])
    }

    tab = client.open_tab("/")
    tab.resize(1280, 800)
    var missing = List.filled_by(tab.count(css(".shell > header nav > a")), index => {
      tab.attribute(css(".shell > header nav > a:nth-of-type({index + 1})"), "href") else never
    })

    expect missing.size == if is_maintainer { 7 } else { 6 }
    tab.resize(390, 800)
    for start in ["/", "/account"] {
      tab.visit(start)
      missing.retain(address => not tab.is_visible(css("a[href='{address}']")))
    }

    expect missing == []
  })
}

// A table may scroll sideways inside its own frame, but nothing else may.
test "the longest names fit on every screen" {
  set_time_limit(3m)
  play(() => {
    (max, _) = invited("M".repeat(100), :maintainer, login: "max")
    library = LibraryName.of("w".repeat(100)) else never
    title = Title.of("m".repeat(160)) else never
    (fixed, unfixed) = (add_bug(max, library, title, "1"), add_bug(max, library, "Leak", "3"))
    set_version(max, library, "1")
    remove(max, add_workaround(max, title, [fixed]))
    _ = add_workaround(max, title, [fixed, unfixed])
    _ = add_workaround(max, title, [
      add_bug(max, LibraryName.of("u".repeat(100)) else never, title, ""),
    ])
    set_version(max, library, "0.9")

    tab = max.open_tab("/")
    var cut_off = List<Text>()
    for width in [390, 1280] {
      tab.resize(width, 800)
      for address in screens {
        tab.visit(address)
        for part in [
          "html",
          ".me",
          "main :is(h1, .card, .badge, .alert, .titled, small):not(table *)",
        ] {
          if tab.count(css(part)) > 0 and tab.overflows_horizontally(css(part)) {
            cut_off.push("{address} at {width}")
            break
          }
        }
      }
    }

    expect cut_off == []
  })
}
