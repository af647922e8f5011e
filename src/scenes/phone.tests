// What can be read and reached on a narrow screen.
import test_tabs { BrowserTab, css }
import server/scenarios { TestClient }
import ../account { maintainer }
import ../bugs { add_bug }
import ../libraries { set_version }
import ../main { play }
import ../workarounds { add_workaround }

with scenarios, test_tabs

fn open_on_phone(client: TestClient, address: Str) -> BrowserTab {
  tab = client.open_tab(address)
  tab.resize(390, 800)
  tab
}

test "a long library name doesn't hide a bug's fix or the version in use" {
  play(() => {
    max = maintainer()
    library = "@opentelemetry/instrumentation-express"
    _ = add_workaround(max, "Shim", [add_bug(max, library, "Spans leak", "0.41.1")])
    set_version(max, library, "0.40.0")
    expect not open_on_phone(max, "/workarounds/1").overflows_horizontally(css(".causes small"))
  })
}
