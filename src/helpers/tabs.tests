// What a scene does on the page, and reads back from it.
import test_tabs { BrowserTab, css }
import server/scenarios { TestClient, wait }
import ./accounts { address_of }

pub fn sign_in_by_form(tab: BrowserTab, login: Str, password: Str) {
  tab.type("Email", address_of(login))
  tab.type("Password", password)
  tab.click("Sign in")
}

// The save is on its way when the change is made, so the screen can't have heard of it.
pub fn click_just_before(tab: BrowserTab, button: Str, change: fn()) {
  tab.set_network(:late_request(5s))
  tab.click(button)
  change()
  wait(10s)
}

// The tags, such as W-3, under one heading of the overview or of a preview.
pub fn group(tab: BrowserTab, title: Str) -> List<Text> {
  tab.texts(css("section[aria-label='{title}'] .tag"))
}

// ## A bug's dialog

// Rows are numbered from 1.
pub fn type_fix(tab: BrowserTab, row: Int, version: Str, end: Str) {
  which = if row == 1 { "" } else { ", fix {row}" }
  tab.type("Fixed in version{which}", version)
  tab.type("Missing again from{which}", end)
}

// ## A workaround's form

// Opens "Record a workaround", and fills in all that it needs but its bugs.
pub fn begin_workaround(client: TestClient) -> BrowserTab {
  tab = client.open_tab("/workarounds/new")
  tab.type("What it does", "Shim")
  tab.type("Where it is", "src/app.ts")
  tab
}

// Searches "Bugs behind it", and picks the one choice that shows those words.
pub fn pick_bug(tab: BrowserTab, words: Str) {
  tab.type("Bugs behind it", words)
  tab.click(css("[role=option]", showing: words))
}

// The bugs that have been picked. Those in react are just their summaries.
pub fn chips(tab: BrowserTab) -> List<Text> {
  tab.texts(css(".chip")).map(it => it.replace("react: ", "").replace(" ×", ""))
}
