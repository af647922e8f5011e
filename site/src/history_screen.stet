// Everything that the team has done to the register.
import ../../src/history
import ./layout { Shell }
import ./timeline { Timeline }

view HistoryScreen(before: Text? = none) at "/history" in Shell {
  live page = await Server.history.page(before)

  <title>"History"</title>
  <header>
    <hgroup>
      <h1>"History"</h1>
      <p>"Who changed what, and which workarounds that freed or brought back."</p>
    </hgroup>
  </header>
  if @page.entries.is_empty() { <p class="empty">"Nothing has happened yet."</p> }
  <Timeline entries={@page.entries}/>
  <nav class="row" aria-label="Pages">
    if before is not none { <a class="button" href="/history">"Newest"</a> }
    if @page.next is some(next) { <a class="button" href="/history?before={next}">"Older"</a> }
  </nav>
}
