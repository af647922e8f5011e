// The first screen: what has come back, what can go now, and which upgrades would free more.
import icons { Icon }
import ../../share/preview
import ../../share/register { Bug, Library }
import ../../share/workaround { Standing, Workaround }
import ../../src/bugs
import ../../src/history
import ../../src/libraries
import ../../src/workarounds
import ./badges { StandingIcon, VersionText, tone_of }
import ./layout { Shell }
import ./plan
import ./removal { NextStep }
import ./timeline { Timeline }
import ./workaround_parts { RecordLink, WorkaroundRow }

const recent_entries = 4

view Overview() at "/" in Shell {
  live register = await Server.workarounds.list()
  live listed = await Server.libraries.list()
  live known_bugs = await Server.bugs.list()
  live latest = await Server.history.page(none)
  live in_code = @register.count(it => it.removal is none)

  <title>"What can go"</title>
  <header>
    <hgroup>
      <h1>"What can go"</h1>
      <p>"{@in_code.with_noun("workaround is", "workarounds are")} in the code."</p>
    </hgroup>
    <RecordLink/>
  </header>
  if @register.is_empty() {
    <FirstSteps/>
    <a class="narrow-only" href="/history">"All history"</a>
  } else {
    <Tally register={@register}/>
    <div class="with-aside">
      <div class="stack">
        <NeededAgain raised={@register.filter(it => it.standing() is :needed_again)}/>
        <Ready ready={@register.filter(it => it.standing() is :ready)}/>
        <Upgrades listed={@listed} known_bugs={@known_bugs} register={@register}/>
      </div>
      <section>
        <h2>"Lately"</h2>
        <Timeline entries={@latest.entries[..min(@latest.entries.size, recent_entries)]}/>
        <a href="/history">"All history"</a>
      </section>
    </div>
  }
}

view Tally(register: [Workaround]) {
  <ul class="tally">
    for standing in Standing.all {
      count = register.count(it => it.standing() == standing)
      <li>
        <a
          href="/workarounds?filter=standing:{standing.name}"
          class={if count == 0 { "neutral" } else { tone_of(standing) }}
        >
          <b>"{count}"</b>
          <span><StandingIcon standing={standing}/>{standing.label}</span>
        </a>
      </li>
    }
  </ul>
}

view NeededAgain(raised: [Workaround]) {
  if raised.is_empty() { return }

  <section class="raised" aria-label="Needed again">
    <hgroup>
      <h2 class="danger">"Needed again"</h2>
      <p>"These were removed, but a bug behind each is back."</p>
    </hgroup>
    <ul class="list" tabindex="-1">
      for workaround in raised {
        <WorkaroundRow workaround={workaround}><NextStep workaround={workaround}/></WorkaroundRow>
      }
    </ul>
  </section>
}

view Ready(ready: [Workaround]) {
  <section aria-label="Ready to remove" tabindex="-1">
    <h2>"Ready to remove"</h2>
    if ready.is_empty() {
      <p class="empty">
        "Nothing can go yet. A workaround shows up here once all of its bugs are fixed for us."
      </p>
    } else {
      <ul class="list">
        for workaround in ready {
          <WorkaroundRow workaround={workaround}><NextStep workaround={workaround}/></WorkaroundRow>
        }
      </ul>
    }
  </section>
}

view Upgrades(listed: [Library], known_bugs: [Bug], register: [Workaround]) {
  live best = listed
    .filter_map(it => preview.best_upgrade(it, known_bugs, register))
    .sorted_by(it => -it.freed)
  live unrecorded =
    listed.filter(it => it.in_use is none and register.any(other => other.depends_on(it.id)))

  if not @best.is_empty() {
    <section aria-label="Upgrades that would free more">
      <h2>"Upgrades that would free more"</h2>
      <ul class="list">
        for upgrade in @best key upgrade.move.library.id {
          library = upgrade.move.library
          <li>
            <div class="titled">
              <b>{library.name}</b>
              <small>
                <VersionText version={library.in_use}/>
                " → "
                <VersionText version={upgrade.move.to}/>
              </small>
            </div>
            <span class="badge success">"frees {upgrade.freed}"</span>
            <a
              class="button"
              href={plan.address([upgrade.move])}
              aria-label="Preview {library.name}"
            >
              "Preview"
            </a>
          </li>
        }
      </ul>
    </section>
  }
  if not @unrecorded.is_empty() {
    <p class="alert warning">
      <span>
        "No version is recorded for {@unrecorded.map(it => Text(it.name)).join(", ")}, so no bug there counts as fixed. A maintainer can record one in "
        <a href="/planner">"the planner"</a>
        "."
      </span>
    </p>
  }
}

view FirstSteps() {
  <ol class="first-steps">
    <li class="card">
      <Icon name={icons.bandage}/>
      <h2>"Record a workaround"</h2>
      <p>"Say where the hack is, and which bugs in outside libraries forced it."</p>
    </li>
    <li class="card">
      <Icon name={icons.wrench}/>
      <h2>"Note each fix"</h2>
      <p>"When a library fixes one of those bugs, note the version that has the fix."</p>
    </li>
    <li class="card">
      <Icon name={icons.scissors}/>
      <h2>"Cut it out"</h2>
      <p>
        "Once a maintainer records versions that have every fix, it's listed here as ready to remove."
      </p>
    </li>
  </ol>
}
