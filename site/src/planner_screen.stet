// Where anyone can try other versions, and a maintainer records them.
import icons { Icon }
import router
import widgets/dialog
import widgets/toasts
import ../../share/preview { Upgrade }
import ../../share/register { Library, Move }
import ../../share/workaround { Workaround }
import ../../src/account
import ../../src/bugs
import ../../src/libraries
import ../../src/workarounds
import ./badges { VersionText }
import ./layout { Shell }
import ./outcome { Outcome }
import ./plan

view Planner(edit versions: Text = "") at "/planner" in Shell {
  live listed = await Server.libraries.list()
  live known_bugs = await Server.bugs.list()
  live register = await Server.workarounds.list()
  live is_maintainer = await Server.account.is_maintainer()
  live moves = plan.moves(@versions, @listed)
  live has_mistake = @listed.any(library => plan.is_mistyped(@versions, library.id))
  live to_every_fix =
    @listed.filter_map(library => preview.upgrades(library, @known_bugs, []).last()?.move)

  <title>"Upgrade planner"</title>
  <header>
    <hgroup>
      <h1>"Upgrade planner"</h1>
      <p>
        "Try other versions to see what they'd free. Nothing changes until a maintainer records them."
      </p>
    </hgroup>
    <div class="row">
      <button class="ghost" disabled={@versions.is_empty()} on.click={@versions = ""}>
        "Clear"
      </button>
      <button
        disabled={@to_every_fix.is_empty()}
        on.click={@versions = plan.of_moves(@to_every_fix)}
      >
        <Icon name={icons.chevrons_up}/>
        "Try every fix"
      </button>
    </div>
  </header>
  if @listed.is_empty() {
    <p class="empty">
      "There are no libraries yet. Each is listed when its first bug is recorded."
    </p>
  } else {
    <div class="planner">
      if not @moves.is_empty() {
        <a class="button narrow-only to-preview" href="#preview">
          <Icon name={icons.arrow_down}/>"See the preview"
        </a>
      }
      <ul class="list">
        for library in @listed {
          <LibraryChoice
            library={library}
            upgrades={preview.upgrades(library, @known_bugs, @register)}
            versions={edit @versions}
          />
        }
      </ul>
      <Outcome moves={@moves} register={@register}>
        if not @is_maintainer {
          <p class="muted">
            "Only a maintainer can record versions. Send them this page's address."
          </p>
        } else {
          <RecordButton moves={@moves} register={@register} disabled={@has_mistake}/>
        }
      </Outcome>
    </div>
  }
}

view LibraryChoice(library: Library, upgrades: [Upgrade], edit versions: Text) {
  live typed = plan.typed_for(@versions, library.id)
  live is_mistyped = plan.is_mistyped(@versions, library.id)

  fn choose(text: Str) { @versions = plan.with_typed(@versions, library.id, text) }

  <li class="choice">
    <div class="titled"><a href="/libraries/{Int(library.id)}">{library.name}</a></div>
    <VersionText version={library.in_use}/>
    <Icon name={icons.arrow_right}/>
    <input
      class="version"
      aria-label="Version of {library.name} to try"
      aria-invalid={@is_mistyped}
      placeholder="no change"
      autocomplete="off"
      value={@typed}
      on.input={choose(value)}
    />
    if @is_mistyped {
      <small class="mistake">"Enter a version number, such as 2.10.1 or 3.0.0-rc.1."</small>
    }
    if not upgrades.is_empty() {
      <div class="row suggestions">
        for upgrade in upgrades key "{upgrade.move.to}" {
          to = "{upgrade.move.to}"
          is_tried = plan.version_for(@versions, library.id) == upgrade.move.to
          <button
            class="small"
            aria-label="Try {library.name} {to}"
            aria-pressed={is_tried}
            on.click={choose(if is_tried { "" } else { to })}
          >
            <span class="version">{to}</span>
            if upgrade.freed > 0 { <span class="success">"frees {upgrade.freed}"</span> }
            if upgrade.brought_back > 0 {
              <span class="danger">"brings back {upgrade.brought_back}"</span>
            }
          </button>
        }
      </div>
    }
  </li>
}

view RecordButton(moves: [Move], register: [Workaround], disabled: Bool) {
  <button
    class="primary"
    disabled={disabled}
    on.click={
      // These are what the question shows, so they're what's sent, whatever changes while it's
      // open.
      confirmed = copy moves
      raised = preview.affected(register, confirmed, :raises).size
      if await dialog.confirm(
        "Does the team use these versions now?",
        detail: summary(confirmed, raised),
        accept: "Record",
        is_destructive: raised > 0,
      ) {
        await Server.libraries.set_versions(confirmed)
        toasts.show("The new versions are recorded.", kind: :success)
        router.push("/")
      }
    }
  >
    "Record as in use"
  </button>
}

fn summary(moves: [Move], raised: Int) -> Text {
  changes = moves.map(move => match move.library.in_use {
    some(from) => "{move.library.name} {from} → {move.to}"
    none => "{move.library.name} {move.to}"
  })

  warning = if raised == 0 {
    ""
  } else {
    " {raised.with_noun("removed workaround", "removed workarounds")} will be needed again."
  }

  "{changes.join(", ")}.{warning}"
}
