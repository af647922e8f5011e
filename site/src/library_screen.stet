// One library: its fixes in the order of their versions, and where the team is among them.
import calls
import icons { Icon }
import router
import ../../share/fix { Fix }
import ../../share/preview { Upgrade }
import ../../share/register { Bug, BugId, Library, LibraryId, Move }
import ../../share/version { Version }
import ../../share/workaround { Workaround, tag }
import ../../src/account
import ../../src/bugs
import ../../src/libraries
import ../../src/workarounds
import ./badges { BugIcon, StandingBadge }
import ./bug_dialogs { EditBugDialog, NewBugDialog, bug_editor }
import ./bug_parts { EditBugButton, IssueLink }
import ./layout { Field, Shell }
import ./library_actions { LibraryActions }
import ./plan

view LibraryScreen(id: LibraryId) at "/libraries/{id}" in Shell {
  live library = await Server.libraries.get(id)
  live known_bugs = await Server.bugs.list()
  live register = await Server.workarounds.list()
  live is_maintainer = await Server.account.is_maintainer()
  live own_bugs = @known_bugs.filter(bug => bug.library.id == id)
  live forced = @register.filter(it => it.depends_on(id)).sorted_by(it => Int(it.standing()))
  live editor = bug_editor(@known_bugs, @register)
  var is_adding_bug = false

  <title>{@library.name}</title>
  <header>
    <hgroup>
      <h1>{@library.name}</h1>
      <p>
        if @library.in_use is some(version) {
          "We use {version}."
        } else {
          "No version is recorded, so none of its bugs counts as fixed."
        }
      </p>
    </hgroup>
    <div class="row">
      if @is_maintainer {
        <LibraryActions library={@library} may_delete={@own_bugs.is_empty()}/>
      }
      <button on.click={@is_adding_bug = true}><Icon name={icons.plus}/>"Record a bug"</button>
    </div>
  </header>
  <div class="with-aside">
    <section>
      <h2>"Fixes, by version"</h2>
      if @own_bugs.is_empty() {
        <p class="empty">"No bugs have been recorded in {@library.name}."</p>
      } else {
        <Ladder
          library={@library}
          own_bugs={@own_bugs}
          forced={@forced}
          on.edit={@editor.open(value)}
        />
      }
    </section>
    <div class="stack">
      <TryForm library={@library} is_maintainer={@is_maintainer}/>
      if not @forced.is_empty() { <Forced forced={@forced}/> }
    </div>
  </div>
  if @is_adding_bug {
    <NewBugDialog key={Int(id)} library={@library} on.add={} on.close={@is_adding_bug = false}/>
  }
  <EditBugDialog editor={@editor}/>
}

view Ladder(library: Library, own_bugs: [Bug], forced: [Workaround], on.edit: BugId) {
  live fixes = preview.fix_versions(library, own_bugs)
  live upgrades = preview.upgrades(library, own_bugs, forced)
  live unfixed = own_bugs.filter(bug => bug.status() is :open)

  fn fixed_in(version: Version) -> List<Bug> {
    own_bugs.filter(bug => fix_at(bug, version) is not none)
  }

  fn is_reached(version: Version) -> Bool {
    library.in_use is some(ours) and not ours.is_before(version)
  }

  fn is_still_ours(version: Version) -> Bool {
    own_bugs.any(bug => fix_at(bug, version) is some(fix) and fix.is_in(library.in_use))
  }

  <ol class="ladder">
    for fix in @fixes if is_reached(fix) key "{fix}" {
      <li class.reached={is_still_ours(fix)}>
        <h3 class="version">"{fix}"</h3>
        <RungBugs shown={fixed_in(fix)} rung={fix} on.edit={on.edit(value)}/>
      </li>
    }
    if library.in_use is some(version) {
      <li class="here"><span class="badge primary">"We're here, on {version}"</span></li>
    }
    for fix in @fixes if not is_reached(fix) key "{fix}" {
      <li>
        <div class="row">
          <h3 class="version">"{fix}"</h3>
          if @upgrades.first_where(it => it.move.to == fix) is some(upgrade) {
            <UpgradeLink upgrade={upgrade}/>
          }
        </div>
        <RungBugs shown={fixed_in(fix)} rung={fix} on.edit={on.edit(value)}/>
      </li>
    }
    if not @unfixed.is_empty() {
      <li>
        <h3 class="muted">"No fix yet"</h3> <RungBugs shown={@unfixed} on.edit={on.edit(value)}/>
      </li>
    }
  </ol>
}

view UpgradeLink(upgrade: Upgrade) {
  (freed, brought_back) = (upgrade.freed, upgrade.brought_back)

  <a
    class="badge"
    class.success={freed > 0 and brought_back == 0}
    class.danger={brought_back > 0}
    href={plan.address([upgrade.move])}
  >
    match (freed, brought_back) {
      (0, 0) => "Preview"
      (_, 0) => "Upgrading frees {freed}"
      (0, _) => "Upgrading brings back {brought_back}"
      else => "Upgrading frees {freed}, brings back {brought_back}"
    }
  </a>
}

fn fix_at(bug: Bug, version: Version) -> Fix? {
  copy try bug.fixes.first_where(fix => fix.version.is_same_as(version))
}

view RungBugs(shown: [Bug], rung: Version? = none, on.edit: BugId) {
  <ul class="list">
    for bug in shown {
      fix = if rung is some(version) { fix_at(bug, version) } else { none }
      <li>
        <FixIcon fix={fix} in_use={bug.library.in_use}/>
        <div class="titled">
          <span>{bug.title} <IssueLink bug={bug}/></span>
          if fix?.end is some(end) { <small>"Missing again from {end}"</small> }
        </div>
        <EditBugButton bug={bug} on.click={on.edit(bug.id)}/>
      </li>
    }
  </ul>
}

// It's about this one fix, whether or not another has fixed the bug for us.
view FixIcon(fix: Fix?, in_use: Version?) {
  match fix {
    none => <BugIcon status={:open}/>
    some(it) if it.is_in(in_use) => <BugIcon status={:fixed}/>
    some(it) if it.is_later_than(in_use) => <BugIcon status={:awaits_upgrade}/>
    else => <span class="bug-icon neutral" role="img" aria-label="Fix has ended">
      <Icon name={icons.circle_x}/>
    </span>
  }
}

view TryForm(library: Library, is_maintainer: Bool) {
  fn open_preview(to: Version) { router.push(plan.address([Move { library, to }])) }

  <form class="card" on.submit={open_preview(form)}>
    <Field
      label={if is_maintainer { "Change the version" } else { "Try another version" }}
      name="to"
      required
      autocomplete="off"
      hint="You'll see what it would do before anything changes."
    />
    <button class="primary">"Preview it"</button>
  </form>
}

view Forced(forced: [Workaround]) {
  <section aria-label="Its workarounds">
    <h2>"Its workarounds"</h2>
    <ul class="list">
      for workaround in forced {
        <li>
          <div class="titled">
            <a href="/workarounds/{Int(workaround.id)}">{workaround.title}</a>
            <small>
              <span class="tag">{tag(workaround.id)}</span> " "
              <StandingBadge standing={workaround.standing()}/>
            </small>
          </div>
        </li>
      }
    </ul>
  </section>
}
