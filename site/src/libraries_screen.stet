// Every library, with the version in use and how much it's holding back.
import fields
import icons { Icon }
import extra/data_table { DataTable }
import widgets/dialog
import ../../share/preview { Upgrade }
import ../../share/register { Bug, Library }
import ../../share/workaround { Workaround }
import ../../src/account
import ../../src/bugs
import ../../src/libraries
import ../../src/workarounds
import ./badges { VersionText }
import ./layout { Field, Shell }
import ./plan

data Row { library: Library, unfixed_bugs: Int, held_back: Int, best: Upgrade?, freed: Int }

Row is fields.Fields

fn Row.new(library: Library, known_bugs: [Bug], register: [Workaround]) -> Row {
  unfixed = known_bugs.filter(bug => bug.library.id == library.id and not bug.is_fixed())
  held_back = register.count(workaround => unfixed.any(bug => workaround.has_bug(bug.id)))
  best = preview.best_upgrade(library, known_bugs, register)
  Row { library, unfixed_bugs: unfixed.size, held_back, freed: best?.freed else 0, best }
}

fn columns() -> List<data_table.Column> {
  [
    data_table.column("library.name", "Library", cell_class: "wrap"),
    data_table.column("in_use", "We use", has_data: false),
    data_table.column("unfixed_bugs", "Bugs we still have", searchable: false),
    data_table.column("held_back", "Workarounds they force", searchable: false),
    data_table.column("freed", "Best upgrade", searchable: false),
  ]
}

view LibrariesScreen() at "/libraries" in Shell {
  live listed = await Server.libraries.list()
  live known_bugs = await Server.bugs.list()
  live register = await Server.workarounds.list()
  live is_maintainer = await Server.account.is_maintainer()
  live rows = @listed.map(library => Row(library, @known_bugs, @register))
  live table =
    data_table.table(@rows, row => "{Int(row.library.id)}", columns(), default_sort: "library.name")
  var is_adding = false

  <title>"Libraries"</title>
  <header>
    <hgroup>
      <h1>"Libraries"</h1>
      <p>"The versions that the team really uses, as recorded by a maintainer."</p>
    </hgroup>
    <div class="row">
      <button on.click={@is_adding = true}><Icon name={icons.plus}/>"List a library"</button>
      if @is_maintainer {
        <a class="button primary" href="/planner">"Change versions"</a>
      }
    </div>
  </header>
  <DataTable table={@table} label="Libraries" empty="No libraries have been listed yet.">
    view cell(row, field) {
      match field {
        "library.name" => <div class="titled">
          <a href="/libraries/{Int(row.library.id)}">{row.library.name}</a>
        </div>
        "in_use" => <VersionText version={row.library.in_use}/>
        "freed" => <BestUpgrade best={row.best}/>
        else => "{@table.cell_text(row, field)}"
      }
    }
  </DataTable>
  if @is_adding {
    <NewLibraryDialog is_maintainer={@is_maintainer} on.close={@is_adding = false}/>
  }
}

view BestUpgrade(best: Upgrade?) {
  if best is some(upgrade) {
    <a class="badge success" href={plan.address([upgrade.move])}>
      "{upgrade.move.to} frees {upgrade.freed}"
    </a>
  } else {
    <span class="muted">"–"</span>
  }
}

view NewLibraryDialog(is_maintainer: Bool, on.close) {
  <dialog.Dialog aria-label="New library" on.close={on.close()}>
    <form
      on.submit={
        _ = await Server.libraries.add(form)
        await on.close()
      }
    >
      <h2>"New library"</h2>
      <Field label="Name" name="name" required autocomplete="off"/>
      <fieldset name="in_use" class="bare">
        if is_maintainer {
          <Field label="Version in use" name="in_use" autocomplete="off" hint="Such as 18.2.0."/>
        } else {
          <p class="muted">"A maintainer will record which version the team uses."</p>
        }
      </fieldset>
      <footer>
        <button class="primary">"Add library"</button>
        <button type="button" on.click={on.close()}>"Cancel"</button>
      </footer>
    </form>
  </dialog.Dialog>
}
