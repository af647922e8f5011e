// Every outside bug, as a table from which fixes are noted.
import fields
import icons { Icon }
import extra/data_table { DataTable, FilterOption }
import ../../share/register { Bug, BugStatus }
import ../../share/workaround { Workaround, tag }
import ../../src/bugs
import ../../src/workarounds
import ./badges { BugBadge, VersionText }
import ./bug_dialogs { EditBugDialog, NewBugDialog, bug_editor }
import ./bug_parts { EditBugButton, FixList, IssueLink }
import ./layout { Shell }

// The table sorts and searches by the fields beside `bug`.
data Row { bug: Bug, library: Text, status: BugStatus }

Row is fields.Fields

fn columns() -> List<data_table.Column> {
  statuses = BugStatus.all.map(it => FilterOption { value: it.name, label: it.label })
  [
    data_table.column("bug.title", "Bug", cell_class: "wrap"),
    data_table.column("library", "Library", filter: true),
    data_table.column("in_use", "We use", has_data: false),
    data_table.column("fixed_in", "Fixed in", has_data: false),
    data_table.column("status", "Status", options: statuses),
    data_table.actions_column("Actions", width: 104),
  ]
}

view BugsScreen() at "/bugs" in Shell {
  live listed = await Server.bugs.list()
  live register = await Server.workarounds.list()
  live rows = @listed.map(bug => Row { bug, library: bug.library.name, status: bug.status() })
  live table =
    data_table.table(@rows, row => "{Int(row.bug.id)}", columns(), default_sort: "status,library")
  live editor = bug_editor(@listed, @register)
  var is_adding = false

  <title>"Bugs"</title>
  <header>
    <hgroup>
      <h1>"Outside bugs"</h1>
      <p>"When a library ships a fix, note the version that has it."</p>
    </hgroup>
    <button class="primary" on.click={@is_adding = true}>
      <Icon name={icons.plus}/>"Record a bug"
    </button>
  </header>
  <DataTable table={@table} label="Bugs" empty="No bugs have been recorded yet.">
    view cell(row, field) {
      match field {
        "bug.title" => <BugTitle bug={row.bug} register={@register}/>
        "library" => <a href="/libraries/{Int(row.bug.library.id)}">{row.library}</a>
        "in_use" => <VersionText version={row.bug.library.in_use}/>
        "fixed_in" => if row.bug.fixes.is_empty() {
          <span class="muted">"–"</span>
        } else {
          <FixList fixes={row.bug.fixes}/>
        }
        "status" => <BugBadge status={row.status}/>
        else => <EditBugButton bug={row.bug} on.click={@editor.open(row.bug.id)}/>
      }
    }
  </DataTable>
  if @is_adding { <NewBugDialog on.add={} on.close={@is_adding = false}/> }
  <EditBugDialog editor={@editor}/>
}

view BugTitle(bug: Bug, register: [Workaround]) {
  live forced = register.filter(it => it.has_bug(bug.id)).reversed()

  <div class="titled">
    <span><b>{bug.title}</b> <IssueLink bug={bug}/></span>
    <small class="tags">
      if @forced.is_empty() { "No workaround" }
      for workaround in @forced {
        <a class="tag" href="/workarounds/{Int(workaround.id)}" data-tip={workaround.title}>
          {tag(workaround.id)}
        </a>
      }
    </small>
  </div>
}
