// The whole register, as a table to search, filter and sort.
import fields
import extra/data_table { DataTable, FilterOption, Query }
import ../../share/workaround { Standing, Workaround, WorkaroundId, tag }
import ../../src/workarounds
import ./badges { StandingBadge }
import ./layout { Shell }
import ./workaround_parts { RecordLink }

data Row {
  number: Int,
  tag: Text,
  title: Text,
  location: Text,
  standing: Standing,
  libraries: Text,
  author: Text,
}

Row is fields.Fields

fn Row.new(workaround: Workaround) -> Row {
  Row {
    number: Int(workaround.id),
    tag: tag(workaround.id),
    title: workaround.title,
    location: workaround.location,
    standing: workaround.standing(),
    libraries: workaround.libraries().map(it => Text(it.name)).join(", "),
    author: workaround.author,
  }
}

fn columns() -> List<data_table.Column> {
  standings = Standing.all.map(it => FilterOption { value: it.name, label: it.label })
  [
    data_table.column("title", "Workaround", cell_class: "wrap", also_shows: ["tag", "location"]),
    data_table.column("standing", "Status", options: standings),
    data_table.column("libraries", "Libraries", cell_class: "wrap"),
    data_table.column("author", "Recorded by", filter: true),
  ]
}

view WorkaroundsScreen(
  edit search: Text = "",
  edit filter: Text = "",
  edit sort: Text = "",
  edit page: Int = 1,
  edit page_size: Int = 25,
) at "/workarounds" in Shell {
  live listed = await Server.workarounds.list()
  live rows = @listed.map(it => Row(it))
  live query = Query {
    search: @search,
    filter: @filter,
    sort: @sort,
    page: @page,
    page_size: @page_size,
  }

  live table = data_table.table(
    @rows,
    row => row.tag,
    columns(),
    @query,
    default_sort: "standing",
    on.query: (@search, @filter, @sort, @page, @page_size) = value.parts(),
  )

  <title>"Workarounds"</title>
  <header>
    <hgroup>
      <h1>"Workarounds"</h1>
      <p>"Every temporary hack on record, with the most pressing first."</p>
    </hgroup>
    <RecordLink/>
  </header>
  <DataTable table={@table} label="Workarounds" empty="No workarounds have been recorded yet.">
    view cell(row, field) {
      match field {
        "title" => <div class="titled">
          <a class="row-link" href="/workarounds/{row.number}">{row.title}</a>
          <small>
            <span class="tag">{row.tag}</span>" "<span class="path">{row.location}</span>
          </small>
        </div>
        "standing" => <StandingBadge standing={row.standing}/>
        else => "{@table.cell_text(row, field)}"
      }
    }
  </DataTable>
}
