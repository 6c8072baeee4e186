// A season's runs. A search for one date finds just the run that has that night. The other runs
// stay among the table's rows, so that the Whose filter still offers every owner.
import fields
import extra/data_table { Column, DataTable, Query, column }
import ../runs { Run }
import ../words

// `matched_date` is the search if that's one of the run's dates, and is otherwise empty.
data Row is fields.Fields { run: Run, matched_date: Text }

fn usual_columns() -> List<Column> {
  [
    column("run.owner", "Whose", filter: true),
    column("run.first", "First night"),
    column("run.last", "Last night"),
    column("run.nights", "Nights"),
    column("run.dark", "Dark"),
    column("run.hours", "Hours"),
    column("run.charged", "Credits"),
  ]
}

// The table's search can't be replaced, and looks for each word anywhere in a row: it would find
// "10 Jul" in any July run of 10 nights. So these columns hide all but `matched_date` from it.
fn date_search_columns() -> List<Column> {
  var columns = usual_columns()
  for edit one in columns { one.searchable = false }

  // This is how the table is told to search a field that has no column.
  columns[0].also_shows = ["matched_date"]
  columns
}

pub view RunTable(runs: List<Run>, label: Str) {
  var query = Query {}
  live search = @query.search_words().join(" ")
  live rows = runs.map(run => Row {
    run,
    matched_date: if run.has_date_written(@search) { @search } else { "" },
  })

  live is_date_search = @rows.any(row => not row.matched_date.is_empty())
  live columns = if @is_date_search { date_search_columns() } else { usual_columns() }
  live table = data_table.table(
    @rows,
    row => "{row.run.first}",
    @columns,
    @query,
    default_sort: "run.first",
    on.query: @query = value,
  )

  <DataTable table={@table} label={label} class="runs">
    view cell(row, field) {
      match field {
        "run.first" => "{words.day(row.run.first)}"
        "run.last" => "{words.day(row.run.last)}"
        else => "{@table.cell_text(row, field)}"
      }
    }
  </DataTable>
}
