import fields
import extra/data_table { DataTable, Query, column }
import ../runs { Run }
import ../words

// `date` is the search, if that's just one of the run's dates. Otherwise it's empty.
data Row is fields.Fields { run: Run, date: Text }

pub view RunTable(runs: List<Run>, label: Str) {
  var query = Query {}
  live search = @query.search_words().join(" ")
  live rows =
    runs.map(run => Row { run, date: if run.has_date_written(@search) { @search } else { "" } })

  // The table looks for each word anywhere in a row, so for a date it's given nothing else to read.
  live searchable = @rows.all(row => row.date.is_empty())
  live columns = [
    column("run.owner", "Whose", filter: true, searchable: @searchable, also_shows: ["date"]),
    column("run.first", "First night", searchable: @searchable),
    column("run.last", "Last night", searchable: @searchable),
    column("run.nights", "Nights", searchable: @searchable),
    column("run.dark", "Dark", searchable: @searchable),
    column("run.hours", "Hours", searchable: @searchable),
    column("run.charged", "Credits", searchable: @searchable),
  ]
  live table = data_table.table(
    @rows,
    row => "{row.run.first}",
    @columns,
    @query,
    default_sort: "run.first",
    on.query: @query = value,
  )

  <DataTable table={@table} label={label} class="runs">
    view cell(row, field) {
      match field {
        "run.first" => "{words.day(row.run.first)}"
        "run.last" => "{words.day(row.run.last)}"
        else => "{@table.cell_text(row, field)}"
      }
    }
  </DataTable>
}
