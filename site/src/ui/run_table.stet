import extra/data_table { DataTable, column }
import ../runs { Run }
import ../words

pub view RunTable(runs: List<Run>, label: Str) {
  live columns = [
    column("owner", "Whose", filter: true),
    column("first", "First night"),
    column("last", "Last night"),
    column("nights", "Nights"),
    column("dark", "Dark"),
    column("hours", "Hours"),
    column("charged", "Credits"),
  ]
  live table = data_table.table(runs, run => "{run.first}", @columns, default_sort: "first")

  <DataTable table={@table} label={label} class="runs">
    view cell(run, field) {
      match field {
        "first" => "{words.day(run.first)}"
        "last" => "{words.day(run.last)}"
        else => "{@table.cell_text(run, field)}"
      }
    }
  </DataTable>
}
