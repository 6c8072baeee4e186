// What the partners need telling: the nights and balances that differ from the latest version.
import icons { Icon }
import extra/data_table { Query, column }
import ../amendments { balance_moves }
import ../spreadsheet
import ../words
import ./downloads
import ./state
import ./tag { PartnerTag }

pub view Changes() {
  if state.is_published {
    <h3>"Changes since version {state.plan.version()}"</h3>
    <AmendmentTable/>
    <h3>"How far each balance has moved, debts included"</h3>
    <footer class="row">
      <BalanceMoves/>
      <button class="download" disabled={state.amendments.is_empty()} on.click={download()}>
        <Icon name={icons.download}/>"Download as CSV"
      </button>
    </footer>
  } else {
    <p class="empty">
      "This season is a draft. Once it's published, the nights that change are listed here."
    </p>
  }
}

fn download() {
  downloads.offer(
    "changes-since-version-{state.plan.version()}.csv",
    spreadsheet.changes_csv(state.amendments),
  )
}

view AmendmentTable() {
  live columns = [
    column("first", "First night", sortable: false),
    column("last", "Last night", sortable: false),
    column("nights", "Nights", sortable: false),
    column("from", "From", sortable: false, cell_class: "wrap"),
    column("to", "To", sortable: false, cell_class: "wrap"),
    column("cost", "Credits", sortable: false),
  ]

  // One page has room for a row a night, so that every row is printed.
  live one_page = Query { page_size: state.finished.slots.size }
  live table = data_table.table(state.amendments, row => "{row.first}", @columns, @one_page)

  <data_table.Table table={@table} label="Changes" empty="No night has changed." class="amendments">
    view cell(row, field) {
      match field {
        "first" => "{words.day(row.first)}"
        "last" => "{words.day(row.last)}"
        else => "{@table.cell_text(row, field)}"
      }
    }
  </data_table.Table>
}

view BalanceMoves() {
  <ul class="moves">
    for position, moved in balance_moves(state.plan) key position {
      partner = state.partners[position]
      <li>
        <PartnerTag partner={partner}/>"{partner.name} "<strong>{words.signed(moved)}</strong>
      </li>
    }
  </ul>
}
