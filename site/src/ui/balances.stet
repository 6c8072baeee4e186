import extra/data_table { column }
import ../credits { Credits }
import ../statement { Statement, statements }
import ../words
import ./state

// `children` are the buttons under the table.
pub view Balances(children: view()) {
  live rows = statements(state.schedule)

  <StatementTable rows={@rows} label="Balances"/>
  <footer class="row">
    <p class="muted zero-sum">{zero_sum_sentence(@rows)}</p>
    <div class="row buttons">children()</div>
  </footer>
}

fn zero_sum_sentence(rows: [Statement]) -> Text {
  owed = rows.filter(row => row.balance > 0).sum(row => row.balance)
  owing = rows.filter(row => row.balance < 0).sum(row => row.balance)
  "Those ahead of their share (−) owe {owing.abs()} credits, and those behind (+) are owed {owed}, "
    + "so the balances add up to {owed + owing}."
}

pub view StatementTable(rows: List<Statement>, label: Str) {
  live columns = [
    column("name", "Partner", cell_class: "wrap"),
    column("share", "Share", cell_class: "wide-only"),
    column("dark", "Dark"),
    column("half_lit", "Half-lit"),
    column("bright", "Bright"),
    column("hours", "Hours"),
    column("brought_forward", "Brought in", sortable: false),
    column("due", "Due", sortable: false),
    column("spent", "Spent", sortable: false),
    column("balance", "Balance", cell_class: "card-top"),
  ]
  live table = data_table.table(rows, row => "{row.position}", @columns)

  // A bar is full at about a night's worth, unless some balance is larger than that.
  live full_bar = max(rows.map(row => row.balance.abs()).max() else 0, 20)

  <data_table.Table
    table={@table}
    label={label}
    empty="There are no partners yet."
    class="statements"
  >
    view cell(row, field) {
      match field {
        "name" => <span class="name">
          <span class="tag color-{row.color.name}">{row.tag}</span>" {row.name}"
        </span>
        "share" => "{row.share}%"
        "brought_forward" => "{words.signed(row.brought_forward)}"
        "balance" => <BalanceBar row={row} full={@full_bar}/>
        else => "{@table.cell_text(row, field)}"
      }
    }
  </data_table.Table>
  if @table.page_count > 1 { <data_table.Footer table={@table}/> }
}

view BalanceBar(row: Statement, full: Credits) {
  <span class="balance color-{row.color.name}">
    <span class="track">
      <span
        class="bar"
        class.owing={row.balance < 0}
        style.width="{50 * row.balance.abs().units / full.units}%"
      ></span>
    </span>
    <strong>{words.signed(row.balance)}</strong>
  </span>
}
