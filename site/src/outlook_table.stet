// Where each institute would stand at the end of a year, if every booking were accepted.
import extra/data_table
import ../../src/outlook { Prospect }
import ./balance_parts { BalanceBar }
import ./calendar_parts { one_page }

pub view OutlookTable(rows: List<Prospect>, year: Int) {
  var query = one_page
  live columns = [
    data_table.column("short_name", "Institute"),
    data_table.column("total.earned", "Earned"),
    data_table.column("total.booked", "Booked"),
    data_table.column("total.share", "Share"),
    data_table.column("balance", "Balance", cell_class: "balance-cell"),
  ]
  live table = data_table.table(
    rows,
    row => row.id,
    @columns,
    @query,
    default_sort: "-balance",
    on.query: @query = value,
  )
  live widest = rows.map(row => row.balance.abs()).max() else 0

  <section id="outlook">
    <hgroup>
      <h2>"Outlook for {year}"</h2>
      <p>
        "Where each institute would stand at the end of the year, if every booking were accepted."
      </p>
    </hgroup>
    <data_table.Table
      table={@table}
      label="Outlook"
      empty="No institute has any members in {year}."
      class="pin-first"
      cards={false}
    >
      view cell(row, field) {
        match field {
          "short_name" => {
            <span title={row.name}>{row.short_name}</span>
            if row.is_mine { " " <span class="badge primary">"Yours"</span> }
          }
          "total.earned" => "{row.total.earned.with_commas()}"
          "total.booked" => "{row.total.booked.with_commas()}"
          "total.share" => "{row.total.share.with_commas()}"
          else => <BalanceBar points={row.balance} widest={@widest}/>
        }
      }
    </data_table.Table>
  </section>
}
