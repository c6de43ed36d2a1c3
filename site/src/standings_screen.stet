// The first screen: which institutes are ahead or behind over a year.
import icons { Icon }
import locale
import time { Year, YearMonth }
import extra/data_table
import ../../src/account
import ../../src/standings { Standing, Standings }
import ./balance_parts { BalanceBar, InstituteLink, Summary, percent_of, signed, widest_balance }
import ./calendar_parts { Stepper, month_title, one_page }
import ./getting_started { GettingStarted }
import ./layout { Shell }
import ./spreadsheet

view StandingsScreen(year: Year? = none) at "/" in Shell {
  live me = await Server.account.me()
  live all = await Server.standings.of_year(year)
  live shown = year else @me.today.year
  live previous: Href? = if @shown > 1980 { "/?year={@shown - 1}" } else { none }
  live next: Href? = if @shown < @me.today.year { "/?year={@shown + 1}" } else { none }

  <title>"Standings {@shown}"</title>
  <header>
    <hgroup>
      <h1>"Standings"</h1>
      <p>"The points that each institute has earned, against its share of them."</p>
    </hgroup>
    <div class="row">
      if not @all.rows.is_empty() {
        <button class="ghost" on.click={spreadsheet.download(@shown, @all)}>
          <Icon name={icons.download}/>"Spreadsheet"
        </button>
      }
      <Stepper unit="year" previous={@previous} next={@next}>"{@shown}"</Stepper>
    </div>
  </header>
  if @me.is_coordinator { <GettingStarted/> }
  if @all.months.is_empty() {
    <p class="empty">"{@shown} hasn't begun yet."</p>
  } else if @all.rows.is_empty() {
    <p class="empty">"No institute has any members in {@shown}."</p>
  } else {
    <Summary all={@all}/>
    <YearTable rows={@all.rows} year={@shown}/>
    <MonthGrid all={@all} key={@shown}/>
  }
}

view YearTable(rows: List<Standing>, year: Int) {
  var query = one_page
  live columns = [
    data_table.column("short_name", "Institute"),
    data_table.column("total.earned", "Earned"),
    data_table.column("total.share", "Share"),
    data_table.column("balance", "Balance", cell_class: "balance-cell"),
  ]
  live table = data_table.table(
    rows,
    row => row.id,
    @columns,
    @query,
    default_sort: "-balance",
    on.query: @query = value,
  )
  live widest = widest_balance(rows)

  <data_table.Table table={@table} label="Standings" id="year" cards={false}>
    view cell(row, field) {
      match field {
        "short_name" => <InstituteLink row={row} year={year}/>
        "total.earned" => "{row.total.earned.with_commas()}"
        "total.share" => "{row.total.share.with_commas()}"
        else => <BalanceBar points={row.balance} widest={@widest}/>
      }
    }
  </data_table.Table>
}

view MonthGrid(all: Standings) {
  live month_columns = all.months.map(month => {
    label = locale.month_name(month.month, short: true)
    data_table.column("{month}", label, numeric: true, cell_class: "heat-cell", has_data: false)
  })

  live columns = [data_table.column("short_name", "Institute", sortable: false)] + @month_columns
  live table = data_table.table(all.rows, row => row.id, @columns, one_page)
  live widest = all.rows.flat_map(row => row.months.map(it => it.balance().abs())).max() else 0

  <section id="months">
    <hgroup>
      <h2>"Month by month"</h2>
      <p>"Each month is divided separately. Choose one to see how."</p>
    </hgroup>
    <data_table.Table table={@table} label="Month by month" class="pin-first" cards={false}>
      view cell(row, field) {
        if YearMonth.parse(field) is some(month)
            and row.months.get(month.month - 1) is some(tally) {
          if tally.days == 0 {
            <span class="heat muted" title="No members">"–"</span>
          } else {
            <a
              class="heat"
              class.ahead={tally.balance() > 0}
              class.behind={tally.balance() < 0}
              style.--strength="{percent_of(tally.balance().abs(), @widest)}%"
              href="/months/{month}"
              title="{month_title(month)}: earned {tally.earned}, against a share of {tally.share}"
            >
              {signed(tally.balance())}
            </a>
          }
        } else {
          {row.short_name}
        }
      }
    </data_table.Table>
  </section>
}
