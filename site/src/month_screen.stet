// One month: how its points were divided, and who served its shifts.
import locale
import time { YearMonth }
import extra/data_table
import ../../src/account
import ../../src/posts
import ../../src/rota
import ../../src/standings { Standing }
import ./balance_parts { BalanceBar, InstituteLink, Summary, widest_balance }
import ./calendar_parts { Stepper, month_title, one_page }
import ./layout { Shell }
import ./rota_table { RotaTable }

view MonthScreen(month: YearMonth) at "/months/{month}" in Shell {
  live me = await Server.account.me()
  live all = await Server.standings.of_month(month)
  live days = await Server.rota.of_month(month)
  live all_posts = await Server.posts.list()
  live this_month = @me.today.year_month()

  <title>{month_title(month)}</title>
  <header>
    <hgroup>
      <h1>{month_title(month)}</h1>
      <p>
        "The points accepted, divided by days of membership."
        if month >= @this_month { " The month isn't over, so they'll change." }
      </p>
    </hgroup>
    <Stepper
      unit="month"
      previous={address_of(month.plus_months(-1))}
      next={if month < @this_month { address_of(month.plus_months(1)) } else { none }}
    >
      {locale.month_name(month.month, short: true)}
    </Stepper>
  </header>
  if @all.rows.is_empty() {
    <p class="empty">"No institute has any members in this month."</p>
  } else {
    <Summary all={@all}/>
    <Division rows={@all.rows} year={month.year}/>
    <RotaTable days={@days} me={@me} all_posts={@all_posts}/>
  }
}

fn address_of(month: YearMonth?) -> Href? { "/months/{try month}" }

view Division(rows: List<Standing>, year: Int) {
  var query = one_page
  live columns = [
    data_table.column("short_name", "Institute"),
    data_table.column("total.days", "Member days"),
    data_table.column("exact", "Exact part", numeric: true, has_data: false),
    data_table.column("total.share", "Share"),
    data_table.column("total.earned", "Earned"),
    data_table.column("balance", "Balance", cell_class: "balance-cell"),
  ]
  live table = data_table.table(
    rows,
    row => row.id,
    @columns,
    @query,
    default_sort: "-balance",
    on.query: @query = value,
  )
  live points = rows.sum(row => row.total.earned)
  live days = rows.sum(row => row.total.days)
  live widest = widest_balance(rows)

  <data_table.Table table={@table} label="Shares" id="division" class="pin-first" cards={false}>
    view cell(row, field) {
      match field {
        "short_name" => <InstituteLink row={row} year={year}/>
        "exact" => <span class="muted">
          {(F64(@points * row.total.days) / F64(@days)).to_fixed(2)}
        </span>
        "balance" => <BalanceBar points={row.balance} widest={@widest}/>
        else => "{@table.cell_text(row, field)}"
      }
    }
  </data_table.Table>
  <p class="muted" id="working">
    "{@points.with_commas()} points over {@days.with_commas()} member days. "
    "Each exact part is rounded down, and the points left over go to those with the largest fractions. "
    "A tie goes to whoever was rounded up in fewer of the year's earlier months, and then to whoever was added first."
  </p>
}
