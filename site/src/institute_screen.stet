// One institute's year.
import locale
import time { Year, YearMonth }
import extra/data_table
import ../../share/membership { Membership }
import ../../share/tally { Tally }
import ../../src/account
import ../../src/institute_year { Contributor }
import ./balance_parts { balance_in_words, percent_of }
import ./calendar_parts { Stepper, month_title, one_page }
import ./layout { Shell }
import ./person_screen { dates_of }

view InstituteScreen(id: Text, year: Year? = none) at "/institutes/{id}" in Shell {
  live me = await Server.account.me()
  live institute = await Server.institute_year.get(id, year)
  live shown = year else @me.today.year
  live total = tally.total(@institute.months)
  live previous: Href? = if @shown > 1980 { "/institutes/{id}?year={@shown - 1}" } else { none }
  live next: Href? = if @shown < @me.today.year {
    "/institutes/{id}?year={@shown + 1}"
  } else {
    none
  }

  <title>"{@institute.short_name} in {@shown}"</title>
  <header>
    <hgroup><h1>{@institute.short_name}</h1><p>{@institute.name}</p></hgroup>
    <Stepper unit="year" previous={@previous} next={@next}>"{@shown}"</Stepper>
  </header>
  if @institute.months.is_empty() {
    <p class="empty">"{@shown} hasn't begun yet."</p>
  } else if @total.days == 0 {
    <p class="empty">"It has no members in {@shown}."</p>
  } else {
    <dl class="stats">
      <div>
        <dt>"Standing"</dt>
        <dd class.ahead={@total.balance() > 0} class.behind={@total.balance() < 0}>
          {balance_in_words(@total.balance())}
        </dd>
      </div>
      <div><dt>"Points earned"</dt><dd>{@total.earned.with_commas()}</dd></div>
      <div><dt>"Share"</dt><dd>{@total.share.with_commas()}</dd></div>
      <div><dt>"Member days"</dt><dd>{@total.days.with_commas()}</dd></div>
    </dl>
    <MonthChart year={@shown} tallies={@institute.months}/>
    <Contributors year={@shown} people={@institute.people}/>
  }
}

// Each month has a column for what was earned, with a line across it at the share.
view MonthChart(year: Year, tallies: [Tally]) {
  live tallest = tallies.map(it => max(it.earned, it.share)).max() else 0
  live months = YearMonth { year, month: 1 }.through(YearMonth { year, month: 12 })

  <section>
    <header>
      <h2>"Earned against share"</h2>
      <p class="legend muted">
        <span class="ahead"></span>"Ahead"
        <span class="behind"></span>"Behind"
        <span class="share"></span>"Share"
      </p>
    </header>
    <div class="month-chart">
      for i, month in @months key i {
        if tallies.get(i) is some(it) {
          <MonthColumn month={month} figures={it} tallest={@tallest}/>
        } else {
          <div class="muted">
            <div class="plot"></div><span>{locale.month_name(month.month, short: true)}</span>
          </div>
        }
      }
    </div>
  </section>
}

view MonthColumn(month: YearMonth, figures: Tally, tallest: Int) {
  <a
    href="/months/{month}"
    aria-label="{month_title(month)}: earned {figures.earned}, against a share of {figures.share}"
  >
    <div class="plot">
      <div
        class="earned"
        class.ahead={figures.balance() > 0}
        class.behind={figures.balance() < 0}
        style.height="{percent_of(figures.earned, tallest)}%"
      ></div>
      <div class="share" style.bottom="{percent_of(figures.share, tallest)}%"></div>
    </div>
    <span>{locale.month_name(month.month, short: true)}</span>
    <small class="muted wide-only">"{figures.earned} of {figures.share}"</small>
  </a>
}

view Contributors(year: Year, people: List<Contributor>) {
  var query = one_page
  live columns = [
    data_table.column("name", "Name"),
    data_table.column(
      "timeline",
      "Membership, January to December",
      cell_class: "timeline-cell",
      has_data: false,
    ),
    data_table.column("days", "Days"),
    data_table.column("shifts", "Shifts"),
    data_table.column("nights", "Nights"),
    data_table.column("points", "Points"),
  ]
  live table = data_table.table(
    people,
    it => it.id,
    @columns,
    @query,
    default_sort: "-points",
    on.query: @query = value,
  )

  <section id="people">
    <hgroup>
      <h2>"People"</h2>
      <p>"Only their days and shifts at this institute, up to the end of the latest month."</p>
    </hgroup>
    <data_table.Table table={@table} label="People" class="pin-first" cards={false}>
      view cell(person, field) {
        match field {
          "name" => <a href="/roster/{person.id}">{person.name}</a>
          "timeline" => <Timeline year={year} memberships={person.memberships}/>
          else => "{@table.cell_text(person, field)}"
        }
      }
    </data_table.Table>
  </section>
}

view Timeline(year: Year, memberships: [Membership]) {
  live first = YearMonth { year, month: 1 }.first_day()
  live length = YearMonth { year, month: 12 }.last_day().day_of_year()

  <div class="timeline">
    for it in memberships key it.first_day {
      start = max(0, time.days_between(@first, it.first_day))
      end = min(@length, it.last_day.map(last => time.days_between(@first, last) + 1) else @length)
      if start < end {
        <span
          role="img"
          aria-label={dates_of(it)}
          title={dates_of(it)}
          style.left="{percent_of(start, @length).round_to(1)}%"
          style.width="{percent_of(end - start, @length).round_to(1)}%"
        ></span>
      }
    }
  </div>
}
