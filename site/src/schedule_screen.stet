// Who is booked for a month's shifts, with a row for each day. An empty seat can be booked from
// here.
import locale
import time { Date, YearMonth }
import extra/data_table
import ../../share/shift { Period, Slot }
import ../../src/account
import ../../src/outlook
import ../../src/posts
import ../../src/schedule { Holder, ScheduleDay, Seat }
import ./balance_parts { balance_in_words }
import ./book_form { BookDialog }
import ./calendar_parts { Stepper, month_title, one_page }
import ./layout { Shell }
import ./outlook_table { OutlookTable }

view ScheduleScreen(month: YearMonth) at "/schedule/{month}" in Shell {
  live me = await Server.account.me()
  live days = await Server.schedule.of_month(month)
  live prospects = await Server.outlook.of_year(month.year)
  live all_posts = await Server.posts.list()
  live seats = @days.flat_map(row => row.seats)
  var chosen: Slot? = none

  <title>"Schedule for {month_title(month)}"</title>
  <header>
    <hgroup>
      <h1>"Schedule"</h1>
      <p>"Choose an empty seat to book it. A booking earns nothing until its shift is accepted."</p>
    </hgroup>
    <Stepper
      unit="month"
      previous={address_of(month.plus_months(-1))}
      next={address_of(month.plus_months(1))}
    >
      {month_title(month)}
    </Stepper>
  </header>
  <dl class="stats">
    <div><dt>"Empty seats"</dt><dd>{@seats.count(it => it.is_empty).with_commas()}</dd></div>
    <div><dt>"Booked"</dt><dd>{@seats.count(it => it.holder is not none).with_commas()}</dd></div>
    if @prospects.first_where(row => row.is_mine) is some(mine) {
      <div>
        <dt><a href="#outlook">"{mine.short_name}'s outlook"</a></dt>
        <dd class.ahead={mine.balance > 0} class.behind={mine.balance < 0}>
          {balance_in_words(mine.balance)}
        </dd>
      </div>
    }
    if month == @me.today.year_month() and not @seats.is_empty() {
      <div>
        <dt><a href="#today">"Go to today"</a></dt>
        <dd>"{locale.date(@me.today, :short_weekday)} {@me.today.day}"</dd>
      </div>
    }
  </dl>
  if @seats.is_empty() {
    <p class="empty">"There are no posts to staff in this month."</p>
  } else {
    <SeatTable days={@days} today={@me.today} on.book={@chosen = value}/>
  }
  <OutlookTable rows={@prospects} year={month.year}/>
  if @chosen is some(slot) {
    <BookDialog me={@me} all_posts={@all_posts} seat={slot} on.close={@chosen = none}/>
  }
}

fn address_of(month: YearMonth?) -> Href? { "/schedule/{try month}" }

view SeatTable(days: List<ScheduleDay>, today: Date, on.book: Slot) {
  live columns = [data_table.column("date", "Date", sortable: false)] + Period.all.map(
    it => data_table.column(it.name, "{it.label}, {it.hours}", cell_class: "seats", has_data: false)
  )
  live table = data_table.table(days, row => "{row.date}", @columns, one_page)

  <data_table.Table table={@table} label="Who is booked" id="schedule" class="seat-table in-pane">
    view cell(row, field) {
      if field == "date" {
        <span class="muted weekday">{locale.date(row.date, :short_weekday)}</span>
        " {row.date.day}"
        if row.date == today { " " <span id="today" class="badge primary">"Today"</span> }
      }
      for seat in row.seats if seat.slot.period.name == field key seat.slot.post_id {
        <SeatLine seat={seat} on.book={on.book(seat.slot)}/>
      }
    }
  </data_table.Table>
}

view SeatLine(seat: Seat, on.book) {
  <div class="seat">
    <small>
      {seat.post} " " <small class="muted">{seat.points.with_noun("point", "points")}</small>
    </small>
    <div>
      if seat.holder is some(holder) {
        <HolderName holder={holder}/>
      } else if seat.may_book {
        <button
          class="plain empty-seat"
          aria-label="Book {seat.post} on the {seat.slot.when()}"
          on.click={on.book()}
        >
          "Book"
        </button>
      } else if seat.is_empty {
        <span class="empty-seat" title="Only a coordinator can book this now.">"Empty"</span>
      } else {
        <span class="muted" title="Not booked">"–"</span>
      }
    </div>
  </div>
}

view HolderName(holder: Holder) {
  <p class="claimant" class.mine={holder.is_me}>
    if holder.booking_id is some(id) {
      <a href="/bookings/{id}">{holder.name}</a>
    } else {
      {holder.name}
    }
    " "
    <small class="muted">{holder.institute}</small>
  </p>
}
