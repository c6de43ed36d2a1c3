// Who is booked for a month's shifts, with a row for each day. An empty seat can be booked from
// here.
import locale
import time { YearMonth }
import ../../share/shift { Slot }
import ../../src/account
import ../../src/outlook
import ../../src/posts
import ../../src/schedule { Holder, Seat }
import ./balance_parts { balance_in_words }
import ./book_form { BookDialog }
import ./calendar_parts { Stepper, month_title }
import ./layout { Shell }
import ./outlook_table { OutlookTable }
import ./seat_table { SeatTable, SeatedName }

view ScheduleScreen(month: YearMonth) at "/schedule/{month}" in Shell {
  live me = await Server.account.me()
  live days = await Server.schedule.of_month(month)
  live prospects = await Server.outlook.of_year(month.year)
  live all_posts = await Server.posts.list()
  live seats = @days.flat_map(row => row.seats)
  var chosen: Slot? = none

  <title>"Schedule for {month_title(month)}"</title>
  <header>
    <hgroup>
      <h1>"Schedule"</h1>
      <p>"Choose an empty seat to book it. A booking earns nothing until its shift is accepted."</p>
    </hgroup>
    <Stepper
      unit="month"
      previous={address_of(month.plus_months(-1))}
      next={address_of(month.plus_months(1))}
    >
      {month_title(month)}
    </Stepper>
  </header>
  <dl class="stats">
    <div><dt>"Empty seats"</dt><dd>{@seats.count(it => it.is_empty).with_commas()}</dd></div>
    <div><dt>"Booked"</dt><dd>{@seats.count(it => it.holder is not none).with_commas()}</dd></div>
    if @prospects.first_where(row => row.is_mine) is some(mine) {
      <div>
        <dt><a href="#outlook">"{mine.short_name}'s outlook"</a></dt>
        <dd class.ahead={mine.balance > 0} class.behind={mine.balance < 0}>
          {balance_in_words(mine.balance)}
        </dd>
      </div>
    }
    if month == @me.today.year_month() and not @seats.is_empty() {
      <div>
        <dt><a href="#today">"Go to today"</a></dt>
        <dd>"{locale.date(@me.today, :short_weekday)} {@me.today.day}"</dd>
      </div>
    }
  </dl>
  if @seats.is_empty() {
    <p class="empty">"There are no posts to staff in this month."</p>
  } else {
    <SeatTable
      days={@days}
      slot_of={it => it.slot}
      label="Who is booked"
      id="schedule"
      today={@me.today}
    >
      view post(seat) {
        <small>
          {seat.post} " " <small class="muted">{seat.points.with_noun("point", "points")}</small>
        </small>
      }
      view holder(seat) {
        <HolderOrVacancy seat={seat} on.book={@chosen = seat.slot}/>
      }
    </SeatTable>
  }
  <OutlookTable rows={@prospects} year={month.year}/>
  if @chosen is some(slot) {
    <BookDialog me={@me} all_posts={@all_posts} seat={slot} on.close={@chosen = none}/>
  }
}

fn address_of(month: YearMonth?) -> Href? { "/schedule/{try month}" }

view HolderOrVacancy(seat: Seat, on.book) {
  if seat.holder is some(it) {
    <SeatedName name={it.name} is_me={it.is_me} href={booking_of(it)}>
      " " <small class="muted">{it.institute}</small>
    </SeatedName>
  } else if seat.may_book {
    <button
      class="plain empty-seat"
      aria-label="Book {seat.post} on the {seat.slot.when()}"
      on.click={on.book()}
    >
      "Book"
    </button>
  } else if seat.is_empty {
    <span class="empty-seat" title="Only a coordinator can book this now.">"Empty"</span>
  } else {
    <span class="muted" title="Not booked">"–"</span>
  }
}

fn booking_of(holder: Holder) -> Href? { "/bookings/{try holder.booking_id}" }
