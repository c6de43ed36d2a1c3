// One booking and its history, for its person and for coordinators.
import locale
import ../../src/account
import ../../src/bookings { Entry }
import ./booking_parts { StageBadge, cancel, hand_in }
import ./layout { Shell }
import ./people_parts { Author }
import ./slot_parts { PeriodLabel, weekday_and_date }
import ./swap_form { SwapDialog }

view BookingScreen(id: Text) at "/bookings/{id}" in Shell {
  live me = await Server.account.me()
  live booking = await Server.bookings.one(id)
  live row = @booking.row
  var is_swapping = false

  <title>"{@row.person}'s booking"</title>
  <header>
    <hgroup>
      <h1>{weekday_and_date(@row.slot.day)}</h1>
      <p class="row">
        <PeriodLabel period={@row.slot.period}/>
        {@row.slot.period.hours}
        <StageBadge stage={@row.stage}/>
      </p>
    </hgroup>
    <div class="row">
      if @me.is_coordinator and @row.stage is :coming {
        <button on.click={@is_swapping = true}>"Swap"</button>
      }
      if @row.may_cancel {
        <button on.click={await cancel([@row])}>"Cancel booking"</button>
      } else if @row.stage is not :cancelled {
        <p class="muted">"Ask a coordinator to cancel it."</p>
      }
      if @row.stage is :due {
        <button class="primary" on.click={await hand_in([@row])}>"Hand in"</button>
      }
    </div>
  </header>
  <dl class="stats facts">
    <div><dt>"Booked"</dt><dd><a href="/roster/{@row.person_id}">{@row.person}</a></dd></div>
    <div><dt>"Post"</dt><dd>{@row.post}</dd></div>
    <div>
      <dt>"Institute on that day"</dt>
      <dd>
        if @row.institute.is_empty() { "None" } else { {@row.institute} }
      </dd>
    </div>
    <div><dt>"Points at that date's rate"</dt><dd>"{@row.points}"</dd></div>
  </dl>
  <section>
    <h2>"History"</h2>
    <ol class="history">
      <HistoryEntry verb="Booked" entry={@booking.made}/>
      if @booking.cancelled is some(entry) { <HistoryEntry verb="Cancelled" entry={entry}/> }
    </ol>
  </section>
  if @is_swapping { <SwapDialog row={@row} on.close={@is_swapping = false}/> }
}

view HistoryEntry(verb: Str, entry: Entry) {
  <li>
    <p>
      <strong>
        {verb}
        if entry.exchange is not none { " in a swap" }
        " by " <Author byline={entry.author}/>
      </strong>
    </p>
    if entry.exchange is some(other) {
      <p>
        "In exchange for "
        <a href="/bookings/{other.id}">"{other.post} on the {other.slot.when()}"</a>
      </p>
    }
    <small class="muted">{locale.date_time(entry.at)}</small>
  </li>
}
