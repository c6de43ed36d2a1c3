// One booking and its history, for its person and for coordinators.
import locale
import ../../src/account
import ../../src/bookings { Entry }
import ./booking_parts { StageBadge, cancel, hand_in }
import ./layout { Shell }
import ./people_parts { Author }
import ./slot_parts { SlotFacts, SlotHeading }
import ./swap_form { SwapDialog }

view BookingScreen(id: Text) at "/bookings/{id}" in Shell {
  live me = await Server.account.me()
  live booking = await Server.bookings.one(id)
  live row = @booking.row
  var is_swapping = false

  <title>"{@row.person}'s booking"</title>
  <header>
    <SlotHeading slot={@row.slot}><StageBadge stage={@row.stage}/></SlotHeading>
    <div class="row">
      if @me.is_coordinator and @row.stage is :coming {
        <button on.click={@is_swapping = true}>"Swap"</button>
      }
      if @row.may_cancel {
        <button on.click={await cancel([@row])}>"Cancel booking"</button>
      } else if @row.stage is not :cancelled {
        <p class="muted">"Ask a coordinator to cancel it."</p>
      }
      if @row.stage is :due {
        <button class="primary" on.click={await hand_in([@row])}>"Hand in"</button>
      }
    </div>
  </header>
  <SlotFacts
    person_label="Booked"
    person_id={@row.person_id}
    person={@row.person}
    post={@row.post}
    institute={@row.institute}
    points_label="Points at that date's rate"
    points={@row.points}
  />
  <section>
    <h2>"History"</h2>
    <ol class="history">
      <HistoryEntry verb="Booked" entry={@booking.made}/>
      if @booking.cancelled is some(entry) { <HistoryEntry verb="Cancelled" entry={entry}/> }
    </ol>
  </section>
  if @is_swapping { <SwapDialog row={@row} on.close={@is_swapping = false}/> }
}

view HistoryEntry(verb: Str, entry: Entry) {
  <li>
    <p>
      <strong>
        {verb}
        if entry.exchange is not none { " in a swap" }
        " by " <Author byline={entry.author}/>
      </strong>
    </p>
    if entry.exchange is some(other) {
      <p>
        "In exchange for "
        <a href="/bookings/{other.id}">"{other.post} on the {other.slot.when()}"</a>
      </p>
    }
    <small class="muted">{locale.date_time(entry.at)}</small>
  </li>
}
