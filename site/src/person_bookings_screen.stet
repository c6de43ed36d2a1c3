// All of one person's bookings, for them and for coordinators.
import ../../src/bookings
import ../../src/roster
import ./booking_parts { BookingList, OpenBookings }
import ./layout { Shell }

view PersonBookingsScreen(id: Text, before: Text = "") at "/roster/{id}/bookings" in Shell {
  live person = await Server.roster.person(id)
  live open = await Server.bookings.open(id)
  live closed = await Server.bookings.closed(id, before)

  <title>"{@person.details.name}'s bookings"</title>
  <h1>"{@person.details.name}'s bookings"</h1>
  if @open.is_empty() { <p class="empty">"None is due or coming."</p> }
  <OpenBookings rows={@open}/>
  if not @closed.rows.is_empty() {
    <BookingList id="closed" title="Past and cancelled" rows={@closed.rows} key={before}/>
  }
  <p class="row">
    if not before.is_empty() { <a href="/roster/{id}/bookings">"Latest bookings"</a> }
    if @closed.earlier is some(cursor) {
      <a href="/roster/{id}/bookings?before={cursor}">"Earlier bookings"</a>
    }
  </p>
}
