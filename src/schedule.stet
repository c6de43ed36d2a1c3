// Who is booked for each post on each shift of a month. Every researcher sees this, so it doesn't
// say what's due, or who made a booking.
import time { YearMonth }
import server/backend { Now, User }
import ../share/membership { Day }
import ../share/shift { Period, SeatsOnDay, Slot }
import ./access
import ./access { Viewer }
import ./control_room
import ./state { Booking, State }

// `booking_id` is there if the viewer may open the booking.
pub data Holder { name: Text, institute: Text, is_me: Bool, booking_id: Text? }

// A seat is empty if somebody could still be booked for it, and `may_book` if the viewer isn't too
// late or too early to do that.
pub data Seat {
  slot: Slot,
  post: Text,
  points: Int,
  holder: Holder?,
  is_empty: Bool,
  may_book: Bool,
}

export query of_month(user: User, db: State, now: Now, month: YearMonth) -> List<SeatsOnDay<Seat>> {
  viewer = access.viewer(db, user)
  post_ids = posts_in_use(db, month)
  month.first_day().through(month.last_day()).filter_map(date => Day.of(date)).map(day => {
    slots = Period.all.flat_map(period => post_ids.map(post_id => Slot { day, period, post_id }))
    SeatsOnDay { date: day, seats: slots.map(slot => seat(db, viewer, now, slot)) }
  })
}

// A retired post is listed only in a month when it has a booking.
fn posts_in_use(db: State, month: YearMonth) -> List<Text> {
  booked = db.bookings.all_with_key(it => it.month, (month.year, month.month)).values()
  db.posts.all()
    .keys()
    .filter(id => not db.post(id).is_retired or booked.any(it => it.slot.post_id == id))
}

fn seat(db: State, viewer: Viewer, now: Moment, slot: Slot) -> Seat {
  found = db.bookings.find(it => it.seat, slot.key())
  is_empty = found is none and db.is_bookable(slot, now)
  Seat {
    slot,
    post: db.post(slot.post_id).name,
    points: db.worth_of(slot),
    holder: found.map(((id, booking)) => holder(db, viewer, id, booking)),
    is_empty,
    may_book: is_empty and viewer.is_in_time_to_book(slot, now),
  }
}

fn holder(db: State, viewer: Viewer, id: Str, booking: Booking) -> Holder {
  Holder {
    name: db.person(booking.person_id).name,
    institute: db.institute_name_for(booking.as_shift()),
    is_me: viewer.person_id == booking.person_id,
    booking_id: if viewer.may_act_for(booking.person_id) { Text(id) } else { none },
  }
}
