// The queries that list bookings, and that show one with its history.
part of bookings

// A researcher can book and cancel as often as they like, so nothing lists all of those.
const max_closed_at_once = 50

// These two lists have no limit, since they can't grow faster than the calendar.

// One person's bookings that are due or haven't ended. With no `person_id`, they're the viewer's.
export query open(user: User, db: State, now: Now, person_id: Text? = none) -> List<BookingRow> {
  viewer = access.viewer(db, user)
  id = person_id else viewer.person_id else return []
  access.check_may_list_bookings(viewer, id)
  booked = db.bookings.all_with_key(it => it.person, id).to_list()
  booking_rows.in_order(db, viewer, now, booked.filter(((_, it)) => db.is_open_booking(it, now)))
}

export query all_due(staff: Staff, db: State, now: Now) -> List<BookingRow> {
  viewer = access.viewer(db, User.of_staff(staff))
  begun = db.bookings.all_by(it => it.seat).through(control_room.today(now)).to_list()
  booking_rows.in_order(db, viewer, now, begun.filter(((_, it)) => db.is_due(it, now)))
}

// If there are more before these, `earlier` is the cursor for those.
pub data ClosedPage { rows: List<BookingRow>, earlier: Text? }

// The rest of one person's bookings, which are past or cancelled, latest first.
export query closed(
  user: User,
  db: State,
  now: Now,
  person_id: Text,
  cursor: Text = "",
) -> ClosedPage {
  viewer = access.viewer(db, user)
  access.check_may_list_bookings(viewer, person_id)
  latest_first = db.bookings.all_by(it => it.record).under(person_id).reversed()
  page = latest_first.page(cursor, max_closed_at_once, (id, booking) => {
    if db.is_open_booking(booking, now) {
      none
    } else {
      some(booking_rows.describe(db, viewer, now, id, booking))
    }
  })

  ClosedPage { rows: page.items, earlier: page.next }
}

// The same person's other booking in a swap.
pub data Exchange { id: Text, slot: Slot, post: Text }

pub data Entry { at: Moment, author: Byline, exchange: Exchange? }
pub data BookingPage { row: BookingRow, made: Entry, cancelled: Entry? }

export query one(user: User, now: Now, id: Text) -> BookingPage {
  (db, accounts) = (database.state(), database.members())
  viewer = access.viewer(db, user)
  booking = access.booking(db, viewer, id)
  BookingPage {
    row: booking_rows.describe(db, viewer, now, id, booking),
    made: entry(db, accounts, viewer, booking.made, booking.in_place_of),
    cancelled: booking.cancelled.map(
      stamp => entry(db, accounts, viewer, stamp, swapped_for(db, id))
    ),
  }
}

fn entry(db: State, accounts: Members, viewer: Viewer, stamp: Stamp, other_id: Text?) -> Entry {
  exchange = other_id.map(id => {
    slot = access.booking(db, viewer, id).slot
    Exchange { id, slot, post: db.post(slot.post_id).name }
  })

  Entry { at: stamp.at, author: access.byline(db, accounts, viewer, stamp.account_id), exchange }
}
