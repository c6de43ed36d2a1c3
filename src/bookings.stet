// Booking a shift that's still to come, handing it in once it's due, and cancelling or swapping it.
import calls
import server/backend { Now, Staff, Tx, User }
import server/members { Members }
import ../share/membership { Day }
import ../share/shift { Slot, day_in_words }
import ./access
import ./access { Byline, Viewer }
import ./allowance
import ./booking_rows { BookingRow }
import ./control_room
import ./posts
import ./shifts
import ./state { database, Booking, Stamp, State, days_of_notice }

// A researcher can book and cancel as often as they like, so nothing lists all of those.
const max_closed_at_once = 50

// These two lists have no limit, since they can't grow faster than the calendar.

// One person's bookings that are due or haven't ended. With no `person_id`, they're the viewer's.
export query open(user: User, db: State, now: Now, person_id: Text? = none) -> List<BookingRow> {
  viewer = access.viewer(db, user)
  id = person_id else viewer.person_id else return []
  access.check_may_list_bookings(viewer, id)
  booked = db.bookings.all_with_key(it => it.person, id).to_list()
  booking_rows.in_order(db, viewer, now, booked.filter(((_, it)) => db.is_open(it, now)))
}

export query all_due(staff: Staff, db: State, now: Now) -> List<BookingRow> {
  viewer = access.viewer(db, User.of_staff(staff))
  begun = db.bookings.all_by(it => it.seat).through(control_room.today(now)).to_list()
  booking_rows.in_order(db, viewer, now, begun.filter(((_, it)) => db.is_due(it, now)))
}

// If there are more before these, `earlier` is the cursor for those.
pub data ClosedPage { rows: List<BookingRow>, earlier: Text? }

// The rest of one person's bookings, which are past or cancelled, latest first.
export query closed(
  user: User,
  db: State,
  now: Now,
  person_id: Text,
  cursor: Text = "",
) -> ClosedPage {
  viewer = access.viewer(db, user)
  access.check_may_list_bookings(viewer, person_id)
  latest_first = db.bookings.all_by(it => it.record).under(person_id).reversed()
  page = latest_first.page(cursor, max_closed_at_once, (id, booking) => {
    if db.is_open(booking, now) {
      none
    } else {
      some(booking_rows.describe(db, viewer, now, id, booking))
    }
  })

  ClosedPage { rows: page.items, earlier: page.next }
}

// The same person's other booking in a swap.
pub data Exchange { id: Text, slot: Slot, post: Text }

pub data Entry { at: Moment, author: Byline, exchange: Exchange? }
pub data BookingPage { row: BookingRow, made: Entry, cancelled: Entry? }

export query one(user: User, now: Now, id: Text) -> BookingPage {
  (db, accounts) = (database.state(), database.members())
  viewer = access.viewer(db, user)
  booking = access.booking(db, viewer, id)
  BookingPage {
    row: booking_rows.describe(db, viewer, now, id, booking),
    made: entry(db, accounts, viewer, booking.made, booking.in_place_of),
    cancelled: booking.cancelled.map(
      stamp => entry(db, accounts, viewer, stamp, swapped_for(db, id))
    ),
  }
}

fn entry(db: State, accounts: Members, viewer: Viewer, stamp: Stamp, other_id: Text?) -> Entry {
  exchange = other_id.map(id => {
    slot = access.booking(db, viewer, id).slot
    Exchange { id, slot, post: db.post(slot.post_id).name }
  })

  Entry { at: stamp.at, author: access.byline(db, accounts, viewer, stamp.account_id), exchange }
}

// Returns the id of the booking that took this one's place, if it was swapped.
fn swapped_for(db: State, id: Str) -> Text? { db.bookings.find(it => it.in_place_of, id)?.0 }

// Books the same post on each day from `slot.day` to `last_day`. A coordinator may do that for
// someone else, by giving a `person_id`.
export mutation book(
  edit db: State,
  edit tx: Tx,
  slot: Slot,
  last_day: Day? = none,
  person_id: Text? = none,
) {
  claim changes_only_bookings(old db, db)

  viewer = access.author(db, tx)
  booked_id = access.person_to_book(db, viewer, person_id)
  days = shifts.days_in_a_row(slot.day, last_day else slot.day, "Book")
  allowance.spend(edit db, tx, days.size)

  // The days are in order, so a refusal names the earliest that's at fault.
  for done, day in days {
    invariant db.bookings.sum_change((old db).bookings, it => it.changes()) == done

    _ = add(edit db, edit tx, booked_id, Slot { ..slot, day }, viewer.is_coordinator)
  }
}

// Returns the new booking's id.
pub fn add(
  edit db: State,
  edit tx: Tx,
  person_id: Str,
  slot: Slot,
  is_coordinator: Bool,
  in_place_of: Text? = none,
) -> Text {
  claim if (old db).has_no_double_booking() { db.has_no_double_booking() }

  post = posts.find(db, slot.post_id)
  if post.is_retired {
    fail calls.invalid("{post.name} is retired, so it can't be booked for the {slot.when()}.")
  }

  check_is_in_time(slot, tx.now, is_coordinator)
  check_can_serve(db, person_id, slot)
  (id, made) = (tx.new_id(), Stamp { at: tx.now, account_id: tx.user_id })
  db.bookings.insert(id, Booking { person_id, slot, made, in_place_of })
  id
}

fn check_is_in_time(slot: Slot, now: Moment, is_coordinator: Bool) {
  if control_room.has_ended(slot.day, slot.period, now) {
    fail calls.invalid("The {slot.when()} has ended, so it can't be booked.")
  }

  if is_coordinator { return }
  if control_room.has_started(slot.day, slot.period, now) {
    fail calls.invalid("The {slot.when()} has started. Ask a coordinator to book it.")
  }

  last_year = control_room.today(now).year + 1
  if slot.day.year > last_year {
    fail calls.invalid(
      "The {slot.when()} is too far ahead. You can book to the end of {last_year}."
    )
  }
}

fn check_can_serve(db: State, person_id: Str, slot: Slot) {
  name = db.person(person_id).name
  if not db.was_member(person_id, slot.day) {
    fail calls.invalid(
      "By the roster, {name} isn't a member of any institute on {day_in_words(slot.day)}."
    )
  }

  if db.bookings.find(it => it.seat, slot.key()) is some((_, other)) {
    (holder, post) = (db.person(other.person_id).name, db.post(slot.post_id).name)
    fail calls.invalid("{holder} is already booked as {post} for the {slot.when()}.")
  }

  number = slot.shift_number()
  (_, near) = db.bookings.find(it => it.busy, (person_id, number))
    else db.bookings.find(it => it.busy, (person_id, number + 1))
    else return
  if near.slot.shift_number() == number {
    post = db.post(near.slot.post_id).name
    fail calls.invalid("{name} is already booked as {post} for the {slot.when()}.")
  }

  fail calls.invalid(
    "{name} can't be booked for the {slot.when()}, since they're booked for the {near.slot.when()}, and need rest between shifts."
  )
}

// Hands in each of these for whoever is booked. If one of them can't be, none is.
export mutation hand_in(edit db: State, edit tx: Tx, ids: List<Text>) {
  viewer = access.author(db, tx)
  allowance.spend(edit db, tx, ids.size)
  for done, id in ids {
    invariant db.events.count_in(:all) == (old db).events.count_in(:all) + done
    invariant if (old db).has_no_clash() { db.has_no_clash() }
    invariant db.has_steps_since(old db)
    invariant db.has_true_events_since(old db, tx.user_id, tx.now)

    booking = access.booking(db, viewer, id)
    if not db.is_due(booking, tx.now) {
      fail calls.invalid("{label_of(db, booking)} isn't due, so nothing was handed in.")
    }

    shifts.check_post_is_open(db, booking.slot.post_id)
    _ = shifts.add(edit db, edit tx, booking.person_id, booking.slot, "")
  }
}

// If one of them can't be cancelled, none is. A booking never changes until then, and whoever takes
// its seat gets a new one, so an id is all that an old screen needs to send.
export mutation cancel(edit db: State, edit tx: Tx, ids: List<Text>) {
  claim changes_only_bookings(old db, db)

  viewer = access.author(db, tx)
  allowance.spend(edit db, tx, ids.size)
  for id in ids {
    booking = find_uncancelled(db, viewer, id)
    if not viewer.may_cancel(db, booking, tx.now) {
      fail calls.invalid(
        "{label_of(db, booking)} can't be cancelled by you, since that takes {days_of_notice} days' notice unless it's due. Ask a coordinator."
      )
    }

    cancelled = Stamp { at: tx.now, account_id: tx.user_id }
    db.bookings.put(id, Booking { ..booking, cancelled })
  }
}

// Cancels both bookings, and books each person for the other's seat. So a seat that has changed
// hands has a new id, and an old screen is refused. Returns the new id of the first seat's booking.
export mutation swap(_: Staff, edit db: State, edit tx: Tx, id: Text, other_id: Text) -> Text {
  // So no shift is touched, the standings stay as they are, and nobody's allowance is used.
  claim identical(db, State { ..old db, bookings: db.bookings })

  claim if succeeds {
    any new_id: Text {
      is_swap(old db, db, (id, other_id), (new_id, result), tx.now)
    }
  }

  // No seat is left free for someone else to take.
  claim if succeeds {
    every slot: Slot { is_taken(db, slot) == is_taken(old db, slot) }
  }

  viewer = access.author(db, tx)
  one = find_to_swap(db, viewer, id, tx.now)
  other = find_to_swap(db, viewer, other_id, tx.now)
  if one.person_id == other.person_id {
    name = db.person(one.person_id).name
    fail calls.invalid("Both of these bookings are {name}'s. A swap takes two different people.")
  }

  // Both go first, so that a seat that's given up doesn't count against its person's rest.
  cancelled = Stamp { at: tx.now, account_id: tx.user_id }
  db.bookings.put(id, Booking { ..one, cancelled })
  db.bookings.put(other_id, Booking { ..other, cancelled })
  new_id = add(edit db, edit tx, one.person_id, other.slot, true, in_place_of: id)
  other_new_id = add(edit db, edit tx, other.person_id, one.slot, true, in_place_of: other_id)
  prove is_swap(old db, db, (id, other_id), (new_id, other_new_id), tx.now)
  other_new_id
}

// Two people's coming bookings are cancelled, each person has a new one for the other's seat, and
// no other booking has changed. Both pairs of ids are in the same order of people.
spec fn is_swap(
  before: State,
  after: State,
  old_ids: (Text, Text),
  new_ids: (Text, Text),
  now: Moment,
) -> Bool {
  one = before.bookings.row(old_ids.0) else return false
  other = before.bookings.row(old_ids.1) else return false
  one.person_id != other.person_id
    and is_exchanged(before, after, old_ids.0, new_ids.0, other.slot, now)
    and is_exchanged(before, after, old_ids.1, new_ids.1, one.slot, now)
    and every id: Text {
      id == old_ids.0
        or id == old_ids.1
        or id == new_ids.0
        or id == new_ids.1
        or identical(after.bookings.row(id), before.bookings.row(id))
    }
}

spec fn is_exchanged(
  before: State,
  after: State,
  old_id: Text,
  new_id: Text,
  slot: Slot,
  now: Moment,
) -> Bool {
  before.bookings.row(old_id) is some(given_up)
    and given_up.cancelled is none
    and not given_up.has_ended(now)
    and after.bookings.row(old_id)?.cancelled is not none
    and before.bookings.row(new_id) is none
    and after.bookings.row(new_id) is some(taken)
    and taken.cancelled is none
    and (taken.person_id, taken.slot) == (given_up.person_id, slot)
    and taken.in_place_of == old_id
}

spec fn is_taken(db: State, slot: Slot) -> Bool {
  any id: Text {
    db.bookings.row(id) is some(it) and it.slot == slot and it.cancelled is none
  }
}

fn find_to_swap(db: State, viewer: Viewer, id: Str, now: Moment) -> Booking {
  booking = find_uncancelled(db, viewer, id)
  if booking.has_ended(now) {
    fail calls.invalid("{label_of(db, booking)} has ended, so it can't be swapped.")
  }

  booking
}

fn find_uncancelled(db: State, viewer: Viewer, id: Str) -> Booking {
  booking = access.booking(db, viewer, id)
  if booking.cancelled is not none {
    fate = if swapped_for(db, id) is none { "cancelled" } else { "swapped" }
    fail calls.invalid("{label_of(db, booking)} has already been {fate}.")
  }

  booking
}

// So no shift is touched. What's done is also counted toward the day's limit.
spec fn changes_only_bookings(before: State, after: State) -> Bool {
  identical(after, State { ..before, bookings: after.bookings, change_counts: after.change_counts })
}

fn label_of(db: State, booking: Booking) -> Text {
  "{db.person(booking.person_id).name}'s booking for the {booking.slot.when()}"
}
