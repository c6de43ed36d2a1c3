// Booking a shift that's still to come, handing it in once it's due, and cancelling it. The parts
// share this file's imports, and their exports are called as Server.bookings too.
part booking_pages
part swaps

import calls
import server/backend { Now, Staff, Tx, User }
import server/members { Members }
import ../share/membership { Day }
import ../share/shift { Slot, day_in_words }
import ./access
import ./access { Byline, Viewer }
import ./allowance
import ./booking_rows { BookingRow }
import ./control_room
import ./posts
import ./shifts
import ./state { database, Booking, Stamp, State, days_of_notice }

// Books the same post on each day from `slot.day` to `last_day`. A coordinator may do that for
// someone else, by giving a `person_id`.
export mutation book(
  edit db: State,
  edit tx: Tx,
  slot: Slot,
  last_day: Day? = none,
  person_id: Text? = none,
) {
  claim changes_only_bookings(old db, db)

  booked_id = access.person_for(db, access.author(db, tx), :book, person_id)
  days = shifts.days_in_a_row(slot.day, last_day else slot.day, "Book")
  allowance.spend(edit db, tx, days.size)

  // The days are in order, so a refusal names the earliest that's at fault.
  for done, day in days {
    invariant db.bookings.sum_change((old db).bookings, it => it.changes()) == done

    _ = add(edit db, edit tx, booked_id, Slot { ..slot, day })
  }
}

// Returns the new booking's id. How late or early it can be made depends on who sent the request.
pub fn add(
  edit db: State,
  edit tx: Tx,
  person_id: Str,
  slot: Slot,
  in_place_of: Text? = none,
) -> Text {
  claim if (old db).has_no_double_booking() { db.has_no_double_booking() }

  post = posts.find(db, slot.post_id)
  if post.is_retired {
    fail calls.invalid("{post.name} is retired, so it can't be booked for the {slot.when()}.")
  }

  check_is_in_time(access.author(db, tx), slot, tx.now)
  check_can_serve(db, person_id, slot)
  (id, made) = (tx.new_id(), Stamp { at: tx.now, account_id: tx.user_id })
  db.bookings.insert(id, Booking { person_id, slot, made, in_place_of })
  id
}

fn check_is_in_time(author: Viewer, slot: Slot, now: Moment) {
  if control_room.has_ended(slot.day, slot.period, now) {
    fail calls.invalid("The {slot.when()} has ended, so it can't be booked.")
  }

  if author.is_coordinator { return }
  if control_room.has_started(slot.day, slot.period, now) {
    fail calls.invalid("The {slot.when()} has started. Ask a coordinator to book it.")
  }

  last_year = control_room.today(now).year + 1
  if slot.day.year > last_year {
    fail calls.invalid(
      "The {slot.when()} is too far ahead. You can book to the end of {last_year}."
    )
  }
}

fn check_can_serve(db: State, person_id: Str, slot: Slot) {
  name = db.person(person_id).name
  if not db.was_member(person_id, slot.day) {
    fail calls.invalid(
      "By the roster, {name} isn't a member of any institute on {day_in_words(slot.day)}."
    )
  }

  if db.bookings.find(it => it.seat, slot.key()) is some((_, other)) {
    (holder, post) = (db.person(other.person_id).name, db.post(slot.post_id).name)
    fail calls.invalid("{holder} is already booked as {post} for the {slot.when()}.")
  }

  number = slot.shift_number()
  (_, near) = db.bookings.find(it => it.busy, (person_id, number))
    else db.bookings.find(it => it.busy, (person_id, number + 1))
    else return
  if near.slot.shift_number() == number {
    post = db.post(near.slot.post_id).name
    fail calls.invalid("{name} is already booked as {post} for the {slot.when()}.")
  }

  fail calls.invalid(
    "{name} can't be booked for the {slot.when()}, since they're booked for the {near.slot.when()}, and need rest between shifts."
  )
}

// Hands in each of these for whoever is booked. If one of them can't be, none is.
export mutation hand_in(edit db: State, edit tx: Tx, ids: List<Text>) {
  viewer = access.author(db, tx)
  allowance.spend(edit db, tx, ids.size)
  for done, id in ids {
    invariant db.events.count_in(:all) == (old db).events.count_in(:all) + done
    invariant if (old db).has_no_clash() { db.has_no_clash() }
    invariant db.has_steps_since(old db)
    invariant db.has_true_events_since(old db, tx.user_id, tx.now)

    booking = access.booking(db, viewer, id)
    if not db.is_due(booking, tx.now) {
      fail calls.invalid("{label_of(db, booking)} isn't due, so nothing was handed in.")
    }

    shifts.check_post_is_not_retired(db, booking.slot.post_id)
    _ = shifts.add(edit db, edit tx, booking.person_id, booking.slot, "")
  }
}

// If one of them can't be cancelled, none is. A booking never changes until then, and whoever takes
// its seat gets a new one, so an id is all that an old screen needs to send.
export mutation cancel(edit db: State, edit tx: Tx, ids: List<Text>) {
  claim changes_only_bookings(old db, db)

  viewer = access.author(db, tx)
  allowance.spend(edit db, tx, ids.size)
  for id in ids {
    booking = find_uncancelled(db, viewer, id)
    if not viewer.may_cancel(db, booking, tx.now) {
      fail calls.invalid(
        "{label_of(db, booking)} can't be cancelled by you, since that takes {days_of_notice} days' notice unless it's due. Ask a coordinator."
      )
    }

    cancelled = Stamp { at: tx.now, account_id: tx.user_id }
    db.bookings.put(id, Booking { ..booking, cancelled })
  }
}

fn find_uncancelled(db: State, viewer: Viewer, id: Str) -> Booking {
  booking = access.booking(db, viewer, id)
  if booking.cancelled is not none {
    fate = if swapped_for(db, id) is none { "cancelled" } else { "swapped" }
    fail calls.invalid("{label_of(db, booking)} has already been {fate}.")
  }

  booking
}

// So no shift is touched. What's done is also counted toward the day's limit.
spec fn changes_only_bookings(before: State, after: State) -> Bool {
  identical(after, State { ..before, bookings: after.bookings, change_counts: after.change_counts })
}

fn label_of(db: State, booking: Booking) -> Text {
  "{db.person(booking.person_id).name}'s booking for the {booking.slot.when()}"
}
