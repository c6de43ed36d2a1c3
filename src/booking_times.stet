// When a seat can be booked, when a booking is due, and when it can be cancelled. The store's
// rules and the screens go by these. bookings.add checks a seat for itself, in order to say why it
// refuses one.
part of state

// ## Booking

// Whether somebody could still book it, if it has no booking.
pub inline fn State.is_bookable(self, slot: Slot, now: Moment) -> Bool {
  @posts.get(slot.post_id)?.is_retired != true
    and not control_room.has_ended(slot.day, slot.period, now)
}

// Whether it's neither too late nor too early for a researcher to book it.
pub inline fn is_in_time_for_researcher(slot: Slot, now: Moment) -> Bool {
  not control_room.has_started(slot.day, slot.period, now)
    and slot.day.year <= control_room.today(now).year + 1
}

// ## What's due

pub fn State.is_due(self, booking: Booking, now: Moment) -> Bool {
  // Rules and mutations both call this, so only this claim would notice a mistake in it.
  claim result
    == (booking.cancelled is none and booking.has_ended(now) and every id: Text {
      if @shifts.row(id) is some(it) {
        not (it.status is :accepted and it.slot == booking.slot)
          and not (it.status is :waiting | :returned | :accepted and is_own_claim(booking, it))
      }
    })

  duty = booking.as_shift().duty_key()
  booking.cancelled is none
    and @shifts.find(it => it.accepted, booking.slot.key()) is none
    and @shifts.find(it => it.duty, duty) is none
    and @shifts.count_by(it => it.returned, duty) == 0
    and booking.has_ended(now)
}

// Whether this is a claim by the booking's person on its shift, whatever the post.
spec fn is_own_claim(booking: Booking, shift: Shift) -> Bool {
  shift.person_id == booking.person_id
    and (shift.slot.day, shift.slot.period) == (booking.slot.day, booking.slot.period)
}

// A booking is open if it's due, or hasn't ended. Once it's past or cancelled, it's closed.
pub fn State.is_open_booking(self, booking: Booking, now: Moment) -> Bool {
  @is_due(booking, now) or (booking.cancelled is none and not booking.has_ended(now))
}

// Finds this post's earliest open booking.
pub fn State.open_booking_at(self, post_id: Str, now: Moment) -> Booking? {
  // A rule and a mutation both call this, so only this claim would notice a mistake in it.
  claim if result is none {
    every id: Text {
      if @bookings.row(id) is some(it) and it.slot.post_id == post_id and it.cancelled is none {
        it.has_ended(now) and not @is_due(it, now)
      }
    }
  }

  booked = @bookings.all_by(it => it.seat).values()
  booked.first_where(it => it.slot.post_id == post_id and @is_open_booking(it, now))
}

// ## Cancelling

pub const days_of_notice = 7

// Whether a researcher may cancel this booking of theirs without asking a coordinator.
pub inline fn State.is_free_to_cancel(self, booking: Booking, now: Moment) -> Bool {
  time.days_between(control_room.today(now), booking.slot.day) >= days_of_notice
    or @is_due(booking, now)
}
