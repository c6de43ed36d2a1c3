// The tests behind the rules about bookings.
part of state

// No two people are booked for one post on one shift, and nobody is booked twice on one shift or on
// two in a row. This doesn't use the indexes' keys, so it would notice a mistake in one.
pub spec fn State.has_no_double_booking(self) -> Bool {
  every id: Text, other_id: Text {
    if id != other_id
        and @bookings.row(id) is some(one)
        and @bookings.row(other_id) is some(other) {
      one.cancelled is not none or other.cancelled is not none or not are_at_odds(one, other)
    }
  }
}

spec fn are_at_odds(one: Booking, other: Booking) -> Bool {
  is_same_shift = (one.slot.day, one.slot.period) == (other.slot.day, other.slot.period)
  one.slot == other.slot
    or (one.person_id == other.person_id
      and (is_same_shift or is_followed_by(one.slot, other.slot)))
}

spec fn is_followed_by(slot: Slot, next: Slot) -> Bool {
  match slot.period {
    :day => next.period is :evening and next.day == slot.day
    :evening => next.period is :night and next.day == slot.day
    :night => next.period is :day and time.days_between(slot.day, next.day) == 1
  }
}

pub proof fn new_state_has_no_double_booking() { claim State {}.has_no_double_booking() }

inline fn only_own_bookings_change(before: State, after: State, account_id: Str) -> Bool {
  own_id = before.person_id_of(account_id)
  after.bookings.all_changes(before.bookings, (_, _, now) => now?.person_id == own_id)
}

inline fn bookings_are_true(before: State, after: State, stamp: Stamp) -> Bool {
  after.bookings.all_changes(before.bookings, (_, was, now) => {
    booking = now else return false
    earlier = was else return booking.made == stamp and booking.cancelled is none
    earlier.cancelled is none and booking == Booking { ..earlier, cancelled: stamp }
  })
}

inline fn swaps_are_allowed(
  before: State,
  after: State,
  now: Moment,
  is_coordinator: Bool,
) -> Bool {
  after.bookings.all_changes(before.bookings, (_, was, row) => {
    (none, some(booking)) = (was, row) else return true
    old_id = booking.in_place_of else return true
    is_coordinator
      and before.bookings.get(old_id) is some(given_up)
      and given_up.person_id == booking.person_id
      and given_up.cancelled is none
      and not given_up.has_ended(now)
      and after.bookings.get(old_id)?.cancelled is not none
  })
}

inline fn new_bookings_are_allowed(
  before: State,
  after: State,
  now: Moment,
  is_coordinator: Bool,
) -> Bool {
  after.bookings.all_new_values(
    before.bookings,
    booking => booking.slot,
    slot => after.is_bookable(slot, now)
      and (is_coordinator or is_in_time_for_researcher(slot, now)),
  )
}

inline fn cancellations_are_allowed(before: State, after: State, now: Moment) -> Bool {
  after.bookings.all_old_rows(before.bookings, booking => before.is_free_to_cancel(booking, now))
}

inline fn retired_posts_had_no_open_booking(before: State, after: State, now: Moment) -> Bool {
  after.posts.all_changes(before.posts, (id, was, post) => {
    was?.is_retired != false or post?.is_retired != true or after.open_booking_at(id, now) is none
  })
}

inline fn bookings_are_for_members(before: State, after: State) -> Bool {
  after.bookings.all_changes(before.bookings, (_, _, now) => {
    booking = now else return true
    booking.cancelled is not none or after.was_member(booking.person_id, booking.slot.day)
  })
}
