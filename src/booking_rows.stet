// A booking as it's shown to its person, or to a coordinator.
import fields
import ../share/shift { Slot }
import ./access { Viewer }
import ./state { Booking, State }

// One that's `coming` may be under way. One that's `past` has ended, and isn't due.
pub type Stage = coming | due | past | cancelled

pub data BookingRow {
  key id: Text,
  person_id: Text,
  person: Text,
  institute: Text,
  slot: Slot,
  post: Text,
  points: Int,
  stage: Stage,
  may_cancel: Bool,
}

pub BookingRow is fields.Fields

fn stage_of(db: State, booking: Booking, now: Moment) -> Stage {
  if booking.cancelled is not none { return :cancelled }
  if db.is_due(booking, now) { return :due }
  if booking.has_ended(now) { :past } else { :coming }
}

pub fn describe(db: State, viewer: Viewer, now: Moment, id: Str, booking: Booking) -> BookingRow {
  BookingRow {
    id,
    person_id: booking.person_id,
    person: db.person(booking.person_id).name,
    institute: db.institute_name_for(booking.as_shift()),
    slot: booking.slot,
    post: db.post(booking.slot.post_id).name,
    points: db.worth_of(booking.slot),
    stage: stage_of(db, booking, now),
    may_cancel: viewer.may_cancel(db, booking, now),
  }
}

// The earliest shift is first.
pub fn in_order(
  db: State,
  viewer: Viewer,
  now: Moment,
  bookings: [(Text, Booking)],
) -> List<BookingRow> {
  bookings
    .map(((id, booking)) => describe(db, viewer, now, id, booking))
    .sorted_by(row => row.slot.key())
}
