// What each figure means, in terms of the saved rows. The claims in ledger.stet, standings.stet and
// outlook.stet say that the code gives these. Nothing here runs, and none of it may call the code
// that it judges.
import time { Date, Year, YearMonth }
import ../share/membership
import ../share/shift { rate_on }
import ../share/tally { Tally }
import ./shares
import ./state { Booking, Shift, State, Status }

// Each saved shift with this status that starts in this month, once.
pub spec fn shifts_in(db: State, which: YearMonth, status: Status) -> [Shift] {
  db.shifts.entries().filter(((_, shift)) => is_in(shift, which, status)).map(((_, shift)) => shift)
}

pub spec fn is_in(shift: Shift, which: YearMonth, status: Status) -> Bool {
  shift.status == status
    and shift.slot.day.year == which.year
    and shift.slot.day.month == which.month
}

pub spec fn points_in(db: State, which: YearMonth) -> Int {
  shifts_in(db, which, :accepted).sum(shift => shift.points)
}

// Whether whoever served this shift belonged to this institute on its date.
pub spec fn counts_for(db: State, shift: Shift, institute_id: Text) -> Bool {
  Date { year, month, day } = shift.slot.day
  db.people.row(shift.person_id) is some(person) and any it in person.memberships {
    it.institute_id == institute_id and it.includes(year, month, day)
  }
}

pub spec fn earned_by(db: State, institute_id: Text, which: YearMonth) -> Int {
  points_for(db, institute_id, shifts_in(db, which, :accepted))
}

pub spec fn points_for(db: State, institute_id: Text, shifts: [Shift]) -> Int {
  shifts.sum(shift => if counts_for(db, shift, institute_id) { shift.points } else { 0 })
}

pub spec fn shifts_for(db: State, institute_id: Text, months: [YearMonth]) -> [Shift] {
  months
    .flat_map(month => shifts_in(db, month, :accepted))
    .filter(shift => counts_for(db, shift, institute_id))
}

pub spec fn days_at(db: State, institute_id: Text, which: YearMonth) -> Int {
  db.people.entries().sum(((_, person)) => days_of(person.memberships, institute_id, which))
}

pub spec fn days_of(
  memberships: [membership.Membership],
  institute_id: Text,
  which: YearMonth,
) -> Int {
  memberships.sum(it => if it.institute_id == institute_id {
    it.days_by_calendar(which)
  } else {
    0
  })
}

// In the order that they were added.
pub spec fn institute_ids(db: State) -> [Text] { db.institutes.entries().map(((id, _)) => id) }

pub spec fn days_at_each(db: State, which: YearMonth) -> [Int] {
  institute_ids(db).map(id => days_at(db, id, which))
}

// For each institute, how many of this year's first `count` months it was rounded up in.
pub spec fn turns_in(db: State, year: Year, count: Int) -> [Int] {
  claim result.size == institute_ids(db).size

  month = time.Month.of(count) else return institute_ids(db).map(_ => 0)
  which = YearMonth { year, month }
  shares.turns_after(points_in(db, which), days_at_each(db, which), turns_in(db, year, count - 1))
}

pub spec fn share_at(db: State, which: YearMonth, i: Int) -> Int {
  turns = turns_in(db, which.year, which.month - 1)
  shares.share_of(points_in(db, which), days_at_each(db, which), turns, i)
}

// Whether these are the month's figures for the institute at position i.
pub spec fn is_tally(db: State, which: YearMonth, i: Int, tally: Tally) -> Bool {
  tally.days == days_at(db, institute_ids(db)[i], which)
    and tally.earned == earned_by(db, institute_ids(db)[i], which)
    and tally.share == share_at(db, which, i)
}

// ## The outlook

// The bookings that count toward it in this month.
pub spec fn booked_in(db: State, which: YearMonth) -> [Booking] {
  bookings_in(db, which).filter(it => not is_credited(db, it))
}

pub spec fn bookings_in(db: State, which: YearMonth) -> [Booking] {
  db.bookings.entries().filter(((_, it)) => is_booked_in(it, which)).map(((_, it)) => it)
}

pub spec fn is_booked_in(booking: Booking, which: YearMonth) -> Bool {
  booking.cancelled is none
    and booking.slot.day.year == which.year
    and booking.slot.day.month == which.month
}

// Whether this booking's post, or its person, is already credited on its shift.
pub spec fn is_credited(db: State, booking: Booking) -> Bool {
  any id: Text {
    db.shifts.row(id) is some(it)
      and it.status is :accepted
      and (it.slot.day, it.slot.period) == (booking.slot.day, booking.slot.period)
      and (it.slot.post_id == booking.slot.post_id or it.person_id == booking.person_id)
  }
}

pub spec fn worth(db: State, booking: Booking) -> Int {
  post = db.posts.row(booking.slot.post_id) else return 0
  rate_on(post.rates, booking.slot.day).for_period(booking.slot.period)
}

pub spec fn booked_by(db: State, institute_id: Text, which: YearMonth) -> Int {
  worth_for(db, institute_id, booked_in(db, which))
}

pub spec fn worth_for(db: State, institute_id: Text, bookings: [Booking]) -> Int {
  bookings.sum(it => if counts_for(db, it.as_shift(), institute_id) { worth(db, it) } else { 0 })
}

// These three are as for the standings, with the booked points added to the accepted ones.
pub spec fn planned_points_in(db: State, which: YearMonth) -> Int {
  points_in(db, which) + booked_in(db, which).sum(it => worth(db, it))
}

pub spec fn planned_turns_in(db: State, year: Year, count: Int) -> [Int] {
  claim result.size == institute_ids(db).size

  month = time.Month.of(count) else return institute_ids(db).map(_ => 0)
  which = YearMonth { year, month }
  turns = planned_turns_in(db, year, count - 1)
  shares.turns_after(planned_points_in(db, which), days_at_each(db, which), turns)
}

pub spec fn planned_share_at(db: State, which: YearMonth, i: Int) -> Int {
  turns = planned_turns_in(db, which.year, which.month - 1)
  shares.share_of(planned_points_in(db, which), days_at_each(db, which), turns, i)
}

// ## Lemmas

// Whoever served a shift was a member on that day, so their institute has at least that one.
pub proof fn credit_needs_days(db: State, institute_id: Text, which: YearMonth, shifts: [Shift]) {
  require every shift in shifts { is_in(shift, which, :accepted) }
  claim days_at(db, institute_id, which) > 0 or points_for(db, institute_id, shifts) == 0

  prove every shift in shifts {
    if counts_for(db, shift, institute_id) { days_at(db, institute_id, which) > 0 }
  } by {
    shift_needs_days(db, shift, institute_id, which)
  }
}

proof fn shift_needs_days(db: State, shift: Shift, institute_id: Text, which: YearMonth) {
  require is_in(shift, which, :accepted) and counts_for(db, shift, institute_id)
  claim days_at(db, institute_id, which) > 0

  person = db.people.row(shift.person_id) else return
  prove every it in person.memberships {
    if it.includes(which.year, which.month, shift.slot.day.day) { it.days_by_calendar(which) > 0 }
  } by {
    prove range_list(0, time.month_length(which.year, which.month))[shift.slot.day.day - 1] + 1
      == shift.slot.day.day
  }

  prove days_of(person.memberships, institute_id, which) > 0
  prove every (_, other) in db.people.entries() {
    days_of(other.memberships, institute_id, which) >= 0
  }
}
