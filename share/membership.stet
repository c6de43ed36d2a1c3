// When a person belonged to which institute.
import time { Date, YearMonth }

// The limits catch a year that was typed as 27.
pub type Day = Date where 1980 <= it.year <= 2099, "Enter a date from 1980 to 2099."

// Both days are included. Someone who hasn't left has no last day.
pub data Membership { institute_id: Text, first_day: Day, last_day: Day? = none }
  where first_day <= (last_day else first_day), "The last day can't be before the first."

pub type Memberships = List<Membership>
  where are_apart(it), "These dates overlap. Nobody belongs to two institutes on the same day."

pub fn Membership.covers(self, day: Date) -> Bool { @first_day <= day and not @ends_before(day) }

fn Membership.ends_before(self, day: Date) -> Bool { @last_day is some(last) and last < day }

pub fn Membership.days_in(self, month: YearMonth) -> Size {
  claim result == @days_by_calendar(month)

  month.first_day().through(month.last_day()).count(day => @covers(day))
}

// These two say what the dates mean, for claims. They share nothing with the code above.
pub spec fn Membership.includes(self, year: Int, month: Int, day: Int) -> Bool {
  (@first_day.year, @first_day.month, @first_day.day) <= (year, month, day)
    and if @last_day is some(last) { (year, month, day) <= (last.year, last.month, last.day) }
}

pub spec fn Membership.days_by_calendar(self, which: YearMonth) -> Int {
  range_list(0, time.month_length(which.year, which.month))
    .count(i => @includes(which.year, which.month, i + 1))
}

pub fn are_apart(memberships: [Membership]) -> Bool {
  for i, one in memberships {
    for other in memberships[..i] {
      if not one.ends_before(other.first_day) and not other.ends_before(one.first_day) {
        return false
      }
    }
  }

  true
}

// So no day of a person's counts twice, for one institute or for two.
pub proof fn memberships_never_overlap(memberships: Memberships, day: Date) {
  claim every i, one in memberships {
    every other in memberships[..i] {
      not (one.includes(day.year, day.month, day.day)
        and other.includes(day.year, day.month, day.day))
    }
  }
}

// Returns the id of the institute that gets the credit for a shift on this day.
pub fn institute_on(memberships: Memberships, day: Date) -> Text? {
  claim every it in memberships {
    if it.first_day <= day <= (it.last_day else day) { result == it.institute_id }
  }

  claim if result is not none {
    any it in memberships { it.first_day <= day <= (it.last_day else day) }
  }

  memberships.first_where(it => it.covers(day))?.institute_id
}
