// The control room's clock, which decides the date wherever the server or a reader may be.
import time { Date }
import tzdata
import zone { LocalTime }
import ../share/shift { Period }

const zone_name = "Europe/Zurich"
const hours_in_a_shift = 8

fn wall_clock(now: Moment) -> LocalTime {
  (tzdata.load(zone_name) else panic("tzdata has that zone")).to_local(now)
}

pub fn today(now: Moment) -> Date { wall_clock(now).date }

pub fn has_started(day: Date, period: Period, now: Moment) -> Bool {
  hours_since(day, now) >= end_hour(period) - hours_in_a_shift
}

pub fn has_ended(day: Date, period: Period, now: Moment) -> Bool {
  hours_since(day, now) >= end_hour(period)
}

fn hours_since(day: Date, now: Moment) -> Int {
  clock = wall_clock(now)
  time.days_between(day, clock.date) * 24 + clock.time.hour
}

pub fn last_to_end(now: Moment) -> (Date, Period) {
  for days_ago in 0..=2 {
    day = today(now).plus_days(-days_ago) else continue
    if Period.all.last_where(it => has_ended(day, it, now)) is some(period) { return (day, period) }
  }

  panic("the day before yesterday has always ended")
}

// This counts from the midnight before the shift, as a clock on the wall would.
table end_hour(period: Period) -> Int {
  :day     => 15
  :evening => 23
  :night   => 24 + 7
}
