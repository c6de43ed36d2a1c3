import ../share/membership { day }

fn at(utc: Str) -> Moment { time.parse("{utc}Z") else panic("not a time") }

test "the date is Geneva's" {
  expect today(at("2027-01-31T22:59:59")) == day("2027-01-31")
  expect today(at("2027-01-31T23:00:00")) == day("2027-02-01")
}

test "each shift ends by Geneva's clocks, even on a night when they change" {
  (date, period, end) = each(
    ("2027-01-15", Period.day, "2027-01-15T14:00:00"),
    ("2027-01-15", Period.evening, "2027-01-15T22:00:00"),
    ("2026-12-31", Period.night, "2027-01-01T06:00:00"),
    ("2027-03-27", Period.night, "2027-03-28T05:00:00"),
    ("2027-10-30", Period.night, "2027-10-31T06:00:00"),
  )
  expect not has_ended(day(date), period, at(end) - 1s)
  expect has_ended(day(date), period, at(end))
}

test "the last shift to end may be yesterday's" {
  expect last_to_end(at("2027-02-01T05:59:00")) == (day("2027-01-31"), :evening)
  expect last_to_end(at("2027-02-01T06:00:00")) == (day("2027-01-31"), :night)
  expect last_to_end(at("2027-02-01T14:00:00")) == (day("2027-02-01"), :day)
}

// Returns the moment of this hour on Geneva's clocks, by the law and without tzdata. Summer time
// runs from the last Sunday of March to that of October, and changes before the first shift ends.
fn by_law(date: Date, hour: Int) -> Moment {
  (begins, ends) = (last_sunday(date.year, 3), last_sunday(date.year, 10))
  date.start_of_day() + 1h * (hour - if begins <= date < ends { 2 } else { 1 })
}

fn last_sunday(year: time.Year, month: time.Month) -> Date {
  last = Date { year, month, day: 31 }
  last.plus_days(-time.days_between(day("1995-12-31"), last).floor_mod(7))
    else panic("it's in range")
}

test "every shift from 1996 to 2099 starts and ends when the law says, and stays ended" {
  set_time_limit(2m)
  dates = day("1996-01-01").through(Date { year: 2100, month: 1, day: 1 })
  for i, date in dates[..dates.size - 1] {
    ends = [by_law(date, 15), by_law(date, 23), by_law(dates[i + 1], 7)]
    starts = [by_law(date, 7), ends[0], ends[1]]
    for period in Period.all {
      (start, end) = (starts[Int(period)], ends[Int(period)])
      expect not has_started(date, period, start - 1ms) and has_started(date, period, start)
      expect not has_ended(date, period, end - 1ms) and not has_ended(date, period, end - 24h)
      expect has_ended(date, period, end) and has_ended(date, period, end + 23h)
      expect last_to_end(end) == (date, period)
    }
  }
}
