import ../share/membership { day }

fn at(utc: Str) -> Moment { time.parse("{utc}Z") else panic("not a time") }

test "the date is Geneva's" {
  expect today(at("2027-01-31T22:59:59")) == day("2027-01-31")
  expect today(at("2027-01-31T23:00:00")) == day("2027-02-01")
}

test "each shift ends by Geneva's clocks, even on a night when they change" {
  (date, period, end) = each(
    ("2027-01-15", Period.day, "2027-01-15T14:00:00"),
    ("2027-01-15", Period.evening, "2027-01-15T22:00:00"),
    ("2026-12-31", Period.night, "2027-01-01T06:00:00"),
    ("2027-03-27", Period.night, "2027-03-28T05:00:00"),
    ("2027-10-30", Period.night, "2027-10-31T06:00:00"),
  )
  expect not has_ended(day(date), period, at(end) - 1s)
  expect has_ended(day(date), period, at(end))
}

test "the last shift to end may be yesterday's" {
  expect last_to_end(at("2027-02-01T05:59:00")) == (day("2027-01-31"), :evening)
  expect last_to_end(at("2027-02-01T06:00:00")) == (day("2027-01-31"), :night)
  expect last_to_end(at("2027-02-01T14:00:00")) == (day("2027-02-01"), :day)
}
