pub fn day(text: Str) -> Day {
  Day.of(Date.parse(text) else panic("not a date")) else panic("out of range")
}

// An empty `last` is for someone who hasn't left.
pub fn member_of(institute_id: Str, first: Str, last: Str = "") -> Membership {
  Membership {
    institute_id,
    first_day: day(first),
    last_day: if last != "" { day(last) } else { none },
  }
}

fn days(membership: Membership, month: Str) -> Int {
  membership.days_in(day("{month}-01").year_month())
}

test "a membership includes its first day and its last" {
  winter = member_of("bern", "2023-12-31", "2024-03-01")
  months = ["2023-11", "2023-12", "2024-01", "2024-02", "2024-03", "2024-04"]
  expect months.map(month => days(winter, month)) == [0, 1, 31, 29, 1, 0]
  expect days(member_of("bern", "2027-02-10", "2027-02-10"), "2027-02") == 1
  expect days(member_of("bern", "2027-02-10"), "2099-02") == 28
}

test "memberships may touch, but can't share a day, in whichever order they're listed" {
  bern = member_of("bern", "2026-01-01", "2027-02-10")
  (next_day, same_day) = (member_of("oslo", "2027-02-11"), member_of("oslo", "2027-02-10"))
  expect are_apart([bern, next_day]) and are_apart([next_day, bern])
  expect not are_apart([bern, same_day]) and not are_apart([same_day, bern])
  expect not are_apart([bern, next_day, member_of("bern", "2026-05-01", "2026-05-02")])
  expect not are_apart([next_day, member_of("oslo", "2099-01-01")])
}

test "each day belongs to the institute of that day, or to none" {
  career = [member_of("oslo", "2027-02-12"), member_of("bern", "2026-01-01", "2027-02-10")]
  expect institute_on(career, day("2025-12-31")) is none
  expect institute_on(career, day("2027-02-10")) == "bern"
  expect institute_on(career, day("2027-02-11")) is none
  expect institute_on(career, day("2027-02-12")) == "oslo"
}
