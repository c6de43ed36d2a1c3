// The control room's day, and what a shift in it is worth.
import fields
import time { Date }
import ./membership { Day }

pub table Period | label: Str | hours: Str {
  day            | "Day"      | "07:00–15:00"
  evening        | "Evening"  | "15:00–23:00"
  night          | "Night"    | "23:00–07:00"
}

// One post on one shift. A night belongs to the day that it starts on.
pub data Slot { day: Day, period: Period, post_id: Text }

pub Slot is fields.Fields

// Keys sort by time.
pub type SlotKey = (Date, Int, Text)

pub fn Slot.key(self) -> SlotKey { (@day, Int(@period), @post_id) }

// Shifts that follow each other have numbers that do.
pub fn Slot.shift_number(self) -> Int { Int(@day.day_number()) * 3 + Int(@period) }

// Returns words such as "night shift of 3 Feb 2027".
pub fn Slot.when(self) -> Text { "{@period.name} shift of {day_in_words(@day)}" }

pub fn day_in_words(day: Date) -> Text {
  "{day.day} {time.month_names[day.month - 1].first_bytes(3)} {day.year}"
}

// A row of the rota or the schedule, each of which has its own kind of seat.
pub data SeatsOnDay<Seat> { date: Day, seats: List<Seat> }

pub SeatsOnDay<Seat: fields.Fields> is fields.Fields

pub type Points = Int where 1 <= it <= 100, "Enter a whole number from 1 to 100."

// What one shift at a post is worth.
pub data Rate { points: Points, night_bonus: Points }

pub Rate is fields.Fields

pub fn Rate.for_period(self, period: Period) -> Int {
  claim if period is :night {
    result > @points and result - @points == @night_bonus
  } else {
    result == @points
  }

  if period is :night { @points + @night_bonus } else { @points }
}

// ## Rates over time

pub const earliest_day: Day = Date { year: 1980, month: 1, day: 1 }

// A rate lasts until the next one's first day.
pub data DatedRate { first_day: Day, rate: Rate }

// One post's rates, so that each day has exactly one.
pub type Rates = List<DatedRate> where cover_each_day(it)

pub fn cover_each_day(rates: [DatedRate]) -> Bool {
  for i, later in rates {
    if rates[..i].any(it => it.first_day >= later.first_day) { return false }
  }

  rates.first()?.first_day == earliest_day
}

pub fn always(rate: Rate) -> Rates {
  claim every day: Day { rate_on(result, day) == rate }

  [DatedRate { first_day: earliest_day, rate }]
}

pub fn rate_on(rates: Rates, day: Day) -> Rate {
  claim every i, it in rates {
    if it.first_day <= day and (i == rates.size - 1 or day < rates[i + 1].first_day) {
      result == it.rate
    }
  }

  rates.last_where(it => it.first_day <= day)?.rate else panic("the first reaches back to 1980")
}

pub fn replace_from(rates: Rates, first_day: Day, rate: Rate) -> Rates {
  claim every day: Day {
    rate_on(result, day) == if day < first_day { rate_on(rates, day) } else { rate }
  }

  rates.filter(it => it.first_day < first_day) + [DatedRate { first_day, rate }]
}
