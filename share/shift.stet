// The control room's day, and what a shift in it is worth.
import fields
import time { Date }
import ./membership { Day }

pub table Period | label: Str | hours: Str {
  day            | "Day"      | "07:00–15:00"
  evening        | "Evening"  | "15:00–23:00"
  night          | "Night"    | "23:00–07:00"
}

// One post on one shift. A night belongs to the day that it starts on.
pub data Slot { day: Day, period: Period, post_id: Text }

pub Slot is fields.Fields

// Keys sort by time.
pub type SlotKey = (Date, Int, Text)

pub fn Slot.key(self) -> SlotKey { (@day, Int(@period), @post_id) }

// Returns words such as "night shift of 3 Feb 2027".
pub fn Slot.when(self) -> Text { "{@period.name} shift of {day_in_words(@day)}" }

pub fn day_in_words(day: Date) -> Text {
  "{day.day} {time.month_names[day.month - 1].first_bytes(3)} {day.year}"
}

pub type Points = Int where 1 <= it <= 100, "Enter a whole number from 1 to 100."

// What one shift at a post is worth.
pub data Rate { points: Points, night_bonus: Points }

pub Rate is fields.Fields

pub fn Rate.for_period(self, period: Period) -> Int {
  claim if period is :night {
    result > @points and result - @points == @night_bonus
  } else {
    result == @points
  }

  if period is :night { @points + @night_bonus } else { @points }
}
