// The control room's day, and what a shift in it is worth.
import fields

pub table Period | label: Str | hours: Str {
  day            | "Day"      | "07:00–15:00"
  evening        | "Evening"  | "15:00–23:00"
  night          | "Night"    | "23:00–07:00"
}

pub type Points = Int where 1 <= it <= 100, "Enter a whole number from 1 to 100."

// What one shift at a post is worth.
pub data Rate { points: Points, night_bonus: Points }

pub Rate is fields.Fields

pub fn Rate.for_period(self, period: Period) -> Int {
  claim if period is :night { result > @points } else { result == @points }

  if period is :night { @points + @night_bonus } else { @points }
}
