// How a date, a period and a post's rate are drawn, for shifts and bookings alike.
import icons { Icon }
import locale
import time { Date }
import ../../share/shift { Period, Rate }

// Returns words such as "Wed, Feb 10, 2027".
pub fn weekday_and_date(day: Date) -> Text {
  "{locale.date(day, :short_weekday)}, {locale.date(day)}"
}

pub fn rate_in_words(rate: Rate) -> Text {
  "{rate.points.with_noun("point", "points")}, {rate.for_period(:night)} at night"
}

pub view PeriodLabel(period: Period) {
  <span class="period period-{period.name}">
    match period {
      :day => <Icon name={icons.sun}/>
      :evening => <Icon name={icons.sunset}/>
      :night => <Icon name={icons.moon}/>
    }
    {period.label}
  </span>
}
