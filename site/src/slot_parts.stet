// How a slot and its points are drawn, for shifts and bookings alike.
import icons { Icon }
import locale
import time { Date }
import ../../share/shift { Period, Rate, Slot }

// Returns words such as "Wed, Feb 10, 2027".
pub fn weekday_and_date(day: Date) -> Text {
  "{locale.date(day, :short_weekday)}, {locale.date(day)}"
}

pub fn rate_in_words(rate: Rate) -> Text {
  "{rate.points.with_noun("point", "points")}, {rate.for_period(:night)} at night"
}

pub view PeriodLabel(period: Period) {
  <span class="period period-{period.name}">
    match period {
      :day => <Icon name={icons.sun}/>
      :evening => <Icon name={icons.sunset}/>
      :night => <Icon name={icons.moon}/>
    }
    {period.label}
  </span>
}

// The heading of a shift's or a booking's own page. The children are its badge.
pub view SlotHeading(slot: Slot, children: view()) {
  <hgroup>
    <h1>{weekday_and_date(slot.day)}</h1>
    <p class="row">
      <PeriodLabel period={slot.period}/>
      {slot.period.hours}
      children()
    </p>
  </hgroup>
}

// The facts under that heading. `institute` is empty if the person belonged to none on that day.
pub view SlotFacts(
  person_label: Str,
  person_id: Str,
  person: Str,
  post: Str,
  institute: Str,
  points_label: Str,
  points: Int,
) {
  <dl class="stats facts">
    <div><dt>{person_label}</dt><dd><a href="/roster/{person_id}">{person}</a></dd></div>
    <div><dt>"Post"</dt><dd>{post}</dd></div>
    <div>
      <dt>"Institute on that day"</dt>
      <dd>
        if institute.is_empty() { "None" } else { {institute} }
      </dd>
    </div>
    <div><dt>{points_label}</dt><dd>"{points}"</dd></div>
  </dl>
}
