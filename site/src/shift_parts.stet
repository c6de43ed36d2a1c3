// How a shift is drawn, wherever it appears.
import icons { Icon }
import locale
import time { Date }
import ../../share/shift { Period, Rate, Slot }
import ../../src/access { Byline }
import ../../src/shift_rows { ShiftRow, Terms }
import ../../src/state { Status }

// Returns words such as "Wed, Feb 10, 2027".
pub fn weekday_and_date(day: Date) -> Text {
  "{locale.date(day, :short_weekday)}, {locale.date(day)}"
}

// Tells a shift from the others in a list, for a button's label.
pub fn label_of(row: ShiftRow) -> Text { "{row.person}'s {row.slot.when()}" }

// What a coordinator who accepts this shift has seen of it.
pub fn terms_of(row: ShiftRow) -> Terms {
  Terms { version: row.version, institute_id: row.institute_id, rival_ids: row.rival_ids }
}

pub fn rate_in_words(rate: Rate) -> Text {
  "{rate.points.with_noun("point", "points")}, {rate.for_period(:night)} at night"
}

pub view PeriodLabel(period: Period) {
  <span class="period period-{period.name}">
    match period {
      :day => <Icon name={icons.sun}/>
      :evening => <Icon name={icons.sunset}/>
      :night => <Icon name={icons.moon}/>
    }
    {period.label}
  </span>
}

pub table status_label(status: Status) -> Str {
  :waiting   => "Waiting"
  :accepted  => "Accepted"
  :returned  => "Returned"
  :withdrawn => "Withdrawn"
}

pub view StatusBadge(status: Status) {
  <span
    class="badge"
    class.success={status is :accepted}
    class.warning={status is :returned}
    class.primary={status is :waiting}
  >
    {status_label(status)}
  </span>
}

// `bdi` keeps a name's own characters from reordering the address that follows it.
pub view Author(byline: Byline) {
  <bdi>{byline.name}</bdi>
  if byline.email is some(email) { " " <span class="badge address">{email}</span> }
}

// Whatever someone should know before they decide about a waiting shift.
pub view ShiftWarning(row: ShiftRow) {
  if row.obstacle is some(obstacle) { <p class="danger">{obstacle}</p> }
  if not row.rivals.is_empty() {
    <p class="warning">"Also claimed by {locale.list(row.rivals)}."</p>
  }
  if row.booked is some(name) { <p class="muted">"{name} was booked for this."</p> }
}
