// How a shift is drawn, wherever it appears.
import locale
import ../../src/shift_rows { ShiftRow, Terms }
import ../../src/state { Status }

// Tells a shift from the others in a list, for a button's label.
pub fn label_of(row: ShiftRow) -> Text { "{row.person}'s {row.slot.when()}" }

// What a coordinator who accepts this shift has seen of it.
pub fn terms_of(row: ShiftRow) -> Terms {
  Terms { version: row.version, institute_id: row.institute_id, rival_ids: row.rival_ids }
}

pub table status_label(status: Status) -> Str {
  :waiting   => "Waiting"
  :accepted  => "Accepted"
  :returned  => "Returned"
  :withdrawn => "Withdrawn"
}

pub view StatusBadge(status: Status) {
  <span
    class="badge"
    class.success={status is :accepted}
    class.warning={status is :returned}
    class.primary={status is :waiting}
  >
    {status_label(status)}
  </span>
}

// Whatever someone should know before they decide about a waiting shift.
pub view ShiftWarning(row: ShiftRow) {
  if row.obstacle is some(obstacle) { <p class="danger">{obstacle}</p> }
  if not row.rivals.is_empty() {
    <p class="warning">"Also claimed by {locale.list(row.rivals)}."</p>
  }
  if row.booked is some(name) { <p class="muted">"{name} was booked for this."</p> }
}
