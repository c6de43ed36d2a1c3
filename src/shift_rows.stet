// A shift as it's shown to whoever served it, or to a coordinator.
import fields
import ../share/membership
import ../share/shift { Slot }
import ./access
import ./access { Viewer }
import ./obstacles { obstacle_to }
import ./state { Event, Remark, Shift, State, Status }

// The page sends this back with a decision, which is refused if the shift or its worth has changed
// since. `steps` is the length of its history.
pub data Version { id: Text, steps: Int, points: Int }

pub fn Version.new(db: State, id: Str, shift: Shift) -> Version {
  Version {
    id,
    steps: db.events.count_under(id),
    points: if shift.status is :accepted { shift.points } else { db.worth_of(shift.slot) },
  }
}

// An acceptance depends on more than the shift: on who would get the credit, and who else is
// waiting for it. These go by id, so that a new name doesn't stop one.
pub data Terms { version: Version, institute_id: Text?, rival_ids: List<Text> }

pub fn Terms.new(db: State, id: Str, shift: Shift) -> Terms {
  terms_with(db, id, shift, rivals_of(db, shift))
}

fn terms_with(db: State, id: Str, shift: Shift, rival_ids: [Text]) -> Terms {
  Terms {
    version: Version(db, id, shift),
    institute_id: membership.institute_on(db.person(shift.person_id).memberships, shift.slot.day),
    rival_ids: rival_ids.sorted(),
  }
}

// Returns their ids on the roster, in the order that they came. Only a waiting shift has any.
fn rivals_of(db: State, shift: Shift) -> List<Text> {
  claim every person_id: Text {
    result.has(person_id) == (shift.status is :waiting and is_rival(db, shift, person_id))
  }

  if shift.status is not :waiting { return [] }
  claims = db.shifts.all_with_key(it => it.waiting, shift.slot.key()).to_list()
  people = claims.map(((_, it)) => it.person_id)
  prove every person_id in people {
    any id: Text {
      db.shifts.row(id) == Shift { person_id, slot: shift.slot, status: :waiting }
    }
  }

  prove every id: Text {
    if db.shifts.row(id) is some(it) and it.status is :waiting and it.slot == shift.slot {
      claims.has((id, it)) and people.has(it.person_id)
    }
  }

  people.filter(id => id != shift.person_id)
}

pub spec fn is_rival(db: State, shift: Shift, person_id: Text) -> Bool {
  person_id != shift.person_id and any id: Text {
    db.shifts.row(id) == Shift { person_id, slot: shift.slot, status: :waiting }
  }
}

// To accept it, the page sends back `version`, `institute_id` and `rival_ids` as its Terms.
pub data ShiftRow {
  version: Version,
  institute_id: Text?,
  rival_ids: List<Text>,
  person_id: Text,
  person: Text,
  institute: Text,  // the one that they belonged to on the day
  slot: Slot,
  post: Text,
  status: Status,
  note: Text,     // from its latest hand-in or correction
  reason: Text?,  // why it was returned, until it's corrected or withdrawn

  // Only a waiting shift has these.
  obstacle: Text?,     // why it can't be accepted
  rivals: List<Text>,  // the names of the others who claim the same slot
  booked: Text?,       // anyone else who was booked for it
}

pub Version is fields.Fields
pub ShiftRow is fields.Fields

pub fn describe(db: State, viewer: Viewer, id: Str) -> ShiftRow {
  shift = db.shift(id)
  (rivals, steps) = (rivals_of(db, shift), latest_steps(db, viewer, id))
  Terms { version, institute_id, rival_ids } = take terms_with(db, id, shift, rivals)
  ShiftRow {
    version,
    institute_id,
    rival_ids,
    person_id: shift.person_id,
    person: db.person(shift.person_id).name,
    institute: db.institute_name_for(shift),
    slot: shift.slot,
    post: db.post(shift.slot.post_id).name,
    status: shift.status,
    note: note_in(steps),
    reason: if shift.status is :returned { steps.first()?.remark } else { none },
    obstacle: if shift.status is :waiting { obstacle_to(db, shift) } else { none },
    rivals: rivals.map(person_id => db.person(person_id).name),
    booked: if shift.status is :waiting { other_booked(db, shift) } else { none },
  }
}

// These reach back to the note, since at most three steps follow a hand-in or a correction before
// the next: an acceptance, a return and a withdrawal.
fn latest_steps(db: State, viewer: Viewer, id: Str) -> List<Event> {
  access.history(db, viewer, id, count: 4).items
}

fn note_in(steps: [Event]) -> Remark {
  steps.first_where(it => it.action is :handed_in | :corrected)?.remark else ""
}

pub fn note_of(db: State, viewer: Viewer, id: Str) -> Remark {
  note_in(latest_steps(db, viewer, id))
}

fn other_booked(db: State, shift: Shift) -> Text? {
  (_, booking) = try db.bookings.find(it => it.seat, shift.slot.key())
  if booking.person_id != shift.person_id { db.person(booking.person_id).name } else { none }
}

// The earliest shift is first.
pub fn in_order(db: State, viewer: Viewer, ids: [Text]) -> List<ShiftRow> {
  ids.map(id => describe(db, viewer, id)).sorted_by(row => row.slot.key())
}
