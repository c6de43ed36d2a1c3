// A shift as it's shown to whoever served it, or to a coordinator.
import fields
import ../share/shift { Slot }
import ./access
import ./access { Viewer }
import ./state { Shift, State, Status }

// The page sends this back with a decision, which is refused if the shift or its worth has changed
// since. `steps` is the length of its history. It leaves out rival claims and the person's dates.
pub data Version { id: Text, steps: Int, points: Int }

pub fn Version.new(db: State, id: Str, shift: Shift) -> Version {
  Version {
    id,
    steps: db.events.count_under(id),
    points: if shift.status is :accepted { shift.points } else { db.worth_of(shift.slot) },
  }
}

// `institute` is the one that they belonged to on the day, and `remark` is the note or the reason
// that came with the latest step. If it's waiting, `obstacle` says why it can't be accepted, and
// `rivals` are the others who claim the same slot.
pub data ShiftRow {
  version: Version,
  person_id: Text,
  person: Text,
  institute: Text,
  slot: Slot,
  post: Text,
  status: Status,
  remark: Text,
  obstacle: Text?,
  rivals: List<Text>,
}

pub Version is fields.Fields
pub ShiftRow is fields.Fields

pub fn describe(db: State, viewer: Viewer, id: Str) -> ShiftRow {
  shift = db.shift(id)
  ShiftRow {
    version: Version(db, id, shift),
    person_id: shift.person_id,
    person: db.person(shift.person_id).name,
    institute: db.institute_name_for(shift),
    slot: shift.slot,
    post: db.post(shift.slot.post_id).name,
    status: shift.status,
    remark: access.history(db, viewer, id, count: 1).items.first()?.remark else "",
    obstacle: if shift.status is :waiting { db.obstacle_to(shift) } else { none },
    rivals: if shift.status is :waiting { rivals_of(db, shift) } else { [] },
  }
}

fn rivals_of(db: State, shift: Shift) -> List<Text> {
  claims = db.shifts.all_with_key(it => it.waiting, shift.slot.key()).values()
  claims.filter(it => it.person_id != shift.person_id).map(it => db.person(it.person_id).name)
}

// The earliest shift is first.
pub fn in_order(db: State, viewer: Viewer, ids: [Text]) -> List<ShiftRow> {
  ids.map(id => describe(db, viewer, id)).sorted_by(row => row.slot.key())
}
