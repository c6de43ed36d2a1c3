// The coordinator's decisions about shifts that have been handed in.
import calls { Seen }
import server/backend { Staff, Tx, User }
import ../share/shift { SlotKey }
import ./access
import ./shift_rows { ShiftRow, Version }
import ./shifts
import ./state { Event, Remark, Shift, State }

pub type Reason = Remark where not it.is_blank(), "Say why, so that they can put it right."

// This keeps one person from making the queue too long to load, or burying the others' shifts.
const max_listed_per_person = 200

// The shifts that are waiting, earliest first.
export query queue(staff: Staff, db: State) -> List<ShiftRow> {
  viewer = access.viewer(db, User.of_staff(staff))
  var ids = List<Text>(), counts = Map<Text, Int>()
  for row in db.shifts.all_by(it => it.waiting) {
    edit count = counts.get_or_insert(row.value().person_id, 0)
    count += 1
    if count <= max_listed_per_person { ids.push(row.key()) }
  }

  shift_rows.in_order(db, viewer, ids)
}

export query waiting_count(_: Staff, db: State) -> Int {
  db.shifts.all_by(it => it.waiting).count()
}

export mutation accept(_: Staff, edit db: State, edit tx: Tx, seen: Seen<Version>) {
  claim if succeeds { is_accepted_as_seen(old db, db, seen.value) }

  accept_one(edit db, edit tx, seen)
}

// If one of them can't be accepted, none is.
export mutation accept_all(_: Staff, edit db: State, edit tx: Tx, seen: Seen<List<Version>>) {
  claim if succeeds {
    every version in seen.value { is_accepted_as_seen(old db, db, version) }
  }

  // No other shift is touched.
  claim if succeeds {
    every id: Text {
      identical(db.shifts.row(id), (old db).shifts.row(id))
        or any version in seen.value { version.id == id }
    }
  }

  check_no_dispute(db, seen.value)
  for done, version in seen.value {
    invariant every earlier in seen.value[..done] { is_accepted_as_seen(old db, db, earlier) }
    invariant every id: Text {
      (identical(db.shifts.row(id), (old db).shifts.row(id))
          and db.events.count_in(:under(id)) == (old db).events.count_in(:under(id)))
        or any earlier in seen.value[..done] { earlier.id == id }
    }

    invariant db.has_steps_since(old db)
    invariant db.has_true_events_since(old db, tx.user_id, tx.now)
    invariant db.has_only_accepted_since(old db)

    accept_one(edit db, edit tx, Seen.of(version))
  }
}

fn check_no_dispute(db: State, versions: [Version]) {
  var slots = Set<SlotKey>()
  for version in versions {
    slot = find(db, version.id).slot
    if slots.has(slot.key()) {
      post = db.post(slot.post_id).name
      fail calls.invalid("Two of these claim {post} on the {slot.when()}. Choose just one.")
    }

    slots.add(slot.key())
  }
}

pub fn accept_one(edit db: State, edit tx: Tx, seen: Seen<Version>) {
  // A shift is only accepted if nobody had the credit for its slot.
  claim if succeeds {
    (old db).shifts.row(seen.value.id) is some(shift)
      and (old db).shifts.count_by(it => it.accepted, shift.slot.key()) == 0
  }

  // It's accepted as the coordinator saw it, and for the points that they were shown.
  claim if succeeds { is_accepted_as_seen(old db, db, seen.value) }

  claim if (old db).has_no_clash() { db.has_no_clash() }

  // Nothing changes but its status, its points and its history.
  claim if succeeds {
    (old db).shifts.row(seen.value.id) is some(was)
      and db.shifts.row(seen.value.id) is some(shift)
      and was.status is :waiting
      and shift.person_id == was.person_id
      and shift.slot == was.slot
      and db.is_due_credit(shift)
      and db.is_one_step_after(old db, seen.value.id, Event {
        at: tx.now,
        account_id: tx.user_id,
        action: :accepted,
        slot: shift.slot,
        remark: "",
      })
  }

  (id, saved) = (seen.value.id, as_seen(db, seen))
  if saved.status is not :waiting {
    fail calls.invalid("That shift isn't waiting to be accepted.")
  }

  if db.obstacle_to(saved) is some(reason) { fail calls.invalid(reason) }

  db.shifts.put(id, Shift { ..saved, status: :accepted, points: db.worth_of(saved.slot) })
  shifts.record(edit db, edit tx, id, :accepted, "")
}

// Returning a shift that was accepted takes its points back, and frees its post.
export mutation send_back(
  _: Staff,
  edit db: State,
  edit tx: Tx,
  seen: Seen<Version>,
  reason: Reason,
) {
  claim if succeeds { is_unchanged(old db, seen.value) }

  (id, saved) = (seen.value.id, as_seen(db, seen))
  if not saved.is_standing() {
    fail calls.invalid("That shift is already {saved.status.name}.")
  }

  db.shifts.put(id, Shift { ..saved, status: :returned, points: 0 })
  shifts.record(edit db, edit tx, id, :returned, reason)
}

// Every change to a shift adds to its history, so one whose history is as long hasn't changed.
spec fn is_unchanged(db: State, version: Version) -> Bool {
  db.events.count_in(:under(version.id)) == version.steps
}

spec fn is_accepted_as_seen(before: State, after: State, version: Version) -> Bool {
  is_unchanged(before, version)
    and after.shifts.row(version.id) is some(shift)
    and shift.status is :accepted
    and shift.points == version.points
}

fn find(db: State, id: Str) -> Shift {
  db.shifts.get(id) else fail calls.not_found("There's no such shift.")
}

fn as_seen(db: State, seen: Seen<Version>) -> Shift {
  saved = find(db, seen.value.id)
  name = db.person(saved.person_id).name
  seen.check_unchanged(
    Version(db, seen.value.id, saved),
    message: "{name}'s shift has changed since you saw it, so nothing was saved. Take another look.",
  )

  saved
}
