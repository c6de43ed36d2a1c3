// The coordinator's decisions about shifts that have been handed in.
part proofs/review

import calls { Seen }
import server/backend { Staff, Tx, User }
import ../share/shift { Slot, SlotKey }
import ./access
import ./figures
import ./obstacles { obstacle_to }
import ./shift_rows { ShiftRow, Terms, Version }
import ./shifts
import ./state { Event, Remark, Shift, State }

pub type Reason = Remark where not it.is_blank(), "Say why, so that they can put it right."

// This keeps one person from making the queue too long to load, or burying the others' shifts.
const max_listed_per_person = 200

// The shifts that are waiting, earliest first.
export query queue(staff: Staff, db: State) -> List<ShiftRow> {
  viewer = access.viewer(db, User.of_staff(staff))
  var ids = List<Text>(), counts = Map<Text, Int>()
  for row in db.shifts.all_by(it => it.waiting) {
    edit count = counts.get_or_insert(row.value().person_id, 0)
    count += 1
    if count <= max_listed_per_person { ids.push(row.key()) }
  }

  shift_rows.in_order(db, viewer, ids)
}

export query waiting_count(_: Staff, db: State) -> Int {
  db.shifts.all_by(it => it.waiting).count()
}

export mutation accept(_: Staff, edit db: State, edit tx: Tx, seen: Seen<Terms>) {
  claim if succeeds { is_accepted_as_seen(old db, db, seen.value) }

  accept_one(edit db, edit tx, seen)
}

// If one of them can't be accepted, none is.
export mutation accept_all(_: Staff, edit db: State, edit tx: Tx, seen: Seen<List<Terms>>) {
  claim if succeeds {
    every terms in seen.value { is_accepted_as_seen(old db, db, terms) }
  }

  // No other shift is touched.
  claim if succeeds {
    every id: Text {
      identical(db.shifts.row(id), (old db).shifts.row(id))
        or any terms in seen.value { terms.version.id == id }
    }
  }

  claim if succeeds { db.has_only_accepted_since(old db, tx.user_id, tx.now) }
  claim if succeeds and (old db).has_no_clash() { db.has_no_clash() }

  check_no_dispute(db, seen.value.map(it => it.version))
  for done, terms in seen.value {
    invariant every earlier in seen.value[..done] { is_accepted_as_seen(old db, db, earlier) }
    invariant every id: Text {
      (identical(db.shifts.row(id), (old db).shifts.row(id))
          and db.events.count_in(:under(id)) == (old db).events.count_in(:under(id)))
        or any earlier in seen.value[..done] { earlier.version.id == id }
    }

    invariant db.has_only_accepted_since(old db, tx.user_id, tx.now)

    spec so_far = db
    accept_one(edit db, edit tx, Seen.of(terms))
    proof was_as_seen_from_the_start(old db, so_far, db, terms, tx.user_id, tx.now)
  }
}

fn check_no_dispute(db: State, versions: [Version]) {
  var slots = Set<SlotKey>()
  for version in versions {
    slot = find(db, version.id).slot
    if slots.has(slot.key()) {
      post = db.post(slot.post_id).name
      fail calls.invalid("Two of these claim {post} on the {slot.when()}. Choose just one.")
    }

    slots.add(slot.key())
  }
}

pub fn accept_one(edit db: State, edit tx: Tx, seen: Seen<Terms>) {
  // A shift is only accepted if nobody had the credit for its slot.
  claim if succeeds {
    (old db).shifts.row(seen.value.version.id) is some(shift) and is_free(old db, shift.slot)
  }

  // It's accepted as the coordinator saw it: for those points, that institute and those rivals.
  claim if succeeds { is_accepted_as_seen(old db, db, seen.value) }

  claim if (old db).has_no_clash() { db.has_no_clash() }

  // Nothing changes but its status, its points and its history.
  claim if succeeds {
    (old db).shifts.row(seen.value.version.id) is some(was)
      and db.shifts.row(seen.value.version.id) is some(shift)
      and was.status is :waiting
      and shift.person_id == was.person_id
      and shift.slot == was.slot
      and db.is_rightly_accepted(shift)
      and db.is_one_step_after(old db, seen.value.version.id, Event {
        at: tx.now,
        account_id: tx.user_id,
        action: :accepted,
        slot: shift.slot,
        remark: "",
      })
  }

  (id, saved) = (seen.value.version.id, as_seen(db, Seen.of(seen.value.version)))
  if saved.status is not :waiting {
    fail calls.invalid("That shift isn't waiting to be accepted.")
  }

  if obstacle_to(db, saved) is some(reason) { fail calls.invalid(reason) }
  seen.check_unchanged(Terms(db, id, saved), message: changed_message(db, saved))

  db.shifts.put(id, Shift { ..saved, status: :accepted, points: db.worth_of(saved.slot) })
  shifts.record(edit db, edit tx, id, :accepted, "")
}

// Returning a shift that was accepted takes its points back, and frees its post.
export mutation send_back(
  _: Staff,
  edit db: State,
  edit tx: Tx,
  seen: Seen<Version>,
  reason: Reason,
) {
  claim if succeeds { is_unchanged(old db, seen.value) }

  (id, saved) = (seen.value.id, as_seen(db, seen))
  if not saved.is_standing() {
    fail calls.invalid("That shift is already {saved.status.name}.")
  }

  db.shifts.put(id, Shift { ..saved, status: :returned, points: 0 })
  shifts.record(edit db, edit tx, id, :returned, reason)
}

// Every change to a shift adds to its history, so one whose history is as long hasn't changed.
spec fn is_unchanged(db: State, version: Version) -> Bool {
  db.events.count_in(:under(version.id)) == version.steps
}

spec fn is_accepted_as_seen(before: State, after: State, terms: Terms) -> Bool {
  is_unchanged(before, terms.version)
    and after.shifts.row(terms.version.id) is some(shift)
    and shift.status is :accepted
    and shift.points == terms.version.points
    and has_institute_and_rivals(before, shift.person_id, shift.slot, terms)
}

spec fn has_institute_and_rivals(db: State, person_id: Text, slot: Slot, terms: Terms) -> Bool {
  opaque

  shift = Shift { person_id, slot, status: :waiting }
  (every id: Text {
    figures.counts_for(db, shift, id) == (terms.institute_id == id)
  })
    and every id: Text {
      shift_rows.is_rival(db, shift, id) == terms.rival_ids.has(id)
    }
}

spec fn is_free(db: State, slot: Slot) -> Bool {
  every id: Text {
    if db.shifts.row(id) is some(it) and it.slot == slot { it.status is not :accepted }
  }
}

fn find(db: State, id: Str) -> Shift {
  db.shifts.get(id) else fail calls.not_found("There's no such shift.")
}

fn as_seen(db: State, seen: Seen<Version>) -> Shift {
  saved = find(db, seen.value.id)
  seen.check_unchanged(Version(db, seen.value.id, saved), message: changed_message(db, saved))
  saved
}

fn changed_message(db: State, shift: Shift) -> Text {
  name = db.person(shift.person_id).name
  "{name}'s shift has changed since you saw it, so nothing was saved. Take another look."
}
