// Handing in a shift that's been served, and correcting or withdrawing it.
import calls { Seen }
import time
import server/backend { Now, Tx, User }
import server/private_rows { Private }
import ../share/membership { Day }
import ../share/shift { Slot }
import ./access
import ./access { Byline }
import ./allowance
import ./control_room
import ./obstacles { obstacle_to }
import ./posts
import ./shift_rows { ShiftRow, Version }
import ./state { database, Action, Event, Remark, Shift, State }

const max_days_in_a_row = 14

// The viewer's own shifts, latest first.
export query mine(user: User, db: State) -> List<ShiftRow> {
  viewer = access.viewer(db, user)
  person_id = viewer.person_id else return []
  ids = db.shifts.all_with_key(it => it.person, person_id).keys()
  shift_rows.in_order(db, viewer, ids).reversed()
}

pub data Step { at: Moment, author: Byline, action: Action, slot: Slot, post: Text, remark: Text }

// `steps` are oldest first. If there are more before them, `earlier` is the cursor for those.
pub data ShiftPage { row: ShiftRow, steps: List<Step>, earlier: Text? }

// With no cursor, it has the latest steps.
export query one(user: User, id: Text, cursor: Text = "") -> ShiftPage {
  (db, accounts) = (database.state(), database.members())
  viewer = access.viewer(db, user)
  _ = access.shift(db, viewer, id)
  history = access.history(db, viewer, id, cursor)
  steps = history.items.reversed().map(event => Step {
    at: event.at,
    author: access.byline(db, accounts, viewer, event.account_id),
    action: event.action,
    slot: event.slot,
    post: db.post(event.slot.post_id).name,
    remark: event.remark,
  })

  ShiftPage { row: shift_rows.describe(db, viewer, id), steps, earlier: history.next }
}

// The slot that the viewer most likely has to hand in: the last shift to end, at the post that they
// last handed in. It's none if there's no post, or all are retired.
export query suggestion(user: User, db: State, now: Now) -> Slot? {
  own_id = access.viewer(db, user).person_id else ""
  post_ids = db.posts.all().keys().filter(id => not db.post(id).is_retired)
  usual = db.shifts
    .all_with_key(it => it.person, own_id)
    .values()
    .last_where(it => post_ids.has(it.slot.post_id))
  (day, period) = control_room.last_to_end(now)
  Slot { day: try Day.of(day), period, post_id: try (usual?.slot.post_id else post_ids.first()) }
}

export query returned_count(user: User, db: State) -> Int {
  own_id = access.viewer(db, user).person_id else return 0
  db.shifts.all_with_key(it => it.person, own_id).values().count(it => it.status is :returned)
}

// Hands in the same post on each day from `slot.day` to `last_day`. A coordinator may do that for
// someone else, by giving a `person_id`.
export mutation hand_in(
  edit db: State,
  edit tx: Tx,
  slot: Slot,
  last_day: Day? = none,
  note: Remark = "",
  person_id: Text? = none,
) {
  served_by = access.person_for(db, access.author(db, tx), :hand_in, person_id)
  check_post_is_not_retired(db, slot.post_id)
  days = days_in_a_row(slot.day, last_day else slot.day, "Hand in")
  allowance.spend(edit db, tx, days.size)
  for done, day in days {
    invariant db.events.count_in(:all) == (old db).events.count_in(:all) + done
    invariant if (old db).has_no_clash() { db.has_no_clash() }
    invariant db.has_steps_since(old db)
    invariant db.has_true_events_since(old db, tx.user_id, tx.now)

    _ = add(edit db, edit tx, served_by, Slot { ..slot, day }, note)
  }
}

// Returns the new shift's id.
pub fn add(edit db: State, edit tx: Tx, person_id: Str, slot: Slot, note: Remark) -> Text {
  claim if (old db).has_no_clash() { db.has_no_clash() }

  // It saves just the shift and the note that it's given.
  claim if fails {
    identical(db, old db)
  } else {
    (old db).shifts.row(result) is none
      and db.shifts.row(result) == Shift { person_id, slot, status: :waiting }
      and control_room.has_ended(slot.day, slot.period, tx.now)
      and db.is_one_step_after(old db, result, Event {
        at: tx.now,
        account_id: tx.user_id,
        action: :handed_in,
        slot,
        remark: note,
      })
  }

  id = tx.new_id()
  shift = waiting_shift(db, tx, id, person_id, slot)
  db.shifts.insert(id, shift)
  record(edit db, edit tx, id, :handed_in, note)
  id
}

// `verb` is what a refusal calls the request.
pub fn days_in_a_row(first: Day, last: Day, verb: Str) -> List<Day> {
  if last < first {
    fail calls.invalid("The last day can't be before the first.", field: "last_day")
  }

  if time.days_between(first, last) >= max_days_in_a_row {
    fail calls.invalid("{verb} up to {max_days_in_a_row} days at a time.", field: "last_day")
  }

  first.through(last).filter_map(day => Day.of(day))
}

// Changes a shift that's waiting, or hands in one that was returned. With no `note`, it keeps the
// one that it has.
export mutation correct(
  edit db: State,
  edit tx: Tx,
  seen: Seen<Version>,
  slot: Slot,
  note: Remark? = none,
) {
  (id, saved) = (seen.value.id, shift_to_change(db, tx, seen))
  if slot.post_id != saved.slot.post_id { check_post_is_not_retired(db, slot.post_id) }
  post = db.post(slot.post_id)
  if post.is_retired and slot != saved.slot {
    fail calls.invalid(
      "{post.name} is retired, so this shift can only keep its date and hours, or move to another post."
    )
  }

  shift = waiting_shift(db, tx, id, saved.person_id, slot)
  remark = note else shift_rows.note_of(db, access.author(db, tx), id)
  allowance.spend(edit db, tx, 1)
  db.shifts.put(id, shift)
  record(edit db, edit tx, id, :corrected, remark)
}

export mutation withdraw(edit db: State, edit tx: Tx, seen: Seen<Version>) {
  (id, saved) = (seen.value.id, shift_to_change(db, tx, seen))
  allowance.spend(edit db, tx, 1)
  db.shifts.put(id, Shift { ..saved, status: :withdrawn })
  record(edit db, edit tx, id, :withdrawn, "")
}

// Returns the shift if the user may still change it, and it's as they saw it.
fn shift_to_change(db: State, tx: Tx, seen: Seen<Version>) -> Shift {
  saved = access.shift(db, access.author(db, tx), seen.value.id)
  match saved.status {
    :accepted => fail calls.invalid(
      "That shift has been accepted. To change it, ask a coordinator to return it."
    )
    :withdrawn => fail calls.invalid("That shift has been withdrawn.")
    :waiting | :returned => seen.check_unchanged(Version(db, seen.value.id, saved))
  }

  saved
}

pub fn check_post_is_not_retired(db: State, post_id: Str) {
  post = posts.find(db, post_id)
  if post.is_retired {
    fail calls.invalid("{post.name} is retired, and takes no new shifts.")
  }
}

// Returns the row to save under `id`, or says why the shift can't be handed in.
fn waiting_shift(db: State, tx: Tx, id: Str, person_id: Str, slot: Slot) -> Shift {
  if not control_room.has_ended(slot.day, slot.period, tx.now) {
    fail calls.invalid("The {slot.when()} hasn't ended yet. Hand it in once it has.")
  }

  shift = Shift { person_id, slot, status: :waiting }
  if obstacle_to(db, shift) is some(reason) { fail calls.invalid(reason) }
  if db.shifts.find(it => it.duty, shift.duty_key()) is some((other_id, _)) and other_id != id {
    fail calls.invalid("{db.person(person_id).name} has already handed in the {slot.when()}.")
  }

  shift
}

// Adds to a shift's history, once the shift has been saved.
pub fn record(edit db: State, edit tx: Tx, id: Str, action: Action, remark: Remark) {
  claim identical(db, State { ..old db, events: db.events })
  claim db.shifts.row(id) is some(shift)
    and state.has_one_more(db.events, (old db).events, id, shift.person_id, Event {
      at: tx.now,
      account_id: tx.user_id,
      action,
      slot: shift.slot,
      remark,
    })

  Shift { person_id, slot, .. } = db.shift(id)
  event = Event { at: tx.now, account_id: tx.user_id, action, slot, remark }
  db.events.insert((id, tx.new_id()), Private(person_id, event))
}
