// These tests break each rule on purpose. The mutations never do, so nothing else would notice if a
// rule were weakened or removed.

import ../share/membership { day, member_of }

const coordinator = "cora"

fn sample_state() -> State {
  var sample = State {}
  sample.institutes.insert("bern", Institute { name: "University of Bern", short_name: "Bern" })
  sample.posts.insert("leader", Post { name: "Leader", rate: Rate { points: 10, night_bonus: 5 } })
  for id in ["ann", "bo"] {
    set_dates(edit sample, id, [member_of("bern", "2026-01-01")])
    sample.matches.insert(id, Match { person_id: id })
  }

  put_shift(edit sample, "anns", shift_of("ann", "2027-02-01"))
  put_shift(edit sample, "credited", accepted(shift_of("bo", "2027-02-05")))
  sample
}

fn accepted(shift: Shift, points: Int = 15) -> Shift {
  Shift { ..shift, status: :accepted, points }
}

fn shift_of(person_id: Str, date: Str, post_id: Str = "leader") -> Shift {
  Shift { person_id, slot: Slot { day: day(date), period: :night, post_id }, status: :waiting }
}

// Saves a shift without any of the mutations' checks.
fn put_shift(edit db: State, id: Str, shift: Shift) {
  event = Event {
    at: Moment.epoch(),
    account_id: "",
    action: :handed_in,
    slot: shift.slot,
    remark: "",
  }

  db.events.put((id, "{db.events.count_under(id)}"), Private(shift.person_id, event))
  db.shifts.put(id, shift)
}

fn set_dates(edit db: State, id: Str, memberships: Memberships) {
  db.people.put(id, Person { name: id, memberships })
  revision = Revision { at: Moment.epoch(), account_id: coordinator, memberships }
  db.revisions.put((id, "{db.revisions.count_under(id)}"), revision)
}

// Returns the name of the rule that this edit would break, or "" if it's allowed.
fn broken_by(user_id: Str, make_edit: fn(edit State)) -> Text {
  role = if user_id == coordinator { Role.coordinator } else { Role.researcher }
  before = sample_state()
  var after = copy before
  var tx = saved_state.fake_tx(user_id, day("2027-03-01").start_of_day(), role.rank())
  make_edit(edit after)
  saved_state.run_rules(before, after, edit tx)
  if tx.broken_rule is some(rule) { "{rule.text()}" } else { "" }
}

test "only a coordinator names someone else's account" {
  expect broken_by(each("ann", coordinator), db => db.names.put("ann", "Ann")) == ""
  expect broken_by("bo", db => db.names.put("ann", "Ann"))
    == "only a coordinator names someone else's account"
}

test "only a coordinator changes the records" {
  rule = "only a coordinator changes the records"
  oslo = Institute { name: "University of Oslo", short_name: "Oslo" }
  expect broken_by(coordinator, db => db.institutes.put("oslo", oslo)) == ""
  expect broken_by("ann", db => db.institutes.put(each("bern", "oslo"), oslo)) == rule
  expect broken_by("ann", db => db.matches.remove("bo")) == rule
  expect broken_by("ann", db => set_dates(edit db, "bo", [])) == rule
  expect broken_by("ann", db => {
    _ = db.posts.update("leader", post => { post.rate.points = 99 })
  }) == rule
}

test "what's on record isn't removed" {
  rule = "what's on record isn't removed"
  expect broken_by(coordinator, db => db.institutes.remove("bern")) == rule
  expect broken_by(coordinator, db => db.posts.remove("leader")) == rule
  expect broken_by(coordinator, db => db.shifts.remove("anns")) == rule
  expect broken_by(coordinator, db => db.events.remove(("anns", "0"))) == rule
  expect broken_by(coordinator, db => db.people.remove("bo")) == rule
  expect broken_by(coordinator, db => db.revisions.remove(("bo", "0"))) == rule
}

test "each change of membership dates is recorded" {
  expect broken_by(coordinator, db => set_dates(edit db, "ann", [])) == ""
  expect broken_by(coordinator, db => db.people.put("bo", Person { name: "bo", memberships: [] }))
    == "each change of membership dates is recorded"
}

test "a membership's institute exists" {
  expect broken_by(coordinator, db => set_dates(edit db, "bo", [member_of("oslo", "2026-01-01")]))
    == "a membership's institute exists"
}

test "an account is matched to someone on the roster" {
  expect broken_by(coordinator, db => db.matches.put("cy", Match { person_id: "nobody" }))
    == "an account is matched to someone on the roster"
}

test "a researcher changes only their own shifts" {
  rule = "a researcher changes only their own shifts"
  anns = shift_of("ann", "2027-02-20")
  expect broken_by(each("ann", coordinator), db => put_shift(edit db, each("anns", "new"), anns))
    == ""
  expect broken_by(each("bo", "newcomer"), db => put_shift(edit db, each("anns", "new"), anns))
    == rule
}

test "a shift never passes to another person" {
  expect broken_by(
    each("bo", coordinator),
    db => put_shift(edit db, "anns", shift_of("bo", "2027-02-20")),
  ) == "a shift never passes to another person"
}

test "a shift isn't handed in until it has ended" {
  expect broken_by(
    "ann",
    db => put_shift(edit db, each("anns", "new"), shift_of("ann", "2027-02-28")),
  ) == "a shift isn't handed in until it has ended"
}

test "each change to a shift is in its history" {
  expect broken_by("ann", db => db.shifts.put("anns", shift_of("ann", "2027-02-20")))
    == "each change to a shift is in its history"
}

test "a shift's person and post exist" {
  orphan = each(shift_of("nobody", "2027-02-20"), shift_of("ann", "2027-02-20", "nothing"))
  expect broken_by(coordinator, db => put_shift(edit db, "new", orphan))
    == "a shift's person and post exist"
}

test "nobody has two claims on one shift" {
  (db, again) = (sample_state(), shift_of("ann", "2027-02-01", "operator"))
  expect db.shifts.has_conflict("new", again)
  expect db.shifts.has_conflict("new", shift_of("bo", "2027-02-05", "operator"))
  expect not db.shifts.has_conflict("new", Shift { ..again, status: :returned })
}

test "only a coordinator accepts or returns a shift" {
  waiting = shift_of("ann", "2027-02-01")
  decided = each(accepted(waiting), Shift { ..waiting, status: :returned })
  expect broken_by(coordinator, db => put_shift(edit db, "anns", decided)) == ""
  expect broken_by("ann", db => put_shift(edit db, "anns", decided))
    == "only a coordinator accepts or returns a shift"
}

test "an accepted shift can only be returned" {
  (same, moved) = (shift_of("bo", "2027-02-05"), shift_of("bo", "2027-02-06"))
  expect broken_by(coordinator, db => put_shift(edit db, "credited", Shift {
    ..same,
    status: :returned,
  })) == ""

  changed = each(same, Shift { ..same, status: :withdrawn }, accepted(moved), Shift {
    ..moved,
    status: :returned,
  })

  expect broken_by(coordinator, db => put_shift(edit db, "credited", changed))
    == "an accepted shift can only be returned"
}

test "a shift is accepted for what its post is worth" {
  expect broken_by(
    coordinator,
    db => put_shift(edit db, "anns", accepted(shift_of("ann", "2027-02-01"), each(10, 16))),
  ) == "a shift is accepted for what its post is worth"
}

test "two people aren't credited for one post on one shift" {
  (db, rival) = (sample_state(), shift_of("ann", "2027-02-05"))
  expect not db.shifts.has_conflict("new", rival)
  expect db.shifts.has_conflict("new", accepted(rival))
}

test "every accepted shift has an institute" {
  expect broken_by(
    coordinator,
    db => put_shift(edit db, "new", accepted(shift_of("ann", "2025-12-31"))),
  ) == "only a member's shift is accepted"
  expect broken_by(coordinator, db => set_dates(edit db, "bo", [member_of("bern", "2027-02-06")]))
    == "new dates leave no accepted shift without an institute"
}
