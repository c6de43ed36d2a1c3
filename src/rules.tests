// These tests break each rule on purpose. The mutations never do, so nothing else would notice if a
// rule were weakened or removed.

import ../share/membership { day, member_of }
import ../share/shift { Period, replace_from }

const coordinator = "cora"
const usual_rate = Rate { points: 10, night_bonus: 5 }

fn sample_state() -> State {
  var sample = State {}
  sample.institutes.insert("bern", Institute { name: "University of Bern", short_name: "Bern" })
  sample.posts.insert("leader", Post { name: "Leader", rates: always(usual_rate) })
  for id in ["ann", "bo"] {
    set_dates(edit sample, id, [member_of("bern", "2026-01-01")])
    sample.matches.insert(id, Match { person_id: id })
  }

  put_shift(edit sample, "anns", shift_of("ann", "2027-02-01"))
  put_shift(edit sample, "credited", accepted(shift_of("bo", "2027-02-05")))
  put_booking(edit sample, "claimed", booking_of("ann", "2027-02-01"))
  put_booking(edit sample, "due", booking_of("ann", "2027-02-02"))
  put_booking(edit sample, "soon", booking_of("ann", "2027-03-07"))
  put_booking(edit sample, "coming", booking_of("ann", "2027-03-08"))
  put_booking(edit sample, "cancelled", cancelled(booking_of("ann", "2027-03-10"), "ann"))
  sample
}

fn accepted(shift: Shift, points: Int = 15) -> Shift {
  Shift { ..shift, status: :accepted, points }
}

fn shift_of(person_id: Str, date: Str, post_id: Str = "leader") -> Shift {
  Shift { person_id, slot: Slot { day: day(date), period: :night, post_id }, status: :waiting }
}

// Saves a shift and a true history, without any of the mutations' checks.
fn put_shift(edit db: State, id: Str, shift: Shift, author: Str = coordinator) {
  action: Action = match shift.status {
    :waiting => if db.shifts.has(id) { :corrected } else { :handed_in }
    :accepted => :accepted
    :returned => :returned
    :withdrawn => :withdrawn
  }

  put_event(edit db, id, shift.person_id, event_of(author, action, shift))
  db.shifts.put(id, shift)
}

fn event_of(account_id: Str, action: Action, shift: Shift) -> Event {
  Event { at: now(), account_id, action, slot: shift.slot, remark: "" }
}

fn put_event(edit db: State, id: Str, owner: Str, event: Event) {
  db.events.put((id, "{db.events.count_under(id)}"), Private(owner, event))
  if event.account_id != coordinator { count_changes(edit db, event.account_id, 1) }
}

fn count_changes(edit db: State, account_id: Str, count: Int, date: Str = "2027-03-01") {
  db.change_counts.put((account_id, day(date)), db.changes_by(account_id, day(date)) + count)
}

fn set_dates(edit db: State, id: Str, memberships: Memberships) {
  db.people.put(id, Person { name: id, memberships })
  put_revision(edit db, id, Revision { at: now(), account_id: coordinator, memberships })
}

fn put_revision(edit db: State, id: Str, revision: Revision) {
  db.revisions.put((id, "{db.revisions.count_under(id)}"), revision)
}

fn now() -> Moment { day("2027-03-01").start_of_day() }

// Returns the name of the rule that this edit would break, or "" if it's allowed.
fn broken_by(user_id: Str, make_edit: fn(edit State)) -> Text {
  role = if user_id == coordinator { Role.coordinator } else { Role.researcher }
  before = sample_state()
  var after = copy before
  var tx = saved_state.fake_tx(user_id, now(), role.rank())
  make_edit(edit after)
  saved_state.run_rules(before, after, edit tx)
  if tx.broken_rule is some(rule) { "{rule.text()}" } else { "" }
}

test "only a coordinator names someone else's account" {
  expect broken_by(each("ann", coordinator), db => db.names.put("ann", "Ann")) == ""
  expect broken_by("bo", db => db.names.put("ann", "Ann"))
    == "only a coordinator names someone else's account"
}

test "only a coordinator changes the records" {
  rule = "only a coordinator changes the records"
  oslo = Institute { name: "University of Oslo", short_name: "Oslo" }
  expect broken_by(coordinator, db => db.institutes.put("oslo", oslo)) == ""
  expect broken_by("ann", db => db.institutes.put(each("bern", "oslo"), oslo)) == rule
  expect broken_by("ann", db => db.matches.remove("bo")) == rule
  expect broken_by("ann", db => set_dates(edit db, "bo", [])) == rule
  expect broken_by("ann", db => {
    _ = db.posts.update("leader", post => { post.is_retired = true })
  }) == rule
}

test "what's on record isn't removed" {
  rule = "what's on record isn't removed"
  expect broken_by(coordinator, db => db.institutes.remove("bern")) == rule
  expect broken_by(coordinator, db => db.posts.remove("leader")) == rule
  expect broken_by(coordinator, db => db.shifts.remove("anns")) == rule
  expect broken_by(coordinator, db => db.events.remove(("anns", "0"))) == rule
  expect broken_by(coordinator, db => db.people.remove("bo")) == rule
  expect broken_by(coordinator, db => db.revisions.remove(("bo", "0"))) == rule
}

test "each change of membership dates is recorded" {
  expect broken_by(coordinator, db => set_dates(edit db, "ann", [member_of("bern", "2027-01-01")]))
    == ""
  expect broken_by(coordinator, db => db.people.put("bo", Person { name: "bo", memberships: [] }))
    == "each change of membership dates is recorded"
}

test "a record of dates says who saved what, and when" {
  truth = Revision { at: now(), account_id: coordinator, memberships: [] }
  untrue = each(
    Revision { ..truth, at: now() - 1ms },
    Revision { ..truth, account_id: "ann" },
    Revision { ..truth, memberships: [member_of("bern", "2026-01-01")] },
  )
  expect broken_by(coordinator, db => {
    db.people.put("ann", Person { name: "ann", memberships: [] })
    put_revision(edit db, "ann", untrue)
  }) == "a record of dates says who saved what, and when"

  expect broken_by(coordinator, db => put_revision(edit db, "nobody", truth))
    == "a record of dates says who saved what, and when"
}

test "a membership's institute exists" {
  expect broken_by(coordinator, db => set_dates(edit db, "bo", [member_of("oslo", "2026-01-01")]))
    == "a membership's institute exists"
}

test "an account is matched to someone on the roster" {
  expect broken_by(coordinator, db => db.matches.put("cy", Match { person_id: "nobody" }))
    == "an account is matched to someone on the roster"
}

test "a researcher changes only their own shifts" {
  rule = "a researcher changes only their own shifts"
  anns = shift_of("ann", "2027-02-20")
  author = each("ann", coordinator)
  expect broken_by(author, db => put_shift(edit db, each("anns", "new"), anns, author)) == ""
  expect broken_by(each("bo", "newcomer"), db => put_shift(edit db, each("anns", "new"), anns))
    == rule
}

// A correction of just the note leaves the shift's own row as it was.
test "a researcher writes only in their own shifts' histories" {
  author = each("ann", coordinator, "bo", "newcomer")
  note = Event {
    ..event_of(author, :corrected, shift_of("ann", "2027-02-01")),
    remark: "I was late",
  }

  expect broken_by(author, db => put_event(edit db, "anns", "ann", note))
    == if author is "ann" | "cora" {
      ""
    } else {
      "a researcher writes only in their own shifts' histories"
    }
}

test "a shift never passes to another person" {
  expect broken_by(
    each("bo", coordinator),
    db => put_shift(edit db, "anns", shift_of("bo", "2027-02-20")),
  ) == "a shift never passes to another person"
}

test "a shift isn't handed in until it has ended" {
  expect broken_by(
    "ann",
    db => put_shift(edit db, each("anns", "new"), shift_of("ann", "2027-02-28")),
  ) == "a shift isn't handed in until it has ended"
}

test "no shift is added or moved to a slot at a retired post" {
  anns = shift_of("ann", "2027-02-01")
  (id, shift, is_allowed) = each(
    ("new", shift_of("ann", "2027-02-20"), false),
    ("anns", shift_of("ann", "2027-02-20"), false),
    ("anns", Shift { ..anns, slot: Slot { ..anns.slot, period: :day } }, false),
    ("anns", anns, true),
    ("anns", accepted(anns), true),
  )
  expect broken_by(coordinator, db => {
    retire_leader(edit db, cancelling: ["due", "soon", "coming"])
    put_shift(edit db, id, shift)
  }) == if is_allowed { "" } else { "no shift is added or moved to a slot at a retired post" }
}

test "each change to a shift is in its history" {
  expect broken_by("ann", db => db.shifts.put("anns", shift_of("ann", "2027-02-20")))
    == "each change to a shift is in its history"
}

// Returns the rule that a coordinator would break by saving this shift with these events.
fn broken_by_history(id: Str, shift: Shift, events: [Event], owner: Str? = none) -> Text {
  broken_by(coordinator, db => {
    db.shifts.put(id, shift)
    for event in events { put_event(edit db, id, owner else shift.person_id, event) }
  })
}

const true_steps = "a step in a history says who did what, and when"

test "a step in a history has the right time, author and slot" {
  moved = shift_of("ann", "2027-02-20")
  truth = event_of(coordinator, :corrected, moved)
  untrue = each(
    Event { ..truth, at: now() - 1ms },
    Event { ..truth, account_id: "ann" },
    Event { ..truth, slot: shift_of("ann", "2027-02-01").slot },
    Event { ..truth, slot: Slot { ..moved.slot, period: :day } },
    Event { ..truth, slot: Slot { ..moved.slot, post_id: "operator" } },
  )
  expect broken_by_history("anns", moved, [truth]) == ""
  expect broken_by_history("anns", moved, [untrue]) == true_steps
  expect broken_by_history("anns", moved, [untrue, truth]) == true_steps
  expect broken_by(coordinator, db => put_event(edit db, "nothing", "ann", truth)) == true_steps
}

test "a step in a history names what was done" {
  (anns, bos) = (shift_of("ann", "2027-02-01"), shift_of("bo", "2027-02-05"))
  (id, shift, done) = each(
    ("new", shift_of("ann", "2027-02-20"), Action.handed_in),
    ("anns", shift_of("ann", "2027-02-20"), Action.corrected),
    ("anns", accepted(anns), Action.accepted),
    ("anns", Shift { ..anns, status: :returned }, Action.returned),
    ("anns", Shift { ..anns, status: :withdrawn }, Action.withdrawn),
    ("credited", Shift { ..bos, status: :returned }, Action.returned),
  )
  for action in Action.all {
    expect broken_by_history(id, shift, [event_of(coordinator, action, shift)])
      == if action == done { "" } else { true_steps }
  }
}

test "only a correction moves a shift" {
  moved = shift_of("ann", "2027-02-20")
  shift = each(
    accepted(moved),
    Shift { ..moved, status: :returned },
    Shift { ..moved, status: :withdrawn },
  )
  expect broken_by(coordinator, db => put_shift(edit db, "anns", shift)) == true_steps
}

test "an accepted shift's history ends with that" {
  shift = accepted(shift_of("ann", "2027-02-20"))
  (first, last) =
    (event_of(coordinator, :handed_in, shift), event_of(coordinator, :accepted, shift))
  expect broken_by_history("new", shift, [first, last]) == ""
  expect broken_by_history("new", shift, [first]) == "an accepted shift's history ends with that"
  expect broken_by_history("new", shift, [last, first])
    == "an accepted shift's history ends with that"
}

test "a shift's history is filed under whoever served it" {
  moved = shift_of("ann", "2027-02-20")
  events = [event_of(coordinator, :corrected, moved)]
  expect broken_by_history("anns", moved, events, owner: each("bo", coordinator, ""))
    == "a shift's history is filed under whoever served it"
}

test "a change uses up only its researcher's allowance for the day" {
  (author, account_id, date) = each(
    ("ann", "bo", "2027-03-01"),
    ("ann", "ann", "2027-03-02"),
    (coordinator, "ann", "2027-03-01"),
    (coordinator, coordinator, "2027-03-01"),
  )
  expect broken_by(author, db => count_changes(edit db, account_id, 1, date: date))
    == "a change uses up only its researcher's allowance for the day"
}

test "a researcher's changes to shifts and bookings are counted, and stay within the day's limit" {
  (author, steps, miscount, is_allowed) = each(
    ("ann", 500, 0, true),
    ("ann", 501, 0, false),
    ("ann", 2, -1, false),
    ("ann", 0, 1, false),
    (coordinator, 501, 0, true),
  )
  expect broken_by(author, db => {
    for _ in 0..steps {
      put_shift(edit db, "anns", shift_of("ann", "2027-02-20"), author)
    }

    if miscount != 0 { count_changes(edit db, author, miscount) }
  })
    == if is_allowed {
      ""
    } else {
      "a researcher's changes to shifts and bookings are counted, and stay within the day's limit"
    }
}

test "a shift's person and post exist" {
  orphan = each(shift_of("nobody", "2027-02-20"), shift_of("ann", "2027-02-20", "nothing"))
  expect broken_by(coordinator, db => put_shift(edit db, "new", orphan))
    == "a shift's person and post exist"
}

test "nobody has two claims on one shift" {
  (db, again) = (sample_state(), shift_of("ann", "2027-02-01", "operator"))
  expect db.shifts.has_conflict("new", again)
  expect db.shifts.has_conflict("new", shift_of("bo", "2027-02-05", "operator"))
  expect not db.shifts.has_conflict("new", Shift { ..again, status: :returned })
}

test "only a coordinator accepts or returns a shift" {
  waiting = shift_of("ann", "2027-02-01")
  decided = each(accepted(waiting), Shift { ..waiting, status: :returned })
  expect broken_by(coordinator, db => put_shift(edit db, "anns", decided)) == ""
  expect broken_by("ann", db => put_shift(edit db, "anns", decided))
    == "only a coordinator accepts or returns a shift"
}

test "an accepted shift can only be returned" {
  (same, moved) = (shift_of("bo", "2027-02-05"), shift_of("bo", "2027-02-06"))
  expect broken_by(coordinator, db => put_shift(edit db, "credited", Shift {
    ..same,
    status: :returned,
  })) == ""

  changed = each(same, Shift { ..same, status: :withdrawn }, accepted(moved), Shift {
    ..moved,
    status: :returned,
  })

  expect broken_by(coordinator, db => put_shift(edit db, "credited", changed))
    == "an accepted shift can only be returned"
}

test "a shift is accepted for its post's rate on its date" {
  expect broken_by(
    coordinator,
    db => put_shift(edit db, "anns", accepted(shift_of("ann", "2027-02-01"), each(10, 16))),
  ) == "a shift is accepted for its post's rate on its date"
}

fn double_rate(edit db: State, from: Str) {
  rates = replace_from(db.post("leader").rates, day(from), Rate { points: 20, night_bonus: 10 })
  db.posts.put("leader", Post { name: "Leader", rates })
}

test "a shift isn't accepted for another date's rate" {
  (date, points, is_right) = each(
    ("2027-02-09", 15, true),
    ("2027-02-09", 30, false),
    ("2027-02-10", 15, false),
    ("2027-02-10", 30, true),
  )
  expect broken_by(coordinator, db => {
    double_rate(edit db, "2027-02-10")
    put_shift(edit db, "new", accepted(shift_of("ann", date), points))
  }) == if is_right { "" } else { "a shift is accepted for its post's rate on its date" }
}

test "a post's rate stays as it is for a date that has an accepted shift" {
  expect broken_by(coordinator, db => double_rate(edit db, "2027-02-06")) == ""
  expect broken_by(coordinator, db => double_rate(edit db, each("1980-01-01", "2027-02-05")))
    == "a post's rate stays as it is for a date that has an accepted shift"
}

test "a post that was saved with one rate has had it since 1980" {
  post = Post.upgrade(PostV1 { name: "Leader", rate: usual_rate, is_retired: true })
  expect post.name == "Leader" and post.is_retired
  expect post.rates.map(it => (it.first_day, it.rate)) == [(day("1980-01-01"), usual_rate)]
}

test "two people aren't credited for one post on one shift" {
  (db, rival) = (sample_state(), shift_of("ann", "2027-02-05"))
  expect not db.shifts.has_conflict("new", rival)
  expect db.shifts.has_conflict("new", accepted(rival))
}

test "every accepted shift has an institute" {
  expect broken_by(
    coordinator,
    db => put_shift(edit db, "new", accepted(shift_of("ann", "2025-12-31"))),
  ) == "only a member's shift is accepted"
  expect broken_by(coordinator, db => set_dates(edit db, "bo", [member_of("bern", "2027-02-06")]))
    == "new dates leave no accepted shift without an institute"
}

test "a new name can be read, and isn't like another" {
  rule = "a new name can be read, and isn't like another"
  post = sample_state().post("leader")
  for name in ["\u{2800}", "Leader\u{fffc}"] {
    expect broken_by(coordinator, db => db.posts.put("new", Post { ..post, name })) == rule
  }

  for name in ["\u{2800}", "ann\u{fffc}"] {
    expect broken_by(coordinator, db => db.people.put("bo", Person { ..db.person("bo"), name }))
      == rule
  }

  for (name, short_name) in [("\u{2800}", "Oslo"), ("Oslo", "\u{2800}"), ("Oslo", "Bern\u{fffc}")] {
    expect broken_by(coordinator, db => db.institutes.put("new", Institute { name, short_name }))
      == rule
  }
}

// ## Bookings

fn stamp_of(account_id: Str) -> Stamp { Stamp { at: now(), account_id } }

fn booking_of(person_id: Str, date: Str, author: Str = coordinator) -> Booking {
  Booking { person_id, slot: shift_of(person_id, date).slot, made: stamp_of(author) }
}

fn cancelled(booking: Booking, author: Str = coordinator) -> Booking {
  Booking { ..booking, cancelled: stamp_of(author) }
}

fn put_booking(edit db: State, id: Str, booking: Booking, author: Str = coordinator) {
  db.bookings.put(id, booking)
  if author != coordinator { count_changes(edit db, author, 1) }
}

fn broken_by_booking(id: Str, booking: Booking, author: Str = coordinator) -> Text {
  broken_by(author, db => put_booking(edit db, id, booking, author))
}

test "a researcher changes only their own bookings" {
  author = each("ann", coordinator, "bo", "newcomer")
  (id, booking) = each(
    ("new", booking_of("ann", "2027-03-20", author)),
    ("coming", cancelled(booking_of("ann", "2027-03-08"), author)),
  )
  expect broken_by_booking(id, booking, author)
    == if author is "ann" | "cora" { "" } else { "a researcher changes only their own bookings" }
}

test "a booking is only made and cancelled, and says by whom, and when" {
  rule = "a booking is only made and cancelled, and says by whom, and when"
  (fresh, saved) = (booking_of("ann", "2027-03-20"), booking_of("ann", "2027-03-08"))
  earlier = Stamp { ..stamp_of(coordinator), at: now() - 1ms }
  (id, untrue) = each(
    ("new", Booking { ..fresh, made: earlier }),
    ("new", Booking { ..fresh, made: stamp_of("ann") }),
    ("new", cancelled(fresh, "ann")),
    ("coming", fresh),
    ("coming", cancelled(fresh)),
    ("coming", Booking { ..saved, person_id: "bo" }),
    ("coming", Booking { ..saved, cancelled: earlier }),
    ("coming", Booking { ..saved, in_place_of: "cancelled" }),
    ("coming", cancelled(saved, "ann")),
    ("cancelled", booking_of("ann", "2027-03-10")),
    ("cancelled", cancelled(booking_of("ann", "2027-03-10"))),
  )
  expect broken_by_booking(id, untrue) == rule
  expect broken_by(coordinator, db => db.bookings.remove(each("coming", "cancelled"))) == rule
}

test "only a coordinator swaps a booking, and its person gives up one that hasn't ended" {
  (author, person_id, old_id, is_given_up, is_allowed) = each(
    (coordinator, "ann", "coming", true, true),
    ("ann", "ann", "coming", true, false),
    (coordinator, "bo", "coming", true, false),
    (coordinator, "ann", "coming", false, false),
    (coordinator, "ann", "due", true, false),
    (coordinator, "ann", "cancelled", false, false),
    (coordinator, "ann", "nothing", false, false),
  )
  expect broken_by(author, db => {
    if is_given_up and db.bookings.get(old_id) is some(old_booking) {
      put_booking(edit db, old_id, cancelled(old_booking, author), author)
    }

    taken = Booking { ..booking_of(person_id, "2027-03-20", author), in_place_of: old_id }
    put_booking(edit db, "new", taken, author)
  })
    == if is_allowed {
      ""
    } else {
      "only a coordinator swaps a booking, and its person gives up one that hasn't ended"
    }
}

// It's 01:00 in Geneva, so the night of 28 February is under way.
test "a booking is made in time, at a post that isn't retired" {
  rule = "a booking is made in time, at a post that isn't retired"
  (author, date, is_allowed) = each(
    ("ann", "2027-02-28", false),
    ("ann", "2027-03-01", true),
    ("ann", "2028-12-31", true),
    ("ann", "2029-01-01", false),
    (coordinator, "2027-02-27", false),
    (coordinator, "2027-02-28", true),
    (coordinator, "2029-01-01", true),
  )
  expect broken_by_booking("new", booking_of("ann", date, author), author)
    == if is_allowed { "" } else { rule }
  expect broken_by(coordinator, db => {
    db.posts.put("old", Post { name: "Old", rates: always(usual_rate), is_retired: true })
    slot = shift_of("ann", "2027-03-20", "old").slot
    put_booking(edit db, "new", Booking { ..booking_of("ann", "2027-03-20"), slot })
  }) == rule
}

test "a researcher cancels a booking only with notice, or when it's due" {
  (author, id, date, is_allowed) = each(
    ("ann", "coming", "2027-03-08", true),
    ("ann", "soon", "2027-03-07", false),
    ("ann", "due", "2027-02-02", true),
    ("ann", "claimed", "2027-02-01", false),
    (coordinator, "soon", "2027-03-07", true),
    (coordinator, "claimed", "2027-02-01", true),
  )
  expect broken_by_booking(id, cancelled(booking_of("ann", date), author), author)
    == if is_allowed {
      ""
    } else {
      "a researcher cancels a booking only with notice, or when it's due"
    }
}

fn retire_leader(edit db: State, cancelling: [Str]) {
  for id in cancelling {
    _ = db.bookings.update(id, it => { it.cancelled = stamp_of(coordinator) })
  }

  _ = db.posts.update("leader", post => { post.is_retired = true })
}

test "a post isn't retired while it has a booking that's due or hasn't ended" {
  expect broken_by(coordinator, db => retire_leader(edit db, ["due", "soon", "coming"])) == ""
  expect broken_by(coordinator, db => retire_leader(edit db, ["soon", each("due", "coming")]))
    == "a post isn't retired while it has a booking that's due or hasn't ended"
}

test "making or cancelling a booking is one of the day's changes" {
  (id, booking) = each(
    ("new", booking_of("ann", "2027-03-20", "ann")),
    ("coming", cancelled(booking_of("ann", "2027-03-08"), "ann")),
  )
  expect broken_by("ann", db => db.bookings.put(id, booking))
    == "a researcher's changes to shifts and bookings are counted, and stay within the day's limit"
}

test "a booking's person and post exist" {
  anns = booking_of("ann", "2027-03-20")
  orphan = each(
    Booking { ..anns, person_id: "nobody" },
    Booking { ..anns, slot: Slot { ..anns.slot, post_id: "nothing" } },
  )
  expect broken_by_booking("new", orphan) == "a booking's person and post exist"
}

test "whoever is booked is a member on that date" {
  expect broken_by(coordinator, db => {
    set_dates(edit db, "bo", [member_of("bern", "2026-01-01", "2027-03-19")])
    put_booking(edit db, "new", booking_of("bo", "2027-03-20"))
  }) == "only a member is booked"

  (last_day, rule) =
    each(("2027-03-08", ""), ("2027-03-07", "new dates leave no booking without an institute"))
  expect broken_by(coordinator, db => {
    set_dates(edit db, "ann", [member_of("bern", "2026-01-01", last_day)])
  }) == rule
}

// Ann is booked as leader for the night of 8 March.
test "the store takes no second booking for a seat, or for a person's shift or one next to it" {
  (person_id, date, period, post_id, is_clash) = each(
    ("bo", "2027-03-08", Period.night, "leader", true),
    ("bo", "2027-03-08", Period.night, "operator", false),
    ("ann", "2027-03-07", Period.day, "leader", false),
    ("ann", "2027-03-08", Period.evening, "operator", true),
    ("ann", "2027-03-08", Period.night, "operator", true),
    ("ann", "2027-03-09", Period.day, "operator", true),
    ("ann", "2027-03-09", Period.evening, "leader", false),
    ("ann", "2027-03-10", Period.night, "leader", false),
  )
  booking = Booking {
    ..booking_of(person_id, date),
    slot: Slot { day: day(date), period, post_id },
  }

  expect sample_state().bookings.has_conflict("new", booking) == is_clash
}
