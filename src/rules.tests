// These tests break each rule on purpose. The mutations never do, so nothing else would notice if a
// rule were weakened or removed.

import ../share/membership { member_of }

const coordinator = "cora"

fn sample_state() -> State {
  var sample = State {}
  sample.institutes.insert("bern", Institute { name: "University of Bern", short_name: "Bern" })
  sample.posts.insert("leader", Post { name: "Leader", rate: Rate { points: 10, night_bonus: 5 } })
  for id in ["ann", "bo"] {
    set_dates(edit sample, id, [member_of("bern", "2026-01-01")])
    sample.matches.insert(id, Match { person_id: id })
  }

  sample
}

fn set_dates(edit db: State, id: Str, memberships: Memberships) {
  db.people.put(id, Person { name: id, memberships })
  revision = Revision { at: Moment.epoch(), account_id: coordinator, memberships }
  db.revisions.put((id, "{db.revisions.count_under(id)}"), revision)
}

// Returns the name of the rule that this edit would break, or "" if it's allowed.
fn broken_by(user_id: Str, make_edit: fn(edit State)) -> Text {
  role = if user_id == coordinator { Role.coordinator } else { Role.researcher }
  before = sample_state()
  var after = copy before, tx = saved_state.fake_tx(user_id, Moment.epoch(), role.rank())
  make_edit(edit after)
  saved_state.run_rules(before, after, edit tx)
  if tx.broken_rule is some(rule) { "{rule.text()}" } else { "" }
}

test "only a coordinator names someone else's account" {
  expect broken_by(each("ann", coordinator), db => db.names.put("ann", "Ann")) == ""
  expect broken_by("bo", db => db.names.put("ann", "Ann"))
    == "only a coordinator names someone else's account"
}

test "only a coordinator changes the records" {
  rule = "only a coordinator changes the records"
  oslo = Institute { name: "University of Oslo", short_name: "Oslo" }
  expect broken_by(coordinator, db => db.institutes.put("oslo", oslo)) == ""
  expect broken_by("ann", db => db.institutes.put(each("bern", "oslo"), oslo)) == rule
  expect broken_by("ann", db => db.matches.remove("bo")) == rule
  expect broken_by("ann", db => set_dates(edit db, "bo", [])) == rule
  expect broken_by("ann", db => {
    _ = db.posts.update("leader", post => { post.rate.points = 99 })
  }) == rule
}

test "what's on record isn't removed" {
  rule = "what's on record isn't removed"
  expect broken_by(coordinator, db => db.institutes.remove("bern")) == rule
  expect broken_by(coordinator, db => db.posts.remove("leader")) == rule
  expect broken_by(coordinator, db => db.people.remove("bo")) == rule
  expect broken_by(coordinator, db => db.revisions.remove(("bo", "0"))) == rule
}

test "each change of membership dates is recorded" {
  expect broken_by(coordinator, db => set_dates(edit db, "bo", [])) == ""
  expect broken_by(coordinator, db => db.people.put("bo", Person { name: "bo", memberships: [] }))
    == "each change of membership dates is recorded"
}

test "a membership's institute exists" {
  expect broken_by(coordinator, db => set_dates(edit db, "bo", [member_of("oslo", "2026-01-01")]))
    == "a membership's institute exists"
}

test "an account is matched to someone on the roster" {
  expect broken_by(coordinator, db => db.matches.put("cy", Match { person_id: "nobody" }))
    == "an account is matched to someone on the roster"
}
