// The rules about saved data. They run after every change, whichever mutation made it, and if one
// is broken nothing is saved. `stet prove` shows that no mutation breaks one that says
// `keeps_rule`.
part of state

pub State is saved_state.Stored {
  keeps_members = true
  keeps_jobs = true
  staff_role = Role.coordinator.rank()  // The lowest rank for an export that takes `Staff`.

  fn rules(before: State, after: State, edit tx: saved_state.Tx) {
    // A new table won't compile until it's listed here.
    State { names, institutes, posts, people, revisions, matches, shifts, events } = after
    is_coordinator = tx.role >= Role.coordinator.rank()

    only_own_name = names.all_changes(before.names, (account_id, _, _) => account_id == tx.user_id)
    tx.guard_rule(
      "only a coordinator names someone else's account",
      only_own_name or is_coordinator,
    )

    records_untouched = institutes.all_changes(before.institutes, (_, _, _) => false)
      and posts.all_changes(before.posts, (_, _, _) => false)
      and people.all_changes(before.people, (_, _, _) => false)
      and revisions.all_changes(before.revisions, (_, _, _) => false)
      and matches.all_changes(before.matches, (_, _, _) => false)
    kept_records =
      tx.keeps_rule("only a coordinator changes the records", is_coordinator or records_untouched)
    proved require kept_records

    nothing_removed = institutes.all_changes(before.institutes, (_, _, row) => row is not none)
      and posts.all_changes(before.posts, (_, _, row) => row is not none)
      and people.all_changes(before.people, (_, _, row) => row is not none)
      and revisions.all_old_rows(before.revisions, _ => false)
      and shifts.all_changes(before.shifts, (_, _, row) => row is not none)
      and events.all_old_rows(before.events, _ => false)
    kept_rows = tx.keeps_rule("what's on record isn't removed", nothing_removed)
    proved require kept_rows

    dates_are_logged = people.all_changes(before.people, (id, old_person, new_person) => {
      old_person?.memberships == new_person?.memberships
        or revisions.count_under(id) > before.revisions.count_under(id)
    })

    tx.guard_rule("each change of membership dates is recorded", dates_are_logged)

    own_id = before.person_id_of(tx.user_id)
    only_own_shifts = shifts.all_changes(before.shifts, (_, old_shift, new_shift) => {
      owner = new_shift?.person_id
      (is_coordinator or owner == own_id) and (old_shift is none or old_shift?.person_id == owner)
    })

    kept_owners =
      tx.keeps_rule("a shift stays with its researcher, and no other changes it", only_own_shifts)
    proved require kept_owners

    have_ended = shifts.all_new_values(
      before.shifts,
      shift => (shift.slot.day, shift.slot.period),
      ((day, period)) => control_room.has_ended(day, period, tx.now),
    )
    kept_ended = tx.keeps_rule("a shift isn't handed in until it has ended", have_ended)
    proved require kept_ended

    steps_are_logged = shifts.all_changes(before.shifts, (id, _, _) => {
      events.count_under(id) > before.events.count_under(id)
    })

    tx.guard_rule("each change to a shift is in its history", steps_are_logged)
  }

  // These hold of all the rows, and a release tests them on those that it starts with.
  fn invariants(before: State, after: State, edit checks: saved_state.Checks) {
    institutes_exist = after.people.all_new_values(
      before.people,
      person => person.memberships,
      memberships => after.has_institutes(memberships),
    )
    checks.guard_rule("a membership's institute exists", institutes_exist)

    people_exist =
      after.matches.all_new_values(before.matches, it => it.person_id, id => after.people.has(id))
    checks.guard_rule("an account is matched to someone on the roster", people_exist)

    references_hold = after.shifts.all_new_values(
      before.shifts,
      shift => (shift.person_id, shift.slot.post_id),
      ((person_id, post_id)) => after.people.has(person_id) and after.posts.has(post_id),
    )
    checks.guard_rule("a shift's person and post exist", references_hold)

    one_post_each = after.shifts.all_changes(before.shifts, (_, _, row) => {
      shift = row else return true
      not shift.is_standing() or after.shifts.count_by(it => it.duty, shift.duty_key()) <= 1
    })

    kept_one_post_each = checks.keeps_rule("nobody has two claims on one shift", one_post_each)
    proved require kept_one_post_each
  }
}
