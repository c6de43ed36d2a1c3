// The rules about saved data. They run after every change, whichever mutation made it, and if one
// is broken nothing is saved. `stet prove` shows that no mutation breaks one that says
// `keeps_rule`.
part of state

pub State is saved_state.Stored {
  keeps_members = true
  keeps_jobs = true
  staff_role = Role.coordinator.rank()  // The lowest rank for an export that takes `Staff`.

  fn rules(before: State, after: State, edit tx: saved_state.Tx) {
    // A new table won't compile until it's listed here.
    State { names, institutes, posts, people, revisions, matches } = after
    is_coordinator = tx.role >= Role.coordinator.rank()

    only_own_name = names.all_changes(before.names, (account_id, _, _) => account_id == tx.user_id)
    tx.guard_rule(
      "only a coordinator names someone else's account",
      only_own_name or is_coordinator,
    )

    records_untouched = institutes.all_changes(before.institutes, (_, _, _) => false)
      and posts.all_changes(before.posts, (_, _, _) => false)
      and people.all_changes(before.people, (_, _, _) => false)
      and revisions.all_changes(before.revisions, (_, _, _) => false)
      and matches.all_changes(before.matches, (_, _, _) => false)
    kept_records =
      tx.keeps_rule("only a coordinator changes the records", is_coordinator or records_untouched)
    proved require kept_records

    nothing_removed = institutes.all_changes(before.institutes, (_, _, row) => row is not none)
      and posts.all_changes(before.posts, (_, _, row) => row is not none)
      and people.all_changes(before.people, (_, _, row) => row is not none)
      and revisions.all_old_rows(before.revisions, _ => false)
    kept_rows = tx.keeps_rule("what's on record isn't removed", nothing_removed)
    proved require kept_rows

    dates_are_logged = people.all_changes(before.people, (id, old_person, new_person) => {
      old_person?.memberships == new_person?.memberships
        or revisions.count_under(id) > before.revisions.count_under(id)
    })

    tx.guard_rule("each change of membership dates is recorded", dates_are_logged)
  }

  // These hold of all the rows, and a release tests them on those that it starts with.
  fn invariants(before: State, after: State, edit checks: saved_state.Checks) {
    institutes_exist = after.people.all_new_values(
      before.people,
      person => person.memberships,
      memberships => after.has_institutes(memberships),
    )
    checks.guard_rule("a membership's institute exists", institutes_exist)

    people_exist =
      after.matches.all_new_values(before.matches, it => it.person_id, id => after.people.has(id))
    checks.guard_rule("an account is matched to someone on the roster", people_exist)
  }
}
