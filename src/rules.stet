// The rules about saved data. They run after every change, whichever mutation made it, and if one
// is broken nothing is saved. `stet prove` shows that no mutation breaks one that says
// `keeps_rule`.
part of state

pub State is saved_state.Stored {
  keeps_members = true
  keeps_jobs = true
  staff_role = Role.coordinator.rank()  // The lowest rank for an export that takes `Staff`.

  fn rules(before: State, after: State, edit tx: saved_state.Tx) {
    // A new table won't compile until it's listed here.
    State { names, institutes, posts } = after
    is_coordinator = tx.role >= Role.coordinator.rank()

    only_own_name = names.all_changes(before.names, (account_id, _, _) => account_id == tx.user_id)
    tx.guard_rule(
      "only a coordinator names someone else's account",
      only_own_name or is_coordinator,
    )

    records_untouched = institutes.all_changes(before.institutes, (_, _, _) => false)
      and posts.all_changes(before.posts, (_, _, _) => false)
    kept_records =
      tx.keeps_rule("only a coordinator changes the records", is_coordinator or records_untouched)
    proved require kept_records

    nothing_removed = institutes.all_changes(before.institutes, (_, _, row) => row is not none)
      and posts.all_changes(before.posts, (_, _, row) => row is not none)
    kept_rows = tx.keeps_rule("what's on record isn't removed", nothing_removed)
    proved require kept_rows
  }
}
