// Why each of several shifts is accepted as it was before any of them.
part of review

// Accepting other shifts first changes no rival of one whose slot is still free.
proof fn was_as_seen_from_the_start(
  start: State,
  before: State,
  after: State,
  terms: Terms,
  account_id: Str,
  now: Moment,
) {
  require before.has_only_accepted_since(start, account_id, now)
  require is_accepted_as_seen(before, after, terms) and is_unchanged(start, terms.version)
  require after.shifts.row(terms.version.id) is some(it) and is_free(before, it.slot)
  claim is_accepted_as_seen(start, after, terms)

  shift = after.shifts.row(terms.version.id) else return

  // A shift that has changed is now accepted, so it isn't one of those that claim this slot.
  prove every id: Text {
    if before.shifts.row(id)?.slot == shift.slot {
      identical(before.shifts.row(id), start.shifts.row(id))
    }
  }
}
