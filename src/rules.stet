// The rules about saved data. They run after every change, whichever mutation made it, and if one
// is broken nothing is saved. `stet prove` shows that no mutation breaks one that says
// `keeps_rule`.
part of state

pub State is saved_state.Stored {
  keeps_members = true
  keeps_jobs = true
  staff_role = Role.coordinator.rank()  // The lowest rank for an export that takes `Staff`.

  fn rules(before: State, after: State, edit tx: saved_state.Tx) {
    // A new table won't compile until it's listed here, as a reminder to give it rules.
    State {
      names,
      institutes: _,
      posts: _,
      people: _,
      revisions: _,
      matches: _,
      shifts: _,
      bookings: _,
      events: _,
      change_counts: _,
    } = after

    is_coordinator = tx.role >= Role.coordinator.rank()

    only_own_name = names.all_changes(before.names, (account_id, _, _) => account_id == tx.user_id)
    tx.guard_rule(
      "only a coordinator names someone else's account",
      only_own_name or is_coordinator,
    )

    records = tx.keeps_rule(
      "only a coordinator changes the records",
      is_coordinator or records_are_untouched(before, after),
    )
    proved require records

    rows = tx.keeps_rule("what's on record isn't removed", nothing_is_removed(before, after))
    proved require rows

    // This isn't an invariant, since older data may have names that it would refuse.
    tx.guard_rule(
      "a new name can be read, and isn't like another",
      new_names_are_clear(before, after),
    )

    owners = tx.keeps_rule(
      "a shift never passes to another person",
      shifts_keep_their_owners(before, after),
    )
    proved require owners

    own_shifts = tx.keeps_rule(
      "a researcher changes only their own shifts",
      is_coordinator or only_own_shifts_change(before, after, tx.user_id),
    )
    proved require own_shifts

    own_histories = tx.keeps_rule(
      "a researcher writes only in their own shifts' histories",
      is_coordinator or only_own_histories_change(before, after, tx.user_id),
    )
    proved require own_histories

    decisions = tx.keeps_rule(
      "only a coordinator accepts or returns a shift",
      is_coordinator or nothing_is_decided(before, after),
    )
    proved require decisions

    accepted = tx.keeps_rule(
      "an accepted shift can only be returned",
      accepted_shifts_are_only_returned(before, after),
    )
    proved require accepted

    points = tx.keeps_rule(
      "a shift is accepted for its post's rate on its date",
      points_follow_the_rates(before, after),
    )
    proved require points

    rates = tx.keeps_rule(
      "a post's rate stays as it is for a date that has an accepted shift",
      credited_dates_keep_their_rates(before, after),
    )
    proved require rates

    ended = tx.keeps_rule(
      "a shift isn't handed in until it has ended",
      shifts_have_ended(before, after, tx.now),
    )
    proved require ended

    retired_posts = tx.keeps_rule(
      "no shift is added or moved to a slot at a retired post",
      new_slots_avoid_retired_posts(before, after),
    )
    proved require retired_posts

    dates = tx.keeps_rule(
      "each change of membership dates is recorded",
      dates_are_recorded(before, after),
    )
    proved require dates

    revisions = tx.keeps_rule(
      "a record of dates says who saved what, and when",
      revisions_are_true(before, after, tx.user_id, tx.now),
    )
    proved require revisions

    steps =
      tx.keeps_rule("each change to a shift is in its history", steps_are_recorded(before, after))
    proved require steps

    events = tx.keeps_rule(
      "a step in a history says who did what, and when",
      events_are_true(before, after, tx.user_id, tx.now),
    )
    proved require events

    own_bookings = tx.keeps_rule(
      "a researcher changes only their own bookings",
      is_coordinator or only_own_bookings_change(before, after, tx.user_id),
    )
    proved require own_bookings

    stamps = tx.keeps_rule(
      "a booking is only made and cancelled, and says by whom, and when",
      bookings_are_true(before, after, Stamp { at: tx.now, account_id: tx.user_id }),
    )
    proved require stamps

    swaps = tx.keeps_rule(
      "only a coordinator swaps a booking, and its person gives up one that hasn't ended",
      swaps_are_allowed(before, after, tx.now, is_coordinator),
    )
    proved require swaps

    in_time = tx.keeps_rule(
      "a booking is made in time, at a post that isn't retired",
      new_bookings_are_allowed(before, after, tx.now, is_coordinator),
    )
    proved require in_time

    notice = tx.keeps_rule(
      "a researcher cancels a booking only with notice, or when it's due",
      is_coordinator or cancellations_are_allowed(before, after, tx.now),
    )
    proved require notice

    retiring = tx.keeps_rule(
      "a post isn't retired while it has a booking that's due or hasn't ended",
      retired_posts_had_no_open_booking(before, after, tx.now),
    )
    proved require retiring

    own_count = tx.keeps_rule(
      "a change uses up only its researcher's allowance for the day",
      only_own_count_changes(before, after, tx.user_id, tx.now, is_coordinator),
    )
    proved require own_count

    allowance = tx.keeps_rule(
      "a researcher's changes to shifts and bookings are counted, and stay within the day's limit",
      is_coordinator or changes_are_within_allowance(before, after, tx.user_id, tx.now),
    )
    proved require allowance

    // A proof doesn't know that new ids sort last, so this one is only guarded.
    tx.guard_rule(
      "an accepted shift's history ends with that",
      acceptances_come_last(before, after),
    )

    // Unique indexes enforce these on each save and at each start, so they need no guard.
    if not tx.skips_proof {
      proved require if before.has_no_clash() { after.has_no_clash() }
      proved require if before.has_no_double_booking() { after.has_no_double_booking() }
    }
  }

  // These hold of all the rows, and a release tests them on those that it starts with.
  fn invariants(before: State, after: State, edit checks: saved_state.Checks) {
    State { people, matches, shifts, bookings, posts, .. } = after
    checks.guard_rule(
      "a membership's institute exists",
      people.all_new_values(before.people, it => it.memberships, all => after.has_institutes(all)),
    )
    checks.guard_rule(
      "an account is matched to someone on the roster",
      matches.all_new_values(before.matches, it => it.person_id, id => people.has(id)),
    )
    checks.guard_rule(
      "a shift's person and post exist",
      shifts.all_new_values(before.shifts, it => it.person_id, id => people.has(id))
        and shifts.all_new_values(before.shifts, it => it.slot.post_id, id => posts.has(id)),
    )
    checks.guard_rule(
      "a booking's person and post exist",
      bookings.all_new_values(before.bookings, it => it.person_id, id => people.has(id))
        and bookings.all_new_values(before.bookings, it => it.slot.post_id, id => posts.has(id)),
    )

    // Every accepted shift has an institute. That takes two rules, since it could be broken by
    // accepting a shift or by changing someone's dates. A new person has only new shifts.
    members = checks.keeps_rule(
      "only a member's shift is accepted",
      accepted_shifts_are_by_members(before, after),
    )
    proved require members

    // Who may read a note depends on this.
    filing = checks.keeps_rule(
      "a shift's history is filed under whoever served it",
      events_are_filed_by_person(before, after),
    )
    proved require filing

    dates = checks.keeps_rule(
      "new dates leave no accepted shift without an institute",
      people.all_changes(
        before.people,
        (id, was, _) => was is none or after.stranded_shift(id) is none,
      ),
    )
    proved require dates

    // The same two rules keep each booking within its person's dates.
    booked = checks.keeps_rule("only a member is booked", bookings_are_for_members(before, after))
    proved require booked

    booked_dates = checks.keeps_rule(
      "new dates leave no booking without an institute",
      people.all_changes(
        before.people,
        (id, was, _) => was is none or after.stranded_booking(id) is none,
      ),
    )
    proved require booked_dates
  }
}

// ## The records
// The rules' tests are `inline` so that the prover can follow each row through a mutation's loop.

inline fn records_are_untouched(before: State, after: State) -> Bool {
  after.institutes.all_changes(before.institutes, (_, _, _) => false)
    and after.posts.all_changes(before.posts, (_, _, _) => false)
    and after.people.all_changes(before.people, (_, _, _) => false)
    and after.revisions.all_changes(before.revisions, (_, _, _) => false)
    and after.matches.all_changes(before.matches, (_, _, _) => false)
}

// The two kinds of history can't be edited either.
inline fn nothing_is_removed(before: State, after: State) -> Bool {
  after.institutes.all_changes(before.institutes, (_, _, row) => row is not none)
    and after.posts.all_changes(before.posts, (_, _, row) => row is not none)
    and after.people.all_changes(before.people, (_, _, row) => row is not none)
    and after.shifts.all_changes(before.shifts, (_, _, row) => row is not none)
    and after.revisions.all_old_rows(before.revisions, _ => false)
    and after.events.all_old_rows(before.events, _ => false)
}

pub fn new_names_are_clear(before: State, after: State) -> Bool {
  State { institutes, posts, people, .. } = after
  institutes.all_new_values(before.institutes, it => it.name, name => naming.is_readable(name))
    and new_unique_names_are_clear(before.institutes, institutes)
    and new_unique_names_are_clear(before.posts, posts)
    and new_unique_names_are_clear(before.people, people)
}

fn new_unique_names_are_clear<T: Named + Equal>(before: NamedRows<T>, after: NamedRows<T>) -> Bool {
  after.all_changes(before, (id, was, now) => {
    name = now?.unique_name() else return true
    was?.unique_name() == name
      or (naming.is_readable(name) and naming.namesake(after, id, name) is none)
  })
}

// ## Shifts

// No two people are credited for one post on one shift, and nobody has two claims on one shift.
// This doesn't use the indexes' keys, so it would notice a mistake in one.
pub spec fn State.has_no_clash(self) -> Bool {
  every id: Text, other_id: Text {
    if id != other_id and @shifts.row(id) is some(one) and @shifts.row(other_id) is some(other) {
      not are_both_credited(one, other) and not are_claimed_by_one_person(one, other)
    }
  }
}

spec fn are_both_credited(one: Shift, other: Shift) -> Bool {
  one.status is :accepted and other.status is :accepted and one.slot == other.slot
}

spec fn are_claimed_by_one_person(one: Shift, other: Shift) -> Bool {
  one.status is :waiting | :accepted
    and other.status is :waiting | :accepted
    and one.person_id == other.person_id
    and (one.slot.day, one.slot.period) == (other.slot.day, other.slot.period)
}

pub proof fn new_state_has_no_clash() { claim State {}.has_no_clash() }

inline fn shifts_keep_their_owners(before: State, after: State) -> Bool {
  after.shifts.all_changes(
    before.shifts,
    (_, was, now) => was is none or was?.person_id == now?.person_id,
  )
}

inline fn only_own_shifts_change(before: State, after: State, account_id: Str) -> Bool {
  own_id = before.person_id_of(account_id)
  after.shifts.all_changes(before.shifts, (_, _, now) => now?.person_id == own_id)
}

inline fn nothing_is_decided(before: State, after: State) -> Bool {
  after.shifts.all_changes(before.shifts, (_, _, now) => now?.status is some(:waiting | :withdrawn))
}

inline fn accepted_shifts_are_only_returned(before: State, after: State) -> Bool {
  after.shifts.all_changes(before.shifts, (_, was, now) => {
    was?.status != :accepted or (now?.status == :returned and now?.slot == was?.slot)
  })
}

inline fn points_follow_the_rates(before: State, after: State) -> Bool {
  after.shifts.all_changes(before.shifts, (_, _, now) => {
    shift = now else return true
    shift.status is not :accepted or after.is_at_its_rate(shift)
  })
}

inline fn State.is_at_its_rate(self, shift: Shift) -> Bool {
  @posts.get(shift.slot.post_id) is some(post)
    and rate_on(post.rates, shift.slot.day).for_period(shift.slot.period) == shift.points
}

pub proof fn a_night_is_worth_more(db: State, night: Shift, other: Shift) {
  require db.is_at_its_rate(night) and db.is_at_its_rate(other)
  require night.slot.post_id == other.slot.post_id and night.slot.day == other.slot.day
  require night.slot.period is :night and other.slot.period is not :night
  claim night.points > other.points
}

inline fn credited_dates_keep_their_rates(before: State, after: State) -> Bool {
  after.posts.all_changes(before.posts, (id, was, now) => {
    (some(old_post), some(post)) = (was, now) else return true
    old_post.rates == post.rates or before.shifts.all().values().all(it => {
      it.status is not :accepted
        or it.slot.post_id != id
        or rate_on(old_post.rates, it.slot.day) == rate_on(post.rates, it.slot.day)
    })
  })
}

inline fn shifts_have_ended(before: State, after: State, now: Moment) -> Bool {
  after.shifts.all_new_values(
    before.shifts,
    shift => (shift.slot.day, shift.slot.period),
    ((day, period)) => control_room.has_ended(day, period, now),
  )
}

inline fn new_slots_avoid_retired_posts(before: State, after: State) -> Bool {
  after.shifts.all_new_values(
    before.shifts,
    shift => shift.slot,
    slot => after.posts.get(slot.post_id)?.is_retired != true,
  )
}

inline fn accepted_shifts_are_by_members(before: State, after: State) -> Bool {
  after.shifts.all_changes(before.shifts, (_, _, now) => {
    shift = now else return true
    shift.status is not :accepted or after.was_member(shift.person_id, shift.slot.day)
  })
}
