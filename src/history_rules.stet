// The tests behind the rules about history: each change is recorded, each record is true, and a
// researcher can only add so many.
part of state

// ## Membership dates

inline fn dates_are_recorded(before: State, after: State) -> Bool {
  after.people.all_changes(before.people, (id, was, now) => {
    was?.memberships == now?.memberships
      or after.revisions.count_under(id) > before.revisions.count_under(id)
  })
}

inline fn revisions_are_true(before: State, after: State, account_id: Str, now: Moment) -> Bool {
  after.revisions.all_changes(before.revisions, ((person_id, _), _, row) => {
    revision = row else return true
    after.is_true_revision(person_id, revision, account_id, now)
  })
}

inline fn State.is_true_revision(
  self,
  person_id: Str,
  revision: Revision,
  account_id: Str,
  now: Moment,
) -> Bool {
  revision.at == now
    and revision.account_id == account_id
    and @people.get(person_id)?.memberships == revision.memberships
}

// ## Shifts

inline fn steps_are_recorded(before: State, after: State) -> Bool {
  after.shifts.all_changes(
    before.shifts,
    (id, _, _) => after.events.count_under(id) > before.events.count_under(id),
  )
}

inline fn only_own_histories_change(before: State, after: State, account_id: Str) -> Bool {
  own_id = before.person_id_of(account_id)
  after.events.all_changes(before.events, (_, _, row) => row?.owner == own_id)
}

inline fn events_are_true(before: State, after: State, account_id: Str, now: Moment) -> Bool {
  after.events.all_changes(before.events, ((id, _), _, row) => {
    stored = row else return true
    is_true_event(stored, before.shifts.get(id), after.shifts.get(id), account_id, now)
  })
}

inline fn is_true_event(
  stored: Private<Event>,
  was: Shift?,
  saved: Shift?,
  account_id: Str,
  now: Moment,
) -> Bool {
  event = stored.read(private_rows.read_as(stored.owner)) else return false
  shift = saved else return false
  event.at == now
    and event.account_id == account_id
    and event.slot == shift.slot
    and explains(event.action, was?.status, shift.status)
    and (was is none or was?.slot == shift.slot or event.action is :corrected)
}

// Whether this action can be part of a change from one status to another. One change may both hand
// a shift in and accept it, as the sample's does.
table explains(action: Action, was: Status?, now: Status) -> Bool {
  :handed_in | none                              | :waiting or :accepted => true
  :corrected | some(:waiting) or some(:returned) | :waiting              => true
  :accepted  | none or some(:waiting)            | :accepted             => true
  :returned  | some(:waiting) or some(:accepted) | :returned             => true
  :withdrawn | some(:waiting) or some(:returned) | :withdrawn            => true
  _          | _                                 | _                     => false
}

fn acceptances_come_last(before: State, after: State) -> Bool {
  after.shifts.all_changes(before.shifts, (id, _, now) => {
    now?.status != :accepted
      or after.events.all()
        .under(id)
        .reversed()
        .limit(1)
        .values()
        .any(stored => stored.read(private_rows.read_as(stored.owner))?.action == :accepted)
  })
}

inline fn events_are_filed_by_person(before: State, after: State) -> Bool {
  after.events.all_changes(before.events, ((id, _), _, row) => {
    stored = row else return true
    after.shifts.get(id)?.person_id == stored.owner
  })
}

// ## How much a researcher adds

inline fn only_own_count_changes(
  before: State,
  after: State,
  account_id: Str,
  now: Moment,
  is_coordinator: Bool,
) -> Bool {
  after.change_counts.all_changes(before.change_counts, ((id, day), _, _) => {
    not is_coordinator and id == account_id and day == control_room.today(now)
  })
}

// Each change to a shift adds a step to its history, so counting the steps misses none. Making a
// booking is one more, and so is cancelling it.
inline fn changes_are_within_allowance(
  before: State,
  after: State,
  account_id: Str,
  now: Moment,
) -> Bool {
  added = i128(after.events.size() - before.events.size())
    + after.bookings.total_change(before.bookings, it => it.changes())
  today = control_room.today(now)
  count = after.changes_by(account_id, today)
  count == before.changes_by(account_id, today) + added
    and (added == 0 or count <= max_changes_per_day)
}
