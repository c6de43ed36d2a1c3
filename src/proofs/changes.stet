// Describes the changes that mutations make in loops, so that the rules can be proved through them.
// None of this is a rule itself.
part of state

// ## One step

// Whether nothing has changed but this one shift, whose history has gained just this event.
pub spec fn State.is_one_step_after(self, before: State, id: Str, event: Event) -> Bool {
  identical(self, State { ..before, shifts: @shifts, events: @events })
    and @shifts.differs_only_at(before.shifts, id)
    and @shifts.row(id) is some(shift)
    and has_one_more(@events, before.events, id, shift.person_id, event)
}

pub type Events = store.Table<(Text, Text), Private<Event>>

// Whether shift `id` has gained this event, filed under `owner`, and no other event has changed.
pub spec fn has_one_more(
  events: Events,
  before: Events,
  id: Str,
  owner: Str,
  event: Event,
) -> Bool {
  opaque

  events.count_in(:all) == before.count_in(:all) + 1
    and (every other: Text {
      events.count_in(:under(other)) == before.count_in(:under(other)) + Int(other == id)
    })
    and every key: (Text, Text) {
      identical(events.row(key), before.row(key))
        or (key.0 == id
          and before.row(key) is none
          and events.row(key) is some(stored)
          and stored.read(private_rows.read_as(owner)) == event)
    }
}

// Whether this is a member's shift, accepted for its post's rate on its date.
pub spec fn State.is_rightly_accepted(self, shift: Shift) -> Bool {
  shift.status is :accepted
    and @is_at_its_rate(shift)
    and @was_member(shift.person_id, shift.slot.day)
}

// ## Many steps

// Each change of dates has a new revision, and each new revision is true.
pub spec fn State.has_true_revisions_since(
  self,
  before: State,
  account_id: Str,
  now: Moment,
) -> Bool {
  are_recorded = every id: Text {
    (count, count_before) = (@revisions.count_in(:under(id)), before.revisions.count_in(:under(id)))
    count > count_before
      or (count == count_before
        and @people.row(id)?.memberships == before.people.row(id)?.memberships)
  }

  are_recorded and every key: (Text, Text) {
    identical(@revisions.row(key), before.revisions.row(key))
      or (@revisions.row(key) is some(revision)
        and @is_true_revision(key.0, revision, account_id, now))
  }
}

// Each shift that has changed has a longer history.
pub spec fn State.has_steps_since(self, before: State) -> Bool {
  every id: Text {
    (count, count_before) = (@events.count_in(:under(id)), before.events.count_in(:under(id)))
    if count > count_before {
      @shifts.row(id) is not none
    } else {
      count == count_before and identical(@shifts.row(id), before.shifts.row(id))
    }
  }
}

// Each new event is true and rightly filed, and no older one has changed.
pub spec fn State.has_true_events_since(self, before: State, account_id: Str, now: Moment) -> Bool {
  every key: (Text, Text) {
    (was, shift) = (before.shifts.row(key.0), @shifts.row(key.0))
    identical(@events.row(key), before.events.row(key))
      or (before.events.row(key) is none
        and @events.row(key) is some(stored)
        and stored.owner == shift?.person_id
        and is_true_event(stored, was, shift, account_id, now))
  }
}

// The only changes are waiting shifts that are now accepted, and their histories. So no later step
// touches them.
pub spec fn State.has_only_accepted_since(
  self,
  before: State,
  account_id: Str,
  now: Moment,
) -> Bool {
  are_accepted = every id: Text {
    identical(@shifts.row(id), before.shifts.row(id))
      or (@shifts.row(id) is some(shift)
        and before.shifts.row(id) == Shift { ..shift, status: :waiting, points: 0 }
        and @is_rightly_accepted(shift))
  }

  keeps_other_histories = every key: (Text, Text) {
    identical(@events.row(key), before.events.row(key)) or @shifts.row(key.0)?.status == :accepted
  }

  identical(self, State { ..before, shifts: @shifts, events: @events })
    and are_accepted
    and keeps_other_histories
    and @has_steps_since(before)
    and @has_true_events_since(before, account_id, now)
}

// The only changes are new shifts and their histories, all of which follow the rules.
pub spec fn State.has_only_added_since(self, before: State, account_id: Str, now: Moment) -> Bool {
  are_new = every id: Text {
    identical(@shifts.row(id), before.shifts.row(id))
      or (before.shifts.row(id) is none
        and @shifts.row(id) is some(shift)
        and control_room.has_ended(shift.slot.day, shift.slot.period, now)
        and (shift.status is :waiting or @is_rightly_accepted(shift)))
  }

  keeps_old_histories = every key: (Text, Text) {
    before.shifts.row(key.0) is none or identical(@events.row(key), before.events.row(key))
  }

  identical(self, State { ..before, shifts: @shifts, events: @events })
    and are_new
    and keeps_old_histories
    and @has_steps_since(before)
    and @has_true_events_since(before, account_id, now)
}
