// A coordinator swaps two people's bookings.
part of bookings

// Cancels both bookings, and books each person for the other's seat. So a seat that has changed
// hands has a new id, and an old screen is refused. Returns the new id of the first seat's booking.
export mutation swap(_: Staff, edit db: State, edit tx: Tx, id: Text, other_id: Text) -> Text {
  // So no shift is touched, the standings stay as they are, and nobody's allowance is used.
  claim identical(db, State { ..old db, bookings: db.bookings })

  claim if succeeds {
    any new_id: Text {
      is_swap(old db, db, (id, other_id), (new_id, result), tx.now)
    }
  }

  // No seat is left free for someone else to take.
  claim if succeeds {
    every slot: Slot { is_taken(db, slot) == is_taken(old db, slot) }
  }

  viewer = access.author(db, tx)
  one = find_to_swap(db, viewer, id, tx.now)
  other = find_to_swap(db, viewer, other_id, tx.now)
  if one.person_id == other.person_id {
    name = db.person(one.person_id).name
    fail calls.invalid("Both of these bookings are {name}'s. A swap takes two different people.")
  }

  // Both go first, so that a seat that's given up doesn't count against its person's rest.
  cancelled = Stamp { at: tx.now, account_id: tx.user_id }
  db.bookings.put(id, Booking { ..one, cancelled })
  db.bookings.put(other_id, Booking { ..other, cancelled })
  new_id = add(edit db, edit tx, one.person_id, other.slot, in_place_of: id)
  other_new_id = add(edit db, edit tx, other.person_id, one.slot, in_place_of: other_id)
  prove is_swap(old db, db, (id, other_id), (new_id, other_new_id), tx.now)
  other_new_id
}

fn find_to_swap(db: State, viewer: Viewer, id: Str, now: Moment) -> Booking {
  booking = find_uncancelled(db, viewer, id)
  if booking.has_ended(now) {
    fail calls.invalid("{label_of(db, booking)} has ended, so it can't be swapped.")
  }

  booking
}

// Returns the id of the booking that took this one's place, if it was swapped.
fn swapped_for(db: State, id: Str) -> Text? { db.bookings.find(it => it.in_place_of, id)?.0 }

// ## What's claimed of it

// Two people's coming bookings are cancelled, each person has a new one for the other's seat, and
// no other booking has changed. Both pairs of ids are in the same order of people.
spec fn is_swap(
  before: State,
  after: State,
  old_ids: (Text, Text),
  new_ids: (Text, Text),
  now: Moment,
) -> Bool {
  one = before.bookings.row(old_ids.0) else return false
  other = before.bookings.row(old_ids.1) else return false
  one.person_id != other.person_id
    and is_exchanged(before, after, old_ids.0, new_ids.0, other.slot, now)
    and is_exchanged(before, after, old_ids.1, new_ids.1, one.slot, now)
    and every id: Text {
      id == old_ids.0
        or id == old_ids.1
        or id == new_ids.0
        or id == new_ids.1
        or identical(after.bookings.row(id), before.bookings.row(id))
    }
}

spec fn is_exchanged(
  before: State,
  after: State,
  old_id: Text,
  new_id: Text,
  slot: Slot,
  now: Moment,
) -> Bool {
  before.bookings.row(old_id) is some(given_up)
    and given_up.cancelled is none
    and not given_up.has_ended(now)
    and after.bookings.row(old_id)?.cancelled is not none
    and before.bookings.row(new_id) is none
    and after.bookings.row(new_id) is some(taken)
    and taken.cancelled is none
    and (taken.person_id, taken.slot) == (given_up.person_id, slot)
    and taken.in_place_of == old_id
}

spec fn is_taken(db: State, slot: Slot) -> Bool {
  any id: Text {
    db.bookings.row(id) is some(it) and it.slot == slot and it.cancelled is none
  }
}
