// Who may see and do what. An export that's only for coordinators takes `Staff`, and every other
// asks here for a Viewer.
import calls
import time { Date }
import server/backend { Tx, User }
import server/members { Members }
import server/private_rows
import server/store
import ../share/membership
import ../share/shift { Slot }
import ./account
import ./roles { Role }
import ./roster
import ./state { Booking, Event, Shift, State }

// Someone who may see the collaboration's records. Only this module can make one. `person_id` is
// who they are on the roster, which a coordinator needn't be.
pub check Viewer { pub readonly person_id: Text?, pub readonly is_coordinator: Bool }

pub fn viewer(db: State, user: User) -> Viewer { admit(db, user.id, user.role) }

// The same for a mutation. It goes by `tx`, as the rules do.
pub fn author(db: State, tx: Tx) -> Viewer { admit(db, tx.user_id, tx.role) }

fn admit(db: State, account_id: Str, rank: Int) -> Viewer {
  claim succeeds == (rank >= Role.coordinator.rank() or db.matches.row(account_id) is not none)
  claim if succeeds {
    result.person_id == db.matches.row(account_id)?.person_id
      and result.is_coordinator == (rank >= Role.coordinator.rank())
  }

  (person_id, is_coordinator) = (db.person_id_of(account_id), rank >= Role.coordinator.rank())
  if person_id is none and not is_coordinator {
    fail calls.forbidden("A run coordinator has to match your account to the roster first.")
      .with_code("newcomer")
  }

  Viewer { person_id, is_coordinator }
}

// Returns the id of the institute that the viewer belongs to on this day.
pub fn Viewer.institute_on(self, db: State, day: Date) -> Text? {
  membership.institute_on(db.person(try @person_id).memberships, day)
}

pub fn Viewer.may_act_for(self, person_id: Str) -> Bool {
  @is_coordinator or @person_id == person_id
}

// Returns the shift if it's the viewer's own, or they're a coordinator.
pub fn shift(db: State, viewer: Viewer, id: Str) -> Shift {
  if db.shifts.get(id) is some(found) and viewer.may_act_for(found.person_id) { return found }
  fail calls.not_found("There's no such shift of yours.")
}

// Returns the booking if it's the viewer's own, or they're a coordinator.
pub fn booking(db: State, viewer: Viewer, id: Str) -> Booking {
  claim if succeeds {
    db.bookings.row(id) == result
      and (viewer.is_coordinator or viewer.person_id == result.person_id)
  }

  if db.bookings.get(id) is some(found) and viewer.may_act_for(found.person_id) { return found }
  fail calls.not_found("There's no such booking of yours.")
}

// This is about a slot that somebody could book.
pub fn Viewer.is_in_time_to_book(self, slot: Slot, now: Moment) -> Bool {
  @is_coordinator or state.is_in_time_for_researcher(slot, now)
}

// This is about a booking that the viewer may see.
pub fn Viewer.may_cancel(self, db: State, booking: Booking, now: Moment) -> Bool {
  booking.cancelled is none and (@is_coordinator or db.is_free_to_cancel(booking, now))
}

pub fn check_may_list_bookings(viewer: Viewer, person_id: Str) {
  if not viewer.may_act_for(person_id) {
    fail calls.forbidden("You can only list your own bookings.")
  }
}

// A researcher can make a history as long as they like, so nothing reads one whole.
const max_steps_at_once = 50

// Returns part of a shift's history, latest first, or nothing if the viewer may not read it.
pub fn history(
  db: State,
  viewer: Viewer,
  id: Str,
  cursor: Str = "",
  count: Int = max_steps_at_once,
) -> store.Page<Event> {
  proved require count <= max_steps_at_once
  claim result.items.size <= max_steps_at_once

  db.events.all()
    .under(id)
    .reversed()
    .page(cursor, count, (_, stored) => read_event(viewer, stored))
}

// main.stet claims that nothing else looks inside an event.
pub fn read_event(viewer: Viewer, stored: private_rows.Private<Event>) -> Event? {
  claim if result is not none { viewer.is_coordinator or viewer.person_id == stored.owner }

  if viewer.may_act_for(stored.owner) {
    stored.read(private_rows.read_as(stored.owner))
  } else {
    none
  }
}

// Who saved a step, a booking or a person's dates. Anyone can choose any name, so coordinators also
// get the account's address.
pub data Byline { name: Text, email: Text? }

pub fn byline(db: State, accounts: Members, viewer: Viewer, account_id: Str) -> Byline {
  claim viewer.is_coordinator or result.email is none

  Byline {
    name: account.name_of(db, account_id),
    email: if viewer.is_coordinator { accounts.get(account_id)?.name } else { none },
  }
}

// What a coordinator may do for someone else, and how each is refused.
pub table Errand | if_nobody: Str                  | if_another: Str {
  hand_in        | "say who served the shift."     | "You can only hand in your own shifts."
  book           | "say who will serve the shift." | "You can only book yourself."
}

// Returns the id of the person who is named, or else the viewer's own.
pub fn person_for(db: State, viewer: Viewer, errand: Errand, named: Text?) -> Text {
  id = named
    else viewer.person_id
    else fail calls.invalid("Your account isn't on the roster, so {errand.if_nobody}")
  if not viewer.may_act_for(id) { fail calls.forbidden(errand.if_another) }
  _ = roster.find(db, id)
  id
}
