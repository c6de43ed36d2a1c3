// Works out days, credit and shares from the roster and the accepted shifts. Nothing here is saved,
// so a figure can't fall out of step with the records.
import time { YearMonth }
import ../share/membership
import ../share/shift { Period, SlotKey }
import ../share/tally { Tally }
import ./access { Viewer }
import ./shares
import ./shares { Credit }
import ./state { Shift, State }

// Returns every institute's tally by its id, in the order that they were added.
pub fn month(db: State, _: Viewer, which: YearMonth) -> Map<Text, Tally> {
  ids = db.institutes.all().keys()
  var days = List.filled(ids.size, 0)
  for person in db.people.all().values() {
    for it in person.memberships { days[position(ids, it.institute_id)] += it.days_in(which) }
  }

  credits = accepted_in(db, which).map(shift => Credit {
    institute: position(ids, credited_institute(db, shift)),
    points: shift.points,
  })

  settled = shares.settle(days, credits)
  var tallies = Map<Text, Tally>()
  for i, id in ids {
    tallies[id] = Tally {
      days: settled.days[i],
      earned: settled.earned[i],
      share: settled.shares[i],
    }
  }

  tallies
}

fn position(ids: [Text], id: Str) -> Size {
  ids.find_where(it => it == id) else panic("no such institute")
}

pub fn accepted_in(db: State, which: YearMonth) -> List<Shift> {
  (first, past_last) = shift_keys_of(which)
  db.shifts.all_by(it => it.accepted).from(first).before(past_last).values()
}

pub fn waiting_in(db: State, which: YearMonth) -> List<Shift> {
  (first, past_last) = shift_keys_of(which)
  db.shifts.all_by(it => it.waiting).from(first).before(past_last).values()
}

// Returns the lowest key that a slot in the month could have, and one above the highest.
fn shift_keys_of(which: YearMonth) -> (SlotKey, SlotKey) {
  ((which.first_day(), 0, ""), (which.last_day(), Period.all.size, ""))
}

// Returns the id of the institute that the person belonged to on the shift's date.
pub fn credited_institute(db: State, accepted: Shift) -> Text {
  membership.institute_on(db.person(accepted.person_id).memberships, accepted.slot.day)
    else panic("the invariants give every accepted shift an institute")
}
