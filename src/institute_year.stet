// One institute's year: its months, and the people behind its share and its points.
import fields
import time { Year, YearMonth }
import server/backend { Now, User }
import ../share/membership { Membership }
import ../share/tally { Tally }
import ./access
import ./control_room
import ./institutes
import ./ledger
import ./standings
import ./state { Shift, State }

// What one person has added to this institute's days and points. `memberships` has only those here.
pub data Contributor {
  key id: Text,
  name: Text,
  memberships: List<Membership>,
  days: Int,
  shifts: Int,
  nights: Int,
  points: Int,
}

pub Contributor is fields.Fields

// `months` has a tally for each month that has begun.
pub data InstituteYear {
  name: Text,
  short_name: Text,
  months: List<Tally>,
  people: List<Contributor>,
}

export query get(user: User, db: State, now: Now, id: Text, year: Year?) -> InstituteYear {
  (viewer, today) = (access.viewer(db, user), control_room.today(now))
  institute = institutes.find(db, id)
  months = standings.months_begun(year else today.year, today)
  served = months.flat_map(month => ledger.accepted_in(db, month))
  credited = served.filter(shift => ledger.credited_institute(db, shift) == id)
  people = db.people.all().map(row => {
    person = row.value()
    here = person.memberships.filter(it => it.institute_id == id)
    contributor(row.key(), person.name, here, months, credited)
  })

  InstituteYear {
    name: institute.name,
    short_name: institute.short_name,
    months: months.filter_map(month => ledger.month(db, viewer, month).get(id)),
    people: people.filter(it => it.days > 0),
  }
}

fn contributor(
  id: Str,
  name: Str,
  memberships: List<Membership>,
  months: [YearMonth],
  credited: [Shift],
) -> Contributor {
  theirs = credited.filter(shift => shift.person_id == id)
  Contributor {
    id,
    name,
    memberships,
    days: memberships.sum(it => months.sum(month => it.days_in(month))),
    shifts: theirs.size,
    nights: theirs.count(shift => shift.slot.period is :night),
    points: theirs.sum(shift => shift.points),
  }
}
