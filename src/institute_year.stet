// One institute's year: its months, and the people behind its share and its points.
import fields
import time { Year, YearMonth }
import server/backend { Now, User }
import ../share/membership { Membership }
import ../share/tally { Tally }
import ./access
import ./access { Viewer }
import ./control_room
import ./figures
import ./institutes
import ./ledger
import ./standings
import ./state { Person, Shift, State }

// What one person has added to this institute's days and points. `memberships` has only those here.
pub data Contributor {
  key id: Text,
  name: Text,
  memberships: List<Membership>,
  days: Int,
  shifts: Int,
  nights: Int,
  points: Int,
}

pub Contributor is fields.Fields

// `months` has a tally for each month that has begun.
pub data InstituteYear {
  name: Text,
  short_name: Text,
  months: List<Tally>,
  people: List<Contributor>,
}

export query get(user: User, db: State, now: Now, id: Text, year: Year?) -> InstituteYear {
  spec date = control_room.today(now)
  claim if succeeds {
    is_right(db, id, standings.months_begun(year else date.year, date), result)
  }

  (viewer, today) = (access.viewer(db, user), control_room.today(now))
  over(db, viewer, id, standings.months_begun(year else today.year, today))
}

fn over(db: State, viewer: Viewer, id: Text, months: [YearMonth]) -> InstituteYear {
  proved require ledger.are_in_one_year(months)
  claim if succeeds { is_right(db, id, months, result) }

  institute = institutes.find(db, id)
  credited = credited_to(db, id, months)
  people = db.people.all()
    .to_list()
    .map(((person_id, person)) => contributor(id, months, credited, person_id, person))
  InstituteYear {
    name: institute.name,
    short_name: institute.short_name,
    months: ledger.months(db, viewer, months)
      .map(tallies => tallies.get(id) else panic("it has every institute")),
    people: people.filter(it => it.days > 0),
  }
}

fn credited_to(db: State, institute_id: Text, months: [YearMonth]) -> List<Shift> {
  claim identical(result[..], figures.shifts_for(db, institute_id, months))

  served = months.flat_map(month => ledger.accepted_in(db, month))
  served.filter(shift => ledger.credited_institute(db, shift) == institute_id)
}

fn contributor(
  institute_id: Text,
  months: [YearMonth],
  credited: [Shift],
  id: Text,
  person: Person,
) -> Contributor {
  claim result.id == id and result.days == days_over(months, institute_id, person)
  claim has_own_shifts(result, credited)

  memberships = person.memberships.filter(it => it.institute_id == institute_id)
  prove every month in months {
    memberships.sum(it => it.days_in(month))
      == figures.days_of(person.memberships, institute_id, month)
  }

  theirs = credited.filter(shift => shift.person_id == id)
  Contributor {
    id,
    name: person.name,
    memberships,
    days: months.sum(month => memberships.sum(it => it.days_in(month))),
    shifts: theirs.size,
    nights: theirs.count(shift => shift.slot.period is :night),
    points: theirs.sum(shift => shift.points),
  }
}

// ## What's claimed of it

spec fn is_right(db: State, id: Text, months: [YearMonth], shown: InstituteYear) -> Bool {
  months_are_right = shown.months.size == months.size
    and every i, listed in figures.institute_ids(db) {
      if listed == id {
        every k, month in months { figures.is_tally(db, month, i, shown.months[k]) }
      }
    }

  people_are_right = every row in shown.people {
    db.people.row(row.id) is some(person)
      and row.days == days_over(months, id, person)
      and has_own_shifts(row, figures.shifts_for(db, id, months))
  }

  members_are_listed = every (person_id, person) in db.people.entries() {
    (days_over(months, id, person) > 0) == any row in shown.people { row.id == person_id }
  }

  months_are_right
    and people_are_right
    and members_are_listed
    and shown.people.all_distinct(row => row.id)
}

spec fn days_over(months: [YearMonth], institute_id: Text, person: Person) -> Int {
  months.sum(month => figures.days_of(person.memberships, institute_id, month))
}

spec fn has_own_shifts(row: Contributor, credited: [Shift]) -> Bool {
  theirs = credited.filter(shift => shift.person_id == row.id)
  row.shifts == theirs.size
    and row.nights == theirs.count(shift => shift.slot.period is :night)
    and row.points == theirs.sum(shift => shift.points)
}
