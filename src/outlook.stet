// Where each institute would stand at the end of a year, if every booking were accepted.
import fields
import time { Year, YearMonth }
import server/backend { Now, User }
import ./access
import ./control_room
import ./figures
import ./ledger
import ./shares
import ./state { Booking, Shift, State }

// One institute's figures, for a month or for several. `days` are days of membership.
pub data Plan { days: Int = 0, earned: Int = 0, booked: Int = 0, share: Int = 0 }

pub data Prospect {
  key id: Text,
  name: Text,
  short_name: Text,
  is_mine: Bool,
  total: Plan,
  balance: Int,
}

pub Plan is fields.Fields
pub Prospect is fields.Fields

// Those furthest ahead are first. An institute that has no members in that year is left out.
export query of_year(user: User, db: State, now: Now, year: Year) -> List<Prospect> {
  claim if succeeds { lists_the_members(db, year, result) }
  claim if succeeds { result.sum(row => row.balance) == 0 }

  mine = access.viewer(db, user).institute_on(db, control_room.today(now))
  all = of_each_institute(db, year, mine)
  all.filter(row => row.total.days != 0).sorted_by(row => -row.balance)
}

fn of_each_institute(db: State, year: Year, mine: Text?) -> List<Prospect> {
  claim result.size == figures.institute_ids(db).size
  claim every i, row in result { is_right(db, year, i, row) and row.total.needs_days() }
  claim result.sum(row => row.balance) == 0

  (institutes, totals) = (db.institutes.all().to_list(), over_year(db, year))
  List.filled_by(institutes.size, i => {
    ((id, institute), total) = (institutes[i], totals[i])
    Prospect {
      id,
      name: institute.name,
      short_name: institute.short_name,
      is_mine: id == mine,
      total,
      balance: total.earned + total.booked - total.share,
    }
  })
}

// Returns every institute's figures, in the order that they were added.
fn over_year(db: State, year: Year) -> List<Plan> {
  claim result.size == figures.institute_ids(db).size and adds_up(result)
  claim every i, it in result { is_total(db, months_of(year), i, it) }

  count = db.institutes.size()
  var totals = List.filled(count, Plan {}), turns = List.filled(count, 0)
  for number in 1..=12 {
    invariant totals.size == count and adds_up(totals)
    invariant turns == figures.planned_turns_in(db, year, number - 1)
    invariant every i, it in totals { is_total(db, months_of(year)[..number - 1], i, it) }

    plans = month(db, YearMonth { year, month: number }, edit turns)
    totals = List.filled_by(count, i => totals[i].plus(plans[i]))
  }

  totals
}

fn Plan.plus(self, other: Plan) -> Plan {
  Plan {
    days: @days + other.days,
    earned: @earned + other.earned,
    booked: @booked + other.booked,
    share: @share + other.share,
  }
}

fn month(db: State, which: YearMonth, edit turns: List<Int>) -> List<Plan> {
  proved require turns == figures.planned_turns_in(db, which.year, which.month - 1)
  claim turns == figures.planned_turns_in(db, which.year, which.month)
  claim result.size == figures.institute_ids(db).size and adds_up(result)
  claim every i, it in result { is_plan(db, which, i, it) }

  ids = db.institutes.all().keys()
  prove identical(ids[..], figures.institute_ids(db))
  prove ids.all_distinct(id => id)
  days = ledger.days_in(db, ids, which)
  credited = ledger.credits_for(db, ids, ledger.accepted_in(db, which))
  planned_shifts = booked_in(db, which)
  planned = ledger.credits_for(db, ids, planned_shifts)
  (earned, booked) = (shares.earnings(credited, ids.size), shares.earnings(planned, ids.size))
  settled = shares.settle(days, credited + planned, turns)
  prove identical(days[..], figures.days_at_each(db, which))
  prove every i, id in ids { days[i] > 0 or (earned[i] == 0 and booked[i] == 0) } by {
    figures.credit_needs_days(db, id, which, figures.shifts_in(db, which, :accepted))
    figures.credit_needs_days(db, id, which, planned_shifts)
  }

  turns = settled.turns
  List.filled_by(ids.size, i => Plan {
    days: days[i],
    earned: earned[i],
    booked: booked[i],
    share: settled.shares[i],
  })
}

// The shifts that this month's bookings would be accepted as.
fn booked_in(db: State, which: YearMonth) -> List<Shift> {
  claim every it in result { figures.is_in(it, which, :accepted) }
  claim result.sum(it => it.points) == figures.booked_in(db, which).sum(it => figures.worth(db, it))
  claim every id: Text {
    figures.points_for(db, id, result) == figures.booked_by(db, id, which)
  }

  booked = bookings_in(db, which).filter(it => not is_credited(db, it))
  prove identical(booked[..], figures.booked_in(db, which))
  prove every it in booked { figures.is_booked_in(it, which) }
  var shifts = List<Shift>()
  for done, booking in booked {
    invariant every it in shifts { figures.is_in(it, which, :accepted) }
    invariant shifts.sum(it => it.points) == booked[..done].sum(it => figures.worth(db, it))
    invariant every id: Text {
      figures.points_for(db, id, shifts) == figures.worth_for(db, id, booked[..done])
    }

    shifts.push(as_accepted(db, booking))
  }

  shifts
}

fn as_accepted(db: State, booking: Booking) -> Shift {
  claim result.person_id == booking.person_id and result.slot == booking.slot
  claim result.status is :accepted and result.points == figures.worth(db, booking)

  Shift { ..booking.as_shift(), status: :accepted, points: db.worth_of(booking.slot) }
}

fn bookings_in(db: State, which: YearMonth) -> List<Booking> {
  claim identical(result[..], figures.bookings_in(db, which))

  rows = db.bookings.all_with_key(it => it.month, (which.year, which.month)).to_list()
  spec wanted = db.bookings.entries().filter(((_, it)) => figures.is_booked_in(it, which))
  proof same_members_sorted(rows, wanted, (a, b) => a.0 < b.0)
  rows.map(((_, it)) => it)
}

// Whether its post, or its person at any post, is already credited on that shift.
fn is_credited(db: State, booking: Booking) -> Bool {
  claim result == figures.is_credited(db, booking)

  own = db.shifts.all_with_key(it => it.duty, booking.as_shift().duty_key()).values()
  db.shifts.find(it => it.accepted, booking.slot.key()) is not none
    or own.any(it => it.status is :accepted)
}

// ## What's claimed of it

// Each institute that has members in that year has one row, with its own figures, and there's no
// other row.
spec fn lists_the_members(db: State, year: Year, rows: [Prospect]) -> Bool {
  ids = figures.institute_ids(db)
  rows.all_distinct(row => row.id)
    and (every row in rows {
      row.total.days > 0 and any i in 0..ids.size { is_right(db, year, i, row) }
    })
    and every id in ids {
      if months_of(year).sum(which => figures.days_at(db, id, which)) > 0 {
        any row in rows { row.id == id }
      }
    }
}

spec fn months_of(year: Year) -> [YearMonth] {
  range_list(1, 13).map(month => YearMonth { year, month: month })
}

// Whether this is the row of the institute at position i.
spec fn is_right(db: State, year: Year, i: Int, row: Prospect) -> Bool {
  (id, institute) = db.institutes.entries()[i]
  (row.id, row.name, row.short_name) == (id, institute.name, institute.short_name)
    and is_total(db, months_of(year), i, row.total)
    and row.balance == row.total.earned + row.total.booked - row.total.share
}

spec fn is_total(db: State, months: [YearMonth], i: Int, total: Plan) -> Bool {
  id = figures.institute_ids(db)[i]
  total.days == months.sum(which => figures.days_at(db, id, which))
    and total.earned == months.sum(which => figures.earned_by(db, id, which))
    and total.booked == months.sum(which => figures.booked_by(db, id, which))
    and total.share == months.sum(which => figures.planned_share_at(db, which, i))
}

spec fn is_plan(db: State, which: YearMonth, i: Int, plan: Plan) -> Bool {
  id = figures.institute_ids(db)[i]
  plan.days == figures.days_at(db, id, which)
    and plan.earned == figures.earned_by(db, id, which)
    and plan.booked == figures.booked_by(db, id, which)
    and plan.share == figures.planned_share_at(db, which, i)
}

// Every point that's earned or booked is owed by someone.
spec fn adds_up(plans: [Plan]) -> Bool {
  plans.sum(it => it.earned + it.booked - it.share) == 0 and every it in plans { it.needs_days() }
}

// An institute with no members has no points at all, so nothing is lost if it's hidden.
spec fn Plan.needs_days(self) -> Bool { @days > 0 or self == Plan {} }
