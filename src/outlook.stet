// Where each institute would stand at the end of a year, if every booking were accepted.
import fields
import time { Year, YearMonth }
import server/backend { Now, User }
import ../share/membership
import ./access
import ./control_room
import ./ledger
import ./shares
import ./state { Booking, Shift, State }

// One institute's figures, for a month or for several. `days` are days of membership.
pub data Plan { days: Int = 0, earned: Int = 0, booked: Int = 0, share: Int = 0 }

pub data Prospect {
  key id: Text,
  name: Text,
  short_name: Text,
  is_mine: Bool,
  total: Plan,
  balance: Int,
}

pub Plan is fields.Fields
pub Prospect is fields.Fields

// Those furthest ahead are first. An institute that has no members in that year is left out.
export query of_year(user: User, db: State, now: Now, year: Year) -> List<Prospect> {
  mine = if access.viewer(db, user).person_id is some(id) {
    membership.institute_on(db.person(id).memberships, control_room.today(now))
  } else {
    none
  }

  all = of_each_institute(db, year, mine)
  all.filter(row => row.total.days != 0).sorted_by(row => -row.balance)
}

fn of_each_institute(db: State, year: Year, mine: Text?) -> List<Prospect> {
  (institutes, totals) = (db.institutes.all().to_list(), over_year(db, year))
  List.filled_by(institutes.size, i => {
    ((id, institute), total) = (institutes[i], totals[i])
    Prospect {
      id,
      name: institute.name,
      short_name: institute.short_name,
      is_mine: id == mine,
      total,
      balance: total.earned + total.booked - total.share,
    }
  })
}

// Returns every institute's figures, in the order that they were added.
fn over_year(db: State, year: Year) -> List<Plan> {
  count = db.institutes.size()
  var totals = List.filled(count, Plan {}), turns = List.filled(count, 0)
  for number in 1..=12 {
    plans = month(db, YearMonth { year, month: number }, edit turns)
    totals = List.filled_by(count, i => totals[i].plus(plans[i]))
  }

  totals
}

fn Plan.plus(self, other: Plan) -> Plan {
  Plan {
    days: @days + other.days,
    earned: @earned + other.earned,
    booked: @booked + other.booked,
    share: @share + other.share,
  }
}

fn month(db: State, which: YearMonth, edit turns: List<Int>) -> List<Plan> {
  ids = db.institutes.all().keys()
  days = ledger.days_in(db, ids, which)
  credited = ledger.credits_for(db, ids, ledger.accepted_in(db, which))
  planned = ledger.credits_for(db, ids, booked_in(db, which))
  (earned, booked) = (shares.earnings(credited, ids.size), shares.earnings(planned, ids.size))
  settled = shares.settle(days, credited + planned, turns)
  turns = settled.turns
  List.filled_by(ids.size, i => Plan {
    days: days[i],
    earned: earned[i],
    booked: booked[i],
    share: settled.shares[i],
  })
}

// The shifts that this month's bookings would be accepted as.
fn booked_in(db: State, which: YearMonth) -> List<Shift> {
  booked = db.bookings.all_with_key(it => it.month, (which.year, which.month)).values()
  booked.filter(it => not is_credited(db, it)).map(it => Shift {
    person_id: it.person_id,
    slot: it.slot,
    status: :accepted,
    points: db.worth_of(it.slot),
  })
}

// Whether its post, or its person at any post, is already credited on that shift.
fn is_credited(db: State, booking: Booking) -> Bool {
  own = db.shifts.find(it => it.duty, booking.as_shift().duty_key())
  db.shifts.find(it => it.accepted, booking.slot.key()) is not none
    or (own is some((_, shift)) and shift.status is :accepted)
}
