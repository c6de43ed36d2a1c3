// Who is ahead and who is behind, over a year and in one month.
import fields
import time { Date, Year, YearMonth }
import server/backend { Now, User }
import ../share/membership
import ../share/tally { Tally }
import ./access
import ./access { Viewer }
import ./control_room
import ./ledger
import ./state { State }

// `months` has a tally for each month of the year that has begun.
pub data Standing {
  key id: Text,
  name: Text,
  short_name: Text,
  is_mine: Bool,
  total: Tally,
  balance: Int,
  months: List<Tally> = [],
}

pub Standing is fields.Fields

// `waiting` is how many shifts of that time have yet to be decided.
pub data Standings { months: List<YearMonth>, rows: List<Standing>, shift_count: Int, waiting: Int }

// With no year, it's the one that's under way.
export query of_year(user: User, db: State, now: Now, year: Year?) -> Standings {
  today = control_room.today(now)
  over(db, access.viewer(db, user), today, months_begun(year else today.year, today))
}

export query of_month(user: User, db: State, now: Now, month: YearMonth) -> Standings {
  over(db, access.viewer(db, user), control_room.today(now), [month])
}

pub fn months_begun(year: Year, today: Date) -> List<YearMonth> {
  YearMonth { year, month: 1 }.through(min(YearMonth { year, month: 12 }, today.year_month()))
}

// Those furthest ahead are first. An institute that had no members at the time is left out.
pub fn over(db: State, viewer: Viewer, today: Date, months: List<YearMonth>) -> Standings {
  settled = months.map(month => ledger.month(db, viewer, month))
  mine = if viewer.person_id is some(id) {
    membership.institute_on(db.person(id).memberships, today)
  } else {
    none
  }

  var rows = List<Standing>()
  for row in db.institutes.all() {
    (id, institute) = (row.key(), row.value())
    tallies = settled.map(by_institute => by_institute.get(id) else panic("it has every institute"))
    total = tally.total(tallies)
    if total.days == 0 { continue }
    rows.push(Standing {
      id,
      name: institute.name,
      short_name: institute.short_name,
      is_mine: id == mine,
      total,
      balance: total.balance(),
      months: tallies,
    })
  }

  Standings {
    months,
    rows: rows.sorted_by(row => -row.balance),
    shift_count: months.sum(month => ledger.accepted_in(db, month).size),
    waiting: months.sum(month => ledger.waiting_in(db, month).size),
  }
}
