// Who is ahead and who is behind, over a year and in one month.
part proofs/standings

import fields
import time { Date, Year, YearMonth }
import server/backend { Now, User }
import ../share/tally { Tally }
import ./access
import ./access { Viewer }
import ./control_room
import ./figures
import ./ledger
import ./shares
import ./state { State }

// `months` has a tally for each month of the year that has begun.
pub data Standing {
  key id: Text,
  name: Text,
  short_name: Text,
  is_mine: Bool,
  total: Tally,
  balance: Int,
  months: List<Tally> = [],
}

pub Standing is fields.Fields

// `waiting` is how many shifts of that time have yet to be decided.
pub data Standings { months: List<YearMonth>, rows: List<Standing>, shift_count: Int, waiting: Int }

// With no year, it's the one that's under way.
export query of_year(user: User, db: State, now: Now, year: Year?) -> Standings {
  claim if succeeds {
    are_right(db, result)
      and result.months
        == months_begun(year else control_room.today(now).year, control_room.today(now))
  }

  claim if succeeds { treats_equals_alike(result.rows) }

  today = control_room.today(now)
  shown = over(db, access.viewer(db, user), today, months_begun(year else today.year, today))
  proof equal_rows_stay_level(db, year else today.year, shown.months, shown.rows)
  shown
}

export query of_month(user: User, db: State, now: Now, month: YearMonth) -> Standings {
  claim if succeeds { are_right(db, result) and result.months == [month] }

  over(db, access.viewer(db, user), control_room.today(now), [month])
}

pub fn months_begun(year: Year, today: Date) -> List<YearMonth> {
  claim result.size
    == if year < today.year { 12 } else if year == today.year { today.month } else { 0 }
  claim every i, it in result { it.year == year and it.month == i + 1 }

  YearMonth { year, month: 1 }.through(min(YearMonth { year, month: 12 }, today.year_month()))
}

// Those furthest ahead are first. An institute that had no members at the time is left out.
pub fn over(db: State, viewer: Viewer, today: Date, months: List<YearMonth>) -> Standings {
  proved require ledger.are_in_one_year(months)
  claim are_right(db, result) and result.months == months

  all = of_each_institute(db, viewer, months, viewer.institute_on(db, today))
  rows = all.filter(row => row.total.days != 0).sorted_by(row => -row.balance)
  proof {
    listing_keeps_each_row(db, months, all, rows)
    listing_loses_no_point(db, months, all, rows)
    balances_cancel_out(db, months, rows)
  }

  Standings {
    months,
    rows,
    shift_count: months.sum(month => ledger.accepted_in(db, month).size),
    waiting: months.sum(month => ledger.waiting_in(db, month).size),
  }
}

fn of_each_institute(
  db: State,
  viewer: Viewer,
  months: [YearMonth],
  mine: Text?,
) -> List<Standing> {
  proved require ledger.are_in_one_year(months)
  claim has_each_institute(db, months, result) and adds_up(db, months, result)

  settled = ledger.months(db, viewer, months)
  rows = db.institutes.all().to_list().map(((id, institute)) => {
    tallies = settled.map(by_institute => by_institute.get(id) else panic("it has every institute"))
    total = tally.total(tallies)
    Standing {
      id,
      name: institute.name,
      short_name: institute.short_name,
      is_mine: id == mine,
      total,
      balance: total.balance(),
      months: tallies,
    }
  })

  prove every k, month in months {
    rows.sum(row => row.in_month(k).earned) == figures.points_in(db, month)
      and rows.sum(row => row.in_month(k).share) == figures.points_in(db, month)
  } by {
    prove every i, row in rows { row.in_month(k) == settled[k].values()[i] }
    prove identical(rows.map(row => row.in_month(k)), settled[k].values())
  }

  rows
}

// ## What's claimed of them

spec fn are_right(db: State, shown: Standings) -> Bool {
  Standings { months, rows, shift_count, waiting } = shown
  lists_the_members(db, months, rows)
    and adds_up(db, months, rows)
    and rows.sum(row => row.balance) == 0
    and (every i in 1..rows.size { rows[i - 1].balance >= rows[i].balance })
    and shift_count == months.sum(month => figures.shifts_in(db, month, :accepted).size)
    and waiting == months.sum(month => figures.shifts_in(db, month, :waiting).size)
}

// A booking earns nothing: standings that are right stay right, whatever happens to the bookings.
pub proof fn bookings_change_nothing(db: State, other: State, shown: Standings) {
  require identical(other, State { ..db, bookings: other.bookings })
  claim are_right(db, shown) == are_right(other, shown)

  prove every month in shown.months {
    identical(
      figures.turns_in(db, month.year, month.month - 1),
      figures.turns_in(other, month.year, month.month - 1),
    )
  } by {
    turns_ignore_bookings(db, other, month.year, month.month - 1)
  }
}

// Two institutes whose days match in every month owe within a point of each other in all.
spec fn treats_equals_alike(rows: [Standing]) -> Bool {
  every one in rows {
    every other in rows {
      if one.months.map(it => it.days) == other.months.map(it => it.days) {
        one.total.share <= other.total.share + 1
      }
    }
  }
}

// Each institute that had members has one row, with its own figures, and there's no other row.
spec fn lists_the_members(db: State, months: [YearMonth], rows: [Standing]) -> Bool {
  ids = figures.institute_ids(db)
  rows.all_distinct(row => row.id)
    and (every row in rows {
      row.total.days > 0 and any i in 0..ids.size { is_right(db, months, i, row) }
    })
    and every id in ids {
      if months.sum(month => figures.days_at(db, id, month)) > 0 {
        any row in rows { row.id == id }
      }
    }
}

// In each month, the points that these rows earn and owe are the points that were accepted.
spec fn adds_up(db: State, months: [YearMonth], rows: [Standing]) -> Bool {
  every k, month in months {
    rows.sum(row => row.in_month(k).earned) == figures.points_in(db, month)
      and rows.sum(row => row.in_month(k).share) == figures.points_in(db, month)
  }
}

spec fn Standing.in_month(self, k: Int) -> Tally { @months.get(k) else Tally {} }

// Whether this is the row of the institute at position i.
spec fn is_right(db: State, months: [YearMonth], i: Int, row: Standing) -> Bool {
  (id, institute) = db.institutes.entries()[i]
  (row.id, row.name, row.short_name) == (id, institute.name, institute.short_name)
    and row.months.size == months.size
    and (every k, month in months { figures.is_tally(db, month, i, row.months[k]) })
    and row.total.days == row.months.sum(it => it.days)
    and row.total.earned == row.months.sum(it => it.earned)
    and row.total.share == row.months.sum(it => it.share)
    and row.balance == row.total.earned - row.total.share
}
