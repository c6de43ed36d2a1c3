// Why the standings are still right once they're sorted, and those without members are left out,
// and why equal institutes stay within a point.
part of standings

spec fn has_each_institute(db: State, months: [YearMonth], all: [Standing]) -> Bool {
  all.size == figures.institute_ids(db).size and every i, row in all {
    is_right(db, months, i, row) and every it in row.months { it.days > 0 or it == Tally {} }
  }
}

proof fn listing_keeps_each_row(db: State, months: [YearMonth], all: [Standing], rows: [Standing]) {
  require has_each_institute(db, months, all)
  require is_permutation(rows, all.filter(row => row.total.days != 0))
  claim lists_the_members(db, months, rows)

  ids = figures.institute_ids(db)
  prove every row in rows {
    row.total.days > 0 and any i in 0..ids.size { is_right(db, months, i, row) }
  }

  prove rows.all_distinct(row => row.id)
}

proof fn listing_loses_no_point(db: State, months: [YearMonth], all: [Standing], rows: [Standing]) {
  require has_each_institute(db, months, all) and adds_up(db, months, all)
  require is_permutation(rows, all.filter(row => row.total.days != 0))
  claim adds_up(db, months, rows)

  prove every k in 0..months.size {
    rows.sum(row => row.in_month(k).earned) == all.sum(row => row.in_month(k).earned)
      and rows.sum(row => row.in_month(k).share) == all.sum(row => row.in_month(k).share)
  } by {
    prove every row in all { row.total.days != 0 or row.in_month(k) == Tally {} }
  }
}

// The balances can be added up month by month, and each month's come to nothing.
proof fn balances_cancel_out(db: State, months: [YearMonth], rows: [Standing]) {
  require lists_the_members(db, months, rows) and adds_up(db, months, rows)
  claim rows.sum(row => row.balance) == 0

  positions = range_list(0, months.size)
  prove every k in positions { rows.sum(row => row.balance_in(k)) == 0 } by {
    prove rows.sum(row => row.in_month(k).earned) == rows.sum(row => row.in_month(k).share)
  }

  sum_by_rows_or_columns(rows, positions, (row, k) => row.balance_in(k), row => row.balance, _ => 0)
}

spec fn Standing.balance_in(self, k: Int) -> Int { @in_month(k).earned - @in_month(k).share }

spec fn begin_the_year(months: [YearMonth], year: Year) -> Bool {
  every k, it in months { it.year == year and it.month == k + 1 }
}

proof fn equal_rows_stay_level(db: State, year: Year, months: [YearMonth], rows: [Standing]) {
  require begin_the_year(months, year) and lists_the_members(db, months, rows)
  claim treats_equals_alike(rows)

  prove every one in rows {
    every other in rows {
      every i in 0..figures.institute_ids(db).size {
        every j in 0..figures.institute_ids(db).size {
          if is_right(db, months, i, one)
              and is_right(db, months, j, other)
              and one.months.map(it => it.days) == other.months.map(it => it.days) {
            one.total.share <= other.total.share + 1
          }
        }
      }
    }
  } by {
    shares_differ_by_turns(db, year, months, i, j, one, other, months.size)
  }
}

// After `count` months, one owes as many more points than the other as it has had more turns.
proof fn shares_differ_by_turns(
  db: State,
  year: Year,
  months: [YearMonth],
  i: Int,
  j: Int,
  one: Standing,
  other: Standing,
  count: Int,
) {
  require begin_the_year(months, year) and 0 <= count <= months.size
  require 0 <= i < figures.institute_ids(db).size and 0 <= j < figures.institute_ids(db).size
  require is_right(db, months, i, one) and is_right(db, months, j, other)
  require one.months.map(it => it.days) == other.months.map(it => it.days)

  spec turns = figures.turns_in(db, year, count)
  claim turns[i] <= turns[j] + 1
  claim one.months[..count].sum(it => it.share) - other.months[..count].sum(it => it.share)
    == turns[i] - turns[j]

  if count == 0 { return }
  shares_differ_by_turns(db, year, months, i, j, one, other, count - 1)
  which = months[count - 1]
  prove one.months.map(it => it.days)[count - 1] == other.months.map(it => it.days)[count - 1]
  shares.equals_take_turns(
    figures.points_in(db, which),
    figures.days_at_each(db, which),
    figures.turns_in(db, year, count - 1),
    i,
    j,
  )
}

proof fn turns_ignore_bookings(db: State, other: State, year: Year, count: Int) {
  require identical(other, State { ..db, bookings: other.bookings }) and count >= 0
  claim identical(figures.turns_in(db, year, count), figures.turns_in(other, year, count))

  if count > 0 { turns_ignore_bookings(db, other, year, count - 1) }
}
