// Works out days, credit and shares from the roster and the accepted shifts. Nothing here is saved,
// so a figure can't fall out of step with the records.
import time { YearMonth }
import ../share/membership
import ../share/tally { Tally }
import ./access { Viewer }
import ./figures
import ./shares
import ./shares { Credit }
import ./state { Shift, State, Status }

// For each of these months of one year, returns every institute's tally by its id, in the order
// that they were added.
pub fn months(db: State, _: Viewer, wanted: [YearMonth]) -> List<Map<Text, Tally>> {
  proved require are_in_one_year(wanted)
  claim result.size == wanted.size and every k, which in wanted { is_right(db, which, result[k]) }

  // A tie depends on the year's earlier months, so those are worked out too.
  YearMonth { year, month: last } = wanted.max() else return []
  var settled = List<Map<Text, Tally>>(), turns = List.filled(db.institutes.size(), 0)
  for number in 1..=last {
    invariant settled.size == number - 1 and turns == figures.turns_in(db, year, number - 1)
    invariant every k, tallies in settled {
      is_right(db, YearMonth { year, month: k + 1 }, tallies)
    }

    settled.push(month(db, YearMonth { year, month: number }, edit turns))
  }

  wanted.map(which => settled[which.month - 1])
}

pub spec fn are_in_one_year(all: [YearMonth]) -> Bool {
  every it in all { it.year == all[0].year }
}

spec fn is_right(db: State, which: YearMonth, tallies: Map<Text, Tally>) -> Bool {
  has_each = tallies.keys() == figures.institute_ids(db)
    and every i, id in figures.institute_ids(db) {
      tallies.get(id) is some(tally) and figures.is_tally(db, which, i, tally)
    }

  // Every accepted point is credited to one institute, and owed by one.
  adds_up = tallies.values().sum(it => it.earned) == figures.points_in(db, which)
    and shares.are_fair(
      tallies.values().map(it => it.share),
      figures.points_in(db, which),
      figures.days_at_each(db, which),
    )

  // An institute with no members has neither credit nor a share, so nothing is lost if it's hidden.
  has_each and adds_up and every _, tally in tallies { tally.days > 0 or tally == Tally {} }
}

fn month(db: State, which: YearMonth, edit turns: List<Int>) -> Map<Text, Tally> {
  proved require turns == figures.turns_in(db, which.year, which.month - 1)
  claim is_right(db, which, result) and turns == figures.turns_in(db, which.year, which.month)

  ids = db.institutes.all().keys()
  prove identical(ids[..], figures.institute_ids(db))
  prove ids.all_distinct(id => id)
  settled =
    shares.settle(days_in(db, ids, which), credits_for(db, ids, accepted_in(db, which)), turns)
  prove identical(settled.days[..], figures.days_at_each(db, which))
  prove every i, id in ids { settled.days[i] > 0 or settled.earned[i] == 0 } by {
    figures.credit_needs_days(db, id, which, figures.shifts_in(db, which, :accepted))
  }

  var tallies = Map<Text, Tally>()
  for i, id in ids {
    invariant tallies.keys() == ids[..i]
    invariant tallies.values().map(it => it.share) == settled.shares[..i]
    invariant tallies.values().sum(it => it.earned) == settled.earned[..i].sum()
    invariant every j in 0..i {
      tallies.get(ids[j])
        == Tally { days: settled.days[j], earned: settled.earned[j], share: settled.shares[j] }
    }

    tallies[id] = Tally {
      days: settled.days[i],
      earned: settled.earned[i],
      share: settled.shares[i],
    }
  }

  turns = settled.turns
  tallies
}

// Returns the days of membership at each of these institutes.
pub fn days_in(db: State, ids: [Text], which: YearMonth) -> List<Int> {
  proved require ids.all_distinct(id => id)
  claim result.size == ids.size
  claim every i, id in ids { result[i] == figures.days_at(db, id, which) }

  var days = List.filled(ids.size, 0)
  people = db.people.all().values()
  for done, person in people {
    invariant every i, id in ids {
      days[i] == people[..done].sum(it => figures.days_of(it.memberships, id, which))
    }

    for at, it in person.memberships {
      invariant every i, id in ids {
        days[i]
          == people[..done].sum(p => figures.days_of(p.memberships, id, which))
            + figures.days_of(person.memberships[..at], id, which)
      }

      days[position(ids, it.institute_id)] += it.days_in(which)
    }
  }

  days
}

pub fn credits_for(db: State, ids: [Text], accepted: [Shift]) -> List<Credit> {
  proved require ids.all_distinct(id => id)
  claim result.sum(it => it.points) == accepted.sum(it => it.points)
  claim every i, id in ids {
    result.sum(it => if it.institute == i { it.points } else { 0 })
      == figures.points_for(db, id, accepted)
  }

  accepted.map(shift => Credit {
    institute: position(ids, credited_institute(db, shift)),
    points: shift.points,
  })
}

fn position(ids: [Text], id: Str) -> Size {
  ids.find_where(it => it == id) else panic("no such institute")
}

pub fn accepted_in(db: State, which: YearMonth) -> List<Shift> { shifts_in(db, which, :accepted) }

pub fn waiting_in(db: State, which: YearMonth) -> List<Shift> { shifts_in(db, which, :waiting) }

fn shifts_in(db: State, which: YearMonth, status: Status) -> List<Shift> {
  claim identical(result[..], figures.shifts_in(db, which, status))

  rows = db.shifts.all_with_key(it => it.month, (which.year, which.month, Int(status))).to_list()
  spec wanted = db.shifts.entries().filter(((_, shift)) => figures.is_in(shift, which, status))
  proof same_members_sorted(rows, wanted, (a, b) => a.0 < b.0)
  rows.map(((_, shift)) => shift)
}

// Returns the id of the institute that the person belonged to on the shift's date.
pub fn credited_institute(db: State, accepted: Shift) -> Text {
  claim every id: Text { figures.counts_for(db, accepted, id) == (id == result) }

  membership.institute_on(db.person(accepted.person_id).memberships, accepted.slot.day)
    else panic("the invariants give every accepted shift an institute")
}
