// How one month's points are divided among the institutes. An institute is a position in a list
// here, and ledger.stet supplies the facts.

type WholePoints = Decimal(0)

// The points for one accepted shift, and who gets them.
pub data Credit { institute: Size, points: Size }

// `days` has the days of membership at each institute. Returns each one's share of the points, by
// the largest remainder method. An exact tie goes to the earlier institute.
pub fn divide(points: Size, days: [Int]) -> List<Int> {
  require days.all(count => count >= 0)
  require points == 0 or days.sum() > 0

  // No point is made up or lost.
  claim result.size == days.size and result.sum() == points

  // Each share is less than a point from its exact part, which is points * days[i] / days.sum().
  claim every i in 0..days.size {
    if points > 0 {
      (result[i] - 1) * days.sum() < points * days[i] < (result[i] + 1) * days.sum()
    }
  }

  // Nobody owes less than nothing, and an institute with no members owes nothing.
  claim every i in 0..days.size { result[i] >= 0 and (days[i] > 0 or result[i] == 0) }

  if points == 0 { return List.filled(days.size, 0) }
  shares = WholePoints.units(points).split_by_weights(days) else panic("someone was a member")
  shares.map(share => share.units)
}

// Returns the points that each institute has earned.
pub fn earnings(credits: [Credit], institute_count: Size) -> List<Int> {
  require credits.all(credit => credit.institute < institute_count)

  claim result.size == institute_count and result.sum() == credits.sum(credit => credit.points)
  claim every i in 0..institute_count {
    result[i] == credits.sum(credit => if credit.institute == i { credit.points } else { 0 })
  }

  var earned = List.filled(institute_count, 0)
  for credit in credits { earned[credit.institute] += credit.points }
  earned
}

// Each list has an item for each institute.
pub data Settlement { days: List<Int>, earned: List<Int>, shares: List<Int> }

pub fn settle(days: List<Int>, credits: [Credit]) -> Settlement {
  require days.all(count => count >= 0)
  require credits.all(credit => credit.institute < days.size)

  // The shares add up to the points accepted, so what some are ahead, the others are behind.
  claim result.shares.sum() == credits.sum(credit => credit.points)
  claim result.earned.sum() == result.shares.sum()

  earned = earnings(credits, days.size)
  Settlement { days, earned, shares: divide(earned.sum(), days) }
}
