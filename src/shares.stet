// How one month's points are divided among the institutes. An institute is a position in a list
// here, and ledger.stet supplies the facts.
part proofs/shares

// The points for one accepted shift, and who gets them.
pub data Credit { institute: Size, points: Size }

// Institute i's share, as NOTES.md defines it. Each exact part is rounded down, and the points left
// over go to those who lost most by that. An exact tie goes to the earlier institute.
pub spec fn share_of(points: Int, days: [Int], i: Int) -> Int {
  opaque

  if days.sum() == 0 { return 0 }
  everyone = range_list(0, days.size)
  left_over = points - everyone.sum(j => rounded_down(points, days, j))
  place = everyone.sum(j => Int(goes_before(points, days, j, i)))
  rounded_down(points, days, i) + Int(place < left_over)
}

spec fn rounded_down(points: Int, days: [Int], i: Int) -> Int { points * days[i] / days.sum() }

spec fn goes_before(points: Int, days: [Int], i: Int, j: Int) -> Bool {
  (lost_by_i, lost_by_j) = (points * days[i] % days.sum(), points * days[j] % days.sum())
  lost_by_i > lost_by_j or (lost_by_i == lost_by_j and i < j)
}

// What the institutes would complain of if it were false, whichever way the shares were rounded.
pub spec fn are_fair(shares: [Int], points: Int, days: [Int]) -> Bool {
  adds_up = shares.size == days.size and shares.sum() == points

  // Each share is less than a point from its exact part, which is points * days[i] / days.sum().
  adds_up and every i in 0..days.size {
    (points == 0 or (shares[i] - 1) * days.sum() < points * days[i] < (shares[i] + 1) * days.sum())
      and shares[i] >= 0
      and (days[i] > 0 or shares[i] == 0)
      and every j in 0..days.size { days[i] <= days[j] or shares[i] >= shares[j] }
  }
}

// `days` has the days of membership at each institute. Returns each one's share of the points.
pub fn divide(points: Size, days: [Int]) -> List<Int> {
  require days.all(count => count >= 0)
  require points == 0 or days.sum() > 0

  claim are_fair(result, points, days)
  claim every i in 0..days.size { result[i] == share_of(points, days, i) }

  if points == 0 { return List.filled(days.size, 0) }

  // `short` is how far each share is below its exact part, times `whole`.
  whole = days.sum()
  var shares = List<Int>(), short = List<Int>()
  for at, count in days {
    invariant shares.size == at and short.size == at
    invariant every i in 0..at {
      shares[i] >= 0 and short[i] == points * days[i] - shares[i] * whole and 0 <= short[i] < whole
    }

    invariant short.sum() == points * days[..at].sum() - shares.sum() * whole

    shares.push(points * count / whole)
    short.push(points * count % whole)
  }

  for given in shares.sum()..points {
    invariant shares.sum() == given and short.sum() == (points - given) * whole
    invariant is_rounded_in_turn(points, days, shares, short)

    i = first_largest(short)
    shares[i] += 1
    short[i] -= whole
  }

  prove every i in 0..days.size { shares[i] == share_of(points, days, i) } by {
    is_share(points, days, shares, short, i)
  }

  shares
}

fn first_largest(numbers: [Int]) -> Size {
  claim result < numbers.size
  claim every i, n in numbers {
    n < numbers[result] or (n == numbers[result] and result <= i)
  }

  numbers.find(numbers.max() else 0) else panic("there's an institute")
}

// Returns the points that each institute has earned.
pub fn earnings(credits: [Credit], institute_count: Size) -> List<Int> {
  require credits.all(credit => credit.institute < institute_count)

  claim result.size == institute_count and result.sum() == credits.sum(credit => credit.points)
  claim every i in 0..institute_count {
    result[i] == credits.sum(credit => if credit.institute == i { credit.points } else { 0 })
  }

  var earned = List.filled(institute_count, 0)
  for credit in credits { earned[credit.institute] += credit.points }
  earned
}

// Each list has an item for each institute.
pub data Settlement { days: List<Int>, earned: List<Int>, shares: List<Int> }

pub fn settle(days: List<Int>, credits: [Credit]) -> Settlement {
  require days.all(count => count >= 0)
  require credits.all(credit => credit.institute < days.size)

  // The shares add up to the points accepted, so what some are ahead, the others are behind.
  spec points = credits.sum(credit => credit.points)
  claim are_fair(result.shares, points, days) and result.earned.sum() == points

  // Each institute gets its own days, its own credit and its own share.
  claim result.days == days and result.earned.size == days.size
  claim every i in 0..days.size {
    result.earned[i] == credits.sum(credit => if credit.institute == i { credit.points } else { 0 })
      and result.shares[i] == share_of(points, days, i)
  }

  earned = earnings(credits, days.size)
  Settlement { days, earned, shares: divide(earned.sum(), days) }
}
