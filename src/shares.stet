// How one month's points are divided among the institutes. An institute is a position in a list
// here, and ledger.stet supplies the facts.
part proofs/shares

// The points for one accepted shift, and who gets them.
pub data Credit { institute: Size, points: Size }

// Institute i's share, as NOTES.md defines it. Each exact part is rounded down, and the points left
// over go to those who lost most by that. An exact tie goes to the institute that has had fewer
// `turns`, which are the year's earlier months that it was rounded up in, and then to the earlier.
pub spec fn share_of(points: Int, days: [Int], turns: [Int], i: Int) -> Int {
  opaque

  require turns.size == days.size and 0 <= i < days.size

  if days.sum() == 0 { return 0 }
  everyone = range_list(0, days.size)
  left_over = points - everyone.sum(j => rounded_down(points, days, j))
  place = everyone.sum(j => Int(goes_before(points, days, turns, j, i)))
  rounded_down(points, days, i) + Int(place < left_over)
}

spec fn rounded_down(points: Int, days: [Int], i: Int) -> Int { points * days[i] / days.sum() }

spec fn goes_before(points: Int, days: [Int], turns: [Int], i: Int, j: Int) -> Bool {
  (lost_by_i, lost_by_j) = (points * days[i] % days.sum(), points * days[j] % days.sum())
  lost_by_i > lost_by_j or (lost_by_i == lost_by_j and (turns[i], i) < (turns[j], j))
}

// Counts this month too, for each institute whose share is more than its exact part.
pub spec fn turns_after(points: Int, days: [Int], turns: [Int]) -> [Int] {
  require turns.size == days.size

  range_list(0, days.size)
    .map(i => turns[i] + Int(share_of(points, days, turns, i) * days.sum() > points * days[i]))
}

// What the institutes would complain of if it were false, whichever way the shares were rounded.
pub spec fn are_fair(shares: [Int], points: Int, days: [Int]) -> Bool {
  adds_up = shares.size == days.size and shares.sum() == points

  // Each share is less than a point from its exact part, which is points * days[i] / days.sum().
  adds_up and every i in 0..days.size {
    (points == 0 or (shares[i] - 1) * days.sum() < points * days[i] < (shares[i] + 1) * days.sum())
      and shares[i] >= 0
      and (days[i] > 0 or shares[i] == 0)
      and every j in 0..days.size { days[i] <= days[j] or shares[i] >= shares[j] }
  }
}

// `days` has the days of membership at each institute. Returns each one's share of the points.
pub fn divide(points: Size, days: [Int], turns: [Int]) -> List<Int> {
  require days.all(count => count >= 0) and turns.size == days.size
  require points == 0 or days.sum() > 0

  claim are_fair(result, points, days)
  claim every i in 0..days.size { result[i] == share_of(points, days, turns, i) }

  if points == 0 { return List.filled(days.size, 0) }

  // `short` is how far each share is below its exact part, times `whole`.
  whole = days.sum()
  var shares = List<Int>(), short = List<Int>()
  for at, count in days {
    invariant shares.size == at and short.size == at
    invariant every i in 0..at {
      shares[i] >= 0 and short[i] == points * days[i] - shares[i] * whole and 0 <= short[i] < whole
    }

    invariant short.sum() == points * days[..at].sum() - shares.sum() * whole

    shares.push(points * count / whole)
    short.push(points * count % whole)
  }

  for given in shares.sum()..points {
    invariant shares.sum() == given and short.sum() == (points - given) * whole
    invariant is_rounded_in_turn(points, days, turns, shares, short)

    i = next_in_line(short, turns)
    shares[i] += 1
    short[i] -= whole
  }

  prove every i in 0..days.size { shares[i] == share_of(points, days, turns, i) } by {
    is_share(points, days, turns, shares, short, i)
  }

  shares
}

fn next_in_line(short: [Int], turns: [Int]) -> Size {
  require short.size > 0 and turns.size == short.size

  claim result < short.size
  claim every i, n in short {
    n < short[result] or (n == short[result] and (turns[result], result) <= (turns[i], i))
  }

  var next: Size = 0
  for i, n in short {
    if n > short[next] or (n == short[next] and turns[i] < turns[next]) { next = i }
  }

  next
}

// Returns the points that each institute has earned.
pub fn earnings(credits: [Credit], institute_count: Size) -> List<Int> {
  require credits.all(credit => credit.institute < institute_count)

  claim result.size == institute_count and result.sum() == credits.sum(credit => credit.points)
  claim every i in 0..institute_count {
    result[i] == credits.sum(credit => if credit.institute == i { credit.points } else { 0 })
  }

  var earned = List.filled(institute_count, 0)
  for credit in credits { earned[credit.institute] += credit.points }
  earned
}

// Each list has an item for each institute. `turns` includes this month.
pub data Settlement { days: List<Int>, earned: List<Int>, shares: List<Int>, turns: List<Int> }

pub fn settle(days: List<Int>, credits: [Credit], turns: [Int]) -> Settlement {
  require days.all(count => count >= 0) and turns.size == days.size
  require credits.all(credit => credit.institute < days.size)

  // The shares add up to the points accepted, so what some are ahead, the others are behind.
  spec points = credits.sum(credit => credit.points)
  claim are_fair(result.shares, points, days) and result.earned.sum() == points

  // Each institute gets its own days, its own credit and its own share.
  claim result.days == days and result.earned.size == days.size
  claim every i in 0..days.size {
    result.earned[i] == credits.sum(credit => if credit.institute == i { credit.points } else { 0 })
      and result.shares[i] == share_of(points, days, turns, i)
  }

  claim result.turns == turns_after(points, days, turns)

  earned = earnings(credits, days.size)
  (total, whole) = (earned.sum(), days.sum())
  shares = divide(total, days, turns)
  counted = List.filled_by(days.size, i => turns[i] + Int(shares[i] * whole > total * days[i]))
  Settlement { days, earned, shares, turns: counted }
}
