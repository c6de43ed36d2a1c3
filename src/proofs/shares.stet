// Why `divide`, which hands out the left-over points one by one, gives the shares that are defined.
part of shares

// Each share is its exact part rounded up or down, and none was rounded up out of turn.
spec fn is_rounded_in_turn(points: Int, days: [Int], shares: [Int], short: [Int]) -> Bool {
  whole = days.sum()
  shares.size == days.size and short.size == days.size and every i in 0..days.size {
    shares[i] >= 0
      and short[i] == points * days[i] - shares[i] * whole
      and -whole < short[i] < whole
      and every j in 0..days.size {
        short[i] + whole > short[j] or (short[i] + whole == short[j] and i < j)
      }
  }
}

// Those that were rounded up are just the ones that come first in line, and there are as many of
// them as there were points left over.
proof fn is_share(points: Int, days: [Int], shares: [Int], short: [Int], i: Int) {
  require points > 0 and days.sum() > 0 and days.all(count => count >= 0) and 0 <= i < days.size
  require is_rounded_in_turn(points, days, shares, short) and shares.sum() == points
  claim shares[i] == share_of(points, days, i)

  everyone = range_list(0, days.size)
  prove every j in 0..days.size {
    shares[j] == rounded_down(points, days, j) + Int(short[j] < 0)
      and points * days[j] % days.sum()
        == if short[j] < 0 { short[j] + days.sum() } else { short[j] }
  }

  prove everyone.sum(j => shares[j]) == points
  prove everyone.sum(j => Int(short[j] < 0))
    == points - everyone.sum(j => rounded_down(points, days, j))
  if short[i] < 0 {
    sum_differs_at(everyone, i, j => Int(short[j] < 0), j => Int(short[j] < 0 and j != i))
    sum_le(everyone, j => Int(goes_before(points, days, j, i)), j => Int(short[j] < 0 and j != i))
  } else {
    sum_le(everyone, j => Int(short[j] < 0), j => Int(goes_before(points, days, j, i)))
  }
}
