// Why `divide`, which hands out the left-over points one by one, gives the shares that are defined,
// and why equal institutes take turns.
part of shares

// Each share is its exact part rounded up or down, and none was rounded up out of turn.
spec fn is_rounded_in_turn(
  points: Int,
  days: [Int],
  turns: [Int],
  shares: [Int],
  short: [Int],
) -> Bool {
  whole = days.sum()
  shares.size == days.size and short.size == days.size and every i in 0..days.size {
    shares[i] >= 0
      and short[i] == points * days[i] - shares[i] * whole
      and -whole < short[i] < whole
      and every j in 0..days.size {
        short[i] + whole > short[j]
          or (short[i] + whole == short[j] and (turns[i], i) < (turns[j], j))
      }
  }
}

// Those that were rounded up are just the ones that come first in line, and there are as many of
// them as there were points left over.
proof fn is_share(points: Int, days: [Int], turns: [Int], shares: [Int], short: [Int], i: Int) {
  require points > 0 and days.sum() > 0 and days.all(count => count >= 0) and 0 <= i < days.size
  require is_rounded_in_turn(points, days, turns, shares, short) and shares.sum() == points
  require turns.size == days.size
  claim shares[i] == share_of(points, days, turns, i)

  everyone = range_list(0, days.size)
  prove every j in 0..days.size {
    shares[j] == rounded_down(points, days, j) + Int(short[j] < 0)
      and points * days[j] % days.sum()
        == if short[j] < 0 { short[j] + days.sum() } else { short[j] }
  }

  prove everyone.sum(j => shares[j]) == points
  prove everyone.sum(j => Int(short[j] < 0))
    == points - everyone.sum(j => rounded_down(points, days, j))
  if short[i] < 0 {
    sum_differs_at(everyone, i, j => Int(short[j] < 0), j => Int(short[j] < 0 and j != i))
    sum_le(
      everyone,
      j => Int(goes_before(points, days, turns, j, i)),
      j => Int(short[j] < 0 and j != i),
    )
  } else {
    sum_le(everyone, j => Int(short[j] < 0), j => Int(goes_before(points, days, turns, j, i)))
  }
}

// Of two institutes with the same days, one owes more only by having a turn, and never has that
// while it's a turn ahead.
pub proof fn equals_take_turns(points: Int, days: [Int], turns: [Int], i: Int, j: Int) {
  require points >= 0 and days.all(count => count >= 0) and turns.size == days.size
  require 0 <= i < days.size and 0 <= j < days.size and days[i] == days[j]
  require turns[i] <= turns[j] + 1

  spec after = turns_after(points, days, turns)
  claim after[i] <= after[j] + 1
  claim after[i] - turns[i] - share_of(points, days, turns, i)
    == after[j] - turns[j] - share_of(points, days, turns, j)

  if days.sum() > 0 and turns[j] < turns[i] {
    sum_le(
      range_list(0, days.size),
      k => Int(goes_before(points, days, turns, k, j)),
      k => Int(goes_before(points, days, turns, k, i)),
    )
  }
}
