import decimal

test "left-over points go to those who lost most by rounding down, whatever their turns" {
  expect divide(10, [28, 56, 10], [0, 9, 0]) == [3, 6, 1]
  expect divide(1, [30, 0, 31], [0, 0, 9]) == [0, 0, 1]
  expect divide(0, [0, 0], [0, 0]) == [0, 0] and divide(0, [], []) == []
}

test "a tie goes to whoever has had fewer turns, and then to the first" {
  expect divide(100, [31, 31, 31], [0, 0, 0]) == [34, 33, 33]
  expect divide(100, [31, 31, 31], [1, 0, 0]) == [33, 34, 33]
  expect divide(101, [31, 31, 31], [2, 2, 1]) == [34, 33, 34]
  expect divide(2, [10, 30], [1, 0]) == [0, 2]
}

test "only a share that's more than its exact part is a turn" {
  expect settle([10, 20, 30, 0], [Credit { institute: 0, points: 3 }], [4, 0, 3, 0]).turns
    == [4, 0, 4, 0]
}

// Hands out one point at a time, to whoever is furthest below their exact part.
fn slowly_divide(points: Int, days: [Int], turns: [Int]) -> List<Int> {
  whole = days.sum()
  var shares = List.filled(days.size, 0)
  for _ in 0..points {
    line = List.filled_by(days.size, i => (shares[i] * whole - points * days[i], turns[i], i))
    shares[line.sorted()[0].2] += 1
  }

  shares
}

test "shares match a slow model, and more days never mean a smaller share" (
  points: u8,
  institutes: List<(u8, u8)>,
) {
  (days, turns) = (institutes.map(it => Int(it.0)), institutes.map(it => Int(it.1)))
  if days.sum() == 0 { return }
  shares = divide(points, days, turns)
  expect shares == slowly_divide(points, days, turns)
  for i in 0..days.size {
    for j in 0..days.size { expect days[i] <= days[j] or shares[i] >= shares[j] }
  }
}

test "January's shares match the library's largest remainder method, at any size" (
  points: u32,
  counts: List<u16>,
) {
  days = counts.map(count => Int(count))
  if days.sum() > 0 {
    expect divide(points, days, days.map(_ => 0)) == decimal.split_by_weights(points, days)
  }
}
