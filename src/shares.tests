import decimal

test "left-over points go to those who lost most by rounding down" {
  expect divide(100, [31, 31, 31]) == [34, 33, 33]
  expect divide(10, [28, 56, 10]) == [3, 6, 1]
  expect divide(1, [30, 0, 31]) == [0, 0, 1]
  expect divide(0, [0, 0]) == [0, 0] and divide(0, []) == []
}

// Hands out one point at a time, to whoever is furthest below their exact part.
fn slowly_divide(points: Int, days: [Int]) -> List<Int> {
  whole = days.sum()
  var shares = List.filled(days.size, 0)
  for _ in 0..points {
    shortfalls = List.filled_by(days.size, i => points * days[i] - shares[i] * whole)
    shares[shortfalls.find(shortfalls.max() else 0) else panic("there's an institute")] += 1
  }

  shares
}

test "shares match a slow model, and more days never mean a smaller share" (
  points: u8,
  counts: List<u8>,
) {
  days = counts.map(count => Int(count))
  if days.sum() == 0 { return }
  shares = divide(points, days)
  expect shares == slowly_divide(points, days)
  for i in 0..days.size {
    for j in 0..days.size { expect days[i] <= days[j] or shares[i] >= shares[j] }
  }
}

test "shares match the library's largest remainder method, at any size" (
  points: u32,
  counts: List<u16>,
) {
  days = counts.map(count => Int(count))
  if days.sum() > 0 {
    expect divide(points, days) == decimal.split_by_weights(points, days)
  }
}
