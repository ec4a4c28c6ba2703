fn earlier(a: Int, b: Int) -> Bool { a < b }

expect divide(100, [1, 1, 1], earlier) == [34, 33, 33]
expect divide(10, [1, 0, 2], earlier) == [3, 0, 7]
expect divide(0, [5, 7], earlier) == [0, 0]
expect divide(100, [1, 1, 1], (a, b) => a > b) == [33, 33, 34]

test "a total that was rounded either way is paid out, and a whole share stays whole" {
  thirds = Rate { points: 1, per: 3 }
  expect pay(4, thirds, [6, 4, 4], earlier) == [2, 1, 1]
  expect pay(5, thirds, [6, 4, 4], earlier) == [2, 2, 1]
}

test "each part is less than a point from its exact share" (total: Health, others: List<Weight>) {
  weights: List<Weight> = others + [1]
  whole: i128 = weights.sum()
  for i, part in divide(total, weights, earlier) {
    exact = weights[i] * total
    expect part == exact / whole or (part == exact / whole + 1 and exact % whole > 0)
  }
}
