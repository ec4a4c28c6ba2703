expect divide(100, [1, 1, 1]) == [34, 33, 33]
expect divide(10, [1, 0, 2]) == [3, 0, 7]
expect divide(0, [5, 7]) == [0, 0]

test "each part is less than a point from its exact share" (total: Health, others: List<Weight>) {
  weights: List<Weight> = others + [1]
  whole: i128 = weights.sum()
  for i, part in divide(total, weights) {
    exact = weights[i] * total
    expect part == exact / whole or (part == exact / whole + 1 and exact % whole > 0)
  }
}
