// Each part is owed this many millionths, and an earlier one wins a tie.
fn turns(owed: [Int]) -> List<Turn> {
  List.filled_by(owed.size, i => Turn {
    millionths: owed[i],
    tie: debts.Tie { earned: i, caster: "", effect: "" },
  })
}

fn divide(total: Health, weights: [Weight], owed: [Int]) -> List<Int> {
  pay(total, Fraction { top: total, bottom: weights.sum() }, weights, turns(owed))
}

expect divide(100, [1, 1, 1], [0, 0, 0]) == [34, 33, 33]
expect divide(10, [1, 0, 2], [1, 9, 2]) == [3, 0, 7]
expect divide(0, [5, 7], [9, 9]) == [0, 0]
expect divide(100, [1, 1, 1], [-2, -2, -1]) == [33, 33, 34]

test "a total that was rounded either way is paid out, and a whole share stays whole" {
  thirds = Fraction { top: 1, bottom: 3 }
  expect pay(4, thirds, [6, 4, 4], turns([9, 0, 0])) == [2, 1, 1]
  expect pay(5, thirds, [6, 4, 4], turns([9, 0, 0])) == [2, 2, 1]
}

test "the next in turn is the one that's owed most, of the parts that were rounded down" {
  thirds = Fraction { top: 1, bottom: 3 }
  expect next_in_turn([2, 2, 1, 1], thirds, [6, 4, 4, 4], turns([9, 8, 1, 2])) == 3
  expect next_in_turn([2, 2], thirds, [6, 4], turns([9, 8])) is none
}

// This can be multiplied by any Health.
type Portion = i128 where 0 <= it <= 100_000_000_000_000_000_000_000_000

test "each part is less than a point from its exact share" (
  total: Health,
  others: List<(Portion, Int)>,
) {
  weights: List<Weight> = others.map(other => Weight(other.0)) + [1]
  whole: i128 = weights.sum()
  for i, part in divide(total, weights, others.map(other => other.1) + [0]) {
    exact = weights[i] * total
    expect part == exact / whole or (part == exact / whole + 1 and exact % whole > 0)
  }
}

// ## Shares with no fixed total

fn round_tenths(tenths: [Int], owed: [Int]) -> List<Int> {
  round_in_turn(tenths.map(top => Fraction { top, bottom: 10 }), turns(owed))
}

test "a total is rounded up just when the next in turn is owed half a point" {
  expect round_tenths([14], [499_999]) == [1]
  expect round_tenths([11], [500_000]) == [2]
  expect round_tenths([7, 7], [400_000, 900_000]) == [0, 1]
  expect round_tenths([7, 7], [500_000, 900_000]) == [1, 1]
}

test "a whole total or a whole share is paid as it is, whatever is owed" {
  expect round_tenths([5, 5], [900_000, 900_000]) == [1, 0]
  expect round_tenths([5, 5], [-900_000, -800_000]) == [0, 1]
  expect round_tenths([20, 4], [900_000, 400_000]) == [2, 0]
}
