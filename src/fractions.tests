fn total_of(parts: [(i128, i128)]) -> (Int, Bool) {
  Total { rounded_down, is_whole } = total(parts.map(((top, bottom)) => Fraction { top, bottom }))
  (rounded_down, is_whole)
}

expect total_of([]) == (0, true)
expect total_of([(1, 3), (1, 6), (4, 3), (1, 6)]) == (2, true)

test "a total that's a hair from whole isn't taken for whole" {
  huge: i128 = 1_000_000_000_000_000_000_000_000_000
  expect total_of([(huge - 1, huge), (1, huge + 1)]) == (0, false)
  expect total_of([(huge - 1, huge), (2, 2 * huge)]) == (1, true)
  expect total_of([(huge - 1, huge), (1, huge - 1)]) == (1, false)
}
