// An amount of health, and how to divide it into whole points.

pub const max_health = 1_000_000_000_000

pub type Health = Int where 0 <= it <= max_health

// The limit lets a weight be multiplied by any Health.
pub type Weight = i128 where 0 <= it <= 100_000_000_000_000_000_000_000_000

// Whether `amount` is less than a point from numerator / denominator. So a whole number is kept.
pub spec fn is_rounded(amount: Int, numerator: Int, denominator: Int) -> Bool {
  (amount - 1) * denominator < numerator < (amount + 1) * denominator
}

// An exact number of points for each unit of weight.
pub data Rate { points: i128, per: i128 } where points >= 0 and per > 0

// Divides `total` in proportion to the weights.
pub fn divide(total: Health, weights: [Weight], wins_tie: fn(Int, Int) -> Bool) -> List<Int> {
  proved require weights.sum() > 0
  claim result.size == weights.size
  claim result.sum() == total
  claim every i in 0..weights.size { is_rounded(result[i], total * weights[i], weights.sum()) }

  pay(total, Rate { points: total, per: weights.sum() }, weights, wins_tie)
}

// Pays each weight at the rate, out of a `total` that may itself have been rounded. Every part is
// rounded down, and the points left over go to the parts that lost the most by that. Of two that
// lost the same, `wins_tie` is given the positions, and says whether the first comes first.
pub fn pay(total: Int, rate: Rate, weights: [Weight], wins_tie: fn(Int, Int) -> Bool) -> List<Int> {
  proved require is_rounded(total, rate.points * weights.sum(), rate.per)
  claim result.size == weights.size
  claim result.sum() == total
  claim every i in 0..weights.size { is_rounded(result[i], rate.points * weights[i], rate.per) }

  if weights.size == 1 { return [total] }

  var parts = List<Int>(), losses = List<i128>(), short = List<Int>()
  parts.reserve(weights.size)
  losses.reserve(weights.size)
  for at, weight in weights {
    invariant parts.size == at and losses.size == at
    invariant every i in 0..at {
      parts[i] * rate.per + losses[i] == rate.points * weights[i] and 0 <= losses[i] < rate.per
    }

    invariant are_distinct_positions(short, at) and every i in short { losses[i] > 0 }
    invariant 0
      <= rate.points * weights[..at].sum() - parts.sum() * rate.per
      <= short.size * rate.per

    exact = rate.points * weight
    parts.push(Int(exact / rate.per))
    losses.push(exact % rate.per)
    if losses[at] > 0 { short.push(at) }
  }

  left_over = total - parts.sum()
  prove 0 <= left_over <= short.size  // No part lost as much as a point.
  short.sort_with((a, b) => losses[a] > losses[b] or (losses[a] == losses[b] and wins_tie(a, b)))
  round_up(edit parts, short[..left_over])
  parts
}

fn round_up(edit parts: List<Int>, chosen: [Int]) {
  proved require are_distinct_positions(chosen, parts.size)
  claim parts.size == old parts.size and parts.sum() == old parts.sum() + chosen.size
  claim every i in 0..parts.size {
    parts[i] == (old parts)[i] + if chosen.has(i) { 1 } else { 0 }
  }

  for position in chosen { parts[position] += 1 }
}

spec fn are_distinct_positions(positions: [Int], size: Int) -> Bool {
  every i in 0..positions.size {
    0 <= positions[i] < size and every j in 0..i { positions[j] != positions[i] }
  }
}
