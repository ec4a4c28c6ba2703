// An amount of health, and how to divide it into whole points.
import ./debts { Turn }
import ./fractions { BigFraction, Fraction }

pub const max_health = 1_000_000_000_000

pub type Health = Int where 0 <= it <= max_health

pub type Weight = i128 where it >= 0

// Whether `amount` is less than a point from numerator / denominator. So a whole number is kept.
pub spec fn is_rounded(amount: Int, numerator: Int, denominator: Int) -> Bool {
  (amount - 1) * denominator < numerator < (amount + 1) * denominator
}

pub spec fn is_rounded_down(amount: Int, numerator: Int, denominator: Int) -> Bool {
  amount * denominator <= numerator < (amount + 1) * denominator
}

// Returns what a weight loses by being paid `amount`, where a point is `rate.bottom`.
pub fn loss(rate: Fraction, weight: Weight, amount: Int) -> i128 {
  rate.top * weight - rate.bottom * amount
}

// Pays `rate` points for each unit of weight, out of a `total` that may itself have been rounded.
// Every part is rounded down, and the spare points go in turn to the parts that lost anything by
// that.
pub fn pay(total: Int, rate: Fraction, weights: [Weight], turns: [Turn]) -> List<Int> {
  proved require turns.size == weights.size
  proved require is_rounded(total, rate.top * weights.sum(), rate.bottom)
  claim result.size == weights.size
  claim result.sum() == total
  claim every i in 0..weights.size { is_rounded(result[i], rate.top * weights[i], rate.bottom) }

  // No part is rounded up while one that's owed more is rounded down.
  claim every i in 0..weights.size {
    every j in 0..weights.size {
      if result[i] * rate.bottom > rate.top * weights[i]
          and result[j] * rate.bottom < rate.top * weights[j] {
        turns[i].millionths >= turns[j].millionths
      }
    }
  }

  if weights.size == 1 { return [total] }

  var parts = List<Int>(), losses = List<i128>(), short = List<Int>()
  parts.reserve(weights.size)
  losses.reserve(weights.size)
  short.reserve(weights.size)
  for at, weight in weights {
    invariant parts.size == at and losses.size == at
    invariant every i in 0..at {
      parts[i] * rate.bottom + losses[i] == rate.top * weights[i] and 0 <= losses[i] < rate.bottom
    }

    invariant are_distinct_positions(short, at) and every i in short { losses[i] > 0 }
    invariant every i in 0..at { losses[i] == 0 or short.has(i) }
    invariant 0
      <= rate.top * weights[..at].sum() - parts.sum() * rate.bottom
      <= short.size * rate.bottom

    points = rate.top * weight
    parts.push(Int(points / rate.bottom))
    losses.push(points % rate.bottom)
    if losses[at] > 0 { short.push(at) }
  }

  left_over = total - parts.sum()
  prove 0 <= left_over <= short.size  // No part lost as much as a point.
  sort_by_turn(edit short, turns)
  round_up(edit parts, short[..left_over])
  prove every i in 0..weights.size {
    parts[i] * rate.bottom <= rate.top * weights[i] or short[..left_over].has(i)
  }

  prove every i in 0..weights.size {
    parts[i] * rate.bottom >= rate.top * weights[i] or short[left_over..].has(i)
  }

  parts
}

// Returns the position of the part that would get one more spare point, after `pay`. That's none
// if no part was rounded down.
pub fn next_in_turn(parts: [Int], rate: Fraction, weights: [Weight], turns: [Turn]) -> Size? {
  proved require parts.size == weights.size == turns.size
  claim is_next_in_turn(result, parts, rate, weights, turns, parts.size)

  var next: Size? = none
  for at, part in parts {
    // It's the next in turn of the parts so far.
    invariant is_next_in_turn(next, parts, rate, weights, turns, at)

    if loss(rate, weights[at], part) <= 0 { continue }
    if not (next is some(best) and turns[best].is_before(turns[at])) { next = at }
  }

  next
}

// Whether `next` is owed most, of those among the first `count` parts that were rounded down.
pub spec fn is_next_in_turn(
  next: Size?,
  parts: [Int],
  rate: Fraction,
  weights: [Weight],
  turns: [Turn],
  count: Int,
) -> Bool {
  count <= parts.size
    and parts.size == weights.size == turns.size
    and (if next is some(at) {
      at < count and parts[at] * rate.bottom < rate.top * weights[at]
    })
    and every i in 0..count {
      parts[i] * rate.bottom >= rate.top * weights[i]
        or (next is some(at) and turns[i].millionths <= turns[at].millionths)
    }
}

// Pays shares that have no fixed total to come to. Every share is rounded down, and the whole
// points that they lose together go in turn to those that lost any. If a fraction is left, the next
// in turn gets a point for it too, so long as it's owed half of one.
pub fn round_in_turn(shares: [Fraction], turns: [Turn]) -> List<Int> {
  proved require turns.size == shares.size
  claim are_rounded_in_turn(result, shares, turns)

  var parts = List<Int>(), short = List<Int>()
  for at, share in shares {
    invariant parts.size == at and are_distinct_positions(short, at)
    invariant every i in 0..at {
      is_rounded_down(parts[i], shares[i].top, shares[i].bottom)
        and short.has(i) == (parts[i] * shares[i].bottom < shares[i].top)
    }

    invariant is_between(fractions.sum_of(shares[..at]), parts.sum(), short.size)

    proof plus_is_between(fractions.sum_of(shares[..at]), share, parts.sum(), short.size)
    parts.push(Int(share.top / share.bottom))
    if share.top > parts[at] * share.bottom { short.push(at) }
  }

  total = fractions.total(shares)
  var spare = total.rounded_down - parts.sum()

  // There are enough turns.
  prove 0 <= spare <= short.size and (total.is_whole or spare < short.size)
  sort_by_turn(edit short, turns)
  if not total.is_whole and turns[short[spare]].is_owed_half() { spare += 1 }
  round_up(edit parts, short[..spare])
  prove every i, share in shares {
    parts[i] * share.bottom <= share.top or short[..spare].has(i)
  }

  prove every i, share in shares {
    parts[i] * share.bottom >= share.top or short[spare..].has(i)
  }

  parts
}

// Whether each share is rounded, and so is their total. None is rounded up while one that's owed
// more is rounded down. The total isn't rounded up for one that's owed under half a point, or down
// past one that's owed half.
pub spec fn are_rounded_in_turn(parts: [Int], shares: [Fraction], turns: [Turn]) -> Bool {
  sum = fractions.sum_of(shares)
  parts.size == shares.size == turns.size
    and is_rounded(parts.sum(), sum.top, sum.bottom)
    and every i, share in shares {
      is_rounded(parts[i], share.top, share.bottom)
        and (if parts[i] * share.bottom > share.top {
          (parts.sum() * sum.bottom <= sum.top or turns[i].millionths >= 500_000)
            and every j, other in shares {
              parts[j] * other.bottom >= other.top or turns[i].millionths >= turns[j].millionths
            }
        })
        and if parts[i] * share.bottom < share.top {
          parts.sum() * sum.bottom >= sum.top or turns[i].millionths < 500_000
        }
    }
}

spec fn is_between(sum: BigFraction, least: Int, more: Int) -> Bool {
  least * sum.bottom <= sum.top <= (least + more) * sum.bottom
}

proof fn plus_is_between(sum: BigFraction, share: Fraction, least: Int, more: Int) {
  spec whole = share.top / share.bottom

  require sum.bottom > 0 and is_between(sum, least, more)

  claim is_between(
    sum.plus(share),
    least + whole,
    if whole * share.bottom < share.top { more + 1 } else { more },
  )
}

fn sort_by_turn(edit positions: List<Int>, turns: [Turn]) {
  proved require are_distinct_positions(positions, turns.size)
  claim are_distinct_positions(positions, turns.size) and positions.size == old positions.size
  claim every i in 0..turns.size { positions.has(i) == (old positions).has(i) }
  claim every i in 0..positions.size {
    every j in i..positions.size {
      turns[positions[i]].millionths >= turns[positions[j]].millionths
    }
  }

  // The first sort is only for speed, and leaves the second just the ties.
  positions.sort_by_int(at => turns[at].millionths)
  positions.reverse()
  positions.sort_with((a, b) => turns[a].is_before(turns[b]))
}

fn round_up(edit parts: List<Int>, chosen: [Int]) {
  proved require are_distinct_positions(chosen, parts.size)
  claim parts.size == old parts.size and parts.sum() == old parts.sum() + chosen.size
  claim every i in 0..parts.size {
    parts[i] == (old parts)[i] + if chosen.has(i) { 1 } else { 0 }
  }

  for position in chosen { parts[position] += 1 }
}

spec fn are_distinct_positions(positions: [Int], size: Int) -> Bool {
  every i in 0..positions.size {
    0 <= positions[i] < size and every j in 0..i { positions[j] != positions[i] }
  }
}
