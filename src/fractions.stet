// Exact numbers that needn't be whole, such as a strength, a rate of pay or a share of a hit.
part proofs/fractions

import big { Integer }

pub data Fraction { top: i128, bottom: i128 } where top >= 0 and bottom > 0

pub fn Fraction.times(self, other: Fraction) -> Fraction {
  Fraction { top: @top * other.top, bottom: @bottom * other.bottom }
}

pub spec fn Fraction.equals(self, top: Int, bottom: Int) -> Bool { @top * bottom == top * @bottom }

pub spec fn Fraction.is_less(self, other: Fraction) -> Bool {
  @top * other.bottom < other.top * @bottom
}

// ## Sums

// A fraction for claims to use, whose top and bottom have no limit.
pub spec data BigFraction { top: Int, bottom: Int }

pub spec fn BigFraction.plus(self, part: Fraction) -> BigFraction {
  BigFraction { top: @top * part.bottom + part.top * @bottom, bottom: @bottom * part.bottom }
}

pub spec fn BigFraction.is_at_most(self, top: Int, bottom: Int) -> Bool {
  @top * bottom <= top * @bottom
}

pub spec fn sum_of(parts: [Fraction]) -> BigFraction {
  claim result.bottom > 0

  last = parts.last() else return BigFraction { top: 0, bottom: 1 }
  sum_of(parts[..parts.size - 1]).plus(last)
}

pub data Total { rounded_down: Int, is_whole: Bool }

pub spec fn Total.is_of(self, sum: BigFraction) -> Bool {
  @rounded_down * sum.bottom <= sum.top < (@rounded_down + 1) * sum.bottom
    and @is_whole == (@rounded_down * sum.bottom == sum.top)
}

// Adds up fractions of a point exactly, though their common denominator may not fit in an i128.
pub fn total(parts: [Fraction]) -> Total {
  claim result.is_of(sum_of(parts))

  sums = combine_alike(parts)
  var top = Integer.from_int(0), bottom = Integer.from_int(1)
  for at, part in sums {
    invariant top.value() == sum_of(sums[..at]).top and bottom.value() == sum_of(sums[..at]).bottom

    scale = Integer.from_i128(part.bottom)
    top = top.mul(scale).add(Integer.from_i128(part.top).mul(bottom))
    bottom = bottom.mul(scale)
  }

  division = top.div_rem_floor(bottom) else panic("no denominator is 0")
  found = Total {
    rounded_down: division.quotient.to_int() else panic("it's a part of someone's health"),
    is_whole: division.remainder.is_zero(),
  }

  proof equals_round_alike(sum_of(sums), sum_of(parts), found)
  found
}

// Adds up the parts that have the same denominator. This is for speed, since a hit with thousands
// of effects has only dozens of those.
fn combine_alike(parts: [Fraction]) -> List<Fraction> {
  claim sum_of(result).equals(sum_of(parts))

  var sums = List<Fraction>()
  for at, part in parts {
    // Combining changes the denominator of the sum, but not its value.
    invariant sum_of(sums).equals(sum_of(parts[..at]))

    spec before = sums
    proof plus_keeps_equal(sum_of(before), sum_of(parts[..at]), part)
    if sums.find_where(sum => sum.bottom == part.bottom) is some(alike) {
      sums[alike].top += part.top
      proof combining_adds(before, sums, alike, part)
      proof equals_chain(sum_of(sums), sum_of(before).plus(part), sum_of(parts[..at]).plus(part))
    } else {
      sums.push(part)
    }
  }

  sums
}
