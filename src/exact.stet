// Adds up fractions of a point exactly, though their common denominator may not fit in an i128.
part proofs/exact

import big { Integer }

pub data Exact { points: i128, per: i128 } where points >= 0 and per > 0

pub data Total { rounded_down: Int, is_whole: Bool }

pub spec data Sum { points: Int, per: Int }

pub spec fn Sum.plus(self, part: Exact) -> Sum {
  Sum { points: @points * part.per + part.points * @per, per: @per * part.per }
}

pub spec fn Sum.is_at_most(self, points: Int, per: Int) -> Bool { @points * per <= points * @per }

pub spec fn sum_of(parts: [Exact]) -> Sum {
  claim result.per > 0

  last = parts.last() else return Sum { points: 0, per: 1 }
  sum_of(parts[..parts.size - 1]).plus(last)
}

pub spec fn Total.is_of(self, sum: Sum) -> Bool {
  @rounded_down * sum.per <= sum.points < (@rounded_down + 1) * sum.per
    and @is_whole == (@rounded_down * sum.per == sum.points)
}

pub fn total(parts: [Exact]) -> Total {
  claim result.is_of(sum_of(parts))

  sums = combine_alike(parts)
  var points = Integer.from_int(0), per = Integer.from_int(1)
  for at, part in sums {
    invariant points.value() == sum_of(sums[..at]).points and per.value() == sum_of(sums[..at]).per

    scale = Integer.from_i128(part.per)
    points = points.mul(scale).add(Integer.from_i128(part.points).mul(per))
    per = per.mul(scale)
  }

  division = points.div_rem_floor(per) else panic("no denominator is 0")
  found = Total {
    rounded_down: division.quotient.to_int() else panic("it's a part of someone's health"),
    is_whole: division.remainder.is_zero(),
  }

  proof equals_round_alike(sum_of(sums), sum_of(parts), found)
  found
}

// Adds up the parts that have the same denominator. This is for speed, since a hit with thousands
// of effects has only dozens of those.
fn combine_alike(parts: [Exact]) -> List<Exact> {
  claim sum_of(result).equals(sum_of(parts))

  var sums = List<Exact>()
  for at, part in parts {
    // Combining changes the denominator of the sum, but not its value.
    invariant sum_of(sums).equals(sum_of(parts[..at]))

    spec before = sums
    proof plus_keeps_equal(sum_of(before), sum_of(parts[..at]), part)
    if sums.find_where(sum => sum.per == part.per) is some(alike) {
      sums[alike].points += part.points
      proof combining_adds(before, sums, alike, part)
      proof equals_chain(sum_of(sums), sum_of(before).plus(part), sum_of(parts[..at]).plus(part))
    } else {
      sums.push(part)
    }
  }

  sums
}
