// Adds up fractions of a point exactly, though their common denominator may not fit in an i128.
import big { Integer }

pub data Exact { points: i128, per: i128 } where points >= 0 and per > 0

pub data Total { rounded_down: Int, is_whole: Bool }

pub fn total(parts: [Exact]) -> Total {
  var points = Integer.from_int(0), per = Integer.from_int(1)
  for part in combine_alike(parts) {
    scale = Integer.from_i128(part.per)
    points = points.mul(scale).add(Integer.from_i128(part.points).mul(per))
    per = per.mul(scale)
  }

  division = points.div_rem_floor(per) else panic("no denominator is 0")
  Total {
    rounded_down: division.quotient.to_int() else panic("it's a part of someone's health"),
    is_whole: division.remainder.is_zero(),
  }
}

// Adds up the parts that have the same denominator. This is for speed, since a hit with thousands
// of effects has only dozens of those.
fn combine_alike(parts: [Exact]) -> List<Exact> {
  var sums = List<Exact>()
  for part in parts {
    if sums.find_where(sum => sum.per == part.per) is some(alike) {
      sums[alike].points += part.points
    } else {
      sums.push(part)
    }
  }

  sums
}
