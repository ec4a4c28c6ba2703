// The arithmetic of sums of fractions.
part of fractions

spec fn BigFraction.equals(self, other: BigFraction) -> Bool {
  @top * other.bottom == other.top * @bottom
}

proof fn plus_keeps_equal(a: BigFraction, b: BigFraction, part: Fraction) {
  require a.equals(b)
  claim a.plus(part).equals(b.plus(part))
}

proof fn equals_chain(a: BigFraction, b: BigFraction, c: BigFraction) {
  require b.bottom > 0 and a.equals(b) and b.equals(c)
  claim a.equals(c)
}

proof fn equals_round_alike(a: BigFraction, b: BigFraction, total: Total) {
  require a.bottom > 0 and b.bottom > 0 and a.equals(b) and total.is_of(a)
  claim total.is_of(b)
}

proof fn combining_adds(before: [Fraction], after: [Fraction], at: Int, part: Fraction) {
  require 0 <= at < before.size == after.size
  require every i in 0..before.size { i == at or after[i] == before[i] }
  require after[at].bottom == before[at].bottom == part.bottom
  require after[at].top == before[at].top + part.top
  claim sum_of(after).bottom == sum_of(before).bottom
  claim sum_of(after).top * part.bottom == sum_of(before).plus(part).top

  spec last = before.size - 1
  if at < last { combining_adds(before[..last], after[..last], at, part) }
}

pub proof fn at_most_chain(
  sum: BigFraction,
  top: Int,
  bottom: Int,
  more_top: Int,
  more_bottom: Int,
) {
  require sum.bottom > 0 and bottom > 0 and more_bottom > 0
  require sum.is_at_most(top, bottom) and top * more_bottom <= more_top * bottom
  claim sum.is_at_most(more_top, more_bottom)
}

proof fn plus_is_at_most(sum: BigFraction, part: Fraction, limit: Int, each: Int, bottom: Int) {
  require sum.bottom > 0
    and sum.is_at_most(limit, bottom)
    and part.top * bottom <= each * part.bottom
  claim sum.plus(part).is_at_most(limit + each, bottom)
}

pub proof fn limits_add_up(
  before: [Fraction],
  more: [Fraction],
  limit: Int,
  each: Int,
  bottom: Int,
) {
  require sum_of(before).is_at_most(limit, bottom)
  require every part in more { part.top * bottom <= each * part.bottom }
  claim sum_of(before + more).is_at_most(limit + more.size * each, bottom)

  if more.last() is some(last) {
    spec rest = more[..more.size - 1]
    limits_add_up(before, rest, limit, each, bottom)
    plus_is_at_most(sum_of(before + rest), last, limit + rest.size * each, each, bottom)
  }
}
