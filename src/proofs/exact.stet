// The arithmetic of sums of fractions.
part of exact

spec fn Sum.equals(self, other: Sum) -> Bool { @points * other.per == other.points * @per }

proof fn plus_keeps_equal(a: Sum, b: Sum, part: Exact) {
  require a.equals(b)
  claim a.plus(part).equals(b.plus(part))
}

proof fn equals_chain(a: Sum, b: Sum, c: Sum) {
  require b.per > 0 and a.equals(b) and b.equals(c)
  claim a.equals(c)
}

proof fn equals_round_alike(a: Sum, b: Sum, total: Total) {
  require a.per > 0 and b.per > 0 and a.equals(b) and total.is_of(a)
  claim total.is_of(b)
}

proof fn combining_adds(before: [Exact], after: [Exact], at: Int, part: Exact) {
  require 0 <= at < before.size == after.size
  require every i in 0..before.size { i == at or after[i] == before[i] }
  require after[at].per == before[at].per == part.per
  require after[at].points == before[at].points + part.points
  claim sum_of(after).per == sum_of(before).per
  claim sum_of(after).points * part.per == sum_of(before).plus(part).points

  spec last = before.size - 1
  if at < last { combining_adds(before[..last], after[..last], at, part) }
}

pub proof fn at_most_chain(sum: Sum, points: Int, per: Int, more_points: Int, more_per: Int) {
  require sum.per > 0 and per > 0 and more_per > 0
  require sum.is_at_most(points, per) and points * more_per <= more_points * per
  claim sum.is_at_most(more_points, more_per)
}

proof fn plus_is_at_most(sum: Sum, part: Exact, limit: Int, each: Int, per: Int) {
  require sum.per > 0 and sum.is_at_most(limit, per) and part.points * per <= each * part.per
  claim sum.plus(part).is_at_most(limit + each, per)
}

pub proof fn limits_add_up(before: [Exact], more: [Exact], limit: Int, each: Int, per: Int) {
  require sum_of(before).is_at_most(limit, per)
  require every part in more { part.points * per <= each * part.per }
  claim sum_of(before + more).is_at_most(limit + more.size * each, per)

  if more.last() is some(last) {
    spec rest = more[..more.size - 1]
    limits_add_up(before, rest, limit, each, per)
    plus_is_at_most(sum_of(before + rest), last, limit + rest.size * each, each, per)
  }
}
