// The arithmetic behind the claims in credit.stet.
part of credit

spec fn total_weight(pools: [Pool], boosts: Int, exposures: Int) -> Int {
  strength_on(pools, :boost) * (2 * plain_damage + exposures)
    + strength_on(pools, :expose) * (2 * plain_damage + boosts)
}

proof fn attacker_keeps_plain(amount: Int, removed: Int, boosted: Int, exposed: Int) {
  require removed >= 0 and boosted > 0 and exposed > 0
  require is_rounded(amount, removed * (2 * plain_damage * plain_damage), 2 * boosted * exposed)
  claim amount >= 0 and is_rounded(amount, removed * plain_damage * plain_damage, boosted * exposed)
}

proof fn formula_is_fair(credits: Credits, removed: Int, pools: [Pool]) {
  require removed >= 0 and credits.follow_formula(removed, pools)
  claim credits.is_fair()

  spec boosted = plain_damage + strength_on(pools, :boost)
  spec exposed = plain_damage + strength_on(pools, :expose)
  prove every a in credits.earnings {
    every b in credits.earnings { a.side != b.side or a.keeps_up_with(b) }
  } by {
    spec opposite = if a.side is :boost { exposed } else { boosted }
    if a.side == b.side {
      same_rate_is_fair(a, b, removed * (plain_damage + opposite), 2 * boosted * exposed)
    }
  }

  prove every a in credits.earnings {
    every share in a.shares { share.amount >= 0 }
  } by {
    spec opposite = if a.side is :boost { exposed } else { boosted }
    paid_is_not_negative(a, removed * (plain_damage + opposite), 2 * boosted * exposed)
  }
}

proof fn paid_is_not_negative(earning: Earning, points: Int, per: Int) {
  require points >= 0 and per > 0 and earning.is_paid_at(points, per)
  claim every share in earning.shares { share.amount >= 0 }
}

proof fn same_rate_is_fair(a: Earning, b: Earning, points: Int, per: Int) {
  require points >= 0 and per > 0 and a.is_paid_at(points, per) and b.is_paid_at(points, per)
  claim a.keeps_up_with(b)

  rounding_keeps_order(a.total(), a.strength, b.total(), b.strength, points, per)
}

// If x is as strong as y, then a + 1 > x's exact share >= y's exact share > b - 1.
proof fn rounding_keeps_order(a: Int, x: Fraction, b: Int, y: Fraction, points: Int, per: Int) {
  require points >= 0 and per > 0
  require is_rounded(a, points * x.top, per * x.bottom)
  require is_rounded(b, points * y.top, per * y.bottom)
  claim x.is_less(y) or a >= b - 1
}
