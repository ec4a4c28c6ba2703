// The arithmetic behind the claims in credit.stet.
part of credit

spec fn total_weight(pools: [Pool], boosts: Int, exposures: Int) -> Int {
  strength_on(pools, :boost) * (2 * hundred_percent + exposures)
    + strength_on(pools, :expose) * (2 * hundred_percent + boosts)
}

proof fn attacker_keeps_plain(amount: Int, kept: Int, removed: Int, boosted: Int, exposed: Int) {
  spec unaided = removed * hundred_percent * hundred_percent

  require removed >= 0 and boosted > 0 and exposed > 0
  require kept >= 2 * unaided and is_rounded(amount, kept, 2 * boosted * exposed)

  claim (amount + 1) * (boosted * exposed) > unaided
  claim kept > 2 * unaided or is_rounded(amount, unaided, boosted * exposed)
}

proof fn formula_is_fair(credits: Credits, removed: Int, pools: [Pool]) {
  require removed >= 0 and credits.follow_formula(removed, pools)
  claim credits.is_fair()

  spec boosted = hundred_percent + strength_on(pools, :boost)
  spec exposed = hundred_percent + strength_on(pools, :expose)
  prove every a in credits.earnings {
    every b in credits.earnings { a.kind != b.kind or a.keeps_up_with(b) }
  } by {
    spec opposite = if a.kind is :boost { exposed } else { boosted }
    if a.kind == b.kind {
      same_rate_is_fair(a, b, removed * (hundred_percent + opposite), 2 * boosted * exposed)
    }
  }

  prove every a in credits.earnings {
    every share in a.shares { share.amount >= 0 }
  } by {
    spec opposite = if a.kind is :boost { exposed } else { boosted }
    paid_is_not_negative(a, removed * (hundred_percent + opposite), 2 * boosted * exposed)
  }
}

proof fn paid_is_not_negative(earning: Earning, points: Int, per: Int) {
  require points >= 0 and per > 0 and earning.is_paid_at(points, per)
  claim every share in earning.shares { share.amount >= 0 }
}

proof fn same_rate_is_fair(a: Earning, b: Earning, points: Int, per: Int) {
  require points >= 0 and per > 0 and a.is_paid_at(points, per) and b.is_paid_at(points, per)
  claim a.keeps_up_with(b)

  rounding_keeps_order(a.total(), a.strength, b.total(), b.strength, points, per)
}

// If x is as strong as y, then a + 1 > x's exact share >= y's exact share > b - 1.
proof fn rounding_keeps_order(a: Int, x: Fraction, b: Int, y: Fraction, points: Int, per: Int) {
  require points >= 0 and per > 0
  require is_rounded(a, points * x.top, per * x.bottom)
  require is_rounded(b, points * y.top, per * y.bottom)
  claim x.is_less(y) or a >= b - 1
}

// ## Bids

spec fn weight_of(bids: [Bid]) -> Int { bids.sum(bid => bid.weight) }

spec fn are_bids_for(bids: [Bid], pools: [Pool]) -> Bool {
  (every bid in bids {
    any pool in pools {
      any influence in pool.influences { bid.earning.is_for(pool, influence) }
    }
  })
    and every pool in pools {
      every influence in pool.influences {
        influence.stakes.is_empty() or any bid in bids { bid.earning.is_for(pool, influence) }
      }
    }
}

spec fn Share.is_short(self, points: Int, per: Int) -> Bool {
  @amount * (per * @strength.bottom) < points * @strength.top
}

// Whether the effect is rounded down at this rate, and has a caster who can take a spare point
// unless it's whole.
spec fn Bid.is_made_at(self, points: Int, per: Int) -> Bool {
  is_rounded_down(@weight, points * @earning.strength.top, @earning.strength.bottom)
    and is_rounded_down(@earning.total(), @weight, per)
    and @earning.is_paid_at(points, per)
    and @earning.counts_unpaid_at(points, per)
    and (@earning.total() * (per * @earning.strength.bottom) == points * @earning.strength.top
      or (@next is some(at)
        and at < @earning.shares.size
        and @earning.shares[at].is_short(points, per)))
}

// Whether this is the bid's earning, brought up to `amount` by paying the caster who was next.
spec fn Earning.settles(self, bid: Bid, amount: Int) -> Bool {
  was = bid.earning
  @effect == was.effect
    and @kind == was.kind
    and @strength == was.strength
    and @total() == amount
    and @shares.size == was.shares.size
    and every i, share in @shares {
      spare = if bid.next is some(at) and at == i { amount - was.total() } else { 0 }
      share.caster == was.shares[i].caster
        and share.strength == was.shares[i].strength
        and share.amount == was.shares[i].amount + spare
        and share.unpaid == was.shares[i].unpaid - spare * debts.point
    }
}

proof fn rounds_from_below(amount: Int, least: Int, points: Int, per: Int) {
  require is_rounded_down(least, points, per) and is_rounded(amount, points, per)
  claim 0 <= amount - least <= 1
}

proof fn weight_rounds_alike(amount: Int, weight: Int, top: Int, bottom: Int, per: Int) {
  require bottom > 0 and per > 0
  require is_rounded_down(weight, top, bottom) and is_rounded(amount, weight, per)
  claim is_rounded(amount, top, per * bottom)
}

// An effect's part of its pool is `pool / ties`, and its two weights each drop less than a unit.
proof fn weights_drop_little(pool: Int, ties: Int, allied: Int, hostile: Int, bid: Int, kept: Int) {
  require ties > 0 and allied + hostile > 0
  require is_rounded_down(bid, pool * allied, ties * (allied + hostile))
  require is_rounded_down(kept, pool * hostile, ties * (allied + hostile))
  claim 0 <= pool - (bid + kept) * ties <= 2 * ties
}

proof fn settled_is_paid(earning: Earning, bid: Bid, amount: Int, points: Int, per: Int) {
  require per > 0 and bid.is_made_at(points, per)
  require is_rounded(amount, bid.weight, per) and earning.settles(bid, amount)
  claim earning.is_paid_at(points, per)

  prove amount == bid.earning.total()
    or (amount == bid.earning.total() + 1 and bid.earning.total() * per != bid.weight)
}

proof fn settled_are_for(earnings: [Earning], bids: [Bid], parts: [Int], pools: [Pool]) {
  require are_bids_for(bids, pools) and earnings.size == bids.size <= parts.size
  require every i, earning in earnings { earning.settles(bids[i], parts[i]) }
  claim are_for(earnings, pools)

  prove every i, bid in bids {
    every pool in pools {
      every influence in pool.influences {
        earnings[i].is_for(pool, influence) or not bid.earning.is_for(pool, influence)
      }
    }
  }
}

// ## Payouts

// Whether each caster has its exact part of the amount, rounded, and one of them can take a spare
// point unless the amount is exact.
spec fn Payout.divides(
  self,
  amount: Int,
  influence: Influence,
  cast_strength: Fraction,
  rate: Fraction,
) -> Bool {
  per = rate.bottom * cast_strength.bottom
  @shares.size == influence.stakes.size
    and @shares.sum(share => share.amount) == amount
    and (every i, share in @shares {
      share.caster == influence.stakes[i].caster
        and share.strength.top == cast_strength.top * influence.stakes[i].casts.size
        and share.strength.bottom == cast_strength.bottom
        and is_rounded(share.amount, rate.top * share.strength.top, per)
        and share.counts_unpaid_at(rate.top, rate.bottom)
    })
    and (amount * per == rate.top * cast_strength.top * influence.allied()
      or (@next is some(at) and at < @shares.size and @shares[at].is_short(rate.top, rate.bottom)))
}

// If no part is rounded down, then their total is over unless every part is exact.
proof fn none_makes_up_for_another(parts: [Int], rate: Fraction, weights: [Weight]) {
  require parts.size == weights.size
  require every i, part in parts { part * rate.bottom >= rate.top * weights[i] }
  claim parts.sum() * rate.bottom >= rate.top * weights.sum()
  claim parts.sum() * rate.bottom > rate.top * weights.sum()
    or every i, part in parts { part * rate.bottom == rate.top * weights[i] }

  spec last = parts.size - 1
  if last >= 0 {
    none_makes_up_for_another(parts[..last], rate, weights[..last])
  }
}

// ## Turns

// Whether the turn is what the caster at `next` is owed, and no other should have come first.
spec fn are_in_turn(
  shares: [Share],
  effect: Name,
  next: Size?,
  turn: Turn,
  account: fn(Name, Name) -> Account,
) -> Bool {
  (every share in shares {
    (share.unpaid >= 0 or share.debt(effect, account) >= turn.millionths)
      and (share.unpaid <= 0 or share.debt(effect, account) <= turn.millionths)
  })
    and if next is some(at) {
      shares.get(at) is some(share)
        and 0 <= share.unpaid < debts.point
        and share.debt(effect, account) == turn.millionths
    }
}

spec fn Bid.is_in_turn(self, account: fn(Name, Name) -> Account) -> Bool {
  are_in_turn(@earning.shares, @earning.effect, @next, @turn, account)
}

// Whether the turn is what the caster is owed, and `unpaid` says which way `exact / per` was
// rounded.
spec fn Share.is_owed(
  self,
  turn: Turn,
  effect: Name,
  exact: Int,
  per: Int,
  account: fn(Name, Name) -> Account,
) -> Bool {
  @debt(effect, account) == turn.millionths
    and @unpaid < debts.point
    and (@unpaid < 0) == (@amount * per > exact)
    and (@unpaid <= 0 or @amount * per < exact)
}

spec fn Earning.is_ranked_as(
  self,
  bid: Bid,
  amount: Int,
  points: Int,
  per: Int,
  account: fn(Name, Name) -> Account,
) -> Bool {
  @counts_unpaid_at(points, per)
    and @rounds_up_none_below(bid.turn.millionths, account)
    and @rounds_down_none_above(bid.turn.millionths, account)
    and (if @is_over(points, per) { amount * per > bid.weight })
    and if @is_under(points, per) { amount * per < bid.weight }
}

proof fn settled_is_ranked(
  earning: Earning,
  bid: Bid,
  amount: Int,
  points: Int,
  per: Int,
  account: fn(Name, Name) -> Account,
) {
  require per > 0 and bid.is_made_at(points, per) and bid.is_in_turn(account)
  require is_rounded(amount, bid.weight, per) and earning.settles(bid, amount)
  claim earning.is_ranked_as(bid, amount, points, per, account)

  prove amount == bid.earning.total() or amount == bid.earning.total() + 1
}

proof fn all_are_settled(
  credits: Credits,
  bids: [Bid],
  parts: [Int],
  removed: Int,
  boosts: Int,
  exposures: Int,
  per: Int,
  account: fn(Name, Name) -> Account,
) {
  require per > 0 and credits.earnings.size == bids.size <= parts.size
  require every i, bid in bids {
    bid.is_made_at(points_for(bid.earning.kind, removed, boosts, exposures), per)
      and bid.is_in_turn(account)
      and is_rounded(parts[i], bid.weight, per)
      and credits.earnings[i].settles(bid, parts[i])
  }

  claim every i, earning in credits.earnings {
    points = points_for(earning.kind, removed, boosts, exposures)
    earning.is_paid_at(points, per)
      and earning.is_ranked_as(bids[i], parts[i], points, per, account)
  } by {
    spec points = points_for(earning.kind, removed, boosts, exposures)
    settled_is_paid(earning, bids[i], parts[i], points, per)
    settled_is_ranked(earning, bids[i], parts[i], points, per, account)
  }
}

proof fn unpaid_is_remainder(unpaid: Int, amount: Int, exact: Int, per: Int) {
  require per > 0 and exact >= 0 and is_rounded(amount, exact, per)
  require debts.is_of(unpaid, exact - amount * per, per)
  claim (unpaid < 0) == (amount * per > exact) and unpaid < debts.point
  claim unpaid <= 0 or amount * per < exact
  claim (exact % per * debts.point).floor_div(per)
    == unpaid + if unpaid < 0 { debts.point } else { 0 }

  prove exact / per == if amount * per > exact { amount - 1 } else { amount }
}

// Whether no bid, nor the attacker, was rounded up while one that's owed more was rounded down.
spec fn are_paid_in_turn(
  bids: [Bid],
  parts: [Int],
  kept: Int,
  per: Int,
  attacker_owed: Int,
) -> Bool {
  if per <= 0 or parts.size != bids.size + 1 { return false }
  attackers_debt = debts.in_millionths(attacker_owed + (kept % per * debts.point).floor_div(per))
  every i, a in bids {
    (if parts[i] * per > a.weight {
      (parts[bids.size] * per >= kept or a.turn.millionths >= attackers_debt)
        and every j, b in bids {
          parts[j] * per >= b.weight or a.turn.millionths >= b.turn.millionths
        }
    })
      and if parts[i] * per < a.weight and parts[bids.size] * per > kept {
        attackers_debt >= a.turn.millionths
      }
  }
}

proof fn turns_pay_most_owed(
  credits: Credits,
  bids: [Bid],
  parts: [Int],
  kept: Int,
  removed: Int,
  pools: [Pool],
  attacker_owed: Int,
  account: fn(Name, Name) -> Account,
) {
  spec boosts = strength_on(pools, :boost)
  spec exposures = strength_on(pools, :expose)
  spec per = 2 * (hundred_percent + boosts) * (hundred_percent + exposures)

  require are_paid_in_turn(bids, parts, kept, per, attacker_owed)
  require credits.earnings.size == bids.size and credits.attacker == parts[bids.size]
  require kept == removed * (2 * hundred_percent * hundred_percent)
    or pools.any(pool => pool.has_hostile())
  require every i, earning in credits.earnings {
    points = points_for(earning.kind, removed, boosts, exposures)
    earning.is_ranked_as(bids[i], parts[i], points, per, account)
  }

  claim credits.pay_most_owed(removed, pools, attacker_owed, account)
}
