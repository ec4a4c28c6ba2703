// Divides the health that one hit removed.
//
// With boosts that total B and exposures that total E, a hit deals (1 + B)(1 + E) times its plain
// damage. The attacker earns the 1. A boost b earns b, and half of the bE that needed both it and
// the exposures. An exposure earns likewise. That's each one's Shapley value: what it adds,
// averaged over every order in which the effects could have been cast.
//
// The hit is divided among pools, each pool among its effects, and each effect among its casters.
// Every stage rounds from exact shares, so the errors don't add up.
part proofs/credit

import ./amounts { Health, Rate, Weight, is_rounded }
import ./events { EventNumber }
import ./names { Name }
import ./rulebook { Side }

pub const plain_damage = 10_000

// Extra damage, in ten-thousandths of the plain damage. The limit is 100 stacks of 1000%.
pub type Strength = Int where 0 < it <= 1_000 * plain_damage

// One ally's casts of one effect, at the moment of a hit.
pub data Stake { caster: Name, casts: List<EventNumber> }

// One effect's casts, which share what it earns. An enemy's cast can strengthen a hit too, as a
// curse of rage does. `hostile` counts those, and the attacker keeps their part.
pub data Influence { effect: Name, stakes: List<Stake>, hostile: Size }

// What gives one strength. That's one effect, or those that tie for strongest in a group, which
// have equal parts of it.
pub data Pool { side: Side, strength: Strength, influences: List<Influence> }

pub spec fn Influence.allied(self) -> Int { @stakes.sum(stake => stake.casts.size) }

spec fn Pool.has_hostile(self) -> Bool { @influences.any(influence => influence.hostile > 0) }

// A strength that needn't be whole.
pub data Fraction { top: i128, bottom: Int } where top >= 0 and bottom > 0

pub data Share { caster: Name, strength: Fraction, amount: Int }

// What one effect earned for the attacker's team.
pub data Earning { effect: Name, side: Side, strength: Fraction, shares: List<Share> }

// Who earned one hit.
pub data Credits { attacker: Int, earnings: List<Earning> }

// ## What's promised

pub spec fn Earning.total(self) -> Int { @shares.sum(share => share.amount) }

pub spec fn Credits.total(self) -> Int { @attacker + @earnings.sum(earning => earning.total()) }

pub spec fn Credits.earned_by(self, caster: Name) -> Int {
  @earnings.sum(earning => earned_in(earning.shares, caster))
}

pub spec fn Credits.earned_from(self, caster: Name, effect: Name) -> Int {
  @earnings.sum(earning => if earning.effect == effect {
    earned_in(earning.shares, caster)
  } else {
    0
  })
}

pub spec fn earned_in(shares: [Share], caster: Name) -> Int {
  shares.sum(share => if share.caster == caster { share.amount } else { 0 })
}

// No credit is negative. An effect never earns over a point less than one that's no stronger,
// wherever they're listed, and nor does a caster. So equals are at most a point apart.
pub spec fn Credits.is_fair(self) -> Bool {
  @attacker >= 0 and every a in @earnings {
    (every share in a.shares { share.amount >= 0 })
      and every b in @earnings { a.side != b.side or a.keeps_up_with(b) }
  }
}

spec fn Earning.keeps_up_with(self, other: Earning) -> Bool {
  (@strength.is_less(other.strength) or @total() >= other.total() - 1) and every a in @shares {
    every b in other.shares { a.strength.is_less(b.strength) or a.amount >= b.amount - 1 }
  }
}

pub spec fn Fraction.equals(self, top: Int, bottom: Int) -> Bool { @top * bottom == top * @bottom }

spec fn Fraction.is_less(self, other: Fraction) -> Bool {
  @top * other.bottom < other.top * @bottom
}

// Whether the effect, and each of its casters, got within a point of `points / per` for each unit
// of strength.
spec fn Earning.is_paid_at(self, points: Int, per: Int) -> Bool {
  is_rounded(@total(), points * @strength.top, per * @strength.bottom) and every share in @shares {
    is_rounded(share.amount, points * share.strength.top, per * share.strength.bottom)
  }
}

// Whether the earning has this influence's casters, each with its exact part of the pool's
// strength.
pub spec fn Earning.is_for(self, pool: Pool, influence: Influence) -> Bool {
  bottom = pool.influences.size * (influence.allied() + influence.hostile)
  @effect == influence.effect
    and @side == pool.side
    and @strength.top == pool.strength * influence.allied()
    and @strength.bottom == bottom
    and @shares.size == influence.stakes.size > 0
    and every i, share in @shares {
      share.caster == influence.stakes[i].caster
        and share.strength.top == pool.strength * influence.stakes[i].casts.size
        and share.strength.bottom == bottom
    }
}

// Whether the effects that allies have cast have earnings, and nothing else has.
pub spec fn Credits.are_for(self, pools: [Pool]) -> Bool {
  (every earning in @earnings {
    any pool in pools {
      any influence in pool.influences { earning.is_for(pool, influence) }
    }
  })
    and every pool in pools {
      every influence in pool.influences {
        influence.stakes.is_empty() or any earning in @earnings { earning.is_for(pool, influence) }
      }
    }
}

// Whether the credits follow the formula at the top of this file, each to within a point.
pub spec fn Credits.follow_formula(self, removed: Int, pools: [Pool]) -> Bool {
  boosted = plain_damage + strength_on(pools, :boost)
  exposed = plain_damage + strength_on(pools, :expose)
  unaided = removed * plain_damage * plain_damage
  (@attacker + 1) * (boosted * exposed) > unaided
    and (pools.any(pool => pool.has_hostile()) or is_rounded(@attacker, unaided, boosted * exposed))
    and every earning in @earnings {
      opposite = if earning.side is :boost { exposed } else { boosted }
      earning.is_paid_at(removed * (plain_damage + opposite), 2 * boosted * exposed)
    }
}

spec fn strength_on(pools: [Pool], side: Side) -> Int {
  claim result >= 0

  pools.sum(pool => if pool.side == side { pool.strength } else { 0 })
}

// ## Dividing

// `so_far` is what a caster has earned from an effect, and only settles ties.
pub fn divide_hit(removed: Health, pools: [Pool], so_far: fn(Name, Name) -> Int) -> Credits {
  claim result.total() == removed
  claim result.is_fair()
  claim result.are_for(pools)
  claim result.follow_formula(removed, pools)

  boosts = pools.sum(pool => if pool.side is :boost { pool.strength } else { 0 })
  exposures = pools.sum(pool => if pool.side is :expose { pool.strength } else { 0 })
  weights = weigh(pools, boosts, exposures)
  whole: i128 = weights.sum()
  prove whole == 2 * (plain_damage + boosts) * (plain_damage + exposures)
  parts = amounts.divide(removed, weights, (a, b) => {
    (pools.get(a)?.turn(so_far) else last_turn) < (pools.get(b)?.turn(so_far) else last_turn)
  })

  var credits = Credits { attacker: parts[pools.size], earnings: [] }
  for at, pool in pools {
    invariant credits.total() == parts[pools.size] + parts[..at].sum()
    invariant credits.attacker >= parts[pools.size]
    invariant credits.attacker == parts[pools.size] or pools.any(each => each.has_hostile())
    invariant credits.are_for(pools[..at])
    invariant every earning in credits.earnings {
      earning.is_paid_at(removed * unit_weight(earning.side, boosts, exposures), whole)
    }

    rate = Rate { points: i128(removed) * unit_weight(pool.side, boosts, exposures), per: whole }
    prove is_rounded(parts[at], rate.points * pool.strength, rate.per)
    more = divide_pool(parts[at], rate, pool, so_far)
    credits.attacker += more.attacker
    credits.earnings.append(more.earnings)
  }

  proof attacker_keeps_plain(
    parts[pools.size],
    removed,
    plain_damage + boosts,
    plain_damage + exposures,
  )
  prove credits.follow_formula(removed, pools)
  proof formula_is_fair(credits, removed, pools)
  credits
}

// Returns each pool's weight, and then the attacker's.
fn weigh(pools: [Pool], boosts: Int, exposures: Int) -> List<Weight> {
  claim result.size == pools.size + 1 and result[pools.size] == 2 * plain_damage * plain_damage
  claim every i, pool in pools {
    result[i] == pool.strength * unit_weight(pool.side, boosts, exposures)
  }

  claim result.sum() == total_weight(pools, boosts, exposures) + 2 * plain_damage * plain_damage

  var weights = List<Weight>()
  for at, pool in pools {
    invariant weights.sum() == total_weight(pools[..at], boosts, exposures)

    weights.push(i128(pool.strength) * unit_weight(pool.side, boosts, exposures))
  }

  weights.push(2 * plain_damage * plain_damage)
  weights
}

// Every weight is doubled, so that the half is a whole number.
fn unit_weight(side: Side, boosts: Int, exposures: Int) -> Int {
  match side {
    :boost => 2 * plain_damage + exposures
    :expose => 2 * plain_damage + boosts
  }
}

// `rate` is for each unit of strength.
fn divide_pool(amount: Int, rate: Rate, pool: Pool, so_far: fn(Name, Name) -> Int) -> Credits {
  proved require is_rounded(amount, rate.points * pool.strength, rate.per)
  claim result.total() == amount
  claim result.attacker >= 0 and (result.attacker == 0 or pool.has_hostile())
  claim result.are_for([pool])
  claim every earning in result.earnings {
    earning.side == pool.side and earning.is_paid_at(rate.points, rate.per)
  }

  // Usually there's nothing to divide.
  if pool.influences[..] is [sole] and sole.hostile == 0 and sole.stakes[..] is [stake] {
    strength = Fraction { top: i128(pool.strength) * stake.casts.size, bottom: stake.casts.size }
    shares: List<Share> = [Share { caster: stake.caster, strength, amount }]
    earning = Earning { effect: sole.effect, side: pool.side, strength, shares }
    return Credits { attacker: 0, earnings: [earning] }
  }

  ties = pool.influences.size
  effect_rate = Rate { points: rate.points * pool.strength, per: rate.per * ties }
  parts = amounts.pay(amount, effect_rate, List.filled(ties, Weight(1)), (a, b) => {
    pool.influences[a].turn(so_far) < pool.influences[b].turn(so_far)
  })

  var credits = Credits { attacker: 0, earnings: [] }
  for at, influence in pool.influences {
    invariant credits.total() == parts[..at].sum()
    invariant every earning in credits.earnings {
      earning.is_paid_at(rate.points, rate.per)
        and any each in pool.influences { earning.is_for(pool, each) }
    }

    invariant every done in pool.influences[..at] {
      done.stakes.is_empty() or any earning in credits.earnings { earning.is_for(pool, done) }
    }

    more = divide_effect(parts[at], rate, pool, influence, so_far)
    credits.attacker += more.attacker
    credits.earnings.append(more.earnings)
  }

  credits
}

// Divides one effect's part of a pool. `rate` is for each unit of strength.
fn divide_effect(
  amount: Int,
  rate: Rate,
  pool: Pool,
  influence: Influence,
  so_far: fn(Name, Name) -> Int,
) -> Credits {
  proved require pool.influences.size > 0
  proved require is_rounded(amount, rate.points * pool.strength, rate.per * pool.influences.size)
  claim result.total() == amount
  claim result.attacker >= 0 and (result.attacker == 0 or influence.hostile > 0)
  claim result.earnings.size == if influence.stakes.is_empty() { 0 } else { 1 }
  claim every earning in result.earnings {
    earning.is_for(pool, influence) and earning.is_paid_at(rate.points, rate.per)
  }

  Influence { effect, stakes, hostile } = influence
  allied = stakes.sum(stake => stake.casts.size)
  bottom = pool.influences.size * (allied + hostile)
  cast_rate = Rate { points: rate.points * pool.strength, per: rate.per * bottom }

  // The allies' part is rounded as a whole, and wins a tie with the attacker.
  sides = amounts.pay(amount, cast_rate, [Weight(allied), Weight(hostile)], (a, b) => a < b)
  (earned, kept) = (sides[0], sides[1])
  if stakes.is_empty() { return Credits { attacker: kept, earnings: [] } }

  parts = amounts.pay(earned, cast_rate, stakes.map(stake => Weight(stake.casts.size)), (a, b) => {
    stakes[a].turn(effect, so_far) < stakes[b].turn(effect, so_far)
  })

  var shares = List<Share>()
  for at, stake in stakes {
    invariant shares.size == at and shares.sum(share => share.amount) == parts[..at].sum()
    invariant every i, share in shares {
      share.caster == stakes[i].caster
        and share.amount == parts[i]
        and share.strength.top == pool.strength * stakes[i].casts.size
        and share.strength.bottom == bottom
    }

    exact = Fraction { top: i128(pool.strength) * stake.casts.size, bottom }
    shares.push(Share { caster: stake.caster, strength: exact, amount: parts[at] })
  }

  strength = Fraction { top: i128(pool.strength) * allied, bottom }
  Credits { attacker: kept, earnings: [Earning { effect, side: pool.side, strength, shares }] }
}

// ## Ties
// A tied rounding point goes to whoever has earned least, so that the points don't pile up with one
// caster or effect. Names decide the rest, and never the order of casting.

data Turn { so_far: Int, caster: Str, effect: Str }

Turn is Ordered

const last_turn = Turn { so_far: Int.max_value(), caster: "", effect: "" }  // The attacker's.

fn Stake.turn(self, effect: Name, so_far: fn(Name, Name) -> Int) -> Turn {
  Turn { so_far: so_far(@caster, effect), caster: @caster, effect }
}

fn Influence.turn(self, so_far: fn(Name, Name) -> Int) -> Turn {
  first = @stakes.min_by(stake => stake.caster[..]) else return last_turn
  Turn {
    so_far: @stakes.sum(stake => so_far(stake.caster, @effect)),
    caster: first.caster,
    effect: @effect,
  }
}

fn Pool.turn(self, so_far: fn(Name, Name) -> Int) -> Turn {
  var first = last_turn
  for influence in @influences { first = min(first, influence.turn(so_far)) }
  first
}
