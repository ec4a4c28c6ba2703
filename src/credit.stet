// Divides the health that one hit removed.
//
// With boosts that total B and exposures that total E, a hit deals (1 + B)(1 + E) times its plain
// damage. The attacker earns the 1. A boost b earns b, and half of the bE that needed both it and
// the exposures. An exposure earns likewise. That's each one's Shapley value: what it adds,
// averaged over every order in which the effects could have been cast.
//
// The hit is divided among pools, each pool among its effects, and each effect among its casters.
// Every stage rounds from exact shares, so the errors don't add up.
part proofs/credit

import ./amounts { Health, Rate, Weight, is_rounded }
import ./events { EventNumber }
import ./names { Name }
import ./rulebook { Side }

pub const plain_damage = 10_000

// Extra damage, in ten-thousandths of the plain damage. The limit is 100 stacks of 1000%.
pub type Strength = Int where 0 < it <= 1_000 * plain_damage

// The strength that some casts would give if there were no limit on stacks.
pub type Offer = Int where it >= 0

// One ally's casts of one effect, at the moment of a hit.
pub data Stake { caster: Name, offered: Offer, casts: List<EventNumber> }

pub data Influence { effect: Name, stakes: List<Stake> }

// Casts that give one strength together, and share it by what they offer. They're those of one
// effect, or of the effects that tie for strongest in a group.
//
// An enemy's cast can strengthen a hit too, as a curse of rage does. What's `hostile` is weighed,
// so that allies don't earn its part, but the attacker keeps that part.
pub data Pool { side: Side, strength: Strength, allied: List<Influence>, hostile: Offer }

pub spec fn Influence.offer(self) -> Int { @stakes.sum(stake => stake.offered) }

pub spec fn Pool.offer(self) -> Int { @allied.sum(influence => influence.offer()) + @hostile }

// A strength that needn't be whole.
pub data Fraction { top: i128, bottom: Int } where top >= 0 and bottom > 0

pub data Share { caster: Name, strength: Fraction, amount: Int }

// What one effect earned for the attacker's team.
pub data Earning { effect: Name, side: Side, strength: Fraction, shares: List<Share> }

// Who earned one hit.
pub data Credits { attacker: Int, earnings: List<Earning> }

// ## What's promised

pub spec fn Earning.total(self) -> Int { @shares.sum(share => share.amount) }

pub spec fn Credits.total(self) -> Int { @attacker + @earnings.sum(earning => earning.total()) }

pub spec fn Credits.earned_by(self, caster: Name) -> Int {
  @earnings.sum(earning => earned_in(earning.shares, caster))
}

pub spec fn Credits.earned_from(self, caster: Name, effect: Name) -> Int {
  @earnings.sum(earning => if earning.effect == effect {
    earned_in(earning.shares, caster)
  } else {
    0
  })
}

pub spec fn earned_in(shares: [Share], caster: Name) -> Int {
  shares.sum(share => if share.caster == caster { share.amount } else { 0 })
}

// No credit is negative. An effect never earns over a point less than one that's no stronger,
// wherever they're listed, and nor does a caster. So equals are at most a point apart.
pub spec fn Credits.is_fair(self) -> Bool {
  @attacker >= 0 and every a in @earnings {
    (every share in a.shares { share.amount >= 0 })
      and every b in @earnings { a.side != b.side or a.keeps_up_with(b) }
  }
}

spec fn Earning.keeps_up_with(self, other: Earning) -> Bool {
  (@strength.is_less(other.strength) or @total() >= other.total() - 1) and every a in @shares {
    every b in other.shares { a.strength.is_less(b.strength) or a.amount >= b.amount - 1 }
  }
}

pub spec fn Fraction.equals(self, top: Int, bottom: Int) -> Bool { @top * bottom == top * @bottom }

spec fn Fraction.is_less(self, other: Fraction) -> Bool {
  @top * other.bottom < other.top * @bottom
}

// Whether the effect, and each of its casters, got within a point of `points / per` for each unit
// of strength.
spec fn Earning.is_paid_at(self, points: Int, per: Int) -> Bool {
  is_rounded(@total(), points * @strength.top, per * @strength.bottom) and every share in @shares {
    is_rounded(share.amount, points * share.strength.top, per * share.strength.bottom)
  }
}

// Whether the earning has this influence's casters, each with its exact part of the pool's
// strength.
pub spec fn Earning.is_for(self, pool: Pool, influence: Influence) -> Bool {
  @effect == influence.effect
    and @side == pool.side
    and @strength.top == pool.strength * influence.offer()
    and @strength.bottom == pool.offer()
    and @shares.size == influence.stakes.size
    and every i, share in @shares {
      share.caster == influence.stakes[i].caster
        and share.strength.top == pool.strength * influence.stakes[i].offered
        and share.strength.bottom == pool.offer()
    }
}

// Whether the pools' allied effects have earnings, and nothing else has.
pub spec fn Credits.are_for(self, pools: [Pool]) -> Bool {
  (every earning in @earnings {
    any pool in pools {
      any influence in pool.allied { earning.is_for(pool, influence) }
    }
  })
    and every pool in pools {
      every influence in pool.allied {
        any earning in @earnings { earning.is_for(pool, influence) }
      }
    }
}

// Whether the credits follow the formula at the top of this file, each to within a point.
pub spec fn Credits.follow_formula(self, removed: Int, pools: [Pool]) -> Bool {
  boosted = plain_damage + strength_on(pools, :boost)
  exposed = plain_damage + strength_on(pools, :expose)
  unaided = removed * plain_damage * plain_damage
  (@attacker + 1) * (boosted * exposed) > unaided
    and (pools.any(pool => pool.hostile > 0) or is_rounded(@attacker, unaided, boosted * exposed))
    and every earning in @earnings {
      opposite = if earning.side is :boost { exposed } else { boosted }
      earning.is_paid_at(removed * (plain_damage + opposite), 2 * boosted * exposed)
    }
}

spec fn strength_on(pools: [Pool], side: Side) -> Int {
  claim result >= 0

  pools.sum(pool => if pool.side == side { pool.strength } else { 0 })
}

// ## Dividing

// `so_far` is what a caster has earned from an effect, and only settles ties.
pub fn divide_hit(removed: Health, pools: [Pool], so_far: fn(Name, Name) -> Int) -> Credits {
  claim result.total() == removed
  claim result.is_fair()
  claim result.are_for(pools)
  claim result.follow_formula(removed, pools)

  boosts = pools.sum(pool => if pool.side is :boost { pool.strength } else { 0 })
  exposures = pools.sum(pool => if pool.side is :expose { pool.strength } else { 0 })
  weights = weigh(pools, boosts, exposures)
  whole: i128 = weights.sum()
  prove whole == 2 * (plain_damage + boosts) * (plain_damage + exposures)
  parts = amounts.divide(removed, weights, (a, b) => {
    (pools.get(a)?.turn(so_far) else last_turn) < (pools.get(b)?.turn(so_far) else last_turn)
  })

  var credits = Credits { attacker: parts[pools.size], earnings: [] }
  for at, pool in pools {
    invariant credits.total() == parts[pools.size] + parts[..at].sum()
    invariant credits.attacker >= parts[pools.size]
    invariant credits.attacker == parts[pools.size] or pools.any(each => each.hostile > 0)
    invariant credits.are_for(pools[..at])
    invariant every earning in credits.earnings {
      earning.is_paid_at(removed * unit_weight(earning.side, boosts, exposures), whole)
    }

    rate = Rate { points: i128(removed) * unit_weight(pool.side, boosts, exposures), per: whole }
    prove is_rounded(parts[at], rate.points * pool.strength, rate.per)
    more = divide_pool(parts[at], rate, pool, so_far)
    credits.attacker += more.attacker
    credits.earnings.append(more.earnings)
  }

  proof attacker_keeps_plain(
    parts[pools.size],
    removed,
    plain_damage + boosts,
    plain_damage + exposures,
  )
  prove credits.follow_formula(removed, pools)
  proof formula_is_fair(credits, removed, pools)
  credits
}

// Returns each pool's weight, and then the attacker's.
fn weigh(pools: [Pool], boosts: Int, exposures: Int) -> List<Weight> {
  claim result.size == pools.size + 1 and result[pools.size] == 2 * plain_damage * plain_damage
  claim every i, pool in pools {
    result[i] == pool.strength * unit_weight(pool.side, boosts, exposures)
  }

  claim result.sum() == total_weight(pools, boosts, exposures) + 2 * plain_damage * plain_damage

  var weights = List<Weight>()
  for at, pool in pools {
    invariant weights.sum() == total_weight(pools[..at], boosts, exposures)

    weights.push(i128(pool.strength) * unit_weight(pool.side, boosts, exposures))
  }

  weights.push(2 * plain_damage * plain_damage)
  weights
}

// Every weight is doubled, so that the half is a whole number.
fn unit_weight(side: Side, boosts: Int, exposures: Int) -> Int {
  match side {
    :boost => 2 * plain_damage + exposures
    :expose => 2 * plain_damage + boosts
  }
}

// `rate` is for each unit of strength.
fn divide_pool(amount: Int, rate: Rate, pool: Pool, so_far: fn(Name, Name) -> Int) -> Credits {
  proved require is_rounded(amount, rate.points * pool.strength, rate.per)
  claim result.total() == amount
  claim result.attacker >= 0 and (result.attacker == 0 or pool.hostile > 0)
  claim result.earnings.size == pool.allied.size
  claim every i, earning in result.earnings {
    earning.is_for(pool, pool.allied[i]) and earning.is_paid_at(rate.points, rate.per)
  }

  // Usually there's nothing to divide.
  if pool.hostile == 0 and pool.allied[..] is [sole] and sole.stakes[..] is [stake] {
    strength = Fraction { top: i128(pool.strength) * stake.offered, bottom: stake.offered }
    shares: List<Share> = [Share { caster: stake.caster, strength, amount }]
    earning = Earning { effect: sole.effect, side: pool.side, strength, shares }
    return Credits { attacker: 0, earnings: [earning] }
  }

  offers = pool.offers()
  offered = Int(offers.sum())
  offer_rate = Rate { points: rate.points * pool.strength, per: rate.per * offered }
  parts = amounts.pay(amount, offer_rate, offers, (a, b) => {
    (pool.allied.get(a)?.turn(so_far) else last_turn)
      < (pool.allied.get(b)?.turn(so_far) else last_turn)
  })

  var earnings = List<Earning>()
  for at, influence in pool.allied {
    invariant earnings.size == at and earnings.sum(earning => earning.total()) == parts[..at].sum()

    earning = Earning {
      effect: influence.effect,
      side: pool.side,
      strength: Fraction { top: offers[at] * pool.strength, bottom: offered },
      shares: divide_effect(parts[at], offer_rate, influence, pool.strength, offered, so_far),
    }

    earnings.push(earning)
  }

  Credits { attacker: if pool.hostile > 0 { parts[pool.allied.size] } else { 0 }, earnings }
}

// Returns each allied effect's offer, and then the enemies' if they have one.
fn Pool.offers(self) -> List<Weight> {
  claim result.size == @allied.size + if @hostile > 0 { 1 } else { 0 }
  claim every i, influence in @allied { result[i] == influence.offer() }
  claim result.sum() == @offer()

  var offers = List<Weight>()
  for influence in @allied { offers.push(influence.stakes.sum(stake => stake.offered)) }

  if @hostile > 0 { offers.push(@hostile) }
  offers
}

// `rate` is for each unit that's offered, and `strength` and `offered` are the pool's.
fn divide_effect(
  amount: Int,
  rate: Rate,
  influence: Influence,
  strength: Strength,
  offered: Int,
  so_far: fn(Name, Name) -> Int,
) -> List<Share> {
  proved require is_rounded(amount, rate.points * influence.offer(), rate.per)
  claim result.size == influence.stakes.size and result.sum(share => share.amount) == amount
  claim every i, stake in influence.stakes {
    result[i].caster == stake.caster
      and result[i].strength.top == strength * stake.offered
      and result[i].strength.bottom == offered
      and is_rounded(result[i].amount, rate.points * stake.offered, rate.per)
  }

  Influence { effect, stakes } = influence
  parts = amounts.pay(amount, rate, stakes.map(stake => Weight(stake.offered)), (a, b) => {
    stakes[a].turn(effect, so_far) < stakes[b].turn(effect, so_far)
  })

  var shares = List<Share>()
  for at, stake in stakes {
    exact = Fraction { top: i128(strength) * stake.offered, bottom: offered }
    shares.push(Share { caster: stake.caster, strength: exact, amount: parts[at] })
  }

  shares
}

// ## Ties
// A tied rounding point goes to whoever has earned least, so that the points don't pile up with one
// caster or effect. Names decide the rest, and never the order of casting.

data Turn { so_far: Int, caster: Str, effect: Str }

Turn is Ordered

const last_turn = Turn { so_far: Int.max_value(), caster: "", effect: "" }  // The attacker's.

fn Stake.turn(self, effect: Name, so_far: fn(Name, Name) -> Int) -> Turn {
  Turn { so_far: so_far(@caster, effect), caster: @caster, effect }
}

fn Influence.turn(self, so_far: fn(Name, Name) -> Int) -> Turn {
  first = @stakes.min_by(stake => stake.caster[..]) else return last_turn
  Turn {
    so_far: @stakes.sum(stake => so_far(stake.caster, @effect)),
    caster: first.caster,
    effect: @effect,
  }
}

fn Pool.turn(self, so_far: fn(Name, Name) -> Int) -> Turn {
  var first = last_turn
  for influence in @allied { first = min(first, influence.turn(so_far)) }
  first
}
