// Divides the health that one hit removed.
//
// With boosts that total B and exposures that total E, a hit deals (1 + B)(1 + E) times its plain
// damage. The attacker earns the 1. A boost b earns b, and half of the bE that needed both it and
// the exposures. An exposure earns likewise. That's each one's Shapley value: what it adds,
// averaged over every order in which the effects could have been cast.
//
// The effects then bid for the spare points, as bids.stet explains.
part bids, prevention, proofs/credit, proofs/prevention

import ./amounts { Health, Weight, is_rounded, is_rounded_down }
import ./debts { Debt, Tie, Turn }
import ./events { EventNumber, Hit }
import ./fractions { BigFraction, Fraction }
import ./names { Name }
import ./rulebook { Kind }

// Strengths are in hundredths of a percent, so this is a hit with no effects.
const hundred_percent = 10_000

// What an effect adds to damage or takes off. The limit is 100 stacks of 1000%.
pub type Strength = Int where 0 < it <= 1_000 * hundred_percent

// One ally's casts of one effect, at the moment of a hit.
pub data Stake { caster: Name, casts: List<EventNumber> }

// One effect's casts, which share what it earns. An enemy's cast can strengthen a hit too, as a
// curse of rage does. `hostile` counts those. The attacker keeps their part of its damage, and
// their part of what was prevented is nobody's.
pub data Influence { effect: Name, stakes: List<Stake>, hostile: Size }

// What gives one strength. That's one effect, or those that tie for strongest in a group, which
// have equal parts of it.
pub data Pool { kind: Kind, strength: Strength, influences: List<Influence> }

pub spec fn Influence.allied(self) -> Int { @stakes.sum(stake => stake.casts.size) }

spec fn Pool.has_hostile(self) -> Bool { @influences.any(influence => influence.hostile > 0) }

// `strength` is the caster's part of its pool's, and `unpaid` is its exact share less the amount.
pub data Share { caster: Name, strength: Fraction, amount: Int, unpaid: Debt }

// What one effect earned for the attacker's team or, if it prevented damage, for the target's.
pub data Earning { effect: Name, kind: Kind, strength: Fraction, shares: List<Share> }

// Who earned one hit's damage, and who kept it from being worse.
pub data Credits { attacker: Int, earnings: List<Earning>, prevention: Prevention = Prevention {} }

// ## What's promised

pub spec fn Earning.total(self) -> Int { @shares.sum(share => share.amount) }

pub spec fn Credits.total(self) -> Int { @attacker + @earnings.sum(earning => earning.total()) }

pub spec fn Credits.is_fair(self) -> Bool { @attacker >= 0 and are_fair(@earnings) }

// No credit is negative. An effect never earns over a point less than one that's no stronger,
// wherever they're listed, and nor does a caster. So equals are at most a point apart.
spec fn are_fair(earnings: [Earning]) -> Bool {
  every a in earnings {
    (every share in a.shares { share.amount >= 0 })
      and every b in earnings { a.kind != b.kind or a.keeps_up_with(b) }
  }
}

spec fn Earning.keeps_up_with(self, other: Earning) -> Bool {
  (@strength.is_less(other.strength) or @total() >= other.total() - 1) and every a in @shares {
    every b in other.shares { a.strength.is_less(b.strength) or a.amount >= b.amount - 1 }
  }
}

// Whether the effect, and each of its casters, got within a point of `points / per` for each unit
// of strength.
spec fn Earning.is_paid_at(self, points: Int, per: Int) -> Bool {
  is_rounded(@total(), points * @strength.top, per * @strength.bottom) and every share in @shares {
    is_rounded(share.amount, points * share.strength.top, per * share.strength.bottom)
  }
}

// Whether the earning has this influence's casters, each with its exact part of the pool's
// strength.
pub spec fn Earning.is_for(self, pool: Pool, influence: Influence) -> Bool {
  bottom = pool.influences.size * (influence.allied() + influence.hostile)
  @effect == influence.effect
    and @kind == pool.kind
    and @strength.top == pool.strength * influence.allied()
    and @strength.bottom == bottom
    and @shares.size == influence.stakes.size > 0
    and every i, share in @shares {
      share.caster == influence.stakes[i].caster
        and share.strength.top == pool.strength * influence.stakes[i].casts.size
        and share.strength.bottom == bottom
    }
}

// Whether the effects that allies have cast have earnings, and nothing else has.
pub spec fn are_for(earnings: [Earning], pools: [Pool]) -> Bool {
  (every earning in earnings {
    any pool in pools {
      any influence in pool.influences { earning.is_for(pool, influence) }
    }
  })
    and every pool in pools {
      every influence in pool.influences {
        influence.stakes.is_empty() or any earning in earnings { earning.is_for(pool, influence) }
      }
    }
}

// Whether the credits follow the formula at the top of this file, each to within a point.
pub spec fn Credits.follow_formula(self, removed: Int, pools: [Pool]) -> Bool {
  boosted = hundred_percent + strength_on(pools, :boost)
  exposed = hundred_percent + strength_on(pools, :expose)
  unaided = removed * hundred_percent * hundred_percent
  (@attacker + 1) * (boosted * exposed) > unaided
    and (pools.any(pool => pool.has_hostile()) or is_rounded(@attacker, unaided, boosted * exposed))
    and every earning in @earnings {
      opposite = if earning.kind is :boost { exposed } else { boosted }
      earning.is_paid_at(removed * (hundred_percent + opposite), 2 * boosted * exposed)
    }
}

spec fn strength_on(pools: [Pool], kind: Kind) -> Int {
  claim result >= 0

  pools.sum(pool => if pool.kind == kind { pool.strength } else { 0 })
}

// Whether each share says truly how far it falls short of exact, and no spare point could have gone
// to someone who was owed more. A point can move within an effect, or from an effect or an attacker
// that was rounded up to one that was rounded down.
pub spec fn Credits.pay_most_owed(
  self,
  removed: Int,
  pools: [Pool],
  attacker_owed: Int,
  account: fn(Name, Name) -> Account,
) -> Bool {
  (boosts, exposures) = (strength_on(pools, :boost), strength_on(pools, :expose))
  per = 2 * (hundred_percent + boosts) * (hundred_percent + exposures)
  plain = removed * (2 * hundred_percent * hundred_percent)
  attackers_debt = debts.in_millionths(attacker_owed + (plain % per * debts.point).floor_div(per))
  every a in @earnings {
    points = points_for(a.kind, removed, boosts, exposures)
    a.counts_unpaid_at(points, per)
      and a.comes_before(a, account)
      and (every b in @earnings {
        others = points_for(b.kind, removed, boosts, exposures)
        if a.is_over(points, per) and b.is_under(others, per) { a.comes_before(b, account) }
      })
      and if not pools.any(pool => pool.has_hostile()) {
        (if a.is_over(points, per) and @attacker * per < plain {
          a.rounds_up_none_below(attackers_debt, account)
        })
          and if a.is_under(points, per) and @attacker * per > plain {
            a.rounds_down_none_above(attackers_debt, account)
          }
      }
  }
}

// What each unit of strength earns, where a point is `per`.
spec fn points_for(kind: Kind, removed: Int, boosts: Int, exposures: Int) -> Int {
  removed * (2 * hundred_percent + if kind is :boost { exposures } else { boosts })
}

spec fn Earning.counts_unpaid_at(self, points: Int, per: Int) -> Bool {
  every share in @shares { share.counts_unpaid_at(points, per) }
}

spec fn Share.counts_unpaid_at(self, points: Int, per: Int) -> Bool {
  bottom = per * @strength.bottom
  debts.is_of(@unpaid, points * @strength.top - @amount * bottom, bottom)
}

spec fn Earning.is_over(self, points: Int, per: Int) -> Bool {
  @total() * per * @strength.bottom > points * @strength.top
}

// An effect that's short by less than `1 / per` of a point counts as whole.
spec fn Earning.is_under(self, points: Int, per: Int) -> Bool {
  (@total() * per + 1) * @strength.bottom <= points * @strength.top
}

// Whether every caster who's rounded up here was owed as much as any who's rounded down there.
spec fn Earning.comes_before(self, other: Earning, account: fn(Name, Name) -> Account) -> Bool {
  every share in @shares {
    share.unpaid >= 0 or other.rounds_down_none_above(share.debt(@effect, account), account)
  }
}

spec fn Earning.rounds_up_none_below(self, debt: Int, account: fn(Name, Name) -> Account) -> Bool {
  every share in @shares { share.unpaid >= 0 or share.debt(@effect, account) >= debt }
}

spec fn Earning.rounds_down_none_above(
  self,
  debt: Int,
  account: fn(Name, Name) -> Account,
) -> Bool {
  every share in @shares { share.unpaid <= 0 or share.debt(@effect, account) <= debt }
}

// What the caster is owed in millionths, with this hit's share but before any spare point.
spec fn Share.debt(self, effect: Name, account: fn(Name, Name) -> Account) -> Int {
  spare = if @unpaid < 0 { debts.point } else { 0 }
  debts.in_millionths(account(@caster, effect).owed + @unpaid + spare)
}

// ## Dividing

// What a caster has earned from an effect so far in a battle, and is owed for it.
pub data Account { earned: Int = 0, owed: Debt = 0 }

// `account` is given a caster and an effect.
pub fn divide_hit(
  removed: Health,
  pools: [Pool],
  attacker_owed: Debt,
  account: fn(Name, Name) -> Account,
) -> Credits {
  proved require every pool in pools { not pool.kind.is_reduction() }
  claim result.total() == removed
  claim result.is_fair()
  claim are_for(result.earnings, pools)
  claim result.follow_formula(removed, pools)
  claim result.pay_most_owed(removed, pools, attacker_owed, account)

  boosts = pools.sum(pool => if pool.kind is :boost { pool.strength } else { 0 })
  exposures = pools.sum(pool => if pool.kind is :expose { pool.strength } else { 0 })

  // A point weighs `whole`. The attacker keeps the plain damage, and what enemies' casts add.
  whole = i128(2) * (hundred_percent + boosts) * (hundred_percent + exposures)
  plain = i128(removed) * (2 * hundred_percent * hundred_percent)
  var bids = List<Bid>(), kept = plain
  bids.reserve(pools.size)
  for at, pool in pools {
    invariant kept >= plain and (kept == plain or pools.any(each => each.has_hostile()))
    invariant 0
      <= plain + removed * total_weight(pools[..at], boosts, exposures) - kept - weight_of(bids)
      <= 2 * max_tied * at
    invariant are_bids_for(bids, pools[..at])
    invariant every bid in bids { bid.is_in_turn(account) }
    invariant every bid in bids {
      bid.is_made_at(removed * unit_weight(bid.earning.kind, boosts, exposures), whole)
    }

    points = i128(removed) * unit_weight(pool.kind, boosts, exposures)
    (more, hostile) = pool.bids(Fraction { top: points, bottom: whole }, account)
    bids.append(more)
    kept += hostile
  }

  prove pools.size <= boosts + exposures
  prove plain + removed * total_weight(pools, boosts, exposures) == removed * whole
  weights = bids.map(bid => bid.weight) + [kept]
  attackers_turn = Turn(attacker_owed + debts.of(kept % whole, whole), debts.attackers_tie)
  turns = bids.map(bid => bid.turn) + [attackers_turn]
  parts = amounts.pay(removed, Fraction { top: 1, bottom: whole }, weights, turns)
  prove are_paid_in_turn(bids, parts, kept, whole, attacker_owed)

  spec made = bids
  var credits = Credits { attacker: parts[bids.size], earnings: [] }
  credits.earnings.reserve(bids.size)
  for at, bid in take bids {
    invariant credits.earnings.size == at
    invariant credits.total() == parts[made.size] + parts[..at].sum()
    invariant every i, earning in credits.earnings { earning.settles(made[i], parts[i]) }

    prove bid.is_made_at(removed * unit_weight(bid.earning.kind, boosts, exposures), whole)
    prove is_rounded_down(bid.earning.total(), bid.weight, whole)
      and is_rounded(parts[at], bid.weight, whole)
    proof rounds_from_below(parts[at], bid.earning.total(), bid.weight, whole)
    prove 0 <= parts[at] - bid.earning.total() <= 1
    credits.earnings.push(bid.settle(parts[at]))
  }

  proof all_are_settled(credits, made, parts, removed, boosts, exposures, whole, account)
  proof settled_are_for(credits.earnings, made, parts, pools)
  proof attacker_keeps_plain(
    credits.attacker,
    kept,
    removed,
    hundred_percent + boosts,
    hundred_percent + exposures,
  )
  prove credits.follow_formula(removed, pools)
  proof formula_is_fair(credits, removed, pools)
  proof turns_pay_most_owed(credits, made, parts, kept, removed, pools, attacker_owed, account)
  credits
}

// Every weight is doubled, so that the half is a whole number.
fn unit_weight(kind: Kind, boosts: Int, exposures: Int) -> Int {
  2 * hundred_percent + if kind is :boost { exposures } else { boosts }
}
