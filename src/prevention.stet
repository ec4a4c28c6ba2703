// Divides the health that guards and weakenings saved in one hit.
//
// With guards that total G and weakenings that total W, each capped at 90%, a hit deals
// (1 - G)(1 - W) of its full damage. The guards stopped G of that and the weakenings W, less half
// each of the GW that either would have stopped. So they divide what was prevented in the ratio
// G(1 - W/2) to W(1 - G/2).
//
// Effects bid for spare points as they do for damage. But no attacker takes up the rest, so the
// hit's total is rounded too.
part of credit

// What the target's team prevented in one hit. The flags go by the exact full damage, and not by
// the rounded earnings.
pub data Prevention {
  earnings: List<Earning> = [],
  saved_health: Bool = false,
  is_rescue: Bool = false,
}

pub fn Prevention.earners(self) -> Set<Name> {
  Set.of(@earnings.flat_map(earning => earning.shares.map(share => share.caster)))
}

// `pools` are the target's guards and the attacker's weakenings, and their stakes are those of the
// target's team.
pub fn divide_prevented(hit: Hit, pools: [Pool], account: fn(Name, Name) -> Account) -> Prevention {
  proved require every pool in pools { pool.side.is_reduction() }

  if pools.is_empty() { return Prevention {} }

  guards = pools.sum(pool => if pool.side is :guard { pool.strength } else { 0 })
  weakenings = pools.sum(pool => if pool.side is :weaken { pool.strength } else { 0 })

  // A point weighs `per`.
  per = i128(plain_damage - capped(guards)) * (plain_damage - capped(weakenings))
  full = i128(hit.damage) * (plain_damage * plain_damage)
  health = per * hit.health
  prevented = Exact { points: min(full, health) - min(per * hit.damage, health), per }

  var bids = List<Bid>(), shares = List<Exact>()
  for pool in pools {
    rate = if pool.side is :guard {
      rate_of(prevented, guards, weakenings)
    } else {
      rate_of(prevented, weakenings, guards)
    }

    (more, _) = pool.bids(rate, account)
    shares.append(more.map(bid => bid.earning.strength.worth(rate)))
    bids.append(more)
  }

  parts = amounts.round_in_turn(shares, bids.map(bid => bid.turn))
  var earnings = List<Earning>()
  for at, bid in take bids { earnings.push(bid.settle(parts[at])) }

  Prevention {
    earnings,
    saved_health: prevented.points > 0,
    is_rescue: hit.damage < hit.health and full >= health,
  }
}

fn capped(strength: Int) -> Int { min(strength, rulebook.max_reduction.units) }

// Returns what each unit of one kind's strength earns, given the totals of that kind and the other.
fn rate_of(prevented: Exact, own: Int, other: Int) -> Rate {
  weight = capped(own) * (2 * plain_damage - capped(other))
  others_weight = capped(other) * (2 * plain_damage - capped(own))
  Rate { points: prevented.points * weight, per: prevented.per * (weight + others_weight) * own }
}

fn Fraction.worth(self, rate: Rate) -> Exact {
  Exact { points: rate.points * @top, per: rate.per * @bottom }
}
