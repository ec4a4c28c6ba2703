// Divides the health that guards and weakenings saved in one hit.
//
// With guards that total G and weakenings that total W, each capped at 90%, a hit deals
// (1 - G)(1 - W) of its full damage. The guards stopped G of that and the weakenings W, less half
// each of the GW that either would have stopped. So they divide what was prevented in the ratio
// G(1 - W/2) to W(1 - G/2).
//
// Effects bid for spare points as they do for damage. But no attacker takes up the rest, so the
// hit's total is rounded too.
part of credit

// What the target's team prevented in one hit. The flags go by the exact full damage, and not by
// the rounded earnings.
pub data Prevention {
  earnings: List<Earning> = [],
  saved_health: Bool = false,
  is_rescue: Bool = false,
}

pub fn Prevention.earners(self) -> Set<Name> {
  claim every name: Name { result.has(name) == @has_earner(name) }

  Set.of(@earnings.flat_map(earning => earning.shares.map(share => share.caster)))
}

// ## What's promised

pub spec fn Prevention.has_earner(self, name: Name) -> Bool {
  any earning in @earnings {
    any share in earning.shares { share.caster == name }
  }
}

spec fn Prevention.total(self) -> Int { @earnings.sum(earning => earning.total()) }

// Nobody is credited with health that the target didn't have left, or with rescuing one who fell or
// wasn't hurt. No credit is negative, and equals are at most a point apart.
pub spec fn Prevention.is_fair(self, hit: Hit) -> Bool {
  are_fair(@earnings)
    and @total() <= max(hit.health - hit.damage, 0)
    and (not @is_rescue or 0 < hit.damage < hit.health)
}

// The terms of the formula at the top of this file. The totals aren't capped yet.
pub spec data Terms { damage: Int, health: Int, guards: Int, weakenings: Int }

pub spec fn terms_of(hit: Hit, pools: [Pool]) -> Terms {
  Terms {
    damage: hit.damage,
    health: hit.health,
    guards: strength_on(pools, :guard),
    weakenings: strength_on(pools, :weaken),
  }
}

spec fn Terms.full_damage(self) -> BigFraction {
  BigFraction {
    top: @damage * 100_000_000,
    bottom: (10_000 - min(@guards, 9_000)) * (10_000 - min(@weakenings, 9_000)),
  }
}

spec fn Terms.prevented(self) -> BigFraction {
  full = @full_damage()
  BigFraction {
    top: min(full.top, @health * full.bottom) - min(@damage, @health) * full.bottom,
    bottom: full.bottom,
  }
}

spec fn Terms.weight(self, kind: Kind) -> Int {
  (g, w) = (min(@guards, 9_000), min(@weakenings, 9_000))
  if kind is :guard { g * (20_000 - w) } else { w * (20_000 - g) }
}

// What each unit of a kind's strength earns.
spec fn Terms.rate(self, kind: Kind) -> BigFraction {
  opaque

  strength = if kind is :guard { @guards } else { @weakenings }
  BigFraction {
    top: @prevented().top * @weight(kind),
    bottom: @prevented().bottom * (@weight(:guard) + @weight(:weaken)) * strength,
  }
}

pub spec fn Prevention.has_true_flags(self, terms: Terms) -> Bool {
  full = terms.full_damage()
  @saved_health == (terms.prevented().top > 0)
    and @is_rescue == (terms.damage < terms.health and full.top >= terms.health * full.bottom)
}

// Whether each effect and each caster is within a point of the formula, and each share says truly
// how far it falls short.
pub spec fn Prevention.follows_formula(self, terms: Terms) -> Bool {
  every earning in @earnings {
    rate = terms.rate(earning.kind)
    earning.is_paid_at(rate.top, rate.bottom) and earning.counts_unpaid_at(rate.top, rate.bottom)
  }
}

// Whether the total is the earners' exact total, rounded as the next in turn is owed, and no spare
// point could have gone to someone who was owed more.
pub spec fn Prevention.pays_most_owed(
  self,
  terms: Terms,
  account: fn(Name, Name) -> Account,
) -> Bool {
  @earnings.is_empty() or any shares: List<Fraction> { @rounds(shares, terms, account) }
}

spec fn Prevention.rounds(
  self,
  shares: [Fraction],
  terms: Terms,
  account: fn(Name, Name) -> Account,
) -> Bool {
  sum = fractions.sum_of(shares)
  shares.size == @earnings.size
    and is_rounded(@total(), sum.top, sum.bottom)
    and every i, a in @earnings {
      a.is_worth(shares[i], terms.rate(a.kind))
        and a.comes_before(a, account)
        and (if a.total() * shares[i].bottom > shares[i].top {
          (@total() * sum.bottom <= sum.top or a.rounds_up_none_below(500_000, account))
            and every j, b in @earnings {
              b.total() * shares[j].bottom >= shares[j].top or a.comes_before(b, account)
            }
        })
        and if a.total() * shares[i].bottom < shares[i].top {
          @total() * sum.bottom >= sum.top or a.rounds_down_none_above(499_999, account)
        }
    }
}

spec fn Earning.is_worth(self, share: Fraction, rate: BigFraction) -> Bool {
  share.top == rate.top * @strength.top and share.bottom == rate.bottom * @strength.bottom
}

// ## Dividing

// `pools` are the target's guards and the attacker's weakenings, and their stakes are those of the
// target's team.
pub fn divide_prevented(hit: Hit, pools: [Pool], account: fn(Name, Name) -> Account) -> Prevention {
  proved require every pool in pools { pool.kind.is_reduction() }
  claim result.is_fair(hit)
  claim are_for(result.earnings, pools)
  claim result.has_true_flags(terms_of(hit, pools))
  claim result.follows_formula(terms_of(hit, pools))
  claim result.pays_most_owed(terms_of(hit, pools), account)

  if pools.is_empty() { return Prevention {} }

  guards = pools.sum(pool => if pool.kind is :guard { pool.strength } else { 0 })
  weakenings = pools.sum(pool => if pool.kind is :weaken { pool.strength } else { 0 })

  // A point weighs `per`.
  per = i128(hundred_percent - capped(guards)) * (hundred_percent - capped(weakenings))
  full = i128(hit.damage) * (hundred_percent * hundred_percent)
  health = per * hit.health
  prevented = Fraction { top: min(full, health) - per * min(hit.damage, hit.health), bottom: per }
  spec terms = terms_of(hit, pools)
  prove terms.guards == guards and terms.weakenings == weakenings
  prove pools.size <= guards + weakenings
  prove prevented.top == terms.prevented().top and per == terms.prevented().bottom

  var bids = List<Bid>(), shares = List<Fraction>()
  for at, pool in pools {
    invariant shares.size == bids.size and are_bids_for(bids, pools[..at])
    invariant every i, bid in bids { bid.is_made_for(shares[i], terms, account) }
    invariant fractions.sum_of(shares).is_at_most(terms.worth(pools[..at]), terms.common())

    rate = if pool.kind is :guard {
      rate_of(prevented, guards, weakenings)
    } else {
      rate_of(prevented, weakenings, guards)
    }

    proof rate_follows_terms(rate, prevented, terms, pool.kind)
    (more, _) = pool.bids(rate, account)
    worths = more.map(bid => rate.times(bid.earning.strength))
    proof rates_agree(terms, pool.kind)
    proof pool_is_within(
      shares,
      worths,
      more,
      pool,
      terms.rate(pool.kind),
      terms.worth(pools[..at]),
      terms.unit(pool.kind),
      terms.common(),
    )
    proof worth_adds_up(terms, pools, at)
    shares.append(worths)
    bids.append(more)
  }

  turns = bids.map(bid => bid.turn)
  parts = amounts.round_in_turn(shares, turns)
  proof total_is_within(parts.sum(), fractions.sum_of(shares), terms)

  spec made = bids
  var earnings = List<Earning>()
  for at, bid in take bids {
    invariant earnings.size == at and earnings.sum(earning => earning.total()) == parts[..at].sum()

    proof has_room(
      bid,
      parts[at],
      terms.rate(bid.earning.kind).top,
      terms.rate(bid.earning.kind).bottom,
    )
    earnings.push(bid.settle(parts[at]))
  }

  prevention = Prevention {
    earnings,
    saved_health: prevented.top > 0,
    is_rescue: hit.damage < hit.health and full >= health,
  }

  proof settled_are_for(prevention.earnings, made, parts, pools)
  proof settled_follow_terms(prevention, made, shares, turns, parts, terms, account)
  prevention
}

fn capped(strength: Int) -> Int { min(strength, rulebook.max_reduction.units) }

// Returns what each unit of one kind's strength earns, given the totals of that kind and the other.
fn rate_of(prevented: Fraction, own: Int, other: Int) -> Fraction {
  claim is_rate_of(result, prevented, own, other)

  weight = capped(own) * (2 * hundred_percent - capped(other))
  others_weight = capped(other) * (2 * hundred_percent - capped(own))
  Fraction {
    top: prevented.top * weight,
    bottom: prevented.bottom * (weight + others_weight) * own,
  }
}
