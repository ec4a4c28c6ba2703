// The arithmetic behind the claims in prevention.stet.
part of credit

// Whether the bid is made at the formula's rate, at which it's worth exactly `share`.
spec fn Bid.is_made_for(
  self,
  share: Fraction,
  terms: Terms,
  account: fn(Name, Name) -> Account,
) -> Bool {
  rate = terms.rate(@earning.kind)
  rate.top >= 0
    and rate.bottom > 0
    and @is_made_at(rate.top, rate.bottom)
    and @is_in_turn(account)
    and @earning.is_worth(share, rate)
}

spec fn is_rate_of(rate: Fraction, prevented: Fraction, own: Int, other: Int) -> Bool {
  opaque

  (a, b) = (min(own, 9_000), min(other, 9_000))
  rate.top == prevented.top * (a * (20_000 - b))
    and rate.bottom == prevented.bottom * (a * (20_000 - b) + b * (20_000 - a)) * own
}

proof fn rate_follows_terms(rate: Fraction, prevented: Fraction, terms: Terms, kind: Kind) {
  require prevented.top == terms.prevented().top and prevented.bottom == terms.prevented().bottom
  require if kind is :guard {
    is_rate_of(rate, prevented, terms.guards, terms.weakenings)
  } else {
    is_rate_of(rate, prevented, terms.weakenings, terms.guards)
  }

  claim rate.top == terms.rate(kind).top and rate.bottom == terms.rate(kind).bottom
}

// ## The shares come to no more than was prevented

// A denominator for both kinds' rates.
spec fn Terms.common(self) -> Int {
  opaque

  @prevented().bottom * (@weight(:guard) + @weight(:weaken)) * max(@guards, 1) * max(@weakenings, 1)
}

// A kind's rate over that denominator.
spec fn Terms.unit(self, kind: Kind) -> Int {
  opaque

  @prevented().top * @weight(kind) * max(if kind is :guard { @weakenings } else { @guards }, 1)
}

spec fn Terms.worth(self, pools: [Pool]) -> Int {
  @unit(:guard) * strength_on(pools, :guard) + @unit(:weaken) * strength_on(pools, :weaken)
}

spec fn Terms.are_sound(self) -> Bool {
  @damage >= 0 and @health >= 0 and @guards >= 0 and @weakenings >= 0 and @guards + @weakenings > 0
}

proof fn rates_agree(terms: Terms, kind: Kind) {
  require terms.are_sound()
  claim terms.prevented().bottom > 0 and terms.prevented().top >= 0
  claim terms.weight(kind) >= 0 and terms.weight(:guard) + terms.weight(:weaken) > 0
  claim terms.common() > 0 and terms.unit(kind) >= 0
  claim terms.rate(kind).top * terms.common() == terms.unit(kind) * terms.rate(kind).bottom

  spec points = terms.prevented().top * terms.weight(kind)
  spec per = terms.prevented().bottom * (terms.weight(:guard) + terms.weight(:weaken))
  spec own = if kind is :guard { terms.guards } else { terms.weakenings }
  spec scale = max(if kind is :guard { terms.weakenings } else { terms.guards }, 1)
  prove terms.rate(kind).top == points and terms.rate(kind).bottom == per * own by {
    unfold terms.rate(kind)
  }

  if own > 0 {
    prove terms.common() == per * own * scale
    prove terms.unit(kind) == points * scale
    scaled_rates_agree(terms.rate(kind), scale, terms.unit(kind), terms.common())
  } else {
    prove points == 0 and terms.unit(kind) == 0
  }
}

proof fn scaled_rates_agree(rate: BigFraction, scale: Int, unit: Int, common: Int) {
  require unit == rate.top * scale and common == rate.bottom * scale
  claim rate.top * common == unit * rate.bottom
}

proof fn worth_adds_up(terms: Terms, pools: [Pool], at: Int) {
  require 0 <= at < pools.size and pools[at].kind.is_reduction()
  claim terms.worth(pools[..at + 1])
    == terms.worth(pools[..at]) + terms.unit(pools[at].kind) * pools[at].strength
}

proof fn pool_is_within(
  before: [Fraction],
  shares: [Fraction],
  bids: [Bid],
  pool: Pool,
  rate: BigFraction,
  limit: Int,
  unit: Int,
  common: Int,
) {
  spec ties = pool.influences.size

  require rate.bottom > 0 and common > 0 and unit >= 0 and rate.top * common == unit * rate.bottom
  require shares.size == bids.size <= ties and ties > 0 and are_bids_for(bids, [pool])
  require every i, bid in bids { bid.earning.is_worth(shares[i], rate) }
  require fractions.sum_of(before).is_at_most(limit, common)

  claim fractions.sum_of(before + shares).is_at_most(limit + unit * pool.strength, common)

  // No share is more than an equal part of the pool, which is `each / (common * ties)`.
  spec each = unit * pool.strength
  fractions.at_most_chain(fractions.sum_of(before), limit, common, limit * ties, common * ties)
  fractions.limits_add_up(before, shares, limit * ties, each, common * ties)
}

proof fn total_is_within(total: Int, sum: BigFraction, terms: Terms) {
  spec worth = terms.unit(:guard) * terms.guards + terms.unit(:weaken) * terms.weakenings

  require terms.are_sound() and sum.bottom > 0 and is_rounded(total, sum.top, sum.bottom)
  require sum.is_at_most(worth, terms.common())

  claim total <= max(terms.health - terms.damage, 0)

  spec prevented = terms.prevented()
  rates_agree(terms, :guard)
  prove terms.weight(:guard) * terms.guards == terms.weight(:guard) * max(terms.guards, 1)
  prove terms.weight(:weaken) * terms.weakenings == terms.weight(:weaken) * max(terms.weakenings, 1)
  prove worth * prevented.bottom == prevented.top * terms.common()
  fractions.at_most_chain(sum, worth, terms.common(), prevented.top, prevented.bottom)
  fractions.at_most_chain(
    sum,
    prevented.top,
    prevented.bottom,
    max(terms.health - terms.damage, 0),
    1,
  )
}

// ## Settling

// Whether the earning is paid at the formula's rate, and its casters are rounded on either side of
// the debt that it bid.
spec fn Earning.is_settled_for(
  self,
  share: Fraction,
  debt: Int,
  terms: Terms,
  account: fn(Name, Name) -> Account,
) -> Bool {
  rate = terms.rate(@kind)
  rate.top >= 0
    and rate.bottom > 0
    and @is_worth(share, rate)
    and @is_paid_at(rate.top, rate.bottom)
    and @counts_unpaid_at(rate.top, rate.bottom)
    and @rounds_up_none_below(debt, account)
    and @rounds_down_none_above(debt, account)
}

proof fn has_room(bid: Bid, amount: Int, points: Int, per: Int) {
  spec paid = bid.earning.total()
  spec top = points * bid.earning.strength.top
  spec bottom = per * bid.earning.strength.bottom

  require per > 0 and bid.is_made_at(points, per) and is_rounded(amount, top, bottom)

  claim amount == paid or (amount == paid + 1 and paid * bottom != top)
}

proof fn exactly_settled(
  earning: Earning,
  bid: Bid,
  amount: Int,
  points: Int,
  per: Int,
  account: fn(Name, Name) -> Account,
) {
  require per > 0 and bid.is_made_at(points, per) and bid.is_in_turn(account)
  require is_rounded(amount, points * bid.earning.strength.top, per * bid.earning.strength.bottom)
  require earning.settles(bid, amount)
  claim earning.is_paid_at(points, per) and earning.counts_unpaid_at(points, per)
  claim earning.rounds_up_none_below(bid.turn.millionths, account)
  claim earning.rounds_down_none_above(bid.turn.millionths, account)

  has_room(bid, amount, points, per)
}

proof fn settled_follow_terms(
  prevention: Prevention,
  bids: [Bid],
  shares: [Fraction],
  turns: [Turn],
  parts: [Int],
  terms: Terms,
  account: fn(Name, Name) -> Account,
) {
  spec earnings = prevention.earnings

  require earnings.size == bids.size == shares.size and prevention.total() == parts.sum()
  require amounts.are_rounded_in_turn(parts, shares, turns)
  require every i, bid in bids {
    bid.is_made_for(shares[i], terms, account)
      and turns[i].millionths == bid.turn.millionths
      and earnings[i].settles(bid, parts[i])
  }

  claim are_fair(earnings) and prevention.follows_formula(terms)
  claim prevention.rounds(shares, terms, account)

  prove every i, earning in earnings {
    earning.total() == parts[i]
      and earning.is_settled_for(shares[i], turns[i].millionths, terms, account)
  } by {
    spec rate = terms.rate(earning.kind)
    exactly_settled(earning, bids[i], parts[i], rate.top, rate.bottom, account)
  }

  prove every a in earnings {
    every b in earnings { a.kind != b.kind or a.keeps_up_with(b) }
  } by {
    if a.kind == b.kind {
      same_rate_is_fair(a, b, terms.rate(a.kind).top, terms.rate(a.kind).bottom)
    }
  }

  prove every a in earnings {
    every share in a.shares { share.amount >= 0 }
  }
}
