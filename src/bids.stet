// Decides which caster an effect's spare point would go to.
//
// Each effect's share is rounded down and paid to its casters. That leaves an effect room for one
// spare point at most, so it bids for one on behalf of the caster who is next in turn. The spare
// points go to those bids, and for damage to the attacker, by who is owed most.
part of credit

// How many effects may tie in a group. A character holds far fewer casts than this.
const max_tied = 10_000

// An effect's earning, rounded down, and its turn for a spare point, which would go to the share at
// `next`. Its weight is rounded down too, since effects have no common denominator that would fit.
data Bid { earning: Earning, weight: Weight, next: Size?, turn: Turn }

// Returns a bid for each effect that an ally has cast, and the weight of the enemies' casts. `rate`
// is for each unit of strength.
fn Pool.bids(self, rate: Fraction, account: fn(Name, Name) -> Account) -> (List<Bid>, Weight) {
  // With so few effects, what the weights drop never comes to a point.
  require 0 < @influences.size <= max_tied
  claim 0 <= rate.top * @strength - weight_of(result.0) - result.1 <= 2 * max_tied
  claim result.1 == 0 or @has_hostile()
  claim are_bids_for(result.0, [self]) and result.0.size <= @influences.size
  claim every bid in result.0 { bid.is_in_turn(account) }
  claim every bid in result.0 {
    bid.earning.kind == @kind and bid.is_made_at(rate.top, rate.bottom)
  }

  var bids = List<Bid>(), kept = Weight(0)
  for at, influence in @influences {
    invariant bids.size <= at
    invariant 0
      <= rate.top * @strength * at - (weight_of(bids) + kept) * @influences.size
      <= 2 * at * @influences.size
    invariant every bid in bids {
      bid.is_made_at(rate.top, rate.bottom)
        and any each in @influences { bid.earning.is_for(self, each) }
    }

    invariant every done in @influences[..at] {
      done.stakes.is_empty() or any bid in bids { bid.earning.is_for(self, done) }
    }

    spec before = weight_of(bids)
    hostile = weigh(@strength_of(influence, influence.hostile), rate)
    kept += hostile
    if not influence.stakes.is_empty() { bids.push(@bid(influence, rate, account)) }
    proof weights_drop_little(
      rate.top * @strength,
      @influences.size,
      influence.allied(),
      influence.hostile,
      weight_of(bids) - before,
      hostile,
    )
  }

  (bids, kept)
}

// Returns the part of the pool's strength that belongs to this many casts of one of its effects.
fn Pool.strength_of(self, influence: Influence, casts: Int) -> Fraction {
  claim result.top == @strength * casts
  claim result.bottom == @influences.size * (influence.allied() + influence.hostile)

  all = influence.stakes.sum(stake => stake.casts.size) + influence.hostile
  Fraction { top: i128(@strength) * casts, bottom: @influences.size * all }
}

fn weigh(strength: Fraction, rate: Fraction) -> Weight {
  claim is_rounded_down(result, rate.top * strength.top, strength.bottom)

  rate.top * strength.top / strength.bottom
}

fn Pool.bid(self, influence: Influence, rate: Fraction, account: fn(Name, Name) -> Account) -> Bid {
  proved require not influence.stakes.is_empty()
  claim result.earning.is_for(self, influence) and result.is_made_at(rate.top, rate.bottom)
  claim result.is_in_turn(account)

  Influence { effect, stakes, .. } = influence
  strength = @strength_of(influence, stakes.sum(stake => stake.casts.size))
  weight = weigh(strength, rate)
  amount = Int(weight / rate.bottom)
  cast_rate = Fraction { top: rate.top * @strength, bottom: rate.bottom * strength.bottom }
  proof weight_rounds_alike(amount, weight, rate.top * strength.top, strength.bottom, rate.bottom)

  // Usually there's nothing to divide.
  if stakes[..] is [stake] {
    unpaid = debts.of(amounts.loss(cast_rate, stake.casts.size, amount), cast_rate.bottom)
    shares: List<Share> = [Share { caster: stake.caster, strength, amount, unpaid }]
    turn = stake.turn(effect, unpaid, account)
    return Bid { earning: Earning { effect, kind: @kind, strength, shares }, weight, next: 0, turn }
  }

  turns = stakes.map(stake => {
    remainder = cast_rate.top * stake.casts.size % cast_rate.bottom
    stake.turn(effect, debts.of(remainder, cast_rate.bottom), account)
  })

  parts = amounts.pay(amount, cast_rate, stakes.map(stake => Weight(stake.casts.size)), turns)

  var shares = List<Share>(), next: Size? = none
  for at, stake in stakes {
    invariant shares.size == at and shares.sum(share => share.amount) == parts[..at].sum()
    invariant every i, share in shares {
      share.caster == stakes[i].caster
        and share.amount == parts[i]
        and share.strength.top == @strength * stakes[i].casts.size
        and share.strength.bottom == strength.bottom
    }

    invariant if next is some(best) {
      best < at and shares[best].is_short(rate.top, rate.bottom)
    } else {
      parts[..at].sum() * cast_rate.bottom
        >= cast_rate.top * stakes[..at].sum(each => each.casts.size)
    }

    invariant every i, share in shares {
      share.counts_unpaid_at(rate.top, rate.bottom)
        and share.debt(effect, account) == turns[i].millionths
        and (share.unpaid < 0)
          == (parts[i] * cast_rate.bottom > cast_rate.top * stakes[i].casts.size)
    }

    invariant if next is some(best) {
      0 <= shares[best].unpaid < debts.point
        and parts[best] * cast_rate.bottom < cast_rate.top * stakes[best].casts.size
        and every i, share in shares {
          share.unpaid <= 0 or turns[i].millionths <= turns[best].millionths
        }
    } else {
      (every share in shares { share.unpaid <= 0 })
        and (parts[..at].sum() * cast_rate.bottom
            > cast_rate.top * stakes[..at].sum(each => each.casts.size)
          or every share in shares { share.unpaid == 0 })
    }

    loss = amounts.loss(cast_rate, stake.casts.size, parts[at])
    unpaid = debts.of(loss, cast_rate.bottom)
    proof unpaid_is_remainder(unpaid, parts[at], cast_rate.top * stake.casts.size, cast_rate.bottom)
    if loss > 0 and not (next is some(best) and turns[best].is_before(turns[at])) { next = at }
    shares.push(Share {
      caster: stake.caster,
      strength: Fraction { top: i128(@strength) * stake.casts.size, bottom: strength.bottom },
      amount: parts[at],
      unpaid,
    })
  }

  // The bid is only what the next caster is owed. Bidding the total for all the casters would let
  // credits drift without limit.
  first = stakes.min_by(stake => stake.caster[..]) else panic("an ally has cast it")
  tie = Tie { earned: turns.sum(turn => turn.tie.earned), caster: first.caster, effect }
  turn = if next is some(at) { Turn { ..turns[at], tie } } else { Turn(0, tie) }
  Bid { earning: Earning { effect, kind: @kind, strength, shares }, weight, next, turn }
}

// `unpaid` is what the caster's share of this hit loses by being rounded down.
fn Stake.turn(self, effect: Name, unpaid: Debt, account: fn(Name, Name) -> Account) -> Turn {
  Account { earned, owed } = account(@caster, effect)
  Turn(owed + unpaid, Tie { earned, caster: @caster, effect })
}

// `amount` is what the effect earns in all.
fn Bid.settle(take self, amount: Int) -> Earning {
  proved require 0 <= amount - @earning.total() <= 1
  claim result.settles(old self, amount)

  if amount > @earning.shares.sum(share => share.amount) {
    edit share = @earning.shares[@next else panic("a whole share is never rounded up")]
    share.amount += 1
    share.unpaid -= debts.point
  }

  take @earning
}
