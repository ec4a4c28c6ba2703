// Decides which caster an effect's spare point would go to.
//
// Each effect's share is rounded down and paid to its casters. That leaves an effect room for one
// spare point at most, so it bids for one on behalf of the caster who is next in turn. The spare
// points go to those bids, and for damage to the attacker, by who is owed most.
part of credit

// How many effects may tie in a group. A character holds far fewer casts than this.
const max_tied = 10_000

// An effect's earning, rounded down, and its turn for a spare point, which would go to the share at
// `next`. Its weight is rounded down too, since effects have no common denominator that would fit.
data Bid { earning: Earning, weight: Weight, next: Size?, turn: Turn }

// Returns a bid for each effect that an ally has cast, and the weight of the enemies' casts. `rate`
// is for each unit of strength.
fn Pool.bids(self, rate: Fraction, account: fn(Name, Name) -> Account) -> (List<Bid>, Weight) {
  // With so few effects, what the weights drop never comes to a point.
  require 0 < @influences.size <= max_tied
  claim 0 <= rate.top * @strength - weight_of(result.0) - result.1 <= 2 * max_tied
  claim result.1 == 0 or @has_hostile()
  claim are_bids_for(result.0, [self]) and result.0.size <= @influences.size
  claim every bid in result.0 { bid.is_in_turn(account) }
  claim every bid in result.0 {
    bid.earning.kind == @kind and bid.is_made_at(rate.top, rate.bottom)
  }

  var bids = List<Bid>(), kept = Weight(0)
  for at, influence in @influences {
    invariant bids.size <= at
    invariant 0
      <= rate.top * @strength * at - (weight_of(bids) + kept) * @influences.size
      <= 2 * at * @influences.size
    invariant every bid in bids {
      bid.is_made_at(rate.top, rate.bottom)
        and any each in @influences { bid.earning.is_for(self, each) }
    }

    invariant every done in @influences[..at] {
      done.stakes.is_empty() or any bid in bids { bid.earning.is_for(self, done) }
    }

    spec before = weight_of(bids)
    hostile = weigh(@strength_of(influence, influence.hostile), rate)
    kept += hostile
    if not influence.stakes.is_empty() { bids.push(@bid(influence, rate, account)) }
    proof weights_drop_little(
      rate.top * @strength,
      @influences.size,
      influence.allied(),
      influence.hostile,
      weight_of(bids) - before,
      hostile,
    )
  }

  (bids, kept)
}

// Returns the part of the pool's strength that belongs to this many casts of one of its effects.
fn Pool.strength_of(self, influence: Influence, casts: Int) -> Fraction {
  claim result.top == @strength * casts
  claim result.bottom == @influences.size * (influence.allied() + influence.hostile)

  all = influence.stakes.sum(stake => stake.casts.size) + influence.hostile
  Fraction { top: i128(@strength) * casts, bottom: @influences.size * all }
}

fn weigh(strength: Fraction, rate: Fraction) -> Weight {
  claim is_rounded_down(result, rate.top * strength.top, strength.bottom)

  rate.top * strength.top / strength.bottom
}

fn Pool.bid(self, influence: Influence, rate: Fraction, account: fn(Name, Name) -> Account) -> Bid {
  proved require not influence.stakes.is_empty()
  claim result.earning.is_for(self, influence) and result.is_made_at(rate.top, rate.bottom)
  claim result.is_in_turn(account)

  Influence { effect, stakes, .. } = influence
  strength = @strength_of(influence, stakes.sum(stake => stake.casts.size))
  weight = weigh(strength, rate)
  amount = Int(weight / rate.bottom)
  proof weight_rounds_alike(amount, weight, rate.top * strength.top, strength.bottom, rate.bottom)

  cast_strength = Fraction { top: @strength, bottom: strength.bottom }
  Payout { shares, next, turn } = influence.pay_out(amount, cast_strength, rate, account)
  Bid { earning: Earning { effect, kind: @kind, strength, shares }, weight, next, turn }
}

// `amount` is what the effect earns in all.
fn Bid.settle(take self, amount: Int) -> Earning {
  proved require 0 <= amount - @earning.total() <= 1
  claim result.settles(old self, amount)

  if amount > @earning.shares.sum(share => share.amount) {
    edit share = @earning.shares[@next else panic("a whole share is never rounded up")]
    share.amount += 1
    share.unpaid -= debts.point
  }

  take @earning
}

// ## One effect's casters

// What each caster gets, and the turn of the one at `next`, who would get one more point.
data Payout { shares: List<Share>, next: Size?, turn: Turn }

// Divides an effect's `amount` among its allied casters. `cast_strength` is that of each cast.
fn Influence.pay_out(
  self,
  amount: Int,
  cast_strength: Fraction,
  rate: Fraction,
  account: fn(Name, Name) -> Account,
) -> Payout {
  proved require not @stakes.is_empty()
  proved require is_rounded_down(
    amount,
    rate.top * cast_strength.top * @allied(),
    rate.bottom * cast_strength.bottom,
  )
  claim result.divides(amount, self, cast_strength, rate)
  claim are_in_turn(result.shares, @effect, result.next, result.turn, account)

  cast_rate = rate.times(cast_strength)

  // Usually there's nothing to divide.
  if @stakes[..] is [stake] {
    share = stake.share(amount, cast_strength, cast_rate)
    turn = stake.turn(@effect, share.unpaid, account)
    return Payout { shares: [share], next: 0, turn }
  }

  weights = @stakes.map(stake => Weight(stake.casts.size))
  turns = @stakes.map(stake => {
    remainder = cast_rate.top * stake.casts.size % cast_rate.bottom
    stake.turn(@effect, debts.of(remainder, cast_rate.bottom), account)
  })

  parts = amounts.pay(amount, cast_rate, weights, turns)
  shares = List.filled_by(parts.size, i => @stakes[i].share(parts[i], cast_strength, cast_rate))
  prove shares.map(share => share.amount) == parts
  prove every i, share in shares {
    share.is_owed(turns[i], @effect, cast_rate.top * weights[i], cast_rate.bottom, account)
  } by {
    unpaid_is_remainder(share.unpaid, parts[i], cast_rate.top * weights[i], cast_rate.bottom)
  }

  next = amounts.next_in_turn(parts, cast_rate, weights, turns)
  proof if next is none { none_makes_up_for_another(parts, cast_rate, weights) }

  // The bid is only what the next caster is owed. Bidding the total for all the casters would let
  // credits drift without limit.
  tie = @tie(turns)
  turn = if next is some(at) { Turn { ..turns[at], tie } } else { Turn(0, tie) }
  Payout { shares, next, turn }
}

// `cast_rate` is what each cast earns exactly.
fn Stake.share(self, amount: Int, cast_strength: Fraction, cast_rate: Fraction) -> Share {
  Share {
    caster: @caster,
    strength: Fraction { top: cast_strength.top * @casts.size, bottom: cast_strength.bottom },
    amount,
    unpaid: debts.of(amounts.loss(cast_rate, @casts.size, amount), cast_rate.bottom),
  }
}

// A tie between effects goes by what all their casters have earned, and then by the first name.
fn Influence.tie(self, turns: [Turn]) -> Tie {
  first = @stakes.min_by(stake => stake.caster[..]) else panic("an ally has cast it")
  Tie { earned: turns.sum(turn => turn.tie.earned), caster: first.caster, effect: @effect }
}

// `unpaid` is what the caster's share of this hit loses by being rounded down.
fn Stake.turn(self, effect: Name, unpaid: Debt, account: fn(Name, Name) -> Account) -> Turn {
  Account { earned, owed } = account(@caster, effect)
  Turn(owed + unpaid, Tie { earned, caster: @caster, effect })
}
