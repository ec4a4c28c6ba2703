// The effects on one character, as they stack, refresh and expire.
//
// A limit on stacks or a group caps how strong the effects are, but doesn't pick whose casts count.
// The casters share that strength, so it doesn't matter who came first.
//
// A cast that has run out stays here until it's next in the way. `Effects.cast` then ends it by
// itself, and the replay calls `Effects.expire` before each hit.
part proofs/effects

import ./credit { Earning, Influence, Pool, Stake }
import ./events { Event, EventNumber, Tick }
import ./history
import ./names { Name }
import ./rulebook { Kind, Modifier, Participant, Rulebook }

// On one character at once. This bounds the work that a hit takes.
pub const max_active_casts = 1_000

pub data TooManyCasts {}

// What's left of a cast. With neither limit, it lasts until it's removed.
data Life { ends: Int?, hits_left: Int? }

data Cast { number: EventNumber, caster: Name, at: Tick, life: Life }

// The casts of one effect, oldest first.
data Pile { effect: Name, rule: Modifier, casts: List<Cast> = [] }

pub type Effects { piles: List<Pile> = [] }

pub fn Effects.new() -> Effects { Effects {} }

// ## Casting and ending

// Ends the casts that have run out, so that none is refreshed, and adds this one if it fits.
pub fn Effects.cast(
  edit self,
  number: EventNumber,
  now: Tick,
  caster: Name,
  effect: Name,
  rule: Modifier,
) {
  claim if fails {
    @active_size(now) >= 1_000 and @are_left_of(old self, 0, 0) and @size() <= (old self).size()
  } else {
    @has_cast(caster, effect)
      and @grew_from(old self, now, caster, effect, rule)
      and @size() <= (old self).size() + 1
  }

  // A guard or a weakening must change no credit for damage. If it ended a boost, and the clock
  // then went back, a hit would lose a boost that it had while this effect's rule was `other`.
  if rule.kind.is_reduction() { @expire_reductions(now) } else { @expire(now) }
  if @is_full(now) and not @would_replace(caster, effect) { fail TooManyCasts {} }

  if not @piles.any(pile => pile.effect == effect) { @piles.push(Pile { effect, rule }) }
  edit pile = @piles.first_where(each => each.effect == effect) else panic("it was just added")
  pile.add(number, now, caster)
}

// Only active casts count, since `expire_reductions` leaves others that have run out.
fn Effects.is_full(self, now: Tick) -> Bool {
  claim result == (@active_size(now) >= 1_000)

  // The first test is only for speed.
  @piles.sum(pile => pile.casts.size) >= max_active_casts
    and @piles.sum(pile => pile.casts.count(cast => cast.life.is_active(now))) >= max_active_casts
}

// Whether another cast would only replace the caster's oldest.
fn Effects.would_replace(self, caster: Name, effect: Name) -> Bool {
  pile = @piles.first_where(each => each.effect == effect) else return false
  pile.casts.count(cast => cast.caster == caster) >= pile.rule.stacks
}

fn Pile.add(edit self, number: EventNumber, now: Tick, caster: Name) {
  claim @effect == old @effect and @rule == old @rule and @grew_from(old @casts, now, caster)
  claim @casts.size <= old @casts.size + 1 and @casts.last()?.caster == caster

  fresh = Life { ends: @rule.ticks.map(ticks => now + ticks), hits_left: @rule.hits }
  life = if @rule.recast is :keep and @casts.last() is some(latest) { latest.life } else { fresh }
  @casts.push(Cast { number, caster, at: now, life })

  // Nobody holds more stacks than the limit, so casting again and again earns no larger share.
  if @casts.count(cast => cast.caster == caster) > @rule.stacks {
    oldest = @casts.find_where(cast => cast.caster == caster) else panic("one was just added")
    _ = @casts.remove(oldest)
  }

  if @rule.recast is :refresh { @renew_newest(fresh) }
}

// Casts that newer ones have pushed past the limit aren't renewed, or one early cast would earn for
// as long as someone else kept the effect up. Casts of the same tick are equally new.
fn Pile.renew_newest(edit self, life: Life) {
  since = @casts.last_items(@rule.stacks)[0].at
  for edit cast in @casts {
    if cast.at >= since { cast.life = life }
  }
}

pub fn Effects.remove(edit self, effect: Name) {
  claim @are_left_of(old self, 0, 0) and not @has(effect) and @size() <= (old self).size()

  @piles.retain(pile => pile.effect != effect)
}

// Ends every cast that has run out of time or hits.
pub fn Effects.expire(edit self, now: Tick) {
  claim @are_left_of(old self, 0, 0) and @size() <= (old self).size()
  claim @are_active(now) and @keep_active(old self, now)

  for edit pile in @piles { pile.expire(now) }
  @piles.retain(pile => not pile.casts.is_empty())
}

fn Effects.expire_reductions(edit self, now: Tick) {
  claim @are_left_of(old self, 0, 0) and @size() <= (old self).size()
  claim @keep_active(old self, now)

  for edit pile in @piles {
    if pile.rule.kind.is_reduction() { pile.expire(now) }
  }

  @piles.retain(pile => not pile.casts.is_empty())
}

fn Pile.expire(edit self, now: Tick) { @casts.retain(cast => cast.life.is_active(now)) }

fn Life.is_active(self, now: Tick) -> Bool {
  not (@ends is some(ends) and ends <= now) and not (@hits_left is some(hits) and hits <= 0)
}

// ## Hits

// Counts a hit against every cast that changes it. `holder` is this character's part in the hit.
pub fn Effects.count_hit(edit self, holder: Participant) {
  claim if holder is :attacker {
    @are_left_of(old self, 1, 0)
  } else {
    @are_left_of(old self, 0, 1)
  }

  claim @size() == (old self).size()

  for edit pile in @piles {
    if pile.rule.kind.holder() == holder { pile.count_hit() }
  }

  prove every i, pile in @piles {
    if holder is :attacker {
      pile.is_left_of((old @piles)[i], 1, 0)
    } else {
      pile.is_left_of((old @piles)[i], 0, 1)
    }
  }
}

fn Pile.count_hit(edit self) {
  claim @is_left_of(old self, 1, 1) and @casts.size == old @casts.size

  for edit cast in @casts {
    cast.life.hits_left = cast.life.hits_left.map(hits => hits - 1)
  }
}

// ## Pools

// Returns the effects of one kind that count. A group's pool is made of its strongest effect, and
// any that tie with it.
pub fn Effects.pools(self, kind: Kind, is_ally: fn(Name) -> Bool) -> List<Pool> {
  claim every pool in result { pool.kind == kind and @gives(pool, is_ally) }
  claim @are_pooled(result, kind, is_ally)

  var pools = List<Pool>(), groups = Map<Name, Pool>()
  for at, pile in @piles {
    invariant every name, pool in groups {
      pool.kind == kind and leads_group(pool, name, @piles[..at], is_ally)
    }

    invariant every done in @piles[..at] {
      if done.rule.kind == kind {
        match done.rule.group {
          some(name) => groups.get(name) is some(pool)
            and (done.strength() < pool.strength or done.is_in(pool, is_ally))
          none => any pool in pools { done.is_in(pool, is_ally) and pool.influences.size == 1 }
        }
      }
    }

    if pile.rule.kind != kind { continue }
    pool = pile.pool(is_ally)
    group = pile.rule.group else {
      pools.push(pool)
      continue
    }

    if edit groups.get(group) is some(best) and best.strength >= pool.strength {
      if best.strength > pool.strength { continue }
      best.influences.append(pool.influences)
    } else {
      groups[group] = pool
    }
  }

  prove every _, pool in groups { @gives(pool, is_ally) }
  prove every pile in @piles {
    if pile.rule.kind == kind and @counts(pile) and pile.rule.group is some(name) {
      groups.get(name) is some(pool)
        and pile.is_in(pool, is_ally)
        and pool.influences.size == @ties(pile)
    }
  }

  spec loose = pools
  spec grouped = groups
  for _, pool in take groups { pools.push(pool) }
  prove pools == loose + grouped.values()
  pools
}

fn Pile.pool(self, is_ally: fn(Name) -> Bool) -> Pool {
  claim @is_in(result, is_ally) and result.influences.size == 1

  // A Percent's units are hundredths, as a Strength's are.
  strength = min(@casts.size, @rule.stacks) * @rule.percent.units
  Pool { kind: @rule.kind, strength, influences: [@influence(is_ally)] }
}

fn Pile.influence(self, is_ally: fn(Name) -> Bool) -> Influence {
  claim @is_source_of(result, is_ally)

  // This is the usual case, and needs no Map.
  if @casts[..] is [only] and is_ally(only.caster) {
    stakes: List<Stake> = [Stake { caster: only.caster, casts: [only.number] }]
    return Influence { effect: @effect, stakes, hostile: 0 }
  }

  var stakes = List<Stake>(), hostile = 0
  holdings = @casts_by_caster().into_list()
  spec all = holdings
  prove every cast in @casts {
    any holding in all { holding.0 == cast.caster }
  }

  for at, (caster, casts) in take holdings {
    invariant stakes.sum(stake => stake.casts.size) + hostile
      == all[..at].sum(holding => holding.1.size)
    invariant hostile == 0 or @casts.any(cast => not is_ally(cast.caster))

    // Each stake is an ally's stacks, and no ally so far lacks one.
    invariant every stake in stakes {
      is_ally(stake.caster) and stake.casts.size == @stacks_of(stake.caster) > 0
    }

    invariant every done in all[..at] {
      not is_ally(done.0) or any stake in stakes { stake.caster == done.0 }
    }

    if is_ally(caster) { stakes.push(Stake { caster, casts }) } else { hostile += casts.size }
  }

  Influence { effect: @effect, stakes, hostile }
}

fn Pile.casts_by_caster(self) -> Map<Name, List<EventNumber>> {
  claim every caster, numbers in result { numbers.size == @stacks_of(caster) > 0 }
  claim every cast in @casts { result.has(cast.caster) }
  claim result.values().sum(numbers => numbers.size) == @casts.size

  var numbers = Map<Name, List<EventNumber>>()
  for at, cast in @casts {
    invariant every caster: Name {
      (numbers.get(caster)?.size else 0) == @casts[..at].count(each => each.caster == caster)
    }

    invariant every _, held in numbers { held.size > 0 }
    invariant numbers.values().sum(held => held.size) == at

    numbers.get_or_insert(cast.caster, []).push(cast.number)
  }

  numbers
}

// ## What's promised

spec fn Pile.stacks_of(self, caster: Name) -> Int { @casts.count(cast => cast.caster == caster) }

spec fn Pile.strength(self) -> Int { min(@casts.size, @rule.stacks) * @rule.percent.units }

spec fn Pile.is_grouped_with(self, other: Pile) -> Bool {
  @rule.group is not none and other.rule.group == @rule.group and other.rule.kind == @rule.kind
}

// An effect counts unless its group has a stronger one.
spec fn Effects.counts(self, pile: Pile) -> Bool {
  every other in @piles {
    not pile.is_grouped_with(other) or other.strength() <= pile.strength()
  }
}

// How many effects share this one's strength, including itself.
spec fn Effects.ties(self, pile: Pile) -> Int {
  if pile.rule.group is none { return 1 }
  @piles.count(other => pile.is_grouped_with(other) and other.strength() == pile.strength())
}

// Whether the earnings of this kind come from the effects that count, and leave out no ally's.
pub spec fn Effects.explain(
  self,
  earnings: [Earning],
  kind: Kind,
  is_ally: fn(Name) -> Bool,
) -> Bool {
  (every earning in earnings {
    earning.kind != kind or any pile in @piles {
      @counts(pile) and pile.has_earned(earning, @ties(pile), is_ally)
    }
  })
    and every pile in @piles {
      if pile.rule.kind == kind and @counts(pile) and pile.casts.any(cast => is_ally(cast.caster)) {
        any earning in earnings { pile.has_earned(earning, @ties(pile), is_ally) }
      }
    }
}

// The earning has a share for each ally who holds a stack, and for nobody else.
spec fn Pile.has_earned(self, earning: Earning, ties: Int, is_ally: fn(Name) -> Bool) -> Bool {
  earning.effect == @effect
    and earning.kind == @rule.kind
    and (every share in earning.shares { is_ally(share.caster) and @stacks_of(share.caster) > 0 })
    and (every cast in @casts {
      not is_ally(cast.caster) or any share in earning.shares { share.caster == cast.caster }
    })
    and @is_exactly_shared(earning, ties, is_ally)
}

// Effects that tie have equal parts of their strength, however many cast each. An effect's casters
// share its part by stacks.
spec fn Pile.is_exactly_shared(
  self,
  earning: Earning,
  ties: Int,
  is_ally: fn(Name) -> Bool,
) -> Bool {
  (@casts.any(cast => not is_ally(cast.caster)) or earning.strength.equals(@strength(), ties))
    and every share in earning.shares {
      share.strength.equals(@strength() * @stacks_of(share.caster), ties * @casts.size)
    }
}
