// The effects on one character, as they stack, refresh and expire.
//
// A limit on stacks or a group caps how strong the effects are, but doesn't pick whose casts count.
// The casters share that strength, so it doesn't matter who came first.
import ./credit { Influence, Pool, Stake, Strength }
import ./events { EventNumber, Tick }
import ./names { Name }
import ./rulebook { Modifier, Side }

// What's left of a cast. With neither limit, it lasts until it's removed.
data Life { ends: Int?, hits_left: Int? }

data Cast { number: EventNumber, caster: Name, at: Tick, life: Life }

// The casts of one effect, oldest first.
data Pile { effect: Name, rule: Modifier, casts: List<Cast> = [] }

pub type Effects { piles: List<Pile> = [] }

pub fn Effects.new() -> Effects { Effects {} }

pub fn Effects.cast_count(self) -> Int { @piles.sum(pile => pile.casts.size) }

// Whether another cast would only replace the caster's oldest.
pub fn Effects.is_at_limit(self, caster: Name, effect: Name) -> Bool {
  pile = @piles.first_where(each => each.effect == effect) else return false
  pile.casts.count(cast => cast.caster == caster) >= pile.rule.stacks
}

// ## Casting and ending

pub fn Effects.cast(
  edit self,
  number: EventNumber,
  now: Tick,
  caster: Name,
  effect: Name,
  rule: Modifier,
) {
  @expire(now)
  if not @piles.any(pile => pile.effect == effect) { @piles.push(Pile { effect, rule }) }
  edit pile = @piles.first_where(each => each.effect == effect) else panic("it was just added")
  pile.add(number, now, caster)
}

fn Pile.add(edit self, number: EventNumber, now: Tick, caster: Name) {
  fresh = Life { ends: @rule.ticks.map(ticks => now + ticks), hits_left: @rule.hits }
  life = if @rule.recast is :keep and @casts.last() is some(latest) { latest.life } else { fresh }
  @casts.push(Cast { number, caster, at: now, life })

  // Nobody holds more stacks than the limit, so casting again and again earns no larger share.
  if @casts.count(cast => cast.caster == caster) > @rule.stacks {
    oldest = @casts.find_where(cast => cast.caster == caster) else panic("one was just added")
    _ = @casts.remove(oldest)
  }

  if @rule.recast is :refresh { @renew_newest(fresh) }
}

// Casts that newer ones have pushed past the limit aren't renewed, or one early cast would earn for
// as long as someone else kept the effect up. Casts of the same tick are equally new.
fn Pile.renew_newest(edit self, life: Life) {
  since = @casts.last_items(@rule.stacks)[0].at
  for edit cast in @casts {
    if cast.at >= since { cast.life = life }
  }
}

pub fn Effects.remove(edit self, effect: Name) { @piles.retain(pile => pile.effect != effect) }

pub fn Effects.expire(edit self, now: Tick) {
  for edit pile in @piles { pile.casts.retain(cast => cast.life.is_active(now)) }
  @piles.retain(pile => not pile.casts.is_empty())
}

fn Life.is_active(self, now: Tick) -> Bool {
  not (@ends is some(ends) and ends <= now) and @hits_left != 0
}

// ## Hits

// Counts a hit that the holder deals (`:boost`) or takes (`:expose`) against every cast on that
// side.
pub fn Effects.count_hit(edit self, side: Side) {
  for edit pile in @piles {
    if pile.rule.side != side { continue }
    for edit cast in pile.casts {
      cast.life.hits_left = cast.life.hits_left.map(hits => hits - 1)
    }
  }
}

// Returns what strengthens such a hit. A group's pool is made of its strongest effect, and any that
// tie with it.
pub fn Effects.pools(self, side: Side, is_ally: fn(Name) -> Bool) -> List<Pool> {
  var pools = List<Pool>(), groups = Map<Name, Pool>()
  for pile in @piles {
    if pile.rule.side != side { continue }
    pool = pile.pool(is_ally)
    group = pile.rule.group else {
      pools.push(pool)
      continue
    }

    if edit groups.get(group) is some(best) and best.strength >= pool.strength {
      if best.strength > pool.strength { continue }
      best.allied.append(pool.allied)
      best.hostile += pool.hostile
    } else {
      groups[group] = pool
    }
  }

  for _, pool in take groups { pools.push(pool) }
  pools
}

fn Pile.pool(self, is_ally: fn(Name) -> Bool) -> Pool {
  var stakes = List<Stake>(), hostile = 0
  for caster, casts in take @casts_by_caster() {
    offered = casts.size * @stack_strength()
    if is_ally(caster) { stakes.push(Stake { caster, offered, casts }) } else { hostile += offered }
  }

  Pool {
    side: @rule.side,
    strength: min(@casts.size, @rule.stacks) * @stack_strength(),
    allied: if stakes.is_empty() { [] } else { [Influence { effect: @effect, stakes }] },
    hostile,
  }
}

// A percentage's units are ten-thousandths, as a Strength's are.
fn Pile.stack_strength(self) -> Strength { @rule.percent.units }

fn Pile.casts_by_caster(self) -> Map<Name, List<EventNumber>> {
  var numbers = Map<Name, List<EventNumber>>()
  for cast in @casts { numbers.get_or_insert(cast.caster, []).push(cast.number) }
  numbers
}
