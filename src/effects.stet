// The effects on one character, as they stack, refresh and expire.
//
// A limit on stacks or a group caps how strong the effects are, but doesn't pick whose casts count.
// The casters share that strength, so it doesn't matter who came first.
import ./credit { Influence, Strength, plain_damage }
import ./events { EventNumber, Tick }
import ./names { Name }
import ./rulebook { Modifier, Side }

// What's left of a cast. With neither limit, it lasts until it's removed.
data Life { ends: Int?, hits_left: Int? }

data Cast { number: EventNumber, caster: Name, at: Tick, life: Life }

// The casts of one effect, oldest first.
data Pile { effect: Name, rule: Modifier, casts: List<Cast> = [] }

pub type Effects { piles: List<Pile> = [] }

// An influence on a hit, and the casts that it comes from.
pub data Stake { influence: Influence, casts: List<EventNumber> }

pub fn Effects.new() -> Effects { Effects {} }

pub fn Effects.cast_count(self) -> Int { @piles.sum(pile => pile.casts.size) }

// ## Casting and ending

pub fn Effects.cast(
  edit self,
  number: EventNumber,
  now: Tick,
  caster: Name,
  effect: Name,
  rule: Modifier,
) {
  @expire(now)
  if not @piles.any(pile => pile.effect == effect) { @piles.push(Pile { effect, rule }) }
  edit pile = @piles.first_where(each => each.effect == effect) else panic("it was just added")
  pile.add(number, now, caster)
}

fn Pile.add(edit self, number: EventNumber, now: Tick, caster: Name) {
  fresh = Life { ends: @rule.ticks.map(ticks => now + ticks), hits_left: @rule.hits }
  life = if @rule.recast is :keep and @casts.last() is some(latest) { latest.life } else { fresh }
  @casts.push(Cast { number, caster, at: now, life })

  // Nobody holds more stacks than the limit, so casting again and again earns no larger share.
  if @casts.count(cast => cast.caster == caster) > @rule.stacks {
    oldest = @casts.find_where(cast => cast.caster == caster) else panic("one was just added")
    _ = @casts.remove(oldest)
  }

  if @rule.recast is :refresh { @renew_newest(fresh) }
}

// Casts that newer ones have pushed past the limit aren't renewed, or one early cast would earn for
// as long as someone else kept the effect up. Casts of the same tick are equally new.
fn Pile.renew_newest(edit self, life: Life) {
  since = @casts.last_items(@rule.stacks)[0].at
  for edit cast in @casts {
    if cast.at >= since { cast.life = life }
  }
}

pub fn Effects.remove(edit self, effect: Name) { @piles.retain(pile => pile.effect != effect) }

pub fn Effects.expire(edit self, now: Tick) {
  for edit pile in @piles { pile.casts.retain(cast => cast.life.is_active(now)) }
  @piles.retain(pile => not pile.casts.is_empty())
}

fn Life.is_active(self, now: Tick) -> Bool {
  not (@ends is some(ends) and ends <= now) and @hits_left != 0
}

// ## Hits

// Returns the stakes in a hit that the holder deals (`:boost`) or takes (`:expose`), and counts the
// hit against every cast on that side.
pub fn Effects.use_for_hit(edit self, now: Tick, side: Side) -> List<Stake> {
  @expire(now)
  stakes = @stakes(side)
  for edit pile in @piles {
    if pile.rule.side != side { continue }
    for edit cast in pile.casts {
      cast.life.hits_left = cast.life.hits_left.map(hits => hits - 1)
    }
  }

  stakes
}

// The `strength` that some casts give together, and the sum of what each of their casters offers,
// which is what that caster would give alone.
data Pool { strength: Strength, offered: Int }

fn Effects.stakes(self, side: Side) -> List<Stake> {
  groups = @group_pools(side)
  var stakes = List<Stake>()
  for pile in @piles {
    if pile.rule.side != side { continue }
    pool = if pile.rule.group is some(group) { groups[group] } else { pile.pool() }
    if pile.pool().strength < pool.strength { continue }

    for caster, casts in pile.casts_by_caster() {
      offered = casts.size * pile.stack_strength()
      strength = pool.strength * offered / pool.offered
      stakes.push(Stake {
        influence: Influence { caster, effect: pile.effect, side, strength },
        casts,
      })
    }
  }

  stakes
}

// A group's pool is made of its strongest effect, and any that tie with it.
fn Effects.group_pools(self, side: Side) -> Map<Name, Pool> {
  var groups = Map<Name, Pool>()
  for pile in @piles {
    if pile.rule.side != side { continue }
    group = pile.rule.group else continue
    pool = pile.pool()
    edit best = groups.get_or_insert(group, Pool { strength: 0, offered: 0 })
    if pool.strength > best.strength {
      best = pool
    } else if pool.strength == best.strength {
      best.offered += pool.offered
    }
  }

  groups
}

fn Pile.pool(self) -> Pool {
  Pool {
    strength: min(@casts.size, @rule.stacks) * @stack_strength(),
    offered: @casts.size * @stack_strength(),
  }
}

// A percentage's units are ten-thousandths.
fn Pile.stack_strength(self) -> Strength { @rule.percent.units * (plain_damage / 10_000) }

fn Pile.casts_by_caster(self) -> Map<Name, List<EventNumber>> {
  var numbers = Map<Name, List<EventNumber>>()
  for cast in @casts { numbers.get_or_insert(cast.caster, []).push(cast.number) }
  numbers
}
