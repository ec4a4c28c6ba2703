// How a character's effects become pools, and the pools become credits.
part of effects

// Whether the influence has each ally who holds a stack, with as many as it holds, and nobody else.
spec fn Pile.is_source_of(self, influence: Influence, is_ally: fn(Name) -> Bool) -> Bool {
  influence.effect == @effect
    and (every stake in influence.stakes {
      is_ally(stake.caster)
        and @stacks_of(stake.caster) > 0
        and stake.offered == @stacks_of(stake.caster) * @rule.percent.units
    })
    and every cast in @casts {
      not is_ally(cast.caster) or any stake in influence.stakes { stake.caster == cast.caster }
    }
}

spec fn Pile.is_all_of(self, pool: Pool, is_ally: fn(Name) -> Bool) -> Bool {
  pool.side == @rule.side
    and pool.strength == @strength()
    and pool.offer() == @casts.size * @rule.percent.units
    and (pool.hostile == 0 or @casts.any(cast => not is_ally(cast.caster)))
    and pool.allied.size == (if @casts.any(cast => is_ally(cast.caster)) { 1 } else { 0 })
    and every influence in pool.allied { @is_source_of(influence, is_ally) }
}

pub spec fn Effects.gives(self, pool: Pool, is_ally: fn(Name) -> Bool) -> Bool {
  @gives_in_groups(pool, is_ally) or any pile in @piles { pile.is_all_of(pool, is_ally) }
}

spec fn Effects.gives_in_groups(self, pool: Pool, is_ally: fn(Name) -> Bool) -> Bool {
  every influence in pool.allied {
    any pile in @piles {
      pile.rule.group is not none
        and pile.rule.side == pool.side
        and pile.strength() == pool.strength
        and pile.is_source_of(influence, is_ally)
    }
  }
}

// Whether each effect that's in no group has a pool to itself.
pub spec fn Effects.has_loose_pools(
  self,
  pools: [Pool],
  side: Side,
  is_ally: fn(Name) -> Bool,
) -> Bool {
  every pile in @piles {
    if pile.rule.side == side and pile.rule.group is none {
      any pool in pools { pile.is_all_of(pool, is_ally) }
    }
  }
}

pub proof fn pools_explain(
  effects: Effects,
  pools: [Pool],
  credits: Credits,
  side: Side,
  is_ally: fn(Name) -> Bool,
) {
  require every pool in pools { pool.side != side or effects.gives(pool, is_ally) }
  require effects.has_loose_pools(pools, side, is_ally) and credits.are_for(pools)
  claim effects.explain(credits, side, is_ally)

  prove every earning in credits.earnings {
    earning.side != side or any pile in effects.piles { pile.has_earned(earning, is_ally) }
  } by {
    prove every pool in pools {
      every influence in pool.allied {
        if earning.side == side and earning.is_for(pool, influence) {
          any pile in effects.piles { pile.has_earned(earning, is_ally) }
        }
      }
    } by {
      prove every pile in effects.piles {
        if pile.is_all_of(pool, is_ally) { pile.has_earned(earning, is_ally) }
      } by {
        own_pool_is_earned(pile, pool, influence, earning, is_ally)
      }
    }
  }

  prove every pile in effects.piles {
    every pool in pools {
      if pile.is_all_of(pool, is_ally) and pile.casts.any(cast => is_ally(cast.caster)) {
        any earning in credits.earnings { pile.has_earned(earning, is_ally) }
      }
    }
  } by {
    prove every earning in credits.earnings {
      if earning.is_for(pool, pool.allied[0]) { pile.has_earned(earning, is_ally) }
    } by {
      own_pool_is_earned(pile, pool, pool.allied[0], earning, is_ally)
    }
  }
}

proof fn own_pool_is_earned(
  pile: Pile,
  pool: Pool,
  influence: Influence,
  earning: Earning,
  is_ally: fn(Name) -> Bool,
) {
  require pile.is_all_of(pool, is_ally)
    and pool.allied.has(influence)
    and earning.is_for(pool, influence)
  claim pile.has_earned(earning, is_ally)

  prove pool.allied == [influence]
  prove pool.offer() == influence.offer() + pool.hostile
}
