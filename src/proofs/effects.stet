// How a character's effects become pools, and the pools become credits.
part of effects

// Whether the influence has each ally who holds a stack, with as many as it holds, and nobody else.
spec fn Pile.is_source_of(self, influence: Influence, is_ally: fn(Name) -> Bool) -> Bool {
  influence.effect == @effect
    and influence.allied() + influence.hostile == @casts.size
    and (influence.hostile == 0 or @casts.any(cast => not is_ally(cast.caster)))
    and (every stake in influence.stakes {
      is_ally(stake.caster) and stake.casts.size == @stacks_of(stake.caster) > 0
    })
    and every cast in @casts {
      not is_ally(cast.caster) or any stake in influence.stakes { stake.caster == cast.caster }
    }
}

spec fn Pile.feeds(self, pool: Pool) -> Bool {
  pool.kind == @rule.kind and pool.strength == @strength()
}

spec fn Pile.is_in(self, pool: Pool, is_ally: fn(Name) -> Bool) -> Bool {
  @feeds(pool) and any influence in pool.influences { @is_source_of(influence, is_ally) }
}

// Whether the pool is made of the group's strongest effects, among these piles.
spec fn leads_group(pool: Pool, group: Name, piles: [Pile], is_ally: fn(Name) -> Bool) -> Bool {
  pool.influences.size == piles.count(pile => pile.rule.group == group and pile.feeds(pool))
    and (any pile in piles { pile.rule.group == group and pile.feeds(pool) })
    and (every pile in piles {
      pile.rule.group != group or pile.rule.kind != pool.kind or pile.strength() <= pool.strength
    })
    and every influence in pool.influences {
      any pile in piles {
        pile.rule.group == group and pile.feeds(pool) and pile.is_source_of(influence, is_ally)
      }
    }
}

// Whether each of the pool's influences is an effect that counts, beside all that tie with it.
pub spec fn Effects.gives(self, pool: Pool, is_ally: fn(Name) -> Bool) -> Bool {
  every influence in pool.influences {
    any pile in @piles {
      pile.feeds(pool)
        and pile.is_source_of(influence, is_ally)
        and @counts(pile)
        and pool.influences.size == @ties(pile)
    }
  }
}

// Whether each effect that counts is in a pool, beside all that tie with it.
pub spec fn Effects.are_pooled(self, pools: [Pool], kind: Kind, is_ally: fn(Name) -> Bool) -> Bool {
  every pile in @piles {
    if pile.rule.kind == kind and @counts(pile) {
      any pool in pools {
        pile.is_in(pool, is_ally) and pool.influences.size == @ties(pile)
      }
    }
  }
}

pub proof fn pools_explain(
  effects: Effects,
  pools: [Pool],
  earnings: [Earning],
  kind: Kind,
  is_ally: fn(Name) -> Bool,
) {
  require every pool in pools { pool.kind != kind or effects.gives(pool, is_ally) }
  require effects.are_pooled(pools, kind, is_ally) and credit.are_for(earnings, pools)
  claim effects.explain(earnings, kind, is_ally)

  prove every pile in effects.piles {
    every pool in pools {
      every influence in pool.influences {
        every earning in earnings {
          if pile.feeds(pool)
              and pile.is_source_of(influence, is_ally)
              and earning.is_for(pool, influence) {
            pile.has_earned(earning, pool.influences.size, is_ally)
          }
        }
      }
    }
  } by {
    influence_is_earned(pile, pool, influence, earning, is_ally)
  }
}

proof fn influence_is_earned(
  pile: Pile,
  pool: Pool,
  influence: Influence,
  earning: Earning,
  is_ally: fn(Name) -> Bool,
) {
  require pile.feeds(pool) and pile.is_source_of(influence, is_ally)
  require earning.is_for(pool, influence)
  claim pile.has_earned(earning, pool.influences.size, is_ally)
}

// ## How casts change

pub spec fn Effects.has(self, effect: Name) -> Bool { @piles.any(pile => pile.effect == effect) }

pub spec fn Effects.has_cast(self, caster: Name, effect: Name) -> Bool {
  any pile in @piles {
    pile.effect == effect and pile.casts.last()?.caster == caster
  }
}

// Whether every cast that had time and hits left is still here.
spec fn Effects.keep_active(self, before: Effects, now: Tick) -> Bool {
  every earlier in before.piles {
    every cast in earlier.casts {
      (cast.life.ends is some(ends) and now >= ends)
        or (cast.life.hits_left is some(hits) and hits < 1)
        or any pile in @piles { pile.effect == earlier.effect and pile.casts.has(cast) }
    }
  }
}

pub spec fn Effects.size(self) -> Int {
  claim result >= 0

  @piles.sum(pile => pile.casts.size)
}

pub spec fn Effects.active_size(self, now: Tick) -> Int {
  claim result <= @size()

  @piles.sum(pile => pile.casts.count(cast => cast.life.is_active(now)))
}

pub spec fn Effects.is_empty(self) -> Bool { @piles.is_empty() }

pub spec fn Effects.are_active(self, now: Tick) -> Bool {
  every pile in @piles {
    every cast in pile.casts { cast.life.is_active(now) }
  }
}

// Whether each cast was there before, and has since counted so many hits, dealt and taken.
pub spec fn Effects.are_left_of(self, before: Effects, dealt: Int, taken: Int) -> Bool {
  every pile in @piles {
    any earlier in before.piles { pile.is_left_of(earlier, dealt, taken) }
  }
}

spec fn Pile.is_left_of(self, before: Pile, dealt: Int, taken: Int) -> Bool {
  @effect == before.effect and @rule == before.rule and every cast in @casts {
    any earlier in before.casts {
      cast.is_left_of(earlier, if @rule.kind is :boost | :weaken { dealt } else { taken })
    }
  }
}

spec fn Cast.is_left_of(self, before: Cast, hits: Int) -> Bool {
  @caster == before.caster and @life.ends == before.life.ends and match before.life.hits_left {
    some(had) => @life.hits_left is some(left) and left == had - hits
    none => @life.hits_left is none
  }
}

pub spec fn Effects.grew_from(
  self,
  before: Effects,
  now: Tick,
  caster: Name,
  effect: Name,
  rule: Modifier,
) -> Bool {
  every pile in @piles {
    (pile.effect == effect and pile.rule == rule and pile.grew_from([], now, caster))
      or any earlier in before.piles {
        pile.is_left_of(earlier, 0, 0)
          or (pile.effect == effect == earlier.effect
            and pile.rule == earlier.rule
            and pile.grew_from(earlier.casts, now, caster))
      }
  }
}

// Only `caster` is new, and any life that's new is the rule's, from `now`.
spec fn Pile.grew_from(self, before: [Cast], now: Tick, caster: Name) -> Bool {
  every cast in @casts {
    (cast.caster == caster or any earlier in before { earlier.caster == cast.caster })
      and (cast.life.is_within(@rule, now, 0)
        or any earlier in before { earlier.life == cast.life })
  }
}

// Whether it ends no later than a cast that was made at `since`, and has counted `used` hits.
spec fn Life.is_within(self, rule: Modifier, since: Int, used: Int) -> Bool {
  (if rule.ticks is some(ticks) { @ends is some(ends) and ends <= since + ticks } else { true })
    and if rule.hits is some(hits) {
      @hits_left is some(left) and left <= hits - used
    } else {
      true
    }
}

pub proof fn wear_adds_up(
  a: Effects,
  b: Effects,
  c: Effects,
  dealt: Int,
  taken: Int,
  more_dealt: Int,
  more_taken: Int,
) {
  require b.are_left_of(a, dealt, taken) and c.are_left_of(b, more_dealt, more_taken)
  claim c.are_left_of(a, dealt + more_dealt, taken + more_taken)
}

// ## How they follow the log

// Whether the first `count` events account for every cast that `holder` has.
pub spec fn Effects.follow(self, book: Rulebook, log: [Event], count: Int, holder: Name) -> Bool {
  every pile in @piles { pile.follows(book, log, count, holder) }
}

spec fn Pile.follows(self, book: Rulebook, log: [Event], count: Int, holder: Name) -> Bool {
  since = history.last_cast_at(log, count, holder, @effect)
  used = history.hits_since_cast(log, count, holder, @effect, @rule.kind)
  book.rules.get(@effect) is some(:modifier(rule)) and rule == @rule and every cast in @casts {
    history.cast_stands(log, count, cast.caster, holder, @effect)
      and cast.life.is_within(@rule, since, used)
  }
}

// Whether `self` is what the event at this position may leave of the effects that `holder` had.
pub spec fn Effects.come_from(
  self,
  before: Effects,
  book: Rulebook,
  log: [Event],
  at: Int,
  holder: Name,
) -> Bool {
  event = log.get(at) else return false
  if history.hit_at(log, at) is some(hit) {
    if history.knocks_out(hit, holder) { return @is_empty() }
    return @are_left_of(
      before,
      if hit.attacker == holder { 1 } else { 0 },
      if hit.target == holder { 1 } else { 0 },
    )
  }

  match event.action {
    :remove(on, effect) if on == holder and book.rules.has(effect) =>
      @are_left_of(before, 0, 0) and not @has(effect)
    :cast(caster, on, effect) if on == holder => @are_left_of(before, 0, 0)
      or (book.rules.get(effect) is some(:modifier(rule))
        and @grew_from(before, event.tick, caster, effect, rule))
    else => @are_left_of(before, 0, 0)
  }
}

pub proof fn keep_following(
  before: Effects,
  after: Effects,
  book: Rulebook,
  log: [Event],
  at: Int,
  holder: Name,
) {
  require before.follow(book, log, at, holder) and after.come_from(before, book, log, at, holder)
  claim after.follow(book, log, at + 1, holder)
}

pub proof fn active_casts_earn(
  before: Effects,
  active: Effects,
  earnings: [Earning],
  kind: Kind,
  is_ally: fn(Name) -> Bool,
  book: Rulebook,
  log: [Event],
  at: Int,
  holder: Name,
) {
  require 0 <= at < log.size and before.follow(book, log, at, holder)
  require active.are_left_of(before, 0, 0) and active.are_active(log[at].tick)
  require active.explain(earnings, kind, is_ally)
  claim every earning in earnings {
    every share in earning.shares {
      if earning.kind == kind {
        is_ally(share.caster)
          and history.can_be_active(book, log, at, share.caster, holder, earning.effect, kind)
      }
    }
  }
}
