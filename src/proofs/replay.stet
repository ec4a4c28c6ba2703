// Why the replay's state always matches what the log says.
part of replay

pub spec fn Replay.has_played(self, book: Rulebook, log: [Event], count: Int) -> Bool {
  @now == (log.get(count - 1)?.tick else 0)
    and follow(@fighters, book, log, count)
    and @board.has_deeds(log, count)
    and are_within_count(@fighters, log, count)
}

pub spec fn Replay.has_true_faults(self, book: Rulebook, log: [Event], count: Int) -> Bool {
  (every flaw, _ in @faults {
    any at in 0..count { is_at_fault(book, log, at, flaw) }
  }) and (not @faults.is_empty() or every at in 0..count { makes_sense(book, log, at) })
}

spec fn size_of(fighters: Map<Name, Fighter>, name: Name) -> Int {
  if fighters.get(name) is some(fighter) { fighter.effects.size() } else { 0 }
}

spec fn are_within_count(fighters: Map<Name, Fighter>, log: [Event], count: Int) -> Bool {
  every name: Name {
    size_of(fighters, name) <= history.casts_on(log, count, name)
  }
}

// Whether the first `count` events account for every character's team and casts.
spec fn follow(fighters: Map<Name, Fighter>, book: Rulebook, log: [Event], count: Int) -> Bool {
  every name: Name {
    match fighters.get(name) {
      some(fighter) => history.team_of(log, count, name) == fighter.team
        and fighter.effects.follow(book, log, count, name)
      none => history.team_of(log, count, name) is none
    }
  }
}

// Whether `after` is what the event at this position may leave.
spec fn come_from(
  after: Map<Name, Fighter>,
  before: Map<Name, Fighter>,
  book: Rulebook,
  log: [Event],
  at: Int,
) -> Bool {
  every name: Name {
    match after.get(name) {
      some(fighter) => history.team_of(log, at + 1, name) == fighter.team
        and match before.get(name) {
          some(earlier) => fighter.effects.come_from(earlier.effects, book, log, at, name)
          none => fighter.effects.is_empty()
        }
      none => history.team_of(log, at + 1, name) is none
    }
  }
}

proof fn still_follow(
  before: Map<Name, Fighter>,
  after: Map<Name, Fighter>,
  book: Rulebook,
  log: [Event],
  at: Int,
) {
  require follow(before, book, log, at) and come_from(after, before, book, log, at)
  claim follow(after, book, log, at + 1)

  prove every name: Name {
    if after.get(name) is some(fighter) { fighter.effects.follow(book, log, at + 1, name) }
  } by {
    if before.get(name) is some(earlier) and after.get(name) is some(fighter) {
      effects.keep_following(earlier.effects, fighter.effects, book, log, at, name)
    }
  }
}

proof fn unchanged_are_left(fighters: Map<Name, Fighter>) {
  claim every _, fighter in fighters { fighter.effects.are_left_of(fighter.effects, 0, 0) }
}

// Whether nothing has changed but this character's effects.
spec fn only_change(after: Map<Name, Fighter>, before: Map<Name, Fighter>, holder: Name) -> Bool {
  after.get(holder)?.team == before.get(holder)?.team and every name: Name {
    name == holder or identical(after.get(name), before.get(name))
  }
}

// ## Hits

spec fn is_scored(
  after: Scoreboard,
  before: Scoreboard,
  fighters: Map<Name, Fighter>,
  hit: Hit,
  credits: Credits,
) -> Bool {
  is_friendly = fighters.get(hit.attacker)?.team == fighters.get(hit.target)?.team
  (if is_friendly {
    after.has_same_damage(before)
  } else {
    after.has_added_damage(before, hit.attacker, credits)
  })
    and every name: Name {
      was = before.deeds(name)
      removed = if name == hit.attacker { health_removed(hit) } else { 0 }
      taken = if name == hit.target { health_removed(hit) } else { 0 }
      after.deeds(name)
        == if is_friendly {
          history.Deeds { ..was, friendly_fire: was.friendly_fire + removed }
        } else {
          history.Deeds { ..was, dealt: was.dealt + removed, taken: was.taken + taken }
        }
    }
}

spec fn is_prevention_scored(
  after: Scoreboard,
  before: Scoreboard,
  fighters: Map<Name, Fighter>,
  hit: Hit,
  prevention: credit.Prevention,
) -> Bool {
  if fighters.get(hit.attacker)?.team == fighters.get(hit.target)?.team {
    after.has_same_prevention(before)
  } else {
    after.has_added_prevention(before, hit.target, prevention)
  }
}

// Whether the pools of one kind are just the `held` effects that count, with this team's stakes.
spec fn has_pools_of(
  pools: [Pool],
  held: Effects,
  kind: Kind,
  fighters: Map<Name, Fighter>,
  team: Name,
) -> Bool {
  held.are_pooled(pools, kind, name => is_on(fighters, name, team)) and every pool in pools {
    pool.kind != kind or held.gives(pool, name => is_on(fighters, name, team))
  }
}

proof fn pools_explain(
  fighters: Map<Name, Fighter>,
  ally: Fighter,
  on_ally: Kind,
  enemy: Fighter,
  on_enemy: Kind,
  pools: [Pool],
  earnings: [Earning],
) {
  spec team = ally.team

  require has_pools_of(pools, ally.effects, on_ally, fighters, team)
  require has_pools_of(pools, enemy.effects, on_enemy, fighters, team)
  require credit.are_for(earnings, pools)

  claim ally.effects.explain(earnings, on_ally, name => is_on(fighters, name, team))
  claim enemy.effects.explain(earnings, on_enemy, name => is_on(fighters, name, team))

  effects.pools_explain(ally.effects, pools, earnings, on_ally, name => is_on(fighters, name, team))
  effects.pools_explain(
    enemy.effects,
    pools,
    earnings,
    on_enemy,
    name => is_on(fighters, name, team),
  )
}

spec fn explains(fighters: Map<Name, Fighter>, hit: Hit, credits: Credits) -> Bool {
  explains_damage(fighters, hit, credits.earnings)
    and explains_prevented(fighters, hit, credits.prevention.earnings)
}

spec fn are_worn_by(after: Map<Name, Fighter>, before: Map<Name, Fighter>, hit: Hit) -> Bool {
  every name: Name {
    match (after.get(name), before.get(name)) {
      (some(fighter), some(earlier)) => fighter.team == earlier.team
        and if history.knocks_out(hit, name) {
          fighter.effects.is_empty()
        } else {
          fighter.effects.are_left_of(
            earlier.effects,
            if hit.attacker == name { 1 } else { 0 },
            if hit.target == name { 1 } else { 0 },
          )
        }
      (none, none) => true
      else => false
    }
  }
}

// Whether `active` is `before`, less the casts on the attacker and the target that have run out.
spec fn are_active_part(
  active: Map<Name, Fighter>,
  before: Map<Name, Fighter>,
  now: Tick,
  hit: Hit,
) -> Bool {
  every name: Name {
    match (active.get(name), before.get(name)) {
      (some(fighter), some(earlier)) => fighter.team == earlier.team
        and fighter.effects.are_left_of(earlier.effects, 0, 0)
        and ((name != hit.attacker and name != hit.target) or fighter.effects.are_active(now))
      (none, none) => true
      else => false
    }
  }
}

proof fn worn_from_part(
  before: Map<Name, Fighter>,
  active: Map<Name, Fighter>,
  after: Map<Name, Fighter>,
  now: Tick,
  hit: Hit,
) {
  require are_active_part(active, before, now, hit) and are_worn_by(after, active, hit)
  claim are_worn_by(after, before, hit)

  prove every name: Name {
    if after.has(name) and not history.knocks_out(hit, name) {
      after[name].effects.are_left_of(
        before[name].effects,
        if hit.attacker == name { 1 } else { 0 },
        if hit.target == name { 1 } else { 0 },
      )
    }
  }
}

spec fn explains_while_active(
  before: Map<Name, Fighter>,
  now: Tick,
  hit: Hit,
  credits: Credits,
) -> Bool {
  any active: Map<Name, Fighter> {
    are_active_part(active, before, now, hit) and explains(active, hit, credits)
  }
}

proof fn only_active_allies_earn(
  before: Map<Name, Fighter>,
  credits: Credits,
  book: Rulebook,
  log: [Event],
  at: Int,
  hit: Hit,
) {
  require history.hit_at(log, at) == hit and follow(before, book, log, at)
  require 0 <= at < log.size and explains_while_active(before, log[at].tick, hit, credits)
  claim may_all_earn(book, log, at, credits.earnings)
    and may_all_earn(book, log, at, credits.prevention.earnings)

  prove every active: Map<Name, Fighter> {
    if are_active_part(active, before, log[at].tick, hit) and explains(active, hit, credits) {
      may_all_earn(book, log, at, credits.earnings)
        and may_all_earn(book, log, at, credits.prevention.earnings)
    }
  } by {
    these_earn(before, active, credits, book, log, at, hit)
  }
}

proof fn these_earn(
  before: Map<Name, Fighter>,
  active: Map<Name, Fighter>,
  credits: Credits,
  book: Rulebook,
  log: [Event],
  at: Int,
  hit: Hit,
) {
  require history.hit_at(log, at) == hit and follow(before, book, log, at)
  require 0 <= at < log.size
    and are_active_part(active, before, log[at].tick, hit)
    and explains(active, hit, credits)
  claim may_all_earn(book, log, at, credits.earnings)
    and may_all_earn(book, log, at, credits.prevention.earnings)

  spec attackers = active[hit.attacker].team
  spec targets = active[hit.target].team
  if attackers != targets {
    kind_earns(before, active, credits.earnings, :boost, attackers, book, log, at, hit)
    kind_earns(before, active, credits.earnings, :expose, attackers, book, log, at, hit)
    kind_earns(before, active, credits.prevention.earnings, :guard, targets, book, log, at, hit)
    kind_earns(before, active, credits.prevention.earnings, :weaken, targets, book, log, at, hit)
  }
}

proof fn kind_earns(
  before: Map<Name, Fighter>,
  active: Map<Name, Fighter>,
  earnings: [Earning],
  kind: Kind,
  team: Name,
  book: Rulebook,
  log: [Event],
  at: Int,
  hit: Hit,
) {
  spec holder = history.holder_in(hit, kind)

  require history.hit_at(log, at) == hit and follow(before, book, log, at)
  require 0 <= at < log.size and are_active_part(active, before, log[at].tick, hit)
  require history.is_on_enemy(log, at, hit)
    and active.has(holder)
    and active.get(history.helped_in(hit, kind))?.team == team
  require active[holder].effects.explain(earnings, kind, name => is_on(active, name, team))

  claim every earning in earnings {
    every share in earning.shares {
      earning.kind != kind or history.may_earn(book, log, at, share.caster, earning.effect, kind)
    }
  }

  effects.active_casts_earn(
    before[holder].effects,
    active[holder].effects,
    earnings,
    kind,
    name => is_on(active, name, team),
    book,
    log,
    at,
    holder,
  )
}
